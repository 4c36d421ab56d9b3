"""Surveys charts that are large enough to strain a request's memory."""
from server import call, open_survey, sign_in, with_new_server


def add_team(admin, parent, number):
    """Adds a team with one person in it, and with the longest name that there can be."""
    team = call(admin, "teams/add", parent=parent, name=str(number).ljust(60, "𠮷"))
    call(admin, "people/invite", invitees=[{"name": "P", "email": f"p{number}@example.com"}], team=team)
    return team


def add_chain(admin, levels):
    """Adds teams that are each under the last, with the administrator managing them. Returns the lowest."""
    team = add_team(admin, None, 0)
    call(admin, "teams/set_manager", id=team, person=call(admin, "people/list")[0]["id"], is_manager=True)
    for number in range(1, levels):
        team = add_team(admin, team, number)
    return team


def deep_chart_is_refused_or_closes(_log_path):
    admin = sign_in("admin")
    add_chain(admin, 1400)
    try:
        survey = open_survey(admin)
    except AssertionError as refusal:
        assert "too large to survey" in str(refusal), refusal
    else:
        call(admin, "surveys/close", id=survey)


def largest_chart_closes(_log_path):
    admin = sign_in("admin")
    parent = add_chain(admin, 29)
    for number in range(29, 10_000):
        add_team(admin, parent, number)
    survey = open_survey(admin)
    call(admin, "surveys/close", id=survey)
    assert len(call(admin, "results/one", id=survey)["teams"]) == 10_000
    assert len(call(admin, "surveys/forecast", id=survey)) == 10_000


def chart_of_departments_closes(_log_path):
    """Nearly every team has one under it, and so has a row for everyone else."""
    admin = sign_in("admin")
    trunk = [str(level).ljust(60, "𠮷") for level in range(20)]
    paths = [trunk + [f"{n}.{level}".ljust(60, "𠮷") for level in range(10)] for n in range(998)]
    rows = [f"P,p{n}@example.com,{' / '.join(path)}," for n, path in enumerate(paths)]
    file = "\n".join(["Name,Email,Team,Manages", f"A,admin@example.com,,{trunk[0]}"] + rows)
    call(admin, "loading/apply", file=file, fingerprint=call(admin, "loading/preview", file=file)["sound"][1])
    survey = open_survey(admin)
    call(admin, "surveys/close", id=survey)
    teams = call(admin, "results/one", id=survey)["teams"]
    assert len(teams) == 10_000 and sum(bool(team.get("everyone_else")) for team in teams) == 10_000 - 998

    # The home screen's list doesn't hold every survey's rows at once.
    for _ in range(11):
        call(admin, "surveys/close", id=open_survey(admin))
    assert len(call(admin, "results/mine")) == 12


with_new_server(deep_chart_is_refused_or_closes)
with_new_server(largest_chart_closes)
with_new_server(chart_of_departments_closes)
