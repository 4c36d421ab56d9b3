"""Loads the largest sheets, in the shapes that are likeliest to be slow. A second argument pads each name."""
import sys, time

from server import add_draft, call, open_survey, sign_in, with_new_server

PEOPLE = TEAMS = 10_000
LEVELS = 30
PADDING = sys.argv[2] if len(sys.argv) > 2 else ""


def named(name, longest=60):
    return name.ljust(longest, PADDING) if PADDING else name


def load(admin, what, rows, **expected):
    """Each row has a person's number, a path and the paths that they manage."""
    lines = [f"{named(f'P{n}', 100)},p{n}@example.com,{team},{'; '.join(manages)}" for n, team, manages in rows]
    file = "\n".join(["Name,Email,Team,Manages"] + lines)
    started = time.monotonic()
    changes, fingerprint = call(admin, "loading/preview", file=file)["sound"]
    previewed = time.monotonic()
    call(admin, "loading/apply", file=file, fingerprint=fingerprint)
    print(f"{what}: previewed in {previewed - started:.1f} s, applied in {time.monotonic() - previewed:.1f} s")
    assert {kind: len(listed) for kind, listed in changes.items() if listed} == expected
    assert not any(call(admin, "loading/preview", file=file)["sound"][0].values())


def deep_paths(trunk, leaf):
    """A path for each person, which together make 10,000 teams in 30 levels."""
    above = [named("Acme")] + [named(f"{trunk} {level}") for level in range(2, LEVELS)]
    return [" / ".join(above + [named(f"{leaf} {n % (TEAMS - len(above))}")]) for n in range(PEOPLE)]


def own_teams(paths, first=0):
    return [(first + n, path, [path]) for n, path in enumerate(paths)]


def load_sheets(_log_path):
    admin, top, leaves = sign_in("admin"), named("Acme"), TEAMS - LEVELS + 1
    load(admin, "first", own_teams(deep_paths("Unit", "Team")), invited=PEOPLE, added_teams=TEAMS, added_managers=PEOPLE)
    assert call(admin, "teams/list")[0]["headcount"] == PEOPLE
    load(admin, "every team moves", own_teams(deep_paths("Group", "Team")),
         moved_teams=leaves, added_teams=LEVELS - 2, deleted_teams=LEVELS - 2)
    paths = deep_paths("Group", "Crew")
    load(admin, "every team is renamed", own_teams(paths),
         added_teams=leaves, deleted_teams=leaves, moved=PEOPLE, removed_managers=PEOPLE, added_managers=PEOPLE)
    load(admin, "one person manages every team", [(n, path, paths if n == 0 else []) for n, path in enumerate(paths)],
         removed_managers=PEOPLE - 1, added_managers=leaves - 1)
    load(admin, "everyone manages one team", own_teams([top] * PEOPLE),
         deleted_teams=TEAMS - 1, moved=PEOPLE, removed_managers=leaves, added_managers=PEOPLE)
    load(admin, "its managers leave it", [(n, top if n == 0 else "", [top]) for n in range(PEOPLE)], moved=PEOPLE - 1)
    load(admin, "its managers rejoin it", own_teams([top] * PEOPLE), moved=PEOPLE - 1)

    survey = open_survey(admin)
    for _ in range(49):  # Withdrawing an invitation looks at every survey.
        add_draft(admin)
    load(admin, "everyone is replaced", own_teams([top] * PEOPLE, first=PEOPLE),
         withdrawn=PEOPLE, invited=PEOPLE, removed_managers=PEOPLE, added_managers=PEOPLE)
    assert call(admin, "surveys/turnout", id=survey) == {"asked": 0, "replied": 0, "newcomers": PEOPLE, "held_back": 0}
    hold_back_everyone(admin, survey)


def hold_back_everyone(admin, survey):
    """Everyone is asked and then leaves the chart, and a namesake of each joins it."""
    call(admin, "surveys/ask_newcomers", id=survey)
    asked = [person for person in call(admin, "people/list") if person.get("team")]
    call(admin, "teams/place", people=[person["id"] for person in asked])
    for start in range(0, PEOPLE, 1000):
        namesakes = [{"name": it["name"].lower(), "email": f"new.{it['email']}"} for it in asked[start : start + 1000]]
        call(admin, "people/invite", invitees=namesakes, team=asked[0]["team"])
    started = time.monotonic()
    call(admin, "surveys/ask_newcomers", id=survey)
    turnout = call(admin, "surveys/turnout", id=survey)
    print(f"everyone is held back: asked and counted in {time.monotonic() - started:.1f} s")
    assert turnout == {"asked": PEOPLE, "replied": 0, "newcomers": 0, "held_back": PEOPLE}


with_new_server(load_sheets)
