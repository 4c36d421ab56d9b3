"""Surveys 1,000 people in 200 teams on 20 questions, and checks each figure against their ratings."""
import random, re, time
from collections import Counter
from concurrent.futures import ThreadPoolExecutor

from server import PASSWORD, QUESTIONS, call, open_survey, sign_in, wait_for, with_new_server

PEOPLE, TEAMS, MINIMUM = 1000, 200, 5
rng = random.Random(1)


def build_chart(admin):
    """Returns each person's path of teams, from the top down."""
    paths = [[call(admin, "teams/add", name="Top")]]
    for number in range(1, TEAMS):
        above = rng.choice(paths[: 1 + number // 4])
        paths.append(above + [call(admin, "teams/add", parent=above[-1], name=f"Team {number}")])
    placed = [rng.choice(paths) for _ in range(PEOPLE)]
    for path in paths:
        invitees = [{"name": f"P{n}", "email": f"p{n}@example.com"} for n in range(PEOPLE) if placed[n] == path]
        call(admin, "people/invite", invitees=invitees, team=path[-1])
    return placed


def mailed_codes(log_path):
    with open(log_path) as log:
        codes = set(re.findall(r"/reset#([\w.-]+)", log.read()))
    return codes if len(codes) == PEOPLE else None


def check_figure(figure, ratings):
    average, replies = figure
    assert replies == len(ratings)
    assert round(float(average) * 10) == (20 * sum(ratings) + len(ratings)) // (2 * len(ratings))


def check_question(figures, everyone_else, rated):
    """`rated` has a path and a rating for each person who didn't skip this question."""
    published = {team: figure["published"] for team, figure in figures.items() if isinstance(figure, dict)}
    assert len(published) > TEAMS // 4
    for team, figure in published.items():
        check_figure(figure, [rating for path, rating in rated if team in path])

    for team, cell in everyone_else.items():
        branch = [(path[path.index(team) + 1 :], rating) for path, rating in rated if team in path]
        pool = [rating for below, rating in branch if not published.keys() & below]
        if team not in published:
            assert cell == {"figure": "too_few" if len(pool) < MINIMUM else "shielding"}
        elif pool:
            check_figure(cell["figure"]["published"], pool)
        else:
            assert cell == "nobody"

    # People who are in exactly the same published figures can't be told apart.
    crowds = Counter(tuple(team for team in path if team in published) for path, _ in rated)
    assert min(crowds.values()) >= MINIMUM


def run_survey(log_path):
    admin = sign_in("admin")
    placed = build_chart(admin)
    ratings = [[rng.choice([None, 1, 2, 3, 3, 4, 4, 5]) for _ in range(QUESTIONS)] for _ in placed]
    codes = wait_for("the invitations", lambda: mailed_codes(log_path))
    survey = open_survey(admin, MINIMUM)
    with ThreadPoolExecutor(4) as pool:
        list(pool.map(lambda code: call("", "reset/set_password", code=code, password=PASSWORD), codes))
        list(pool.map(lambda n: call(sign_in(f"p{n}"), "replies/send", id=survey, ratings=ratings[n]), range(PEOPLE)))

    chief = call(admin, "people/list")[0]["id"]
    call(admin, "teams/set_manager", id=placed[0][0], person=chief, is_manager=True)
    started = time.monotonic()
    call(admin, "surveys/close", id=survey)
    teams = call(admin, "results/one", id=survey)["teams"]
    print(f"closing and reading the results took {time.monotonic() - started:.2f} s")
    parents = [team for team in teams if team.get("everyone_else")]
    assert {team["id"] for team in parents} == {team for path in placed for team in path[:-1]}
    for question in range(QUESTIONS):
        rated = [(path, given[question]) for path, given in zip(placed, ratings) if given[question]]
        figures = {team["id"]: team["figures"][question] for team in teams}
        check_question(figures, {team["id"]: team["everyone_else"][question] for team in parents}, rated)


with_new_server(run_survey)
