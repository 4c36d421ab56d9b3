"""Surveys 1,000 people in 200 teams on 20 questions, and checks each figure against their ratings."""
import json, os, random, re, socket, subprocess, sys, tempfile, time
from collections import Counter
from concurrent.futures import ThreadPoolExecutor
from http.client import HTTPConnection

PEOPLE, TEAMS, QUESTIONS, MINIMUM = 1000, 200, 20, 5
PASSWORD = "a-long-password"
rng = random.Random(1)

with socket.socket() as probe:
    probe.bind(("127.0.0.1", 0))
    PORT = probe.getsockname()[1]


def post(cookie, route, args):
    connection = HTTPConnection("127.0.0.1", PORT, timeout=60)
    headers = {"content-type": "application/json", "origin": f"http://127.0.0.1:{PORT}", "cookie": cookie}
    connection.request("POST", f"/_calls/{route}", json.dumps(args), headers)
    reply = connection.getresponse()
    body = reply.read()
    assert reply.status == 200, (route, reply.status, body)
    return reply, json.loads(body)


def call(cookie, route, **args):
    return post(cookie, route, args)[1]


def sign_in(name):
    reply, _ = post("", "account/sign_in", {"email": f"{name}@example.com", "password": PASSWORD})
    return reply.getheader("set-cookie").split(";")[0]


def wait_for(what, attempt):
    for _ in range(600):
        if result := attempt():
            return result
        time.sleep(0.1)
    sys.exit(f"gave up waiting for {what}")


def is_listening():
    with socket.socket() as client:
        return client.connect_ex(("127.0.0.1", PORT)) == 0


def build_chart(admin):
    """Returns each person's path of teams, from the top down."""
    paths = [[call(admin, "teams/add", name="Top")]]
    for number in range(1, TEAMS):
        above = rng.choice(paths[: 1 + number // 4])
        paths.append(above + [call(admin, "teams/add", parent=above[-1], name=f"Team {number}")])
    placed = [rng.choice(paths) for _ in range(PEOPLE)]
    for path in paths:
        invitees = [{"name": f"P{n}", "email": f"p{n}@example.com"} for n in range(PEOPLE) if placed[n] == path]
        call(admin, "people/invite", invitees=invitees, team=path[-1])
    return placed


def mailed_codes(log_path):
    with open(log_path) as log:
        codes = set(re.findall(r"/reset#([\w.-]+)", log.read()))
    return codes if len(codes) == PEOPLE else None


def open_survey(admin):
    questions = [{"id": n, "text": f"Statement {n}"} for n in range(QUESTIONS)]
    survey = call(admin, "surveys/add", plan={"title": "Large", "minimum": MINIMUM, "questions": questions})
    call(admin, "surveys/open", seen=call(admin, "surveys/one", id=survey))
    return survey


def check_question(figures, rated):
    """`rated` has a path and a rating for each person who didn't skip this question."""
    published = {team: figure["published"] for team, figure in figures.items() if isinstance(figure, dict)}
    assert len(published) > TEAMS // 4
    for team, (average, replies) in published.items():
        ratings = [rating for path, rating in rated if team in path]
        assert replies == len(ratings)
        assert round(float(average) * 10) == (20 * sum(ratings) + len(ratings)) // (2 * len(ratings))

    # People who are in exactly the same published figures can't be told apart.
    crowds = Counter(tuple(team for team in path if team in published) for path, _ in rated)
    assert min(crowds.values()) >= MINIMUM


def run_survey(log_path):
    wait_for("the server", is_listening)
    admin = sign_in("admin")
    placed = build_chart(admin)
    ratings = [[rng.choice([None, 1, 2, 3, 3, 4, 4, 5]) for _ in range(QUESTIONS)] for _ in placed]
    codes = wait_for("the invitations", lambda: mailed_codes(log_path))
    survey = open_survey(admin)
    with ThreadPoolExecutor(4) as pool:
        list(pool.map(lambda code: call("", "reset/set_password", code=code, password=PASSWORD), codes))
        list(pool.map(lambda n: call(sign_in(f"p{n}"), "replies/send", id=survey, ratings=ratings[n]), range(PEOPLE)))

    chief = call(admin, "people/list")[0]["id"]
    call(admin, "teams/set_manager", id=placed[0][0], person=chief, is_manager=True)
    started = time.monotonic()
    call(admin, "surveys/close", id=survey)
    teams = call(admin, "results/one", id=survey)["teams"]
    print(f"closing and reading the results took {time.monotonic() - started:.2f} s")
    for question in range(QUESTIONS):
        rated = [(path, given[question]) for path, given in zip(placed, ratings) if given[question]]
        check_question({team["id"]: team["figures"][question] for team in teams}, rated)


with tempfile.TemporaryDirectory() as folder, open(f"{folder}/log", "w") as log:
    settings = {"PORT": str(PORT), "DATA": f"{folder}/data", "SMTP": "log"}
    first_admin = {"ADMIN_EMAIL": "admin@example.com", "ADMIN_PASSWORD": PASSWORD}
    server = subprocess.Popen([sys.argv[1]], env=os.environ | settings | first_admin, stdout=log, stderr=log)
    try:
        run_survey(log.name)
    finally:
        server.terminate()
        server.wait()
