"""Starts the built server, whose path is the script's argument, and calls its exports."""
import json, os, socket, subprocess, sys, tempfile, time
from http.client import HTTPConnection

PASSWORD = "a-long-password"
QUESTIONS = 20

with socket.socket() as probe:
    probe.bind(("127.0.0.1", 0))
    PORT = probe.getsockname()[1]


def post(cookie, route, args):
    connection = HTTPConnection("127.0.0.1", PORT, timeout=60)
    headers = {"content-type": "application/json", "origin": f"http://127.0.0.1:{PORT}", "cookie": cookie}
    connection.request("POST", f"/_calls/{route}", json.dumps(args, ensure_ascii=False).encode(), headers)
    reply = connection.getresponse()
    body = reply.read()
    assert reply.status == 200, (route, reply.status, body)
    return reply, json.loads(body)


def call(cookie, route, **args):
    return post(cookie, route, args)[1]


def sign_in(name):
    reply, _ = post("", "account/sign_in", {"email": f"{name}@example.com", "password": PASSWORD})
    return reply.getheader("set-cookie").split(";")[0]


def add_draft(admin, minimum=5):
    """Returns the id of a new draft, which has the most questions that a survey can."""
    questions = [{"id": n, "text": f"Statement {n}"} for n in range(QUESTIONS)]
    return call(admin, "surveys/add", plan={"title": "Large", "minimum": minimum, "questions": questions})


def open_survey(admin, minimum=5):
    survey = add_draft(admin, minimum)
    call(admin, "surveys/open", seen=call(admin, "surveys/one", id=survey))
    return survey


def wait_for(what, attempt):
    for _ in range(600):
        if result := attempt():
            return result
        time.sleep(0.1)
    sys.exit(f"gave up waiting for {what}")


def is_listening():
    with socket.socket() as client:
        return client.connect_ex(("127.0.0.1", PORT)) == 0


def with_new_server(run):
    """Passes `run` the path of the server's log."""
    with tempfile.TemporaryDirectory() as folder, open(f"{folder}/log", "w") as log:
        settings = {"PORT": str(PORT), "DATA": f"{folder}/data", "SMTP": "log"}
        first_admin = {"ADMIN_EMAIL": "admin@example.com", "ADMIN_PASSWORD": PASSWORD}
        server = subprocess.Popen([sys.argv[1]], env=os.environ | settings | first_admin, stdout=log, stderr=log)
        try:
            wait_for("the server", is_listening)
            run(log.name)
        finally:
            server.terminate()
            server.wait()
