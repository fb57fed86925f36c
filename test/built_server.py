"""What the scripts share: starting the built server, and calling it as someone."""
import contextlib
import json
import os
import re
import subprocess
import time
import urllib.error
import urllib.request
import uuid

URL = os.environ["URL"]
ADMIN_EMAIL, PASSWORD = "admin@example.com", "a-password"


class Person:
    def __init__(self, name):
        self.name, self.cookie = name, ""

    def call(self, export, **arguments):
        headers = {
            "content-type": "application/json",
            "origin": URL,
            "cookie": self.cookie,
            "idempotency-key": str(uuid.uuid4()),
        }
        body = json.dumps(arguments, ensure_ascii=False).encode()
        request = urllib.request.Request(f"{URL}/_calls/{export}", body, headers)
        try:
            reply = urllib.request.urlopen(request, timeout=30)
        except urllib.error.HTTPError as refusal:
            raise Refused(f"{export}: {refusal.code} {refusal.read().decode()}") from None
        if cookies := reply.headers.get_all("set-cookie"):
            self.cookie = "; ".join(cookie.split(";")[0] for cookie in cookies)
        return json.loads(reply.read() or "null")


class Refused(Exception):
    pass


def eventually(attempt):
    for _ in range(300):
        try:
            if result := attempt():
                return result
        except OSError:
            pass
        time.sleep(0.1)
    raise TimeoutError("the server didn't get there in 30 seconds")


def mailed_code(email):
    with open("server.log") as log:
        return re.search(rf'to "{re.escape(email)}".*?/reset#(\w+)', log.read(), re.S)


# An invitation works whether or not anyone may join by themselves.
def join(name):
    person, email = Person(name), f"{name}@example.com"
    admin.call("people/invite", name=name, email=email, role="member")
    person.call("reset/set_password", code=eventually(lambda: mailed_code(email))[1], password=PASSWORD)
    person.call("account/sign_in", email=email, password=PASSWORD)
    return person


# Returns the organizer of a new family, who is a volunteer too.
def founder(name, family_name):
    organizer = join(name)
    organizer.call("family/start", name=family_name)
    organizer.call("lives/set_volunteering", is_volunteer=True)
    return organizer


# Returns someone new, whom `organizer` has let in.
def let_in(organizer, name):
    person = join(name)
    person.call("family/ask_to_join", family_id=organizer.call("family/roster")["family_id"])
    seat = organizer.call("family/roster")["newcomers"][0]["seat"]
    organizer.call("family/set_standing", seen=seat, standing="member")
    return person


admin = Person("admin")


@contextlib.contextmanager
def running():
    settings = dict(SMTP="log", ADMIN_EMAIL=ADMIN_EMAIL, ADMIN_PASSWORD=PASSWORD)
    with open("server.log", "w") as log:
        server = subprocess.Popen([os.environ["PROGRAM"]], stdout=log, stderr=log, env={**os.environ, **settings})
    try:
        eventually(lambda: urllib.request.urlopen(f"{URL}/healthz"))
        admin.call("account/sign_in", email=ADMIN_EMAIL, password=PASSWORD)
        yield
    finally:
        server.terminate()
        server.wait()
