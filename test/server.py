"""Runs the built server for a script. Each call to it is made by a `Person`."""
import contextlib
import json
import os
import re
import subprocess
import tempfile
import time
import urllib.error
import urllib.request
import uuid

URL = os.environ["URL"]
ADMIN_EMAIL, PASSWORD = "ann@example.com", "a-long-password"
log = tempfile.NamedTemporaryFile()  # The server prints its mail here.


class Person:
    """Someone with a session of their own. They're a visitor until they sign in or join."""

    def __init__(self):
        self.cookies = {}

    def call(self, export, **arguments):
        headers = {
            "Content-Type": "application/json",
            "Idempotency-Key": str(uuid.uuid4()),
            "Origin": URL,
            "Cookie": "; ".join(f"{name}={value}" for name, value in self.cookies.items()),
        }
        body = json.dumps(arguments, ensure_ascii=False).encode()
        request = urllib.request.Request(f"{URL}/_calls/{export}", body, headers)
        with urllib.request.urlopen(request, timeout=30) as reply:
            if given := reply.headers.get_all("Set-Cookie"):
                self.cookies = dict(line.split(";")[0].split("=", 1) for line in given)
            return json.load(reply)


def joined(name, posing_as=None):
    """Their address is made from `name`, which they also give unless they're `posing_as` someone else."""
    person = Person()
    account = {"name": posing_as or name, "email": f"{name}@example.com", "password": PASSWORD}
    since = os.path.getsize(log.name)
    try:
        person.call("account/join", **account)
    except urllib.error.HTTPError as refusal:
        assert "code" in json.load(refusal)["message"]
    person.call("account/join", code=mailed_code(since), **account)
    return person


def mailed_code(since):
    for _ in range(300):
        with open(log.name) as printed:
            printed.seek(since)
            if mailed := re.search(r"mail: +(\w+-\w+-\w+)\n", printed.read()):
                return mailed[1]
        time.sleep(0.1)
    raise AssertionError("no code was mailed")


def wait_for_server():
    for _ in range(300):
        try:
            return urllib.request.urlopen(f"{URL}/healthz", timeout=5).close()
        except OSError:
            time.sleep(0.1)
    raise AssertionError("the server didn't start")


@contextlib.contextmanager
def running():
    """Gives the server's admin, who is signed in."""
    settings = os.environ | {"ADMIN_EMAIL": ADMIN_EMAIL, "ADMIN_PASSWORD": PASSWORD, "SMTP": "log"}
    process = subprocess.Popen([os.environ["PROGRAM"]], env=settings, stdout=log, stderr=log)
    try:
        wait_for_server()
        admin = Person()
        admin.call("account/sign_in", email=ADMIN_EMAIL, password=PASSWORD)
        yield admin
    except Exception:
        print(open(log.name).read()[-5_000:])
        raise
    finally:
        process.terminate()
        process.wait()
