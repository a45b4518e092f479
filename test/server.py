"""Runs the built server for a script, and calls it as whoever has `cookie`."""
import contextlib
import json
import os
import re
import subprocess
import tempfile
import time
import urllib.error
import urllib.request
import uuid

URL = os.environ["URL"]
ADMIN = {"ADMIN_EMAIL": "ann@example.com", "ADMIN_PASSWORD": "a-long-password"}
cookie = ""
log = tempfile.NamedTemporaryFile()  # The server prints its mail here.


def call(export, **arguments):
    global cookie
    headers = {
        "Content-Type": "application/json",
        "Idempotency-Key": str(uuid.uuid4()),
        "Origin": URL,
        "Cookie": cookie,
    }
    body = json.dumps(arguments, ensure_ascii=False).encode()
    request = urllib.request.Request(f"{URL}/_calls/{export}", body, headers)
    with urllib.request.urlopen(request, timeout=30) as reply:
        if given := reply.headers.get_all("Set-Cookie"):
            cookie = "; ".join(line.split(";")[0] for line in given)
        return json.load(reply)


def join(name, posing_as=None):
    account = {"name": posing_as or name, "email": f"{name}@example.com", "password": "a-long-password"}
    since = os.path.getsize(log.name)
    try:
        call("account/join", **account)
    except urllib.error.HTTPError as refusal:
        assert "code" in json.load(refusal)["message"]
    for _ in range(300):
        with open(log.name) as printed:
            printed.seek(since)
            if mailed := re.search(r"mail: +(\w+-\w+-\w+)\n", printed.read()):
                return call("account/join", code=mailed[1], **account)
        time.sleep(0.1)
    raise AssertionError("no code was mailed")


def wait_for_server():
    for _ in range(300):
        try:
            return urllib.request.urlopen(f"{URL}/healthz", timeout=5).close()
        except OSError:
            time.sleep(0.1)
    raise AssertionError("the server didn't start")


@contextlib.contextmanager
def running():
    settings = os.environ | ADMIN | {"SMTP": "log"}
    process = subprocess.Popen([os.environ["PROGRAM"]], env=settings, stdout=log, stderr=log)
    try:
        wait_for_server()
        yield
    except Exception:
        print(open(log.name).read()[-5_000:])
        raise
    finally:
        process.terminate()
        process.wait()
