#!/usr/bin/env python3
"""Builds the largest paper that's allowed on the real server, checks its figures, and approves it."""
import json
import os
import subprocess
import time
import urllib.error
import urllib.request
import uuid

TOPICS, SECTIONS, QUESTIONS, WORDING = 40, 26, 200, 5_000
URL = os.environ["URL"]
ADMIN = {"ADMIN_EMAIL": "ann@example.com", "ADMIN_PASSWORD": "a-long-password"}
cookie = ""


def call(export, **arguments):
    global cookie
    headers = {
        "Content-Type": "application/json",
        "Idempotency-Key": str(uuid.uuid4()),
        "Origin": URL,
        "Cookie": cookie,
    }
    body = json.dumps(arguments, ensure_ascii=False).encode()
    request = urllib.request.Request(f"{URL}/_calls/{export}", body, headers)
    with urllib.request.urlopen(request, timeout=30) as reply:
        if given := reply.headers.get_all("Set-Cookie"):
            cookie = "; ".join(line.split(";")[0] for line in given)
        return json.load(reply)


def expect_refusal(words, export, **arguments):
    try:
        call(export, **arguments)
    except urllib.error.HTTPError as refusal:
        assert words in json.load(refusal)["message"]
    else:
        raise AssertionError(f"{export} went over its limit")


def wait_for_server():
    for _ in range(300):
        try:
            return urllib.request.urlopen(f"{URL}/healthz", timeout=5).close()
        except OSError:
            time.sleep(0.1)
    raise AssertionError("the server didn't start")


def marks(question, topic):
    return (question * 37 + topic * 101) % 1_001


def content(question, topic_ids, letter="𝑥"):
    shares = [{"topic_id": id, "marks": marks(question, at)} for at, id in enumerate(topic_ids)]
    return {"title": f"Question {question}", "wording": letter * WORDING, "shares": shares}


def check_largest_paper():
    call("account/sign_in", email=ADMIN["ADMIN_EMAIL"], password=ADMIN["ADMIN_PASSWORD"])
    paper = call("papers/start", heading={"course": "Everything", "sitting": "May"})
    topic_ids = [
        call("topics/add", paper_id=paper, target={"name": f"Topic {topic}", "minimum": 1_000})
        for topic in range(TOPICS)
    ]

    # The last section has as wide a choice as there can be, since that takes the most work.
    sections = [[question] for question in range(SECTIONS - 1)] + [range(SECTIONS - 1, QUESTIONS)]
    required = [(len(section) + 1) // 2 for section in sections]
    for section, count in zip(sections, required):
        section_id = call("sections/add", paper_id=paper, rubric={"required": count})
        for question in section:
            id = call("questions/add", paper_id=paper, content=content(question, topic_ids))
            call("sections/place", paper_id=paper, question_id=id, section_id=section_id)

    last = QUESTIONS - 1
    change = {"was": content(last, topic_ids), "now": content(last, topic_ids, "𝑦")}
    call("questions/update", paper_id=paper, id=id, change=change)

    expect_refusal("up to 40", "topics/add", paper_id=paper, target={"name": "More", "minimum": 0})
    expect_refusal("up to 26", "sections/add", paper_id=paper, rubric={"required": 1})
    expect_refusal("up to 200", "questions/add", paper_id=paper, content=content(0, topic_ids))

    standings = call("papers/list")[0]["standings"]
    for topic in range(TOPICS):
        ordered = [sorted(marks(question, topic) for question in section) for section in sections]
        fewest = sum(sum(row[:count]) for row, count in zip(ordered, required))
        most = sum(sum(row[-count:]) for row, count in zip(ordered, required))
        assert standings[topic]["span"] == {"fewest": fewest, "most": most}

    call("approval/give", paper_id=paper, revision=call("papers/get", id=paper)["revision"], named=[])
    assert "approved" in call("papers/get", id=paper)["status"]


server = subprocess.Popen([os.environ["PROGRAM"]], env=os.environ | ADMIN)
try:
    wait_for_server()
    check_largest_paper()
finally:
    server.terminate()
    server.wait()
