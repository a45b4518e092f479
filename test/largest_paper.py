#!/usr/bin/env python3
"""Builds the largest paper that's allowed on the real server, checks its figures, and approves it.
A second leader then reads it and approves it, and is disabled, and the first takes it back. Last, she
passes every question on to him."""
import hashlib
import json
import urllib.error

import server
from server import ADMIN, call, join

TOPICS, GROUPS, SECTIONS, QUESTIONS, WORDING = 40, 20, 26, 200, 5_000
INVITATIONS = 500  # There's no limit.


def expect_refusal(words, export, **arguments):
    try:
        call(export, **arguments)
    except urllib.error.HTTPError as refusal:
        assert words in json.load(refusal)["message"]
    else:
        raise AssertionError(f"{export} went over its limit")


def marks(question, topic):
    return (question * 37 + topic * 101) % 1_001


def content(question, topic_ids, letter="𝑥"):
    shares = [{"topic_id": id, "marks": marks(question, at)} for at, id in enumerate(topic_ids)]
    return {"title": f"Question {question}", "wording": letter * WORDING, "shares": shares}


def check_largest_paper():
    call("account/sign_in", email=ADMIN["ADMIN_EMAIL"], password=ADMIN["ADMIN_PASSWORD"])
    paper = call("papers/start", heading={"course": "Everything", "sitting": "May"})
    topic_ids = [
        call("topics/add", paper_id=paper, target={"name": f"Topic {topic}", "minimum": 1_000})
        for topic in range(TOPICS)
    ]

    # The last section has as wide a choice as there can be, since that takes the most work.
    sections = [[question] for question in range(SECTIONS - 1)] + [range(SECTIONS - 1, QUESTIONS)]
    required = [(len(section) + 1) // 2 for section in sections]
    for section, count in zip(sections, required):
        section_id = call("sections/add", paper_id=paper, rubric={"required": count})
        for question in section:
            id = call("questions/add", paper_id=paper, content=content(question, topic_ids))
            call("sections/place", paper_id=paper, question_id=id, section_id=section_id)

    last = QUESTIONS - 1
    change = {"was": content(last, topic_ids), "now": content(last, topic_ids, "𝑦")}
    call("questions/update", paper_id=paper, id=id, change=change)

    # Each group lacks one topic. The first is made again, and the second is changed to have them all.
    def add_group(name, topics):
        target = {"name": name, "minimum": 1_000}
        call("groups/add", paper_id=paper, topic_ids=[topic_ids[at] for at in topics], target=target)

    groups = [[topic for topic in range(TOPICS) if topic != group] for group in range(GROUPS)]
    for number, topics in enumerate(groups):
        add_group(f"Group {number}", topics)
    first, second = call("papers/get", id=paper)["exam"]["plan"]["groups"][:2]
    call("groups/remove", paper_id=paper, seen=first)
    add_group("Group 0", groups[0])
    change = {"was": second["grouping"], "now": second["grouping"] | {"topic_ids": topic_ids}}
    call("groups/update", paper_id=paper, id=second["id"], change=change)
    groups = [range(TOPICS)] + groups[2:] + groups[:1]

    more = {"name": "More", "minimum": 0}
    expect_refusal("up to 20", "groups/add", paper_id=paper, topic_ids=topic_ids, target=more)
    expect_refusal("up to 40", "topics/add", paper_id=paper, target=more)
    expect_refusal("up to 26", "sections/add", paper_id=paper, rubric={"required": 1})
    expect_refusal("up to 200", "questions/add", paper_id=paper, content=content(0, topic_ids))

    standings = call("papers/list")[0]["standings"]
    assert len(standings) == TOPICS + GROUPS
    for standing, topics in zip(standings, [[topic] for topic in range(TOPICS)] + groups):
        totals = [sum(marks(question, topic) for topic in topics) for question in range(QUESTIONS)]
        ordered = [sorted(totals[question] for question in section) for section in sections]
        fewest = sum(sum(row[:count]) for row, count in zip(ordered, required))
        most = sum(sum(row[-count:]) for row, count in zip(ordered, required))
        assert standing["span"] == {"fewest": fewest, "most": most}

    call("approval/give", paper_id=paper, revision=call("papers/get", id=paper)["revision"], named=[])
    assert "approved" in call("papers/get", id=paper)["status"]
    return paper


# Fingerprints are saved, so if the server's ever differ from these, all that's been read is lost.
def as_shown(question):
    text = json.dumps(question["content"], ensure_ascii=False, separators=(",", ":"))
    return {"id": question["id"], "fingerprint": hashlib.sha256(text.encode()).hexdigest()}


def check_change_of_leader(paper):
    call("team/invite", paper_id=paper, address="bo@example.com")
    ann, server.cookie = server.cookie, ""
    join("bo")
    call("team/accept", paper_id=paper)
    bo, server.cookie = server.cookie, ann
    bo_id = call("team/get", paper_id=paper)["colleagues"][1]["id"]
    call("team/hand_over", paper_id=paper, person_id=bo_id)

    server.cookie = bo
    opened = call("papers/get", id=paper)
    shown = [as_shown(question) for question in opened["exam"]["questions"]]
    assert len(call("readings/unread", paper_id=paper)) == QUESTIONS
    call("readings/note", paper_id=paper, questions=shown[1:])
    assert [it["title"] for it in call("readings/unread", paper_id=paper)] == ["Question 0"]
    call("approval/give", paper_id=paper, revision=opened["revision"], named=[shown[0]["id"]])
    assert call("readings/unread", paper_id=paper) == []

    for guest in range(INVITATIONS):
        call("team/invite", paper_id=paper, address=f"guest{guest}@example.com")
    server.cookie = ann
    call("people/set_disabled", id=bo_id, is_disabled=True)
    assert call("team/is_stranded", paper_id=paper)
    call("team/take_over", paper_id=paper)
    assert call("team/get", paper_id=paper)["invitees"] == []
    call("people/set_disabled", id=bo_id, is_disabled=False)


def check_passing_on(paper):
    before, standings = call("papers/get", id=paper), call("papers/list")[0]["standings"]
    for question in before["exam"]["questions"]:
        [bo] = call("questions/get", paper_id=paper, id=question["id"])["may_pass_to"]
        call("questions/pass_on", paper_id=paper, seen=question, person_id=bo["id"])

    after = call("papers/get", id=paper)
    passed = [question | {"author": "bo"} for question in before["exam"]["questions"]]
    assert after["exam"] == before["exam"] | {"questions": passed}
    assert after["revision"] == before["revision"] + QUESTIONS
    assert call("papers/list")[0]["standings"] == standings
    assert call("readings/unread", paper_id=paper) == []


with server.running():
    largest = check_largest_paper()
    check_change_of_leader(largest)
    check_passing_on(largest)
