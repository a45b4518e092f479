#!/usr/bin/env python3
"""Builds the largest paper that's allowed on the real server, checks its figures, and approves it.
A second leader then reads it and approves it, and is disabled, and the first takes it back. Last, she
passes every question on to him."""
import hashlib
import json
import urllib.error

import server

TOPICS, GROUPS, SECTIONS, QUESTIONS, WORDING = 40, 20, 26, 200, 5_000
INVITATIONS = 500  # There's no limit.

# Each section's questions, by number. The last has as wide a choice as there can be, since that takes
# the most work.
LAYOUT = [[question] for question in range(SECTIONS - 1)] + [range(SECTIONS - 1, QUESTIONS)]
REQUIRED = [(len(section) + 1) // 2 for section in LAYOUT]


def marks(question, topic):
    return (question * 37 + topic * 101) % 1_001


def content(question, topic_ids, letter="𝑥"):
    shares = [{"topic_id": id, "marks": marks(question, at)} for at, id in enumerate(topic_ids)]
    return {"title": f"Question {question}", "wording": letter * WORDING, "shares": shares}


def add_topics(ann, paper):
    """Returns their ids."""
    targets = [{"name": f"Topic {topic}", "minimum": 1_000} for topic in range(TOPICS)]
    return [ann.call("topics/add", paper_id=paper, target=target) for target in targets]


def add_questions(ann, paper, topic_ids):
    """Fills the sections, and then edits the last question."""
    for section, count in zip(LAYOUT, REQUIRED):
        section_id = ann.call("sections/add", paper_id=paper, rubric={"required": count})
        for question in section:
            id = ann.call("questions/add", paper_id=paper, content=content(question, topic_ids))
            ann.call("sections/place", paper_id=paper, question_id=id, section_id=section_id)

    last = QUESTIONS - 1
    change = {"was": content(last, topic_ids), "now": content(last, topic_ids, "𝑦")}
    ann.call("questions/update", paper_id=paper, id=id, change=change)


def add_groups(ann, paper, topic_ids):
    """Each group lacks one topic. The first is made again, and the second is changed to have them all.
    Returns each group's topics by number, in the order that the groups end up in."""

    def add_group(name, topics):
        target = {"name": name, "minimum": 1_000}
        ann.call("groups/add", paper_id=paper, topic_ids=[topic_ids[at] for at in topics], target=target)

    groups = [[topic for topic in range(TOPICS) if topic != group] for group in range(GROUPS)]
    for number, topics in enumerate(groups):
        add_group(f"Group {number}", topics)
    first, second = ann.call("papers/get", id=paper)["exam"]["plan"]["groups"][:2]
    ann.call("groups/remove", paper_id=paper, seen=first)
    add_group("Group 0", groups[0])
    change = {"was": second["grouping"], "now": second["grouping"] | {"topic_ids": topic_ids}}
    ann.call("groups/update", paper_id=paper, id=second["id"], change=change)
    return [range(TOPICS)] + groups[2:] + groups[:1]


def check_limits(ann, paper, topic_ids):
    def expect_refusal(words, export, **arguments):
        try:
            ann.call(export, paper_id=paper, **arguments)
        except urllib.error.HTTPError as refusal:
            assert words in json.load(refusal)["message"]
        else:
            raise AssertionError(f"{export} went over its limit")

    more = {"name": "More", "minimum": 0}
    expect_refusal("up to 20", "groups/add", topic_ids=topic_ids, target=more)
    expect_refusal("up to 40", "topics/add", target=more)
    expect_refusal("up to 26", "sections/add", rubric={"required": 1})
    expect_refusal("up to 200", "questions/add", content=content(0, topic_ids))


def check_figures(ann, groups):
    standings = ann.call("papers/list")[0]["standings"]
    assert len(standings) == TOPICS + GROUPS
    for standing, topics in zip(standings, [[topic] for topic in range(TOPICS)] + groups):
        totals = [sum(marks(question, topic) for topic in topics) for question in range(QUESTIONS)]
        ordered = [sorted(totals[question] for question in section) for section in LAYOUT]
        fewest = sum(sum(row[:count]) for row, count in zip(ordered, REQUIRED))
        most = sum(sum(row[-count:]) for row, count in zip(ordered, REQUIRED))
        assert standing["span"] == {"fewest": fewest, "most": most}


def check_approval(ann, paper):
    revision = ann.call("papers/get", id=paper)["revision"]
    ann.call("approval/give", paper_id=paper, revision=revision, named=[])
    assert "approved" in ann.call("papers/get", id=paper)["status"]


def hand_over(ann, bo, paper):
    """Returns Bo's id."""
    ann.call("team/invite", paper_id=paper, address="bo@example.com")
    bo.call("team/accept", paper_id=paper)
    bo_id = ann.call("team/get", paper_id=paper)["colleagues"][1]["id"]
    ann.call("team/hand_over", paper_id=paper, person_id=bo_id)
    return bo_id


# Fingerprints are saved, so if the server's ever differ from these, all that's been read is lost.
def as_shown(question):
    text = json.dumps(question["content"], ensure_ascii=False, separators=(",", ":"))
    return {"id": question["id"], "fingerprint": hashlib.sha256(text.encode()).hexdigest()}


def check_reading(bo, paper):
    opened = bo.call("papers/get", id=paper)
    shown = [as_shown(question) for question in opened["exam"]["questions"]]
    assert len(bo.call("readings/unread", paper_id=paper)) == QUESTIONS
    bo.call("readings/note", paper_id=paper, questions=shown[1:])
    assert [it["title"] for it in bo.call("readings/unread", paper_id=paper)] == ["Question 0"]
    bo.call("approval/give", paper_id=paper, revision=opened["revision"], named=[shown[0]["id"]])
    assert bo.call("readings/unread", paper_id=paper) == []


def check_takeover(ann, bo, bo_id, paper):
    for guest in range(INVITATIONS):
        bo.call("team/invite", paper_id=paper, address=f"guest{guest}@example.com")
    ann.call("people/set_disabled", id=bo_id, is_disabled=True)  # She's the admin too.
    assert ann.call("team/is_stranded", paper_id=paper)
    ann.call("team/take_over", paper_id=paper)
    assert ann.call("team/get", paper_id=paper)["invitees"] == []
    ann.call("people/set_disabled", id=bo_id, is_disabled=False)


def check_passing_on(ann, paper):
    before, standings = ann.call("papers/get", id=paper), ann.call("papers/list")[0]["standings"]
    for question in before["exam"]["questions"]:
        [bo] = ann.call("questions/get", paper_id=paper, id=question["id"])["may_pass_to"]
        ann.call("questions/pass_on", paper_id=paper, seen=question, person_id=bo["id"])

    after = ann.call("papers/get", id=paper)
    passed = [question | {"author": "bo"} for question in before["exam"]["questions"]]
    assert after["exam"] == before["exam"] | {"questions": passed}
    assert after["revision"] == before["revision"] + QUESTIONS
    assert ann.call("papers/list")[0]["standings"] == standings
    assert ann.call("readings/unread", paper_id=paper) == []


def main():
    with server.running() as ann:
        paper = ann.call("papers/start", heading={"course": "Everything", "sitting": "May"})
        topic_ids = add_topics(ann, paper)
        add_questions(ann, paper, topic_ids)
        groups = add_groups(ann, paper, topic_ids)
        check_limits(ann, paper, topic_ids)
        check_figures(ann, groups)
        check_approval(ann, paper)

        bo = server.joined("bo")
        bo_id = hand_over(ann, bo, paper)
        check_reading(bo, paper)
        check_takeover(ann, bo, bo_id, paper)
        check_passing_on(ann, paper)


main()
