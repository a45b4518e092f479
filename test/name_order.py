#!/usr/bin/env python3
"""Gives every person, course, topic, group, section and question a name that mixes directions, and
goes through the screens and dialogs in Chromium. Each name has to run the way of its first letter,
and all that's around it from the left."""
import json
import re

import chromium
import server
from server import ADMIN, call, join

faults = []


class Names:
    """Makes names of five letters in three words, whose middle one runs the other way. `tail` is invisible."""

    def __init__(self, letters, middle, is_from_right, tail=""):
        self.letters, self.middle, self.is_from_right, self.tail = letters, middle, is_from_right, tail
        self.pattern = re.compile(f"{letters[:2]}{middle}[{letters}]{{2}}")
        self.count = 0

    def new(self):
        self.count += 1
        first, second = divmod(self.count, len(self.letters))
        return f"{self.letters[:2]} {self.middle} {self.letters[first]}{self.letters[second]}{self.tail}"


STYLES = [
    Names("אבגדהוזחטי", "x", is_from_right=True),
    # These try to get out of their own place. They close an isolate or end the paragraph, and then
    # reverse what follows, or open an isolate and leave it so.
    Names("بتثجحخسشصض", "x", is_from_right=True, tail="\u2069\u202e\u2067"),
    Names("qzjkvwbdgh", "א", is_from_right=False, tail="\u2029\u202e"),
]


def is_left_of(one, other):
    """Whether all of the first glyphs are left of all the others that share their line."""
    return all(a.x <= b.x for a in one for b in other if abs(a.y - b.y) < 8)


def check(names, where):
    # A field for a name gets one if it's empty. A tooltip and the tab's title are drawn as plain text.
    tab.evaluate(f"""{{
      for (const field of document.querySelectorAll("input:not([type], [inputmode]), input[type=search]")) {{
        field.value ||= {json.dumps(names.new())}
      }}
      const tips = [...document.querySelectorAll("[data-tip]")].map(it => it.dataset.tip)
      for (const textContent of [...tips, document.title]) {{
        document.body.append(Object.assign(document.createElement("div"), {{ textContent }}))
      }}
    }}""")

    found = 0
    for block in tab.blocks():
        text, pieces, at = "".join(it.character for it in block.glyphs), [], 0
        while at < len(text):
            style = next((it for it in STYLES if it.pattern.match(text, at)), None)
            end = at + (5 if style else 1)
            pieces.append(block.glyphs[at:end])
            if style:
                found += 1
                words = [[block.glyphs[at + offset]] for offset in [0, 2, 3]]
                words = words[::-1] if style.is_from_right else words
                if not all(map(is_left_of, words, words[1:])):
                    faults.append(f"{where}: a name runs the wrong way in {text!r}")
            at = end
        if not all(map(is_left_of, pieces, pieces[1:])):
            faults.append(f"{where}: a name puts what's around it out of order in {text!r}")
    assert found > 0, f"{where} shows no name"


class Paper:
    """A paper whose history has every kind of entry that names something. Its approval has been
    cleared, by an edit that leaves its first topic short, and one swap would mend that."""

    def __init__(self, names, number):
        self.people = {}
        for person in ["leader", "lecturer", "leaver", "invitee"]:
            server.cookie = ""
            join(f"{person}{number}", posing_as=names.new())
            self.people[person] = server.cookie

        self.act_as("lecturer")
        self.id = call("papers/start", heading={"course": names.new(), "sitting": names.new()})
        self.home = f"/papers/{self.id}"
        for person in ["leader", "leaver"]:
            self.act_as("lecturer")
            self.call("team/invite", address=f"{person}{number}@example.com")
            self.act_as(person)
            self.call("team/accept")
        self.ids = {it["email"].split(f"{number}@")[0]: it["id"] for it in self.call("team/get")["colleagues"]}
        self.act_as("lecturer")
        self.call("team/hand_over", person_id=self.ids["leader"])
        self.act_as("leader")
        self.call("team/remove", person_id=self.ids["leaver"])
        self.call("team/invite", address=f"invitee{number}@example.com")
        self.add_subjects(names)
        self.add_questions(names)

    def add_subjects(self, names):
        topics = [self.call("topics/add", target={"name": names.new(), "minimum": 5}) for _ in range(4)]
        for _ in range(2):
            self.call("groups/add", topic_ids=topics[:2], target={"name": names.new(), "minimum": 5})
        plan = self.get()["exam"]["plan"]
        topic, group = plan["topics"][0], plan["groups"][0]
        changes = {"name": names.new(), "minimum": 10}
        self.call("topics/update", id=topic["id"], change={"was": topic["target"], "now": changes})
        changes = {"name": names.new(), "minimum": 10, "topic_ids": topics[:3]}
        self.call("groups/update", id=group["id"], change={"was": group["grouping"], "now": changes})
        self.call("groups/remove", seen=plan["groups"][1])
        self.call("topics/remove", seen=plan["topics"][3])
        self.topics, self.group = topics[:3], group["id"]

    def add_questions(self, names):
        def content(*marks):
            return {"title": names.new(), "shares": [{"topic_id": id, "marks": it} for id, it in zip(self.topics, marks)]}

        self.edited, other, self.spare, _ = [self.call("questions/add", content=content(10, 10, 10)) for _ in range(4)]
        *passed, removed = self.get()["exam"]["questions"]
        self.call("questions/remove", seen=removed)
        for question in passed:
            self.call("questions/pass_on", seen=question, person_id=self.ids["lecturer"])
        section = self.call("sections/add", rubric={"title": names.new(), "required": 1})
        for id in [self.edited, other]:
            self.call("sections/place", question_id=id, section_id=section)
        self.call("comments/add", question_id=self.edited, text="Fine by me.")
        self.call("approval/give", revision=self.get()["revision"], named=[])

        self.act_as("lecturer")
        for id, marks in [(self.edited, (5, 15, 10)), (other, (12, 8, 10)), (self.spare, (11, 9, 10))]:
            was = self.call("questions/to_edit", id=id)
            self.call("questions/update", id=id, change={"was": was, "now": content(*marks)})

    def act_as(self, person):
        server.cookie = self.people[person]

    def call(self, export, **arguments):
        return call(export, paper_id=self.id, **arguments)

    def get(self):
        return call("papers/get", id=self.id)


def tour(names, number):
    paper = Paper(names, number)
    home, dialog, name = paper.home, "dialog[open]", names.letters[:2]

    def stop(person, address, *presses):
        """Each press has the arguments of `tab.click`."""
        server.cookie = paper.people.get(person, admin)
        tab.visit(address)
        where = re.sub(r"[0-9a-z-]{20,}", "ID", address)
        check(names, where)
        for label, *until in presses:
            tab.click(label, *until)
            check(names, f"{where}, after {label!r}")

    stop("leader", home, (f"Edit {name}", dialog))
    stop("leader", home, (f"Remove {name}", dialog), ("Remove", "body", "Take it out first."))
    stop("leader", f"{home}?topic={paper.group}", (f"Edit {name}", dialog))
    stop("leader", f"{home}?topic={paper.group}", (f"Remove {name}", dialog))
    stop("leader", home, ("Apply: Swap", "body:not(:has(.blocked))", "is now spare."), ("Approve the paper", dialog))
    paper.call("approval/give", revision=paper.get()["revision"], named=paper.get()["exam"]["plan"]["sections"][0]["question_ids"])
    stop("leader", home)
    stop("leader", f"{home}/sections", ("Edit Section A", dialog))

    # The section is retitled elsewhere while she's typing, and the form quotes its new title. That's
    # Stet's own notice, from which the app can't remove a tail, so this title has none.
    tab.evaluate("document.querySelector('dialog[open] input').select()")
    tab.send("Input.insertText", text=names.new())
    [section] = paper.get()["exam"]["plan"]["sections"]
    retitled = section["rubric"] | {"title": names.new().removesuffix(names.tail)}
    paper.call("sections/update", id=section["id"], change={"was": section["rubric"], "now": retitled})
    tab.wait_until(f"document.querySelector('.heading').textContent.includes({json.dumps(retitled['title'])})")
    tab.click("Save", dialog, "while you were editing")
    check(names, "A form whose value has changed")

    stop("leader", f"{home}/preview", ("Edit the heading", dialog))
    stop("leader", f"{home}/team", (f"Make {name}", dialog))
    stop("leader", f"{home}/team", (f"Remove {name}", dialog))
    stop("lecturer", "/", ("New paper", dialog))
    stop("lecturer", f"{home}/questions", ("Filter by Author", ":popover-open"))
    stop("lecturer", f"{home}/questions/{paper.spare}/edit")
    stop("lecturer", f"{home}/questions/{paper.edited}", ("Pass on", dialog))
    stop("lecturer", f"{home}/questions/{paper.edited}", ("Remove", dialog))
    stop("lecturer", f"{home}/sections")
    stop("invitee", "/")
    stop("admin", "/people")
    call("people/set_disabled", id=paper.ids["leader"], is_disabled=True)
    stop("lecturer", f"{home}/team", ("Take over", dialog))
    paper.call("team/take_over")
    stop("lecturer", f"{home}/history")


with server.running(), chromium.open_tab() as tab:
    call("account/sign_in", email=ADMIN["ADMIN_EMAIL"], password=ADMIN["ADMIN_PASSWORD"])
    admin = server.cookie
    for number, names in enumerate(STYLES):
        tour(names, number)

assert not faults, "\n".join(["", *dict.fromkeys(faults)])
