#!/usr/bin/env python3
"""Gives every person, course, topic, group, section and question a name that mixes directions, and
goes through the screens and dialogs in Chromium. Each name has to run the way of its first letter,
and all that's around it from the left."""
import functools
import json
import re

import chromium
import faults
import server
from faults import expect

DIALOG = "dialog[open]"


class Names:
    """Makes names of five letters in three words, whose middle one runs the other way. `tail` is invisible."""

    def __init__(self, letters, middle, is_from_right, tail=""):
        self.letters, self.middle, self.is_from_right, self.tail = letters, middle, is_from_right, tail
        self.pattern = re.compile(f"{letters[:2]}{middle}[{letters}]{{2}}")
        self.count = 0

    def new(self):
        self.count += 1
        first, second = divmod(self.count, len(self.letters))
        return f"{self.letters[:2]} {self.middle} {self.letters[first]}{self.letters[second]}{self.tail}"


STYLES = [
    Names("אבגדהוזחטי", "x", is_from_right=True),
    # These try to get out of their own place. They close an isolate or end the paragraph, and then
    # reverse what follows, or open an isolate and leave it so.
    Names("بتثجحخسشصض", "x", is_from_right=True, tail="\u2069\u202e\u2067"),
    Names("qzjkvwbdgh", "א", is_from_right=False, tail="\u2029\u202e"),
]


def is_left_of(one, other):
    """Whether all of the first glyphs are left of all the others that share their line."""
    return all(a.x <= b.x for a in one for b in other if abs(a.y - b.y) < 8)


def is_in_order(pieces):
    return all(map(is_left_of, pieces, pieces[1:]))


def check(tab, names, where):
    # A field for a name gets one if it's empty. A tooltip and the tab's title are drawn as plain text.
    tab.evaluate(f"""{{
      for (const field of document.querySelectorAll("input:not([type], [inputmode]), input[type=search]")) {{
        field.value ||= {json.dumps(names.new())}
      }}
      const tips = [...document.querySelectorAll("[data-tip]")].map(it => it.dataset.tip)
      for (const textContent of [...tips, document.title]) {{
        document.body.append(Object.assign(document.createElement("div"), {{ textContent }}))
      }}
    }}""")

    found = 0
    for block in tab.blocks():
        text, pieces, at = "".join(it.character for it in block.glyphs), [], 0
        while at < len(text):
            style = next((it for it in STYLES if it.pattern.match(text, at)), None)
            end = at + (5 if style else 1)
            pieces.append(block.glyphs[at:end])
            if style:
                found += 1
                words = [[block.glyphs[at + offset]] for offset in [0, 2, 3]]
                words = words[::-1] if style.is_from_right else words
                expect(is_in_order(words), f"{where}: a name runs the wrong way in {text!r}")
            at = end
        expect(is_in_order(pieces), f"{where}: a name puts what's around it out of order in {text!r}")
    assert found > 0, f"{where} shows no name"


class Paper:
    """A paper whose history has every kind of entry that names something. Its approval has been
    cleared, by an edit that leaves its first topic short, and one swap would mend that."""

    def __init__(self, names, number):
        """`number` ends each person's address, to tell them from those of another paper."""
        self.names, self.number = names, number
        self.leader, self.lecturer, self.leaver, self.invitee = [
            server.joined(f"{role}{number}", posing_as=names.new()) for role in ["leader", "lecturer", "leaver", "invitee"]
        ]
        self.id = self.lecturer.call("papers/start", heading={"course": names.new(), "sitting": names.new()})
        self.home = f"/papers/{self.id}"
        self.add_team()
        self.add_subjects()
        self.add_questions()

    def add_team(self):
        for person, role in [(self.leader, "leader"), (self.leaver, "leaver")]:
            self.call(self.lecturer, "team/invite", address=self.address_of(role))
            self.call(person, "team/accept")
        self.call(self.lecturer, "team/hand_over", person_id=self.id_of("leader"))
        self.call(self.leader, "team/remove", person_id=self.id_of("leaver"))
        self.call(self.leader, "team/invite", address=self.address_of("invitee"))

    def add_subjects(self):
        leader, new_name = self.leader, self.names.new
        topics = [self.call(leader, "topics/add", target={"name": new_name(), "minimum": 5}) for _ in range(4)]
        for _ in range(2):
            self.call(leader, "groups/add", topic_ids=topics[:2], target={"name": new_name(), "minimum": 5})
        plan = self.get()["exam"]["plan"]
        topic, group = plan["topics"][0], plan["groups"][0]
        changes = {"name": new_name(), "minimum": 10}
        self.call(leader, "topics/update", id=topic["id"], change={"was": topic["target"], "now": changes})
        changes = {"name": new_name(), "minimum": 10, "topic_ids": topics[:3]}
        self.call(leader, "groups/update", id=group["id"], change={"was": group["grouping"], "now": changes})
        self.call(leader, "groups/remove", seen=plan["groups"][1])
        self.call(leader, "topics/remove", seen=plan["topics"][3])
        self.topics, self.group = topics[:3], group["id"]

    def add_questions(self):
        leader, lecturer, new_name = self.leader, self.lecturer, self.names.new

        def content(*marks):
            return {"title": new_name(), "shares": [{"topic_id": id, "marks": it} for id, it in zip(self.topics, marks)]}

        self.edited, other, self.spare, _ = [self.call(leader, "questions/add", content=content(10, 10, 10)) for _ in range(4)]
        *passed, removed = self.get()["exam"]["questions"]
        self.call(leader, "questions/remove", seen=removed)
        for question in passed:
            self.call(leader, "questions/pass_on", seen=question, person_id=self.id_of("lecturer"))
        section = self.call(leader, "sections/add", rubric={"title": new_name(), "required": 1})
        for id in [self.edited, other]:
            self.call(leader, "sections/place", question_id=id, section_id=section)
        self.call(leader, "comments/add", question_id=self.edited, text="Fine by me.")
        self.approve(named=[])

        for id, marks in [(self.edited, (5, 15, 10)), (other, (12, 8, 10)), (self.spare, (11, 9, 10))]:
            was = self.call(lecturer, "questions/to_edit", id=id)
            self.call(lecturer, "questions/update", id=id, change={"was": was, "now": content(*marks)})

    def address_of(self, role):
        return f"{role}{self.number}@example.com"

    def id_of(self, role):
        colleagues = self.call(self.lecturer, "team/get")["colleagues"]
        return next(it["id"] for it in colleagues if it["email"] == self.address_of(role))

    def approve(self, named):
        self.call(self.leader, "approval/give", revision=self.get()["revision"], named=named)

    def section(self):
        [only] = self.get()["exam"]["plan"]["sections"]
        return only

    def call(self, person, export, **arguments):
        return person.call(export, paper_id=self.id, **arguments)

    def get(self):
        return self.lecturer.call("papers/get", id=self.id)


def check_changed_form(tab, paper):
    """The section is retitled elsewhere while the leader is typing, and the form quotes its new title.
    That's Stet's own notice, from which the app can't remove a tail, so this title has none."""
    names, section = paper.names, paper.section()
    tab.visit(paper.leader, f"{paper.home}/sections")
    tab.click("Edit Section A", DIALOG)
    tab.evaluate("document.querySelector('dialog[open] input').select()")
    tab.send("Input.insertText", text=names.new())

    retitled = section["rubric"] | {"title": names.new().removesuffix(names.tail)}
    paper.call(paper.leader, "sections/update", id=section["id"], change={"was": section["rubric"], "now": retitled})
    tab.wait_until(f"document.querySelector('.heading').textContent.includes({json.dumps(retitled['title'])})")
    tab.click("Save", DIALOG, "while you were editing")
    check(tab, names, "A form whose value has changed")


def stop(tab, names, person, address, *presses):
    """Checks a screen, and again after each press, which has the arguments of `tab.click`."""
    tab.visit(person, address)
    where = re.sub(r"[0-9a-z-]{20,}", "ID", address)
    check(tab, names, where)
    for label, *until in presses:
        tab.click(label, *until)
        check(tab, names, f"{where}, after {label!r}")


def tour_as_leader(tab, paper):
    home, name = paper.home, paper.names.letters[:2]
    visit = functools.partial(stop, tab, paper.names, paper.leader)
    visit(home, (f"Edit {name}", DIALOG))
    visit(home, (f"Remove {name}", DIALOG), ("Remove", "body", "Take it out first."))
    visit(f"{home}?topic={paper.group}", (f"Edit {name}", DIALOG))
    visit(f"{home}?topic={paper.group}", (f"Remove {name}", DIALOG))
    visit(home, ("Apply: Swap", "body:not(:has(.blocked))", "is now spare."), ("Approve the paper", DIALOG))
    paper.approve(named=paper.section()["question_ids"])
    visit(home)
    visit(f"{home}/sections", ("Edit Section A", DIALOG))
    visit(f"{home}/preview", ("Edit the heading", DIALOG))
    visit(f"{home}/team", (f"Make {name}", DIALOG))
    visit(f"{home}/team", (f"Remove {name}", DIALOG))


def tour_as_others(tab, paper, admin):
    """It ends with a takeover, so the leader can do nothing afterwards."""
    home, lecturer = paper.home, paper.lecturer
    visit = functools.partial(stop, tab, paper.names)
    visit(lecturer, "/", ("New paper", DIALOG))
    visit(lecturer, f"{home}/questions", ("Filter by Author", ":popover-open"))
    visit(lecturer, f"{home}/questions/{paper.spare}/edit")
    visit(lecturer, f"{home}/questions/{paper.edited}", ("Pass on", DIALOG))
    visit(lecturer, f"{home}/questions/{paper.edited}", ("Remove", DIALOG))
    visit(lecturer, f"{home}/sections")
    visit(paper.invitee, "/")
    visit(admin, "/people")
    admin.call("people/set_disabled", id=paper.id_of("leader"), is_disabled=True)
    visit(lecturer, f"{home}/team", ("Take over", DIALOG))
    paper.call(lecturer, "team/take_over")
    visit(lecturer, f"{home}/history")


def main():
    with server.running() as admin, chromium.open_tab() as tab:
        for number, names in enumerate(STYLES):
            paper = Paper(names, number)
            tour_as_leader(tab, paper)
            check_changed_form(tab, paper)
            tour_as_others(tab, paper, admin)

    faults.report()


main()
