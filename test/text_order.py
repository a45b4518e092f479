#!/usr/bin/env python3
"""Checks, in Chromium, the order in which Hebrew and Arabic text is drawn among English words."""
import random

import chromium
import faults
import server
from faults import expect

FIND_X = "חשבו את x אם y שווה 3"
WORKING = "Show your working."


class Paper:
    """Ann leads it. Students answer her Warm-up, and then two of the next four, which are Bo's."""

    def __init__(self, ann, bo):
        self.ann, self.bo = ann, bo
        self.id = ann.call("papers/start", heading={"course": "Physics", "sitting": "May"})
        self.home = f"/papers/{self.id}"
        targets = [{"name": "Heat", "minimum": 9}, {"name": "Waves", "minimum": 14}]
        self.topics = [ann.call("topics/add", paper_id=self.id, target=it) for it in targets]
        ann.call("team/invite", paper_id=self.id, address="bo@example.com")
        bo.call("team/accept", paper_id=self.id)

        warm_up = self.write(ann, "Warm-up", 4, 6)
        marks = {"Engines": (20, 0), "Organs": (0, 20), "Sunlight": (5, 15), "Ovens": (12, 8)}
        choices = [self.write(bo, title, *pair) for title, pair in marks.items()]
        self.engines = choices[0]
        for required, ids in [(1, [warm_up]), (2, choices)]:
            section = ann.call("sections/add", paper_id=self.id, rubric={"required": required})
            for id in ids:
                ann.call("sections/place", paper_id=self.id, question_id=id, section_id=section)

    def plan(self):
        return self.ann.call("papers/get", id=self.id)["exam"]["plan"]

    def shares(self, *marks):
        return [{"topic_id": id, "marks": it} for id, it in zip(self.topics, marks)]

    def write(self, author, title, *marks):
        return author.call("questions/add", paper_id=self.id, content={"title": title, "shares": self.shares(*marks)})

    def edit_engines(self, **changes):
        was = self.bo.call("questions/to_edit", paper_id=self.id, id=self.engines)
        self.bo.call("questions/update", paper_id=self.id, id=self.engines, change={"was": was, "now": was | changes})

    def put_everywhere(self, text):
        """Makes the text the instructions, Engines' wording, and a comment on it."""
        was = self.plan()["heading"]
        self.ann.call("papers/set_heading", id=self.id, change={"was": was, "now": was | {"instructions": text}})
        self.edit_engines(wording=text)
        self.bo.call("comments/add", paper_id=self.id, question_id=self.engines, text=text)


def places_of(text, blocks):
    """Each block that shows the text, with the glyphs of each of its words."""
    for block in blocks:
        at = "".join(it.character for it in block.glyphs).find("".join(text.split()))
        if at >= 0:
            words = []
            for word in text.split():
                words.append(block.glyphs[at : at + len(word)])
                at += len(word)
            yield block, words


def is_rising(numbers):
    return all(a < b for a, b in zip(numbers, numbers[1:]))


def check_paragraph(paragraph, is_from_right, blocks, where, count, centered=0):
    """It has to be shown `count` times, of which the first `centered` needn't start at an edge."""
    places = list(places_of(paragraph, blocks))
    expect(len(places) == count, f"{where} shows {paragraph!r} {len(places)} times")
    for number, (block, words) in enumerate(places):
        xs = [word[0].x for word in words]
        if paragraph.endswith("."):
            xs.append(words[-1][-1].x)
        expect(is_rising(xs[::-1] if is_from_right else xs), f"{where} has {paragraph!r} out of order")
        margin = block.right - xs[0] if is_from_right else xs[0] - block.left
        expect(number < centered or margin < 60, f"{where} starts {paragraph!r} {margin:.0f} pixels in")


def check_paragraphs(tab, paper, paragraphs):
    """`paragraphs` says of each whether it runs from the right."""
    paper.put_everywhere("\n".join(paragraphs))

    def check(where, count, centered=0):
        blocks = tab.blocks()
        for paragraph, is_from_right in paragraphs.items():
            check_paragraph(paragraph, is_from_right, blocks, where, count, centered)

    tab.visit(paper.bo, f"{paper.home}/questions/{paper.engines}/edit")
    check("Bo's form", 1)
    tab.visit(paper.bo, f"{paper.home}/questions/{paper.engines}")
    tab.evaluate("document.querySelector('textarea').focus()")
    tab.send("Input.insertText", text="\n".join(paragraphs))
    check("The question's screen, with its comment and its form for another,", 3)

    tab.visit(paper.ann, f"{paper.home}/preview")
    check("The Preview", 2, centered=1)
    tab.set_printing(True)
    check("The printout", 2, centered=1)
    tab.set_printing(False)
    tab.click("Edit the heading", until="dialog[open] textarea")
    check("The heading's form", 1)


def draw_paragraphs(rng):
    """Three paragraphs that each mix alphabets, and may have a number or a bracket before any letter."""
    alphabets = [("abcdegh", False), ("жзиклмн", False), ("אבגדהוז", True), ("بتثجحخس", True)]
    paragraphs = {}
    for _ in range(3):
        letters, is_from_right = rng.choice(alphabets)
        others = rng.choice([it for it, side in alphabets if side != is_from_right])
        words = ["".join(rng.choices(it, k=3)) for it in [letters, others, letters, others, letters]]
        paragraphs[rng.choice(["", "12 ", "(4) "]) + " ".join(words) + rng.choice(["", "."])] = is_from_right
    return paragraphs


def check_history_of_a_cut(tab, paper):
    for topic, name in zip(paper.plan()["topics"], ["חום", "موجات"]):
        change = {"was": topic["target"], "now": topic["target"] | {"name": name}}
        paper.ann.call("topics/update", paper_id=paper.id, id=topic["id"], change=change)
    paper.edit_engines(shares=paper.shares(15, 5))

    tab.visit(paper.bo, f"{paper.home}/history")
    [(_, words)] = places_of("חום 20 → 15, موجات 0 → 5", tab.blocks())
    expect(is_rising([word[0].x for word in words]), "The history has a change of marks out of order")
    spans = [it["span"] for it in paper.bo.call("papers/list")[0]["standings"]]
    assert spans == [{"fewest": 9, "most": 31}, {"fewest": 19, "most": 41}]


def main():
    with server.running() as ann, chromium.open_tab() as tab:
        bo = server.joined("bo")
        check_paragraphs(tab, Paper(ann, bo), {FIND_X: True, WORKING: False})
        for seed in range(8):
            check_paragraphs(tab, Paper(ann, bo), draw_paragraphs(random.Random(seed)))
        check_history_of_a_cut(tab, Paper(ann, bo))

    faults.report()


main()
