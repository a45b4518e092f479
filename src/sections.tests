import tasks
import test_tabs { css }
import server/scenarios { wait }
import ./helpers { go, LedPaper }
import ./main { play }
import ./physics { Physics }
import ./questions

with scenarios

fn layout(paper: Physics) -> List<Text> {
  paper.now().exam.parts().map(part => part.questions.map(it => it.content.title).join(" "))
}

test "a question is in one place at a time, just where the leader puts it" {
  play(() => {
    paper = physics.arranged()
    (ovens, organs) = (paper.question("Ovens").id, paper.question("Organs").id)
    paper.ann.send(Server.sections.place(paper.id, ovens, paper.section(1).id, organs))
    expect layout(paper) == ["Warm-up", "Engines Ovens Organs Sunlight"]

    // Organs isn't in this section, as can happen on a screen that's out of date.
    paper.ann.send(Server.sections.place(paper.id, ovens, paper.section(0).id, organs))
    paper.ann.send(Server.sections.place(paper.id, organs, none, none))
    expect layout(paper) == ["Warm-up Ovens", "Engines Sunlight"]
    expect paper.ann.send(Server.sections.place(paper.id, ovens, "gone", none)) fails e
      and e.message == "That section has been removed."
  })
}

test "a swap keeps the question's place, and is refused if the paper has changed" {
  play(() => {
    paper = physics.arranged()
    (organs, lasers) = (paper.question("Organs").id, paper.question("Lasers").id)
    stale = Server.sections.swap(paper.id, Seen.of(paper.now().revision), organs, lasers)
    paper.set_marks(paper.cy, "Lasers", 0, 20)
    expect paper.ann.send(stale) fails e and e.code == "changed_elsewhere"
    paper.ann.send(Server.sections.swap(paper.id, Seen.of(paper.now().revision), organs, lasers))
    expect layout(paper) == ["Warm-up", "Engines Lasers Sunlight Ovens"]
  })
}

test "a swap is refused unless it takes out a placed question and puts in a spare" {
  play(() => {
    paper = physics.arranged()
    (organs, ovens, lasers) =
      (paper.question("Organs").id, paper.question("Ovens").id, paper.question("Lasers").id)
    seen = Seen.of(paper.now().revision)
    expect paper.ann.send(Server.sections.swap(paper.id, seen, lasers, none)) fails e
      and e.message == "That question isn't on the paper."
    expect paper.ann.send(Server.sections.swap(paper.id, seen, organs, ovens)) fails e
      and e.message == "That replacement is on the paper already."
    expect paper.ann.send(Server.sections.swap(paper.id, seen, organs, "gone")) fails e
      and e.message == "That question has been removed."
    paper.ann.send(Server.sections.swap(paper.id, seen, organs, none))
    expect layout(paper) == ["Warm-up", "Engines Sunlight Ovens"]
  })
}

test "moving a section up twice from the same screen moves it once" {
  play(() => {
    paper = physics.arranged()
    moving = Server.sections.move_above(paper.id, paper.section(1).id, paper.section(0).id)
    for _ in 0..2 { paper.ann.send(moving) }
    expect layout(paper) == ["Engines Organs Sunlight Ovens", "Warm-up"]
  })
}

test "a lecturer can't rearrange the paper, even by removing their own question" {
  play(() => {
    paper = physics.arranged()
    (id, first, engines) = (paper.id, paper.section(0), paper.question("Engines"))
    expect paper.bo.send(Server.sections.add(id, first.rubric)) fails e and e.kind is :forbidden
    change = Edit.of(first.rubric, Rubric { required: 3 })
    expect paper.bo.send(Server.sections.update(id, first.id, change)) fails e
      and e.kind is :forbidden
    for call in [
      Server.sections.remove(id, Seen.of(first)),
      Server.sections.move_above(id, paper.section(1).id, first.id),
      Server.sections.place(id, engines.id, none, none),
      Server.sections.swap(id, Seen.of(paper.now().revision), engines.id, none),
    ] {
      expect paper.bo.send(call) fails e and e.kind is :forbidden
    }

    expect paper.bo.send(Server.questions.remove(id, Seen.of(engines))) fails e
      and e.message.starts_with("That question is on the paper.")
  })
}

test "if a question is placed and removed at once, just one of the two happens" {
  play(() => {
    paper = physics.arranged()
    lasers = paper.question("Lasers")
    attempts = [
      (paper.ann, Server.sections.place(paper.id, lasers.id, paper.section(0).id, none)),
      (paper.cy, Server.questions.remove(paper.id, Seen.of(lasers))),
    ]

    simulate(only: [], () => {
      statuses = tasks.map_index(2, i => attempts[i].0.post_call(attempts[i].1).status())
      is_placed = layout(paper)[0] == "Warm-up Lasers"
      expect if is_placed { statuses == [200, 400] } else { statuses == [404, 200] }
    })
  })
}

// ## Through the page

test "the figures follow as the leader builds a section, changes it and removes it" with test_tabs {
  play(() => {
    paper = physics.written()
    tab = paper.ann.open_tab("/papers/{paper.id}/sections")
    tab.type("New section", "Problems")
    tab.type("Students answer", "2")
    tab.click("Add section")
    expect tab.is_visible("Section A: Problems") and tab.is_visible("Too few questions")
    for title in ["Warm-up", "Sunlight", "Ovens"] {
      tab.click("Send {title} to")
      tab.click("Move to Section A")
    }

    expect tab.is_visible("Answer any 2 of 3 · 30–40 marks") and tab.is_visible("Unequal marks")
    expect tab.texts(css(".impact .fewest")) == ["9", "14"]

    tab.click("Edit Section A")
    tab.type("Questions to answer", "1")
    tab.click("Save")
    expect tab.texts(css(".impact .fewest")) == ["4", "6"]
    expect tab.texts(css(".impact .badge")) == ["5 short", "8 short"]

    tab.click("Remove Section A")
    tab.click("Remove")
    expect tab.count(css(".spares .question")) == 6
  })
}

test "the leader moves a section up, and removes the one that it passed" with test_tabs {
  play(() => {
    paper = physics.arranged()
    tab = paper.ann.open_tab("/papers/{paper.id}/sections")
    tab.click("Move Section B up")
    expect tab.texts(css(".part a")) == ["Engines", "Organs", "Sunlight", "Ovens", "Warm-up"]
    expect tab.texts(css(".impact .fewest")) == ["9", "14"]

    go(tab, ["Remove Section B"])
    expect tab.is_visible("Its questions become spare.")
    tab.click("Remove")
    expect tab.texts(css(".spares a")) == ["Warm-up", "Lasers"]
    expect tab.texts(css(".impact .fewest")) == ["5", "8"]

    go(tab, ["Coverage"])
    expect tab.is_visible("Heat is 4 marks short. Waves is 6 marks short.")
    expect paper.latest(2) == ["ann removed Section B", "ann moved Section B up to be Section A"]
  })
}

test "a move by the keys shows at once, and goes back if it can't be saved" with test_tabs {
  play(() => {
    paper = physics.arranged()
    tab = paper.ann.open_tab("/papers/{paper.id}/sections")
    is_online = each(true, false)
    if not is_online { tab.set_network(:offline) }
    tab.click("Move Ovens")
    tab.press("up")
    tab.press("enter")
    expect tab.texts(css(".part a")) == ["Warm-up", "Engines", "Organs", "Ovens", "Sunlight"]

    wait(1m)
    order = if is_online {
      "Engines Organs Ovens Sunlight"
    } else {
      "Engines Organs Sunlight Ovens"
    }

    expect layout(paper)[1] == order and tab.texts(css(".part a")).join(" ") == "Warm-up {order}"
  })
}

test "the leader drags a question into another section" with test_tabs {
  play(() => {
    paper = physics.arranged()
    tab = paper.ann.open_tab("/papers/{paper.id}/sections")
    tab.drag("Move Lasers", "Move Warm-up")
    wait(2s)
    expect paper.now().exam.place_of(paper.question("Lasers").id)?.section == "Section A"
  })
}

test "a lecturer sees the sections, with nothing to press" with test_tabs {
  play(() => {
    paper = physics.arranged()
    tab = paper.bo.open_tab("/papers/{paper.id}/sections")
    expect tab.is_visible("The paper is worth 50 marks. ann arranges it.")
    expect tab.texts(css(".question-number")) == ["1", "2", "3", "4", "5"]
    expect tab.texts(css(".spares a")) == ["Lasers"] and tab.count(css("main button")) == 0
  })
}
