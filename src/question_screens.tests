import calls { Seen }
import test_tabs { css }
import server/scenarios { wait }
import ./helpers { LedPaper, new_topic }
import ./main { play }
import ./physics
import ./topics

with scenarios

test "the questions are listed in the paper's order, and can be found by topic" with test_tabs {
  play(() => {
    paper = physics.arranged()
    tab = paper.bo.open_tab("/papers/{paper.id}/questions")
    expect tab.texts(css("td a")) == ["Warm-up", "Engines", "Organs", "Sunlight", "Ovens", "Lasers"]
    columns = [2, 3, 4, 5].map(n => tab.texts(css("tbody td:nth-child({n})")).join(", "))
    expect columns == [
      "ann, bo You, bo You, cy, cy, cy",
      "Section A, Section B, Section B, Section B, Section B, Spare",
      "1, 2, 3, 4, 5, ",
      "10, 20, 20, 20, 20, 20",
    ]

    expect tab.texts(css("td .topic-name")).first_items(4)
      == ["Heat 4", "Waves 6", "Heat 20", "Waves 20"]
    tab.type("Search", "waves")
    expect tab.texts(css("td a")) == ["Warm-up", "Organs", "Sunlight", "Ovens", "Lasers"]
    tab.click("Sunlight")
    expect tab.has_text(css("hgroup"), "Question 4, in Section B · by cy")
    expect tab.is_visible("20 marks") and tab.texts(css(".division strong")) == ["5", "15"]
  })
}

test "only its author is offered the removal of a spare question" with test_tabs {
  play(() => {
    paper = physics.arranged()
    address = "/papers/{paper.id}/questions/{paper.question("Lasers").id}"
    expect not paper.ann.open_tab(address).is_visible("Remove")
    tab = paper.cy.open_tab(address)
    tab.click("Remove")
    tab.click("Remove it")
    expect tab.texts(css("td a")) == ["Warm-up", "Engines", "Organs", "Sunlight", "Ovens"]
  })
}

test "a question is added once, whatever the network does" with test_tabs {
  play(() => {
    paper = physics.arranged()
    tab = paper.bo.open_tab("/papers/{paper.id}/questions")
    tab.click("Write a question")
    tab.type("Title", "Echoes")
    tab.type("Wording", "How far is the cliff?")
    tab.click("Add the question")
    expect tab.is_visible("Give marks to at least one topic.") and tab.value("Title") == "Echoes"

    tab.type("Heat", "3")
    tab.type("Waves", "17")
    expect tab.is_visible("20 marks in all")
    tab.set_network(each(:ok, :lost_request(1), :lost_reply(1)))
    tab.click("Add the question")
    wait(45s)
    expect tab.is_visible("How far is the cliff?")
      and tab.texts(css(".division strong")) == ["3", "17"]
    expect paper.now().exam.questions.size == 7
  })
}

test "an author sees what their edit would do before they save it" with test_tabs {
  play(() => {
    paper = physics.approved()
    tab = paper.cy.open_tab("/papers/{paper.id}/questions/{paper.question("Sunlight").id}")
    tab.click("Edit")
    expect tab.is_visible("ann has approved this paper. Saving a change clears that.")
    tab.type("Heat", "")
    tab.type("Waves", "20")
    expect tab.texts(css(".impact .fewest")) == ["9 → 4", "14"] and tab.is_visible("5 short")
    expect paper.now().status is :approved(_)
    tab.click("Save")
    expect tab.texts(css(".division strong")) == ["20"] and tab.is_visible("Edited since approval")
  })
}

test "a topic that's added during an edit gets a field, and the typing stays" with test_tabs {
  play(() => {
    paper = physics.arranged()
    (screen, button) =
      each(("new", "Add the question"), ("{paper.question("Ovens").id}/edit", "Save"))
    tab = paper.cy.open_tab("/papers/{paper.id}/questions/{screen}")
    tab.type("Title", "Kilns")
    tab.type("Heat", "7")
    _ = new_topic(paper.ann, paper.id, "Optics", 0)
    wait(15s)
    tab.type("Waves", "2")

    // The first press of Save only points out that the form has changed.
    if button == "Save" { tab.click(button) }
    tab.type("Optics", "5")
    tab.click(button)
    expect tab.texts(css(".division strong")) == ["7", "2", "5"]
  })
}

test "a topic that's removed while a question is written has to be given 0 marks" with test_tabs {
  play(() => {
    paper = physics.arranged()
    _ = new_topic(paper.ann, paper.id, "Optics", 0)
    tab = paper.bo.open_tab("/papers/{paper.id}/questions/new")
    tab.type("Title", "Mirrors")
    tab.type("Heat", "7")
    tab.type("Optics", "3")
    paper.ann.send(Server.topics.remove(paper.id, Seen.of(paper.now().exam.plan.topics[2])))
    wait(15s)
    expect tab.texts(css(".mark-fields label")) == ["Heat", "Waves", "A removed topic"]

    tab.click("Add the question")
    expect tab.is_visible("One of those topics has been removed. Give its marks to another.")
    tab.type("A removed topic", "0")
    tab.click("Add the question")
    expect tab.has_text(css("hgroup"), "Spare · by bo") and tab.is_visible("Mirrors")
    expect tab.texts(css(".division :is(h2, .topic-name, strong)")) == ["7 marks", "Heat", "7"]
    expect tab.is_visible("This question has no wording yet.")
  })
}

test "the leader can't open a colleague's question to edit, but can start from a copy"
    with test_tabs {
  play(() => {
    paper = physics.arranged()
    address = "/papers/{paper.id}/questions/{paper.question("Ovens").id}"
    tab = paper.ann.open_tab("{address}/edit")
    expect tab.is_visible("Only its author can edit a question.")
    tab.visit(address)
    expect not tab.is_visible("Edit")
    tab.click("Write one like it")
    tab.type("Title", "Kilns")
    tab.click("Add the question")
    expect paper.question("Kilns").content == paper.content("Kilns", 12, 8)
    expect (paper.question("Kilns").author, paper.question("Ovens").author) == ("ann", "cy")
  })
}
