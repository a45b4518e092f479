import test_tabs { css }
import server/scenarios
import ./main { play }
import ./physics

with scenarios

test "the questions are listed in the paper's order, and can be found by topic" with test_tabs {
  play(() => {
    paper = physics.arranged()
    tab = paper.bo.open_tab("/papers/{paper.id}/questions")
    expect tab.texts(css("td a")) == ["Warm-up", "Engines", "Organs", "Sunlight", "Ovens", "Lasers"]
    columns = [2, 3, 4, 5].map(n => tab.texts(css("tbody td:nth-child({n})")).join(", "))
    expect columns == [
      "ann, bo You, bo You, cy, cy, cy",
      "Section A, Section B, Section B, Section B, Section B, Spare",
      "1, 2, 3, 4, 5, ",
      "10, 20, 20, 20, 20, 20",
    ]

    tab.type("Search", "waves")
    expect tab.texts(css("td a")) == ["Warm-up", "Organs", "Sunlight", "Ovens", "Lasers"]
    tab.click("Sunlight")
    expect tab.has_text(css("hgroup"), "Question 4, in Section B · by cy")
    expect tab.is_visible("20 marks") and tab.texts(css(".division strong")) == ["5", "15"]
  })
}

test "only its author is offered the removal of a spare question" with test_tabs {
  play(() => {
    paper = physics.arranged()
    address = "/papers/{paper.id}/questions/{paper.question("Lasers").id}"
    expect not paper.ann.open_tab(address).is_visible("Remove")
    tab = paper.cy.open_tab(address)
    tab.click("Remove")
    tab.click("Remove it")
    expect tab.texts(css("td a")) == ["Warm-up", "Engines", "Organs", "Sunlight", "Ovens"]
  })
}
