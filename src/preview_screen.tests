import test_tabs { css }
import server/scenarios
import ./helpers { go, LedPaper, press_approve }
import ./main { play }
import ./physics

with scenarios

test "ticking questions adds up what that student faces" with test_tabs {
  play(() => {
    paper = physics.arranged()
    tab = paper.bo.open_tab("/papers/{paper.id}/preview")
    expect tab.texts(css(".rubric em")) == ["Answer this question.", "Answer any 2 of 4."]
    expect tab.is_visible("May 2027 · 50 marks") and tab.is_visible("Tick 2 more in Section B.")
    expect tab.texts(css(".item strong"))
      == ["1. Warm-up", "2. Engines", "3. Organs", "4. Sunlight", "5. Ovens"]
    expect tab.texts(css(".item label span")).first_items(2) == ["[10 marks]", "[20 marks]"]
    for title in ["Engines", "Sunlight", "Ovens"] { tab.click("Answer {title}") }
    expect tab.is_visible("Tick 1 fewer in Section B.")
    tab.click("Answer Ovens")
    expect tab.is_visible("This choice follows the instructions.")
    expect tab.texts(css(".tally strong")) == ["29", "21"]

    tab.click("Seek Heat")
    expect tab.texts(css(".tally strong")) == ["36", "14"] and not tab.is_checked("Answer Sunlight")
    expect tab.count(css(".tally small")) == 0  // Waves is just at its minimum.
  })
}

test "the chart links to a preview of its dodge, which is stamped as a draft after an edit"
    with test_tabs {
  play(() => {
    paper = physics.approved()
    expect paper.bo.open_tab("/papers/{paper.id}/preview").count(css(".stamp")) == 0
    paper.set_marks(paper.cy, "Sunlight", 2, 18)
    tab = paper.bo.open_tab("/papers/{paper.id}")
    tab.click("Try this choice on the paper")
    expect tab.is_checked("Answer Organs") and tab.is_checked("Answer Sunlight")
    expect tab.texts(css(".tally strong")) == ["6", "44"]
      and tab.texts(css(".tally small")) == ["3 short"]
    expect tab.count(css(".stamp")) == 1
  })
}

test "the preview shows the team how each question's marks are divided, but doesn't print that"
    with test_tabs {
  set_time_limit(2m)
  play(() => {
    paper = physics.arranged()
    tab = paper.ann.open_tab("/papers/{paper.id}/preview")
    engines = css(".item", showing: "Engines")
    expect tab.texts(engines) == ["2. Engines [20 marks] Heat 20"]

    go(tab, ["Coverage"])
    paper.set_marks(paper.bo, "Engines", 10, 10)
    expect press_approve(tab) == ["Engines"]
    expect tab.texts(css(".line :is(.fewest, .most)")) == ["9", "26", "24", "41"]
    go(tab, ["Cancel", "Preview"])
    expect tab.texts(engines) == ["2. Engines [20 marks] Heat 10 Waves 10"]
    expect press_approve(tab).is_empty() and paper.now().status is :approved(_)

    go(tab, ["Preview"])
    tab.resize(390, 800)
    expect not tab.overflows_horizontally(css("html"))
    tab.set_printing(true)
    expect tab.texts(engines) == ["2. Engines [20 marks]"]
    expect not tab.screen().contains("Heat") and not tab.screen().contains("Waves")
  })
}
