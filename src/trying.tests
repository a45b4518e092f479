// Trying topics together on Coverage.
import calls { Seen }
import test_tabs { css }
import server/scenarios { becomes_true }
import ./helpers { LedPaper, new_topic, open_row, tick }
import ./main { play }
import ./statistics { dodge }
import ./topics

with scenarios

test "a lecturer tries three topics together, which saves nothing" with test_tabs {
  play(() => {
    paper = statistics.fresh()
    (before, entries) = (paper.now(), paper.entries())
    tab = paper.bo.open_tab("/papers/{paper.id}")
    tick(tab, ["Sampling", "Hypothesis tests", "Regression"])
    expect tab.texts(css(".fewest"))[3..6] == ["8", "8", "8"]
    expect tab.has_text(css(".summary"), "faces 28 marks on these topics, of a possible 60.")
    expect dodge(tab) == ["3. Screening for a disease", "4. Light bulbs", "9. Bicycle hire"]
    expect tab.texts(css(".picked .number")) == ["2", "0", "4", "4", "18"]
    expect tab.texts(css(".sum strong")) == ["28"]
    expect tab.texts(css(".elsewhere"))
      == ["A student could earn up to 72 marks on the other topics."]
    expect paper.now() == before and paper.entries() == entries

    paper.rewrite(paper.ann, "An opinion poll", it => { it.shares[1].marks = 22 })  // Probability
    expect becomes_true(15s, () => tab.texts(css(".elsewhere strong")) == ["82 marks"])
    expect tab.has_text(css(".elsewhere"), "That may take another choice")
    expect tab.has_text(css(".summary"), "faces 28 marks on these topics, of a possible 60.")
    expect dodge(tab) == ["3. Screening for a disease", "4. Light bulbs", "9. Bicycle hire"]
  })
}

test "it takes two ticks, and they outlast a reload and a look at one topic" with test_tabs {
  play(() => {
    paper = statistics.fresh()
    tab = paper.bo.open_tab("/papers/{paper.id}")
    tick(tab, ["Time series"])
    expect tab.is_visible("Dodging Hypothesis tests") and tab.count(css(".elsewhere")) == 0
    tick(tab, ["Regression"])
    tab.reload()
    expect tab.texts(css(".dodge .topic-name")) == ["Regression", "Time series"]
    expect tab.count(css(".remedies")) == 0 and tab.count(css(".line[aria-pressed=true]")) == 0

    open_row(tab, "Sampling")
    expect tab.is_visible("Dodging Sampling") and tab.is_checked("Tick Regression")
    tab.click("Show these 2 together")
    expect tab.has_text(css(".summary"), "faces 8 marks on these topics, of a possible 28.")

    tab.click(each("Untick all", "Tick Regression"))
    expect tab.is_visible("Dodging Hypothesis tests") and not tab.is_checked("Tick Regression")
  })
}

test "topics that can be skipped still show their most, and a removed one drops out"
    with test_tabs {
  play(() => {
    paper = statistics.fresh()
    _ = new_topic(paper.ann, paper.id, "Ethics", 0)
    tab = paper.bo.open_tab("/papers/{paper.id}")
    open_row(tab, "Time series")
    expect tab.has_text(css(".summary"), "skips this topic altogether.")
    tick(tab, ["Ethics", "Time series"])
    expect tab.has_text(
      css(".summary"),
      "skips these topics altogether. Another could face 6 marks on these topics.",
    )
    expect tab.texts(css(".elsewhere strong")) == ["100 marks"]

    paper.ann.send(Server.topics.remove(paper.id, Seen.of(paper.now().exam.plan.topics[7])))
    expect becomes_true(15s, () => tab.is_visible("Tick two or more topics to try them together."))
  })
}
