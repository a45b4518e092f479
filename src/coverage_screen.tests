// The figures here are worked out by hand in physics.tests.
import test_tabs { css }
import server/scenarios { becomes_true }
import ./helpers { go, LedPaper, new_topic, open_row }
import ./main { play }
import ./physics

with scenarios

test "each topic shows its fewest and most marks, and the choice that dodges it" with test_tabs {
  play(() => {
    paper = physics.arranged()
    tab = paper.bo.open_tab("/papers/{paper.id}")
    expect tab.texts(css(".fewest")) == ["9", "14"] and tab.texts(css(".most")) == ["36", "41"]
    expect tab.texts(css(".verdict")) == ["Covered", "Covered"]

    open_row(tab, "Heat")
    expect tab.texts(css(".picked a")) == ["1. Warm-up", "3. Organs", "4. Sunlight"]
    expect tab.texts(css(".picked .number")) == ["4", "0", "5"]
    open_row(tab, "Waves")
    tab.reload()
    expect tab.texts(css(".picked a")) == ["1. Warm-up", "2. Engines", "5. Ovens"]
    expect tab.texts(css(".dodge .number")) == ["6", "0", "20", "15", "8"]
    expect tab.texts(css(".sum strong")) == ["14"]
  })
}

test "a colleague's edit shows up by itself, and the worst topic is open" with test_tabs {
  play(() => {
    paper = physics.arranged()
    tab = paper.ann.open_tab("/papers/{paper.id}")
    paper.set_marks(paper.cy, "Ovens", 20, 0)
    expect becomes_true(15s, () => tab.texts(css(".verdict")) == ["Covered", "8 short"])
    expect tab.texts(css(".fewest")) == ["9", "6"] and tab.texts(css(".most")) == ["44", "41"]
    expect tab.has_text(
      css(".summary"),
      "faces 6 marks on this topic, of a possible 41. That's 8 short of the minimum of 14.",
    )
  })
}

test "the bars are drawn to one scale, which has room for the largest minimum" with test_tabs {
  play(() => {
    paper = physics.arranged()
    _ = (new_topic(paper.ann, paper.id, "Optics", 90), new_topic(paper.ann, paper.id, "Units", 0))
    tab = paper.bo.open_tab("/papers/{paper.id}")
    expect tab.texts(css(".verdict")) == ["Covered", "Covered", "90 short", "Not examined"]
    styles = ["certain", "avoidable", "minimum"].map(piece => {
      tab.attribute(css("button.line:nth-of-type(2) .{piece}"), "style") else ""
    })

    expect styles == ["width: 14%;", "width: 41%;", "left: 14%;"]
  })
}

test "each suggestion says how far it goes, and a lecturer can't apply one" with test_tabs {
  play(() => {
    paper = physics.arranged()
    paper.set_marks(paper.ann, "Warm-up", 0, 10)
    paper.set_marks(paper.cy, "Lasers", 2, 18)
    tab = paper.bo.open_tab("/papers/{paper.id}")
    expect tab.texts(css(".remedies span"))
      == ["Take out “Organs”", "Take out “Sunlight”", "Swap “Organs” for “Lasers”"]
    expect tab.texts(css(".remedies small")) == [
      "Its fewest marks become 17, and every minimum is met.",
      "Its fewest marks become 12, and every minimum is met.",
      "Its fewest marks become 7.",
    ]
    expect tab.count(css(".remedies button")) == 0
  })
}

test "the leader applies the first of three suggestions, and gets the figure that it promised"
    with test_tabs {
  play(() => {
    paper = physics.arranged()
    paper.set_marks(paper.ann, "Warm-up", 0, 10)
    tab = paper.ann.open_tab("/papers/{paper.id}")
    expect tab.is_visible("Ways to raise Heat")
    expect tab.texts(css(".remedies span"))
      == ["Swap “Organs” for “Lasers”", "Swap “Sunlight” for “Lasers”", "Take out “Organs”"]
    expect tab.texts(css(".remedies small"))
      == [15, 10, 17].map(it => "Its fewest marks become {it}, and every minimum is met.")

    tab.click("Apply: Swap “Organs” for “Lasers”")
    expect tab.is_visible("“Organs” is now spare.")
    expect tab.texts(css(".fewest")) == ["15", "18"] and tab.texts(css(".most")) == ["32", "35"]
    expect paper.latest(1) == ["ann took out “Organs” and put in “Lasers”"]
  })
}

test "a topic that no question covers opens with no swap to offer, and can be removed"
    with test_tabs {
  play(() => {
    paper = physics.arranged()
    tab = paper.ann.open_tab("/papers/{paper.id}")
    tab.type("New topic", "Optics")
    tab.type("Its minimum", "5")
    tab.click("Add topic")
    expect tab.is_visible("Dodging Optics") and tab.is_visible("Ways to raise Optics")
    expect tab.texts(css(".summary"))
      == ["No question on the paper has marks on this topic. That's 5 short of the minimum of 5."]
    expect tab.texts(css(".remedies p")) == [
      "We found no swap that helps. Give the topic more marks in the ticked questions, or set a question on it that everyone answers.",
    ]

    go(tab, ["Remove Optics"])
    expect tab.texts(css("dialog")) == ["Remove Optics? Cancel Remove"]
    tab.click("Remove")
    expect paper.latest(1) == ["ann removed the topic Optics"]
  })
}
