// What the screens show of groups. The figures come from the marks in sample.stet.
import test_tabs { BrowserTab, css }
import server/scenarios { wait }
import ./helpers { go, LedPaper, new_topic, open_row, tick }
import ./main { play }
import ./statistics { dodge }

with scenarios

// The chart's rows after those of the seven topics.
fn group_rows(tab: BrowserTab) -> List<Text> {
  [names, fewest, most, verdicts] =
    [".label .topic-name", ".fewest", ".most", ".verdict"].map(it => tab.texts(css(it))) else never
  List.filled_by(
    names.size - 7,
    i => "{names[i + 7]} {fewest[i + 7]}–{most[i + 7]} {verdicts[i + 7]}",
  )
}

test "the leader saves the ticked topics as a group, changes it and removes it" with test_tabs {
  play(() => {
    paper = statistics.approved()
    tab = paper.ann.open_tab("/papers/{paper.id}")
    tab.type("New group", "Chance")
    tab.type("Group's minimum", "1001")
    tick(tab, ["Distributions"])
    tab.click("Add group")
    expect tab.is_visible("Enter a whole number from 0 to 1,000.")
    tab.type("Group's minimum", "26")
    tab.click("Add group")
    expect tab.is_visible("Tick at least two topics for the group.")
    tick(tab, ["Probability"])
    tab.click("Add group")
    expect group_rows(tab) == ["Chance 24–52 2 short"] and tab.is_visible("Dodging Chance")
    expect tab.value("New group") == "" and not tab.is_checked("Tick Probability")
    expect tab.is_visible("Chance is 2 marks short.") and tab.is_disabled("Approve the paper")

    tab.click("Edit Chance")
    tab.type("Minimum marks", "24")
    tab.click("Save")
    expect tab.has_text(css(".approval"), "the minimum on every topic and group.")
    tab.click("Approve the paper")

    entries = paper.entries()
    tab.click("Edit Chance")
    for _ in 0..2 { tab.click(css("dialog label", text: "Probability")) }
    tab.click("Save")
    expect tab.is_visible("Approved by ann") and paper.entries() == entries
    expect tab.count(css("dialog")) == 0

    tab.click("Remove Chance")
    tab.click("Remove")
    expect group_rows(tab) == [] and paper.now().status is :cleared(_, _)
  })
}

test "a group's dialog changes its topics and name, and says why it can't" with test_tabs {
  play(() => {
    paper = statistics.fresh()
    paper.add_chance()
    tab = paper.ann.open_tab("/papers/{paper.id}")
    tab.click("Edit Chance")
    tab.click(css("dialog label", text: "Probability"))
    tab.click("Save")
    expect tab.is_visible("Tick at least two topics for the group.")
    tab.click(css("dialog label", text: "Describing data"))
    tab.type("Name", "sampling")
    tab.click("Save")
    expect tab.is_visible("There's already a topic with that name.")
    tab.type("Name", "Shapes")
    tab.click("Save")
    expect group_rows(tab) == ["Shapes 24–42 2 short"]
  })
}

test "a lecturer opens a group and sees all that trying its topics shows, but no buttons"
    with test_tabs {
  play(() => {
    paper = statistics.fresh()
    paper.add_shapes()
    paper.add_chance()
    tab = paper.bo.open_tab("/papers/{paper.id}")
    expect group_rows(tab) == ["Shapes 24–42 Covered", "Chance 20–52 6 short"]
    expect tab.texts(css(".named .topic-name"))
      == ["Describing data", "Distributions", "Probability", "Distributions"]
    expect tab.is_visible(
      "Probability is 2 marks short. Hypothesis tests is 4 marks short. Chance is 6 marks short."
    )
    expect tab.is_visible("Dodging Chance") and tab.count(css("main button:not(.line)")) == 0

    open_row(tab, "Shapes")
    expect dodge(tab) == ["3. Screening for a disease", "5. An opinion poll", "8. Sleep and memory"]
    expect tab.texts(css(".elsewhere strong")) == ["76 marks"]
    opened = tab.texts(css(".dodge :is(p, li, .topic-name)"))
    tick(tab, ["Distributions", "Describing data"])
    expect tab.is_visible("Dodging 2 topics together")
    expect tab.texts(css(".dodge :is(p, li, .topic-name)")) == opened
  })
}

// How far the fewest marks, the most and the minimum reach in this row of the chart.
fn bar(tab: BrowserTab, row: Int) -> List<Text> {
  ["certain", "avoidable", "gap"].map(piece => {
    tab.attribute(css("button.line:nth-of-type({row}) .{piece}"), "style") else never
  })
}

test "a large group has an axis of its own, and leaves the topics' as it was" with test_tabs {
  play(() => {
    paper = statistics.fresh()
    tab = paper.ann.open_tab("/papers/{paper.id}")
    topic_bars = List.filled_by(7, i => bar(tab, i + 1))
    expect tab.texts(css(".axis span")) == ["0", "10", "20", "30", "40"]

    for topic in paper.now().exam.plan.topics {
      if topic.target.name != "Time series" { tick(tab, [topic.target.name]) }
    }

    tab.type("New group", "The core")
    tab.type("Group's minimum", "90")
    tab.click("Add group")
    expect group_rows(tab) == ["The core 94–100 Covered"]
    expect tab.texts(css(".groups .axis span")) == ["0", "25", "50", "75", "100"]
    expect bar(tab, 8) == ["width: 94%;", "width: 100%;", "width: 90%;"]
    expect tab.texts(css(".captions:not(.groups) .axis span")) == ["0", "10", "20", "30", "40"]
    expect List.filled_by(7, i => bar(tab, i + 1)) == topic_bars

    tick(tab, ["Sampling", "Hypothesis tests", "Regression"])
    expect tab.has_text(css(".summary"), "faces 28 marks on these topics, of a possible 60.")
    tab.resize(390, 800)
    expect tab.texts(css(".axis span")) == ["0", "25", "50", "75", "100"]
  })
}

test "the groups' axis follows the groups alone, however large a topic's minimum is"
    with test_tabs {
  play(() => {
    paper = statistics.fresh()
    paper.add_chance()
    paper.add_shapes()
    _ = new_topic(paper.ann, paper.id, "Ethics", 200)
    tab = paper.bo.open_tab("/papers/{paper.id}")
    expect tab.texts(css(".axis span:last-child")) == ["200", "60"]
    expect bar(tab, 10)[..2] == ["width: 40%;", "width: 70%;"]
  })
}

const mending_moves: List<Text> = [
  "Swap “House prices” for “The help desk”",
  "Take out “House prices”",
]

test "a short group gets swaps, and counts in the ranking of a topic's" with test_tabs {
  play(() => {
    paper = statistics.fresh()
    paper.add_chance()
    tab = paper.ann.open_tab("/papers/{paper.id}")
    (name, best, third) = each(("Chance", 26, 24), ("Hypothesis tests", 12, 12))
    open_row(tab, name)
    expect tab.texts(css(".remedies span"))
      == mending_moves + ["Swap “House prices” for “Rainfall and yield”"]
    expect tab.texts(css(".remedies small")) == [
      "Its fewest marks become {best}, and every minimum is met.",
      "Its fewest marks become {best}, and every minimum is met.",
      "Its fewest marks become {third}.",
    ]

    tab.click("Apply: {mending_moves[0]}")
    expect tab.is_visible("Ready for approval")
  })
}

test "no swap is suggested that would leave a group short" with test_tabs {
  play(() => {
    paper = statistics.fresh()
    paper.add_shapes()
    tab = paper.ann.open_tab("/papers/{paper.id}")
    open_row(tab, "Hypothesis tests")
    expect tab.texts(css(".remedies span")) == mending_moves + ["Take out “Bicycle hire”"]
    expect tab.texts(css(".remedies small")) == [
      "Its fewest marks become 12, and every minimum is met.",
      "Its fewest marks become 12, and every minimum is met.",
      "Its fewest marks become 18.",
    ]
  })
}

test "a paper's card counts its short groups apart from its short topics" with test_tabs {
  play(() => {
    paper = statistics.fresh()
    paper.add_chance()
    paper.add_shapes()
    expect paper.bo.open_tab("/").texts(css(".paper-card .badge"))
      == ["Draft", "2 topics short", "1 group short"]
  })
}

test "the preview dodges and seeks a group, which isn't on the paper itself" with test_tabs {
  play(() => {
    paper = statistics.fresh()
    paper.add_chance()
    paper.add_shapes()
    tab = paper.ann.open_tab("/papers/{paper.id}")
    for button in each<List<Text>>(["Preview", "Dodge Chance"], ["Try this choice on the paper"]) {
      tab.click(button)
    }

    expect tab.is_visible("This choice follows the instructions.")
    for title in ["A fertilizer trial", "House prices", "Sleep and memory"] {
      expect tab.is_checked("Answer {title}")
    }

    expect tab.texts(css(".tally .topic-name"))[7..] == ["Chance", "Shapes"]
    expect tab.texts(css(".tally strong"))[7..] == ["20", "30"]
    expect tab.texts(css(".tally small")) == ["2 short", "6 short"]
    expect tab.is_visible("Sample paper · 100 marks")

    tab.click("Seek Chance")
    expect tab.texts(css(".tally strong"))[7..] == ["52", "36"]
    tab.set_printing(true)
    expect tab.screen().contains("Two dice") and not tab.screen().contains("Chance")
  })
}

test "the panel of fewest marks follows groups as a question or the sections change"
    with test_tabs {
  play(() => {
    paper = statistics.fresh()
    paper.add_chance()
    paper.add_shapes()
    tab = paper.ann.open_tab(
      "/papers/{paper.id}/questions/{paper.question("House prices").id}/edit"
    )
    expect tab.count(css(".mark-fields input")) == 7
    tab.type("Describing data", "0")
    tab.type("Probability", "6")
    expect tab.texts(css(".impact .fewest"))[7..] == ["20 → 26", "24 → 20"]
    expect tab.texts(css(".impact .topic:has(.group) .badge")) == ["4 short"]
    expect tab.has_text(css(".impact .topic:last-child"), "4 short")

    tab.click("Cancel")
    tab.click("Sections")
    expect tab.texts(css(".impact .fewest"))[7..] == ["20", "24"]
    tab.click("Send House prices to")
    tab.click("Make it spare")
    expect tab.texts(css(".impact .fewest"))[7..] == ["26", "24"]
  })
}

test "a topic or a group that changes while its removal is being confirmed is kept" with test_tabs {
  play(() => {
    paper = statistics.fresh()
    paper.add_chance()
    _ = new_topic(paper.ann, paper.id, "Ethics", 0)
    (name, question) =
      each(("Ethics", "Remove Ethics?"), ("Chance", "Remove Chance? Its topics stay."))
    [tab, other] = [0, 1].map(_ => paper.ann.open_tab("/papers/{paper.id}")) else never
    for it in [tab, other] { open_row(it, name) }
    tab.click("Remove {name}")
    expect tab.texts(css("dialog")) == ["{question} Cancel Remove"]
    other.click("Edit {name}")
    other.type("Minimum marks", "3")
    other.click("Save")

    wait(15s)
    tab.click("Remove")
    expect paper.now().exam.plan.subjects().any(it => it.target.name == name)
    go(tab, ["Remove {name}", "Remove"])
    expect paper.now().exam.plan.subjects().all(it => it.target.name != name)
  })
}
