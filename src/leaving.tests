// What becomes of a half-filled form when its screen is left.
import random
import test_tabs { BrowserTab }
import server/scenarios { wait }
import ../share/plan { Grouping }
import ../share/question { Content }
import ./helpers { LedPaper, new_topic }
import ./main { play }
import ./physics { Physics }

with scenarios

const question_fields: List<Text> = ["Title", "Wording", "Heat", "Waves"]

fn was_asked(tab: BrowserTab) -> Bool { tab.browser_messages().any(it => it.contains("Leave")) }

test "Back doesn't bring back the wording without the marks" with test_tabs {
  play(() => {
    paper = physics.arranged()
    screen = each("{paper.question("Engines").id}/edit", "new")
    tab = paper.bo.open_tab("/papers/{paper.id}/questions/{screen}")
    tab.set_allowed(:dialogs, true)
    untouched = question_fields.map(field => tab.value(field))
    tab.type("Wording", "How far?")
    tab.type("Heat", "3")
    tab.type("Waves", "17")
    tab.click("Coverage")
    tab.back()
    expect question_fields.map(field => tab.value(field))
      == if was_asked(tab) { untouched } else { [untouched[0], "How far?", "3", "17"] }
  })
}

// Each form with several fields that a link can leave, by its screen's address and its labels.
fn forms(paper: Physics) -> List<(Text, List<Text>)> {
  own_id = paper.question("Warm-up").id
  [
    ("/questions/{own_id}/edit", question_fields),
    ("/questions/new", question_fields),
    ("/questions/new?like={own_id}", question_fields),
    ("", ["New topic", "Its minimum"]),
    ("", ["New group", "Group's minimum"]),
    ("/sections", ["New section", "Students answer"]),
  ]
}

test "a form comes back with all that was typed, or asks first and comes back with none of it" (
  seed: Int,
) with test_tabs {
  set_time_limit(5m)
  play(() => {
    paper = physics.arranged()
    var rng = random.new(seed)
    (screen, fields) = forms(paper)[rng.below(6)]
    tab = paper.ann.open_tab("/papers/{paper.id}/team")
    tab.visit("/papers/{paper.id}{screen}")
    tab.set_allowed(:dialogs, true)
    untouched = fields.map(field => tab.value(field))
    for field in fields {
      if rng.below(3) > 0 { tab.type(field, "{rng.below(30)}") }
    }

    typed = fields.map(field => tab.value(field))
    if rng.below(3) == 0 {
      tab.reload()
    } else {
      tab.click(["History", "Questions", "Topics to Skip"][rng.below(3)])
      if rng.below(2) == 0 { _ = new_topic(paper.ann, paper.id, "Optics", 0) }
      tab.back()
    }

    wait(2s)
    expect fields.map(field => tab.value(field)) == if was_asked(tab) { untouched } else { typed }
  })
}

test "a new group's ticks come back with its name and minimum" with test_tabs {
  play(() => {
    paper = physics.arranged()
    tab = paper.ann.open_tab("/papers/{paper.id}")
    tab.type("New topic", "Optics")
    tab.type("New group", "Both")
    tab.type("Group's minimum", "7")
    for name in ["Heat", "Waves"] { tab.click("Tick {name}") }
    if each(true, false) {
      tab.reload()
    } else {
      tab.click("History")
      tab.back()
    }

    wait(2s)
    tab.click("Add group")
    expect paper.now().exam.plan.groups.map(it => it.grouping)
      == [Grouping { name: "Both", minimum: 7, topic_ids: [paper.heat, paper.waves] }]
    expect tab.value("New topic") == "Optics"
  })
}

test "someone who chooses to stay keeps it all, and isn't asked as they save or cancel"
    with test_tabs {
  play(() => {
    paper = physics.arranged()
    (screen, save) =
      each(("{paper.question("Engines").id}/edit", "Save"), ("new", "Add the question"))
    tab = paper.bo.open_tab("/papers/{paper.id}/questions/{screen}")
    tab.click("Coverage")
    tab.back()
    expect not was_asked(tab)  // Nothing had been typed.

    untouched = question_fields.map(field => tab.value(field))
    typed: List<Text> = ["Echoes", "How far?", "3", "17"]
    for index, field in question_fields { tab.type(field, typed[index]) }
    tab.click("Coverage")
    expect question_fields.map(field => tab.value(field)) == typed

    is_saved = each(true, false)
    tab.click(if is_saved { save } else { "Cancel" })
    expect tab.browser_messages() == ["Leave without saving this question?"]
    if is_saved {
      expect paper.question("Echoes").content
        == Content { ..paper.content("Echoes", 3, 17), wording: "How far?" }
    } else {
      tab.back()
      expect question_fields.map(field => tab.value(field)) == untouched
    }
  })
}

test "a half-written question isn't kept on the device for later, though a comment is"
    with test_tabs {
  play(() => {
    paper = physics.arranged()
    address = "/papers/{paper.id}/questions"
    (screen, field) = each(
      ("new", "Wording"),
      ("{paper.question("Engines").id}/edit", "Wording"),
      (paper.question("Engines").id, "Your comment"),
    )

    tab = paper.bo.open_tab("{address}/{screen}")
    tab.type(field, "How far?")
    wait(5s)
    tab.close()
    later = paper.bo.open_tab("{address}/{screen}")
    expect later.screen().contains("How far?") == (field == "Your comment")
  })
}

test "leaving a question by Back asks too, and Forward brings back none of it" with test_tabs {
  play(() => {
    paper = physics.arranged()
    tab = paper.bo.open_tab("/papers/{paper.id}/questions/{paper.question("Engines").id}")
    tab.set_allowed(:dialogs, true)
    tab.click("Edit")
    tab.type("Wording", "How far?")
    tab.type("Heat", each("3", "three", ""))
    tab.back()
    tab.forward()
    expect was_asked(tab)
    expect question_fields.map(field => tab.value(field)) == ["Engines", "", "20", "0"]
  })
}
