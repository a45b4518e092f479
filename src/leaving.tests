// What becomes of a half-filled form when its screen is left.
import random
import test_tabs { BrowserTab }
import server/scenarios { wait }
import ./main { play }
import ./physics { Physics }
import ./topics { new_topic }

with scenarios

const question_fields: List<Text> = ["Title", "Wording", "Heat", "Waves"]

fn was_asked(tab: BrowserTab) -> Bool { tab.browser_messages().any(it => it.contains("Leave")) }

test "Back doesn't bring back the wording without the marks" with test_tabs {
  play(() => {
    paper = physics.arranged()
    screen = each("{paper.question("Engines").id}/edit", "new")
    tab = paper.bo.open_tab("/papers/{paper.id}/questions/{screen}")
    tab.set_allowed(:dialogs, true)
    untouched = question_fields.map(field => tab.value(field))
    tab.type("Wording", "How far?")
    tab.type("Heat", "3")
    tab.type("Waves", "17")
    tab.click("Coverage")
    tab.back()
    expect question_fields.map(field => tab.value(field))
      == if was_asked(tab) { untouched } else { [untouched[0], "How far?", "3", "17"] }
  })
}

// Each form with several fields that a link can leave, by its screen's address and its labels.
fn forms(paper: Physics) -> List<(Text, List<Text>)> {
  own_id = paper.question("Warm-up").id
  [
    ("/questions/{own_id}/edit", question_fields),
    ("/questions/new", question_fields),
    ("/questions/new?like={own_id}", question_fields),
    ("", ["New topic", "Its minimum"]),
    ("/sections", ["New section", "Students answer"]),
  ]
}

test "a form comes back with all that was typed, or asks first and comes back with none of it" (
  seed: Int,
) with test_tabs {
  set_time_limit(5m)
  play(() => {
    paper = physics.arranged()
    var rng = random.new(seed)
    (screen, fields) = forms(paper)[rng.below(5)]
    tab = paper.ann.open_tab("/papers/{paper.id}/team")
    tab.visit("/papers/{paper.id}{screen}")
    tab.set_allowed(:dialogs, true)
    untouched = fields.map(field => tab.value(field))
    for field in fields {
      if rng.below(3) > 0 { tab.type(field, "{rng.below(30)}") }
    }

    typed = fields.map(field => tab.value(field))
    if rng.below(3) == 0 {
      tab.reload()
    } else {
      tab.click(["History", "Questions", "Topics to Skip"][rng.below(3)])
      if rng.below(2) == 0 { _ = new_topic(paper.ann, paper.id, "Optics", 0) }
      tab.back()
    }

    wait(2s)
    expect fields.map(field => tab.value(field)) == if was_asked(tab) { untouched } else { typed }
  })
}
