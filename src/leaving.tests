// What becomes of a half-filled form when its screen is left.
import test_tabs { BrowserTab }
import server/scenarios
import ./main { play }
import ./physics

with scenarios

const question_fields: List<Text> = ["Title", "Wording", "Heat", "Waves"]

fn was_asked(tab: BrowserTab) -> Bool { tab.browser_messages().any(it => it.contains("Leave")) }

test "Back doesn't bring back the wording without the marks" with test_tabs {
  play(() => {
    paper = physics.arranged()
    screen = each("{paper.question("Engines").id}/edit", "new")
    tab = paper.bo.open_tab("/papers/{paper.id}/questions/{screen}")
    tab.set_allowed(:dialogs, true)
    untouched = question_fields.map(field => tab.value(field))
    tab.type("Wording", "How far?")
    tab.type("Heat", "3")
    tab.type("Waves", "17")
    tab.click("Coverage")
    tab.back()
    expect question_fields.map(field => tab.value(field))
      == if was_asked(tab) { untouched } else { [untouched[0], "How far?", "3", "17"] }
  })
}
