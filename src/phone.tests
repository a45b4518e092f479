// Long names and titles wrap on a phone. These need layout, so they run in Chromium.
import test_tabs { css }
import server/scenarios
import ./main { play }
import ./physics
import ./topics { new_topic }

with scenarios

test "no screen of a paper scrolls sideways with a long topic and a long title" with test_tabs {
  set_time_limit(5m)
  play(() => {
    paper = physics.arranged()
    engines = paper.question("Engines").id
    _ = new_topic(paper.ann, paper.id, "x".repeat(80), 5)
    paper.rewrite(paper.bo, "Engines", it => { it.title = "x".repeat(80) })
    tab = paper.ann.open_tab("/")
    tab.resize(390, 800)
    screens = [
      "",
      "/questions",
      "/questions/{engines}",
      "/questions/new",
      "/sections",
      "/preview",
      "/team",
      "/history",
    ]
    too_wide = screens.filter(screen => {
      tab.visit("/papers/{paper.id}{screen}")
      tab.overflows_horizontally(css("html"))
    })

    expect too_wide == []
  })
}
