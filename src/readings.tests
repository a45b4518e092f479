import test_tabs { BrowserTab, css }
import server/scenarios { kill, start, wait }
import ./account { signed_in }
import ./history
import ./main { play }
import ./physics
import ./team { colleague_id }

with scenarios

// The page drops a click on a link that a change has only just moved.
pub fn go(tab: BrowserTab, links: [Str]) {
  for link in links {
    wait(2s)
    tab.click(link)
  }
}

// Presses Approve on the Coverage screen, and returns the titles that it asks about.
pub fn press_approve(tab: BrowserTab) -> List<Text> {
  go(tab, ["Coverage", "Approve the paper"])
  asked = tab.texts(css("dialog")).join("")
  asked.split_text("“").list()[1..].map(quoted => Text(quoted.cut_text("”").0))
}

test "Approve names the questions that the leader has never opened" with test_tabs {
  play(() => {
    paper = physics.arranged()
    tab = paper.ann.open_tab("/papers/{paper.id}")
    expect press_approve(tab) == ["Engines", "Organs", "Sunlight", "Ovens"]
    go(tab, ["Cancel"])
    expect paper.now().status is :draft

    go(tab, ["Preview"])
    expect press_approve(tab).is_empty() and paper.now().status is :approved(_)
  })
}

test "what's been read lasts through a restart and another browser, and isn't an edit"
    with test_tabs {
  play(() => {
    paper = physics.arranged()
    paper.ann.open_tab("/papers/{paper.id}/preview").close()
    paper.rewrite(paper.bo, "Engines", it => { it.wording = "Write your name." })
    paper.rewrite(paper.cy, "Lasers", it => { it.wording = "Draw a laser." })
    kill()
    start([])

    tab = signed_in("ann").open_tab("/papers/{paper.id}", browser: "phone")
    expect press_approve(tab) == ["Engines"]
    go(tab, ["Cancel", "Questions", "Engines"])
    expect press_approve(tab).is_empty() and paper.now().status is :approved(_)

    (was, entries) = (paper.now(), paper.ann.send(Server.history.list(paper.id, none)))
    _ = paper.bo.open_tab("/papers/{paper.id}/preview")
    expect paper.now() == was and paper.ann.send(Server.history.list(paper.id, none)) == entries
  })
}

test "each person's reading is their own, and counts from before they led" with test_tabs {
  play(() => {
    paper = physics.arranged()
    _ = paper.ann.open_tab("/papers/{paper.id}/preview")
    tab = paper.bo.open_tab("/papers/{paper.id}/questions/{paper.question("Sunlight").id}")
    paper.ann.send(Server.team.hand_over(paper.id, colleague_id(paper.ann, paper.id, "bo")))
    expect press_approve(tab) == ["Warm-up", "Ovens"]
  })
}
