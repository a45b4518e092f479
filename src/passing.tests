// An author passes a question on to a colleague.
import calls { Seen }
import tasks
import test_tabs { BrowserTab, css }
import server/scenarios { TestClient, wait }
import ./account { joined, signed_in }
import ./comments
import ./helpers { address_of, colleague_id, LedPaper, new_lecturer, new_paper }
import ./main { play }
import ./people
import ./physics { Physics }
import ./questions
import ./team

with scenarios

fn expect_refusal(paper: Physics, sender: TestClient, call: calls.ExportCall<()>, message: Str) {
  (was, entries_before) = (paper.now(), paper.entries())
  expect sender.send(call) fails e and e.message == message
  expect paper.now() == was and paper.entries() == entries_before
}

const not_the_author = "Only its author can pass a question on."
const not_on_the_team = "They aren't on this paper's team."

test "the colleague can edit a question and pass it back, and its former author can't" {
  play(() => {
    paper = physics.arranged()
    again = paper.passing("Engines", to: "ann")
    paper.bo.send(paper.passing("Engines", to: "cy"))
    expect paper.set_marks(paper.bo, "Engines", 19, 1) fails e and e.kind is :forbidden
    expect_refusal(paper, paper.bo, again, not_the_author)

    paper.set_marks(paper.cy, "Engines", 15, 0)
    expect paper.figures() == ["9–31", "14–41"]
    paper.cy.send(paper.passing("Engines", to: "bo"))
    paper.set_marks(paper.bo, "Engines", 20, 0)
    expect paper.set_marks(paper.cy, "Engines", 15, 0) fails e and e.kind is :forbidden
  })
}

test "a spare that was passed on is its new author's to remove, even once the old one has left" {
  play(() => {
    paper = physics.approved()
    paper.cy.send(paper.passing("Lasers", to: "bo"))
    expect paper.now().status is :cleared("cy", _)
    removal = Server.questions.remove(paper.id, Seen.of(paper.question("Lasers")))
    expect_refusal(paper, paper.cy, removal, "Only its author can remove a question.")
    paper.cy.send(Server.team.leave(paper.id))
    expect_refusal(paper, paper.ann, removal, "Only its author can remove a question.")
    paper.bo.send(removal)
    expect paper.now().exam.spares() == []
  })
}

test "a question isn't passed to its author, an invitee, a disabled account or someone who left" {
  play(() => {
    (paper, admin, di) = (physics.approved(), signed_in("admin"), joined("di"))
    expect_refusal(
      paper,
      paper.bo,
      paper.passing("Engines", to: "bo"),
      "That question is yours already.",
    )

    // Di has a paper of her own. The refusal doesn't say whether her account exists or is disabled.
    paper.ann.send(Server.team.invite(paper.id, address_of("di")))
    (di_id, seen) = (colleague_id(di, new_paper(di), "di"), Seen.of(paper.question("Engines")))
    for is_disabled in [false, true] {
      admin.send(Server.people.set_disabled(di_id, is_disabled))
      for id in [di_id, "nobody"] {
        expect_refusal(
          paper,
          paper.bo,
          Server.questions.pass_on(paper.id, seen, id),
          not_on_the_team,
        )
      }
    }

    (to_cy, cy_id) = (paper.passing("Engines", to: "cy"), colleague_id(paper.ann, paper.id, "cy"))
    admin.send(Server.people.set_disabled(cy_id, true))
    expect_refusal(
      paper,
      paper.bo,
      to_cy,
      "Their account has been disabled, so they couldn't edit the question.",
    )

    admin.send(Server.people.set_disabled(cy_id, false))
    signed_in("cy").send(Server.team.leave(paper.id))
    expect_refusal(paper, paper.bo, to_cy, not_on_the_team)
    expect paper.now().status is :approved(_)
  })
}

test "the leader can't pass on a colleague's question, and nor can its author once they've left" {
  play(() => {
    paper = physics.approved()
    organs = paper.passing("Organs", to: "cy")
    expect_refusal(paper, paper.ann, organs, not_the_author)
    paper.bo.send(Server.team.leave(paper.id))
    expect_refusal(paper, paper.ann, organs, not_the_author)

    (seen, cy_id) = (Seen.of(paper.question("Organs")), colleague_id(paper.ann, paper.id, "cy"))
    for outsider in [paper.bo, joined("student"), signed_in("admin")] {
      for id in [paper.id, "no such paper"] {
        call = Server.questions.pass_on(id, seen, cy_id)
        expect outsider.send(call) fails e and e.kind is :not_found
        expect_refusal(
          paper,
          outsider,
          call,
          "That paper doesn't exist, or you aren't on its team.",
        )
      }
    }
  })
}

test "a question that has changed since it was shown isn't passed on" {
  play(() => {
    paper = physics.arranged()
    late = paper.passing("Engines", to: "cy")
    paper.set_marks(paper.bo, "Engines", 15, 5)
    expect paper.bo.send(late) fails e and e.code == "changed_elsewhere"
    expect paper.question("Engines").author == "bo"
  })
}

test "when a question is passed to two people at once, just one gets it" {
  play(() => {
    paper = physics.arranged()
    _ = new_lecturer(paper.ann, paper.id, "di")
    names = ["cy", "di"]
    (passes, earlier) = (names.map(it => paper.passing("Engines", to: it)), paper.entries())
    simulate(only: [], () => {
      statuses = tasks.map_index(2, i => paper.bo.post_call(passes[i]).status())
      expect statuses.sorted() == [200, 403]
      winner = names[statuses.find(200) else never]
      expect paper.question("Engines").author == winner
      expect paper.entries()[0].summary == "passed “Engines” on to {winner}"
      expect paper.entries()[1..] == earlier
    })
  })
}

test "when a colleague leaves just as a question is passed to them, it's theirs only if it came first" {
  play(() => {
    paper = physics.arranged()
    sent = [(paper.bo, paper.passing("Engines", to: "cy")), (paper.cy, Server.team.leave(paper.id))]
    simulate(only: [], () => {
      _ = tasks.map_index(2, i => sent[i].0.post_call(sent[i].1).status())
      [last, previous, ..] = paper.entries().map(it => it.summary) else never
      expect last == "left the team"
      expect paper.question("Engines").author
        == if previous == "passed “Engines” on to cy" { "cy" } else { "bo" }
    })
  })
}

// ## On the page

fn screen_of(paper: Physics, title: Str) -> Text {
  "/papers/{paper.id}/questions/{paper.question(title).id}"
}

fn pass_on(tab: BrowserTab, to: Str) {
  for button in ["Pass on", "{to} ({to}@example.com)", "Pass it on"] { tab.click(button) }
}

test "a question that's passed on keeps its place and comments, and clears the approval"
    with test_tabs {
  play(() => {
    paper = physics.arranged()
    engines = paper.question("Engines")
    paper.ann.send(Server.comments.add(paper.id, engines.id, "Is this too hard?"))
    paper.ann.send(paper.approving())
    (was, earlier) = (paper.now(), paper.entries())
    tab = paper.bo.open_tab(screen_of(paper, "Engines"))
    tab.click("Pass on")
    expect tab.texts(css("dialog label")) == ["ann (ann@example.com)", "cy (cy@example.com)"]
    expect tab.has_text(css("dialog"), "this clears any approval of the paper.")
    for button in ["Pass it on", "cy (cy@example.com)", "Cancel"] { tab.click(button) }
    expect paper.now() == was and paper.entries() == earlier

    tab.click("Pass on")
    expect not tab.is_checked("cy (cy@example.com)")
    tab.click("cy (cy@example.com)")
    tab.set_network(each(:ok, :lost_request(1), :lost_reply(1)))
    tab.click("Pass it on")
    wait(45s)
    expect tab.has_text(css("hgroup"), "Question 2, in Section B · by cy")
    expect tab.is_visible("Is this too hard?") and tab.is_visible("Edited since approval")
    expect not tab.is_visible("Edit") and not tab.is_visible("Pass on")
    expect tab.count(css("dialog")) == 0
    expect paper.question("Engines").content == engines.content
    expect paper.figures() == ["9–36", "14–41"]
    latest = paper.entries()[0]
    expect (latest.person, latest.summary) == ("bo", "passed “Engines” on to cy")
    expect latest.cleared_approval and paper.entries()[1..] == earlier

    tab.click("Questions")
    expect tab.texts(css("tbody td:nth-child(2)")) == ["ann", "cy", "bo You", "cy", "cy", "cy"]
    tab.click("Sections")
    expect tab.has_text(css("main"), "Engines by cy")
  })
}

test "a form's save is refused once another tab has passed the question on" with test_tabs {
  play(() => {
    paper = physics.arranged()
    address = screen_of(paper, "Engines")
    stale = paper.bo.open_tab("{address}/edit")
    stale.type("Heat", "1")
    stale.set_network(:late_request(10s), only: "POST /_calls/questions/update")
    stale.click("Save")
    pass_on(paper.bo.open_tab(address), to: "cy")
    wait(45s)
    expect stale.has_text(css("body"), "Only its author can edit a question.")
    expect paper.figures() == ["9–36", "14–41"]

    theirs = paper.cy.open_tab(address)
    theirs.click("Edit")
    theirs.type("Heat", "15")
    theirs.click("Save")
    expect paper.figures() == ["9–31", "14–41"]
    pass_on(theirs, to: "bo")
    expect not theirs.is_visible("Edit") and paper.bo.open_tab(address).is_visible("Edit")
  })
}

test "the dialog says why a pass is refused, and takes another choice" with test_tabs {
  play(() => {
    paper = physics.arranged()
    signed_in("admin")
      .send(Server.people.set_disabled(colleague_id(paper.ann, paper.id, "bo"), true))
    tab = paper.cy.open_tab(screen_of(paper, "Lasers"))
    pass_on(tab, to: "bo")
    expect tab.has_text(css("dialog"), "Their account has been disabled")
    for button in ["ann (ann@example.com)", "Pass it on"] { tab.click(button) }
    expect tab.has_text(css("hgroup"), "Spare · by ann") and not tab.is_visible("Remove")
  })
}

test "only its author is offered to pass a question on, and not when alone on the team"
    with test_tabs {
  play(() => {
    paper = physics.arranged()
    expect not paper.ann.open_tab(screen_of(paper, "Engines")).is_visible("Pass on")
    paper.ann.send(Server.team.invite(paper.id, address_of("di")))
    tab = paper.ann.open_tab(screen_of(paper, "Warm-up"))
    for lecturer in [paper.bo, paper.cy] {
      expect tab.is_visible("Pass on")
      lecturer.send(Server.team.leave(paper.id))
      wait(15s)
    }

    expect tab.is_visible("Edit") and not tab.is_visible("Pass on")
  })
}
