import calls { Edit }
import tasks
import test_tabs { css }
import server/scenarios { becomes_true, kill, start }
import ../share/plan { Rubric }
import ./helpers { colleague_id, go, LedPaper, new_lecturer, new_topic, press_approve }
import ./main { play }
import ./physics
import ./questions
import ./sections
import ./team

with scenarios

test "the leader approves, and a lecturer's edit clears that on everyone's screen" with test_tabs {
  play(() => {
    paper = physics.arranged()
    (ann, cy) = (paper.ann.open_tab("/papers/{paper.id}"), paper.cy.open_tab("/papers/{paper.id}"))
    expect cy.is_visible("Ready for approval") and not cy.is_visible("Approve the paper")
    go(ann, ["Preview", "Coverage", "Approve the paper"])
    expect becomes_true(15s, () => cy.is_visible("Approved by ann"))

    paper.set_marks(paper.bo, "Engines", 18, 2)
    expect becomes_true(15s, () => ann.is_visible("Ready for approval"))
    expect ann.has_text(css(".approval"), "An edit by bo cleared the approval")
    ann.click("History")
    expect ann.has_text(css(".history li:first-child"), "Cleared the approval")
    expect ann.count(css(".history .badge")) == 1
  })
}

test "every kind of edit clears the approval" {
  play(() => {
    paper = physics.approved()
    (ann, id, spare) = (paper.ann, paper.id, paper.question("Lasers"))
    match each(0..7) {
      0 => paper.set_marks(paper.cy, "Lasers", 11, 9)
      1 => paper.write(paper.bo, "Echoes", 0, 20)
      2 => paper.cy.send(Server.questions.remove(id, Seen.of(spare)))
      3 => ann.send(Server.sections.place(id, spare.id, paper.section(1).id, none))
      4 => {
        _ = ann.send(Server.sections.add(id, Rubric { required: 1 }))
      }
      5 => { _ = new_topic(ann, id, "Optics", 0) }
      else => ann.send(Server.team.hand_over(id, colleague_id(ann, id, "bo")))
    }

    expect paper.now().status is :cleared(_, _)
  })
}

test "an approval outlasts saves that change nothing, and a restart" {
  play(() => {
    paper = physics.approved()
    first = paper.section(0)
    paper.set_marks(paper.bo, "Engines", 20, 0)
    _ = paper.ann.send(
      Server.sections.update(paper.id, first.id, Edit.of(first.rubric, first.rubric))
    )
    paper.ann.send(Server.sections.place(paper.id, paper.question("Warm-up").id, first.id, none))
    kill()
    start([])
    expect paper.now().status is :approved(_)
  })
}

test "an approval outlasts invitations, and lecturers coming and going" {
  play(() => {
    paper = physics.approved()
    (ann, id) = (paper.ann, paper.id)
    _ = new_lecturer(ann, id, "di")
    paper.bo.send(Server.team.leave(id))
    ann.send(Server.team.remove(id, colleague_id(ann, id, "cy")))
    expect paper.now().status is :approved(_) and paper.now().exam.questions.size == 6
  })
}

test "only the leader gives or withdraws an approval" {
  play(() => {
    paper = physics.approved()
    seen = Seen.of(paper.now().revision)
    expect paper.bo.send(Server.approval.withdraw(paper.id, seen)) fails e and e.kind is :forbidden
    paper.ann.send(Server.approval.withdraw(paper.id, seen))
    expect paper.bo.send(paper.approving()) fails e and e.kind is :forbidden
    expect paper.now().status is :draft
  })
}

test "the leader is reminded of her approval, withdraws it, and gives it again" with test_tabs {
  play(() => {
    paper = physics.approved()
    (address, reminder) =
      ("/papers/{paper.id}/sections", "You've approved this paper. Any change here clears that.")
    tab = paper.ann.open_tab(address)
    expect tab.is_visible(reminder) and not paper.bo.open_tab(address).is_visible(reminder)

    go(tab, ["Coverage", "Withdraw approval"])
    expect tab.is_visible("Draft") and tab.is_visible("Ready for approval")
    expect press_approve(tab).is_empty() and tab.is_visible("Approved by ann")
    expect paper.latest(3)
      == ["ann approved the paper", "ann withdrew the approval", "ann approved the paper"]
  })
}

test "a section whose questions differ in worth gets a warning, and is still approved"
    with test_tabs {
  play(() => {
    paper = physics.arranged()
    paper.set_marks(paper.bo, "Engines", 15, 0)
    tab = paper.ann.open_tab("/papers/{paper.id}")
    warning = "Section B's questions aren't all worth the same."
    expect tab.texts(css(".fewest")) == ["9", "14"] and tab.texts(css(".most")) == ["31", "41"]
    expect tab.is_visible("Ready for approval") and tab.is_visible(warning)

    go(tab, ["Preview"])
    expect tab.is_visible("May 2027 · 45–50 marks")
    expect press_approve(tab).is_empty()
    expect tab.is_visible("Approved by ann") and tab.is_visible(warning)
  })
}

test "a paper isn't approved unseen, or with a topic one mark short" with test_tabs {
  play(() => {
    paper = physics.arranged()
    stale = paper.approving()
    paper.set_marks(paper.bo, "Engines", 18, 2)
    expect paper.ann.send(stale) fails e
      and e.message == "The paper has changed since you saw it. Look it over, and try again."

    paper.set_marks(paper.cy, "Sunlight", 4, 16)
    expect paper.ann.send(paper.approving()) fails e
      and e.message == "This paper can't be approved yet. Heat is 1 mark short."
    expect paper.ann.open_tab("/papers/{paper.id}").is_disabled("Approve the paper")
  })
}

test "a question that's reworded after the leader has read the paper isn't approved unseen"
    with test_tabs {
  play(() => {
    paper = physics.arranged()
    tab = paper.ann.open_tab("/papers/{paper.id}/preview")
    tab.click("Team")
    paper.rewrite(paper.bo, "Engines", it => { it.wording = "Write your name." })
    tab.click("Coverage")
    tab.click("Approve the paper")
    expect paper.now().status is :draft
    expect tab.is_visible("You haven't read the latest version of “Engines”.")

    match each("declines", "accepts", "accepts after another edit") {
      "declines" => {
        tab.click("Cancel")
        expect paper.now().status is :draft
      }
      "accepts" => {
        tab.click("Approve")
        expect paper.now().status is :approved(_)
      }
      else => {
        paper.rewrite(paper.bo, "Organs", it => { it.wording = "Hum a tune." })
        go(tab, ["Approve"])
        expect paper.now().status is :draft

        go(tab, ["Approve the paper"])
        expect tab.is_visible("You haven't read the latest version of “Engines”, “Organs”.")
        go(tab, ["Approve"])
        expect paper.now().status is :approved(_)
      }
    }
  })
}

test "a late approval is refused, even if the paper has come back to how it was" {
  play(() => {
    paper = physics.arranged()
    (ann, id, late) = (paper.ann, paper.id, paper.approving())
    match each("edited", "handed over", "approved") {
      "edited" => {
        paper.set_marks(paper.bo, "Engines", 18, 2)
        paper.set_marks(paper.bo, "Engines", 20, 0)
      }
      "handed over" => {
        ann.send(Server.team.hand_over(id, colleague_id(ann, id, "bo")))
        paper.bo.send(Server.team.hand_over(id, colleague_id(ann, id, "ann")))
      }
      else => {
        ann.send(paper.approving())
        ann.send(Server.approval.withdraw(id, Seen.of(paper.now().revision)))
      }
    }

    expect ann.send(late) fails e and e.code == "changed_elsewhere"
    expect paper.now().status is :draft
    ann.send(paper.approving())
    expect paper.now().status is :approved(_)
  })
}

test "whichever way an approval and an edit race, the edited paper isn't approved" {
  play(() => {
    paper = physics.arranged()
    change = Edit.of(paper.content("Engines", 20, 0), paper.content("Engines", 18, 2))
    (approving, editing) =
      (paper.approving(), Server.questions.update(paper.id, paper.question("Engines").id, change))
    simulate(only: [], () => {
      replies = tasks.map_index(2, i => if i == 0 {
        paper.ann.post_call(approving)
      } else {
        paper.bo.post_call(editing)
      })

      expect replies[1].status() == 200 and paper.now().status is not :approved(_)
    })
  })
}

test "an edit is never saved without clearing the approval, even if the server or its disk fails" {
  play(() => {
    paper = physics.approved()
    change = Edit.of(paper.content("Engines", 20, 0), paper.content("Engines", 18, 2))
    editing = Server.questions.update(paper.id, paper.question("Engines").id, change)
    _ = simulate(() => paper.bo.post_call(editing))
    is_unedited = paper.question("Engines").content.marks_on(paper.heat) == 20
    expect is_unedited == (paper.now().status is :approved(_))
  })
}
