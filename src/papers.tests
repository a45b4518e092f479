import test_tabs { css, open_tab }
import server/scenarios { anonymous, kill }
import ./account { join_by_form, joined }
import ./helpers { address_of, LedPaper, new_paper }
import ./main { play }
import ./physics
import ./team

with scenarios

test "a newcomer starts a paper, and leads it" with test_tabs {
  play(() => {
    tab = open_tab("/")
    join_by_form(tab, "ann")
    expect tab.is_visible("No papers yet")
    tab.click("New paper")
    tab.type("Course", "Physics")
    tab.type("Sitting", "May 2027")
    tab.click("Start the paper")
    tab.visit("/")
    expect tab.texts(css(".paper-card h2")) == ["Physics"] and tab.is_visible("Led by you")
  })
}

test "each screen of a new paper says what it lacks" with test_tabs {
  play(() => {
    ann = joined("ann")
    tab = ann.open_tab("/papers/{new_paper(ann)}")
    expect tab.is_visible("It has no topics. It has no sections.")
    expect tab.is_visible("How a paper comes together")
    tab.click("Questions")
    expect tab.is_visible("Nobody has written a question yet.")
    tab.click("Preview")
    expect tab.is_visible("May 2027 · 0 marks") and tab.is_visible("The paper has no sections yet.")
  })
}

test "each person's list has only their own papers, newest first" {
  play(() => {
    (ann, bo) = (joined("ann"), joined("bo"))
    _ = (new_paper(ann, "Physics"), new_paper(bo, "Law"), new_paper(ann, "Botany"))
    expect ann.send(Server.papers.list()).map(it => it.heading.course) == ["Botany", "Physics"]
    expect anonymous().send(Server.papers.list()) fails e and e.kind is :signed_out
  })
}

test "a paper is started once, even if that's sent again after the server is killed" {
  play(() => {
    ann = joined("ann")
    same_call = ann.with_header("idempotency-key", "k1")
    first = new_paper(same_call)
    kill()
    scenarios.start([])
    expect new_paper(same_call) == first and ann.send(Server.papers.list()).size == 1
  })
}

test "a paper's card says where it stands" with test_tabs {
  play(() => {
    paper = physics.approved()
    paper.set_marks(paper.cy, "Sunlight", 0, 20)
    tab = paper.bo.open_tab("/")
    expect tab.texts(css(".paper-card .badge")) == ["Edited since approval", "1 topic short"]
    expect tab.is_visible("Led by ann") and tab.is_visible("6 questions")
  })
}

test "only the leader edits the heading, and that clears the approval" with test_tabs {
  play(() => {
    paper = physics.approved()
    was = paper.now().exam.plan.heading
    renaming = Server.papers.set_heading(paper.id, Edit.of(was, Heading { ..was, course: "Law" }))
    expect paper.bo.send(renaming) fails e and e.kind is :forbidden

    tab = paper.ann.open_tab("/papers/{paper.id}/preview")
    tab.click("Edit the heading")
    tab.type("Instructions", "You have two hours.")
    tab.click("Save")
    expect tab.is_visible("You have two hours.") and tab.is_visible("Edited since approval")
  })
}

test "the leader can delete a paper once the others have left" with test_tabs {
  play(() => {
    (paper, di) = (physics.approved(), joined("di"))
    paper.ann.send(Server.team.invite(paper.id, address_of("di")))
    deleting = Server.papers.delete(paper.id, Seen.of(paper.now().revision))
    expect paper.bo.send(deleting) fails e and e.kind is :forbidden
    expect paper.ann.send(deleting) fails e
      and e.message.starts_with("Colleagues are still working")

    for (person, verb) in [(paper.bo, "Leave"), (paper.cy, "Leave"), (paper.ann, "Delete")] {
      tab = person.open_tab("/papers/{paper.id}/team")
      tab.click("{verb} this paper")
      tab.click(verb)
      expect tab.is_visible("No papers yet")
    }

    expect di.send(Server.team.offers()).is_empty()
  })
}
