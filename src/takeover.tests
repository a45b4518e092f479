// A lecturer can take a paper over while its leader's account is disabled.
import tasks
import test_tabs { css }
import server/scenarios { wait }
import ./account { joined, signed_in }
import ./helpers { address_of, as_sentence, colleague_id, history_of, LedPaper }
import ./main { play }
import ./papers
import ./people
import ./physics
import ./team

with scenarios

test "a paper can still be approved once its leader's account is disabled" with test_tabs {
  play(() => {
    paper = physics.arranged()
    signed_in("admin")
      .send(Server.people.set_disabled(colleague_id(paper.bo, paper.id, "ann"), true))
    tab = paper.bo.open_tab("/papers/{paper.id}/team")
    tab.click("Take over as leader")
    tab.click("Take over")
    for link in ["Preview", "Coverage", "Approve the paper"] { tab.click(link) }
    expect tab.is_visible("Approved by bo")
  })
}

// Whoever is left on a team always has a leader who can sign in, or a way to become the leader.
test "each lecturer is offered the paper just while its leader's account is disabled"
    with test_tabs {
  play(() => {
    (paper, admin) = (physics.written(), signed_in("admin"))
    names: List<Text> = ["ann", "bo", "cy"]
    ids = names.map(name => colleague_id(paper.ann, paper.id, name))
    (leader, disabled) = (each(0..2), each(0..3))
    paper.ann.send(Server.team.hand_over(paper.id, ids[leader]))
    tabs = [0, 1, 2]
      .filter(it => it != disabled)
      .map(it => [paper.ann, paper.bo, paper.cy][it].open_tab("/papers/{paper.id}/team"))

    for is_disabled in [true, false] {
      admin.send(Server.people.set_disabled(ids[disabled], is_disabled))
      wait(5s)
      is_stranded = is_disabled and disabled == leader
      for tab in tabs {
        expect tab.is_visible("Take over as leader") == is_stranded
        expect tab.has_text(css("main"), "{names[leader]}'s account is disabled") == is_stranded
      }
    }
  })
}

test "a takeover is a change of leader like any other, and only the team can make one"
    with test_tabs {
  play(() => {
    (paper, admin, di) = (physics.approved(), signed_in("admin"), joined("di"))
    (id, ann_id) = (paper.id, colleague_id(paper.bo, paper.id, "ann"))
    paper.ann.send(Server.team.invite(id, address_of("di")))
    for lecturer in [paper.ann, paper.bo] {
      expect lecturer.send(Server.team.take_over(id)) fails e and e.kind is :forbidden
    }

    admin.send(Server.people.set_disabled(ann_id, true))
    for outsider in [admin, di] {
      for paper_id in [id, "no such paper"] {
        refusal = "That paper doesn't exist, or you aren't on its team."
        expect outsider.send(Server.team.take_over(paper_id)) fails e
          and e.kind is :not_found
          and e.message == refusal
        expect outsider.send(Server.team.is_stranded(paper_id)) fails e
          and e.kind is :not_found
          and e.message == refusal
      }
    }

    tab = paper.bo.open_tab("/papers/{id}/team")
    tab.click("Take over as leader")
    expect tab.is_visible(
      "ann stays on as a lecturer, and any approval is cleared. 1 open invitation will be withdrawn."
    )
    tab.click("Take over")
    expect tab.texts(css(".colleagues strong")) == ["bo", "ann", "cy"]
    expect tab.is_visible("Invite") and not tab.is_visible("Take over as leader")
    expect paper.cy.send(Server.papers.get(id)).status is :cleared("bo", _)
    expect di.send(Server.team.offers()).is_empty()
    expect as_sentence(history_of(paper.cy, id)[0])
      == "bo took over from ann as leader, which withdrew 1 invitation"
    expect paper.cy.send(Server.team.take_over(id)) fails e and e.kind is :forbidden

    admin.send(Server.people.set_disabled(ann_id, false))
    back = physics.Physics { ..paper, ann: signed_in("ann") }
    back.rewrite(back.ann, "Warm-up", it => { it.wording = "Stretch." })
    expect back.ann.send(back.approving()) fails e and e.kind is :forbidden
    back.bo.send(back.approving())
  })
}

test "when two lecturers take over at once, one leads and the other is refused" {
  play(() => {
    paper = physics.written()
    signed_in("admin")
      .send(Server.people.set_disabled(colleague_id(paper.bo, paper.id, "ann"), true))
    simulate(only: [], () => {
      statuses = tasks.map_index(
        2,
        i => [paper.bo, paper.cy][i].post_call(Server.team.take_over(paper.id)).status(),
      )
      expect statuses.sorted() == [200, 403]
      expect paper.bo.send(Server.papers.get(paper.id)).leader
        == if statuses[0] == 200 { "bo" } else { "cy" }
    })
  })
}
