import test_tabs { css }
import server/scenarios { becomes_true }
import ../share/plan
import ./account { joined, signed_in }
import ./helpers {
  address_of, as_sentence, colleague_id, go, history_of, LedPaper, new_lecturer, new_paper,
}
import ./main { play }
import ./papers
import ./people
import ./physics

with scenarios

test "a colleague is invited before they have an account, and accepts" with test_tabs {
  play(() => {
    ann = joined("ann")
    office = ann.open_tab("/papers/{new_paper(ann)}/team")
    office.type("Their email", "Bo@Example.com")
    office.click("Invite")
    expect office.texts(css(".invitees strong")) == ["bo@example.com"]

    home = joined("bo").open_tab("/")
    expect home.texts(css(".offer p"))
      == ["ann@example.com (ann) leads Physics, May 2027. You're invited to write for it."]
    home.click("Accept Physics")
    expect becomes_true(15s, () => office.texts(css(".colleagues strong")) == ["ann", "bo"])
    expect office.count(css(".invitees strong")) == 0
  })
}

test "a student's invitation can be told from the leader's, though they've taken her name"
    with test_tabs {
  play(() => {
    for leader in [joined("ann"), joined("student", posing_as: "ann")] {
      leader.send(Server.team.invite(new_paper(leader), address_of("bo")))
    }

    offers = joined("bo").open_tab("/").texts(css(".offer p"))
    expect offers.size == 2 and offers[0] != offers[1]
  })
}

// The address is all of an invitation that's been confirmed, so no chosen words may come before it.
test "an invitation begins with the address of whoever leads the paper, whatever else it says" (
  name: account.UserName,
  heading: plan.Heading,
) with test_tabs {
  set_time_limit(5m)
  play(() => {
    starter = joined("student", posing_as: name)
    paper = starter.send(Server.papers.start(heading))
    cy = new_lecturer(starter, paper, "cy")
    starter.send(Server.team.invite(paper, address_of("bo")))
    tab = joined("bo").open_tab("/")
    expect tab.texts(css(".offer p"))[0].starts_with("student@example.com ")

    starter.send(
      Server.team.hand_over(paper, starter.send(Server.team.get(paper)).colleagues[1].id)
    )
    cy.send(Server.team.invite(paper, address_of("bo")))
    tab.reload()
    expect tab.texts(css(".offer p"))[0].starts_with("cy@example.com ")
  })
}

test "an invitation works once, for its address alone, until it's declined or withdrawn" {
  play(() => {
    (ann, bo, cy) = (joined("ann"), joined("bo"), joined("cy"))
    paper = new_paper(ann)
    ann.send(Server.team.invite(paper, address_of("bo")))
    expect cy.send(Server.team.offers()).is_empty()
    expect cy.send(Server.team.accept(paper)) fails e and e.kind is :not_found
    expect bo.send(Server.papers.get(paper)) fails e and e.kind is :not_found

    match each("declined", "withdrawn", "used") {
      "declined" => bo.send(Server.team.decline(paper))
      "withdrawn" => ann.send(Server.team.withdraw(paper, "bo@example.com"))
      else => {
        bo.send(Server.team.accept(paper))
        expect ann.send(Server.team.withdraw(paper, "bo@example.com")) fails e
          and e.message.contains("accepted already")
        bo.send(Server.team.leave(paper))
      }
    }

    expect bo.send(Server.team.accept(paper)) fails e
      and e.message == "That invitation has been withdrawn."
  })
}

test "only the leader manages the team, and can leave only after handing over" {
  play(() => {
    ann = joined("ann")
    paper = new_paper(ann)
    bo = new_lecturer(ann, paper, "bo")
    (ann_id, bo_id) = (colleague_id(ann, paper, "ann"), colleague_id(ann, paper, "bo"))
    for call in [
      Server.team.invite(paper, address_of("cy")),
      Server.team.withdraw(paper, "cy@example.com"),
      Server.team.remove(paper, ann_id),
      Server.team.hand_over(paper, bo_id),
    ] {
      expect bo.send(call) fails e and e.message == "Only the paper's leader can do that."
    }

    expect ann.send(Server.team.invite(paper, address_of("bo"))) fails e
      and e.message == "They're on the team already."
    expect ann.send(Server.team.leave(paper)) fails e
      and e.message.starts_with("Hand the paper over")
    ann.send(Server.team.hand_over(paper, bo_id))
    ann.send(Server.team.leave(paper))
    expect bo.send(Server.team.hand_over(paper, ann_id)) fails e
      and e.message == "They're no longer on the team."
  })
}

test "a paper isn't handed to someone who can't sign in, until they can again" {
  play(() => {
    (ann, admin) = (joined("ann"), signed_in("admin"))
    paper = new_paper(ann)
    _ = new_lecturer(ann, paper, "bo")
    bo_id = colleague_id(ann, paper, "bo")
    admin.send(Server.people.set_disabled(bo_id, true))
    expect ann.send(Server.team.hand_over(paper, bo_id)) fails e
      and e.message == "Their account has been disabled, so they couldn't lead the paper."

    admin.send(Server.people.set_disabled(bo_id, false))
    ann.send(Server.team.hand_over(paper, bo_id))
    expect ann.send(Server.papers.get(paper)).leader == "bo"
  })
}

test "a lecturer who is removed loses the paper that's open on their screen" with test_tabs {
  play(() => {
    ann = joined("ann")
    paper = new_paper(ann)
    theirs = new_lecturer(ann, paper, "bo").open_tab("/papers/{paper}/team")
    expect theirs.is_visible("Leave this paper") and not theirs.is_visible("Invite")
    office = ann.open_tab("/papers/{paper}/team")
    office.click("Remove bo")
    office.click("Remove")
    expect becomes_true(
      15s,
      () => theirs.is_visible("That paper doesn't exist, or you aren't on its team."),
    )
    expect not theirs.has_text(css("body"), "Physics")
  })
}

test "one invitation is declined and another withdrawn, and a lecturer is removed" with test_tabs {
  play(() => {
    paper = physics.arranged()
    for name in ["di", "ed"] {
      paper.ann.send(Server.team.invite(paper.id, address_of(name)))
    }

    home = joined("di").open_tab("/")
    home.click("Decline Physics")
    expect home.count(css(".offer")) == 0

    office = paper.ann.open_tab("/papers/{paper.id}/team")
    expect office.texts(css(".invitees strong")) == ["ed@example.com"]
    office.click("Withdraw ed@example.com")
    expect office.count(css(".invitees strong")) == 0
    go(office, ["Remove bo"])
    expect office.is_visible("Their questions stay, and nobody can edit those.")
    office.click("Remove")
    expect paper.latest(4) == [
      "ann removed bo from the team",
      "ann withdrew the invitation to ed@example.com",
      "ann invited ed@example.com",
      "ann invited di@example.com",
    ]
  })
}

// ## A change of leader

test "a former leader can't get back in by a second address" {
  play(() => {
    (paper, second) = (physics.arranged(), joined("ann2"))
    (ann, bo, id) = (paper.ann, paper.bo, paper.id)
    ann.send(Server.team.invite(id, address_of("ann2")))
    ann.send(Server.team.hand_over(id, colleague_id(ann, id, "bo")))
    bo.send(Server.team.remove(id, colleague_id(bo, id, "ann")))
    expect second.send(Server.team.accept(id)) fails e and e.kind is :not_found
    expect second.send(Server.papers.get(id)) fails e and e.kind is :not_found
  })
}

test "a handover withdraws the invitations, and the new leader can send them again" with test_tabs {
  play(() => {
    (paper, di, ed) = (physics.arranged(), joined("di"), joined("ed"))
    for name in ["di", "ed"] {
      paper.ann.send(Server.team.invite(paper.id, address_of(name)))
    }

    left_open = di.open_tab("/")
    expect left_open.is_visible("Accept Physics")
    left_open.set_network(:lost_request(1_000), only: "POST /_calls/live")  // It hears no news.

    office = paper.ann.open_tab("/papers/{paper.id}/team")
    office.click("Make bo the leader")
    expect office.has_text(css("dialog"), "2 open invitations will be withdrawn.")
    office.click("Hand over")
    expect as_sentence(history_of(paper.bo, paper.id)[0])
      == "ann made bo the leader, which withdrew 2 invitations"
    expect di.send(Server.team.offers()).is_empty()
    left_open.click("Accept Physics")
    expect left_open.has_text(css("body"), "That invitation has been withdrawn.")

    paper.bo.send(Server.team.invite(paper.id, address_of("di")))
    di.send(Server.team.accept(paper.id))
    expect di.send(Server.papers.get(paper.id)).leader == "bo"
    expect ed.send(Server.team.accept(paper.id)) fails e and e.kind is :not_found
  })
}

test "a handover mentions invitations only if there are some, and leaves other papers' alone"
    with test_tabs {
  play(() => {
    (ann, di) = (joined("ann"), joined("di"))
    (paper, other) = (new_paper(ann), new_paper(ann, "Law"))
    _ = new_lecturer(ann, paper, "bo")
    ann.send(Server.team.invite(other, address_of("di")))
    (warning, outcome) =
      each(("", ""), (" 1 open invitation will be withdrawn.", ", which withdrew 1 invitation"))
    if warning != "" { ann.send(Server.team.invite(paper, address_of("di"))) }

    // Handing it to herself is no change of leader.
    ann.send(Server.team.hand_over(paper, colleague_id(ann, paper, "ann")))
    office = ann.open_tab("/papers/{paper}/team")
    office.click("Make bo the leader")
    expect office.is_visible("You stay on as a lecturer, and any approval is cleared.{warning}")
    office.click("Hand over")
    expect as_sentence(history_of(ann, paper)[0]) == "ann made bo the leader{outcome}"
    expect di.send(Server.team.offers()).map(it => it.course) == ["Law"]
  })
}
