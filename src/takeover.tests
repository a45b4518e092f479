// A lecturer can take a paper over while its leader's account is disabled.
import test_tabs { css }
import server/scenarios { wait }
import ./account { signed_in }
import ./main { play }
import ./people
import ./physics
import ./team { colleague_id }

with scenarios

test "a paper can still be approved once its leader's account is disabled" with test_tabs {
  play(() => {
    paper = physics.arranged()
    signed_in("admin")
      .send(Server.people.set_disabled(colleague_id(paper.bo, paper.id, "ann"), true))
    tab = paper.bo.open_tab("/papers/{paper.id}/team")
    tab.click("Take over as leader")
    tab.click("Take over")
    for link in ["Preview", "Coverage", "Approve the paper"] { tab.click(link) }
    expect tab.is_visible("Approved by bo")
  })
}

// Whoever is left on a team always has a leader who can sign in, or a way to become the leader.
test "each lecturer is offered the paper just while its leader's account is disabled"
    with test_tabs {
  play(() => {
    (paper, admin) = (physics.written(), signed_in("admin"))
    names: List<Text> = ["ann", "bo", "cy"]
    ids = names.map(name => colleague_id(paper.ann, paper.id, name))
    (leader, disabled) = (each(0..2), each(0..3))
    paper.ann.send(Server.team.hand_over(paper.id, ids[leader]))
    tabs = [0, 1, 2]
      .filter(it => it != disabled)
      .map(it => [paper.ann, paper.bo, paper.cy][it].open_tab("/papers/{paper.id}/team"))

    for is_disabled in [true, false] {
      admin.send(Server.people.set_disabled(ids[disabled], is_disabled))
      wait(5s)
      is_stranded = is_disabled and disabled == leader
      for tab in tabs {
        expect tab.is_visible("Take over as leader") == is_stranded
        expect tab.has_text(css("main"), "{names[leader]}'s account is disabled") == is_stranded
      }
    }
  })
}
