// A lecturer can take a paper over while its leader's account is disabled.
import test_tabs { css }
import server/scenarios
import ./account { signed_in }
import ./main { play }
import ./people
import ./physics
import ./team { colleague_id }

with scenarios

test "a paper can still be approved once its leader's account is disabled" with test_tabs {
  play(() => {
    paper = physics.arranged()
    signed_in("admin")
      .send(Server.people.set_disabled(colleague_id(paper.bo, paper.id, "ann"), true))
    tab = paper.bo.open_tab("/papers/{paper.id}/team")
    tab.click("Take over as leader")
    tab.click("Take over")
    for link in ["Preview", "Coverage", "Approve the paper"] { tab.click(link) }
    expect tab.is_visible("Approved by bo")
  })
}
