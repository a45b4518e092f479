import calls { Edit }
import test_tabs { css }
import server/scenarios
import ../share/plan { Rubric }
import ./account { joined }
import ./main { play }
import ./papers { new_paper }
import ./physics { Physics }
import ./sections
import ./team { address_of, colleague_id, new_lecturer }

with scenarios

test "the history says who did what, newest first" with test_tabs {
  play(() => {
    ann = joined("ann")
    (paper, _) = (new_paper(ann), new_paper(ann, "Law"))
    bo = new_lecturer(ann, paper, "bo")
    ann.send(Server.team.hand_over(paper, colleague_id(ann, paper, "bo")))
    ann.send(Server.team.leave(paper))
    expect bo.open_tab("/papers/{paper}/history").texts(css(".history p")) == [
      "ann left the team",
      "ann made bo the leader",
      "bo joined the team",
      "ann invited bo@example.com",
      "ann started the paper",
    ]
  })
}

test "the second page starts where the first one ends" with test_tabs {
  play(() => {
    ann = joined("ann")
    paper = new_paper(ann)
    for number in 1..=51 { ann.send(Server.team.invite(paper, address_of("n{number}"))) }
    tab = ann.open_tab("/papers/{paper}/history")
    expect tab.count(css(".history p")) == 50
    tab.click("Older")
    expect tab.texts(css(".history p")) == ["ann invited n1@example.com", "ann started the paper"]
  })
}

test "retitling a section is recorded, even if its required answers change too" {
  play(() => {
    paper = physics.arranged()
    section = paper.section(1)
    change = Edit.of(section.rubric, Rubric { title: "Essays", required: 3 })
    _ = paper.ann.send(Server.sections.update(paper.id, section.id, change))
    expect latest_summary(paper)
      == "retitled Section B and changed the answers required in Section B from 2 to 3"
  })
}

fn latest_summary(paper: Physics) -> Text {
  paper.ann.send(Server.history.list(paper.id, none)).entries[0].summary
}
