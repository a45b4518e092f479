import calls { Edit }
import test_tabs { css }
import server/scenarios
import ../share/plan { Rubric, Target }
import ./account { joined }
import ./helpers { address_of, colleague_id, LedPaper, new_lecturer, new_paper }
import ./main { play }
import ./physics
import ./sections
import ./team
import ./topics

with scenarios

test "the history says who did what, newest first" with test_tabs {
  play(() => {
    ann = joined("ann")
    (paper, _) = (new_paper(ann), new_paper(ann, "Law"))
    bo = new_lecturer(ann, paper, "bo")
    ann.send(Server.team.hand_over(paper, colleague_id(ann, paper, "bo")))
    ann.send(Server.team.leave(paper))
    expect bo.open_tab("/papers/{paper}/history").texts(css(".history p")) == [
      "ann left the team",
      "ann made bo the leader",
      "bo joined the team",
      "ann invited bo@example.com",
      "ann started the paper",
    ]
  })
}

test "the second page starts where the first one ends" with test_tabs {
  play(() => {
    ann = joined("ann")
    paper = new_paper(ann)
    for number in 1..=51 { ann.send(Server.team.invite(paper, address_of("n{number}"))) }
    tab = ann.open_tab("/papers/{paper}/history")
    expect tab.count(css(".history p")) == 50
    tab.click("Older")
    expect tab.texts(css(".history p")) == ["ann invited n1@example.com", "ann started the paper"]
  })
}

test "retitling a section is recorded, even if its required answers change too" {
  play(() => {
    paper = physics.arranged()
    section = paper.section(1)
    change = Edit.of(section.rubric, Rubric { title: "Essays", required: 3 })
    _ = paper.ann.send(Server.sections.update(paper.id, section.id, change))
    expect paper.entries()[0].summary
      == "retitled Section B and changed the answers required in Section B from 2 to 3"
  })
}

// The heading is left out, since its entry names it as a whole.
test "an edit's entry tells of just the fields that changed" {
  play(() => {
    paper = physics.arranged()
    (ann, id) = (paper.ann, paper.id)
    (changes_name, changes_number) = each((true, false), (false, true), (true, true))
    (suffix, extra) = (if changes_name { "s" } else { "" }, if changes_number { 1 } else { 0 })
    (for_name, for_number) = match each("section", "topic", "title", "wording") {
      "section" => {
        section = paper.section(1)
        rubric = Rubric { title: suffix, required: 2 + extra }
        _ = ann.send(Server.sections.update(id, section.id, Edit.of(section.rubric, rubric)))
        ("retitled", "from 2 to 3")
      }
      "topic" => {
        target = Target { name: "Heat{suffix}", minimum: 9 + extra }
        change = Edit.of(Target { name: "Heat", minimum: 9 }, target)
        _ = ann.send(Server.topics.update(id, paper.heat, change))
        ("renamed", "from 9 to 10")
      }
      field => {
        paper.rewrite(ann, "Warm-up", it => {
          if field == "title" { it.title += suffix } else { it.wording += suffix }
          it.shares[0].marks += extra
        })

        (if field == "title" { "renamed" } else { "reworded" }, "Heat 4 → 5")
      }
    }

    summary = paper.entries()[0].summary
    expect (summary.contains(for_name), summary.contains(for_number))
      == (changes_name, changes_number)
  })
}
