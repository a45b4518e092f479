// Names of topics and groups that look alike.
import calls { Edit, Seen }
import server/scenarios
import ../share/plan { Grouping }
import ./account { earlier_account }
import ./approval
import ./groups
import ./helpers { LedPaper, new_topic }
import ./main { play, play_from_earlier_data }
import ./papers
import ./physics { Physics }
import ./topics

with scenarios

// Whether the name is refused as taken for a new topic, for a new group, and as Heat's new name. It
// stops at the first that accepts it.
fn is_taken(paper: Physics, name: Str) -> Bool {
  (id, target) = (paper.id, Target { name, minimum: 9 })
  renaming = Edit.of(Target { name: "Heat", minimum: 9 }, target)
  refusal = "with that name"
  paper.ann.post_call(Server.topics.add(id, target)).contains(refusal)
    and paper.ann.post_call(Server.groups.add(id, [paper.heat, paper.waves], target))
      .contains(refusal)
    and paper.ann.post_call(Server.topics.update(id, paper.heat, renaming)).contains(refusal)
}

test "a name is taken even with two spaces or a no-break space in it, but not with none" {
  play(() => {
    paper = physics.arranged()
    _ = new_topic(paper.ann, paper.id, "Time series", 0)
    expect is_taken(paper, "Time  series") and is_taken(paper, "Time\u{a0}series")
    _ = new_topic(paper.ann, paper.id, "Timeseries", 0)
    expect paper.now().exam.plan.subjects().map(it => it.target.name)
      == ["Heat", "Waves", "Time series", "Timeseries"]
  })
}

test "a paper that already has such names can have its minimums and names changed, and be approved" {
  play_from_earlier_data(() => {
    ann = earlier_account("ann@example.com")
    id = ann.send(Server.papers.list())[0].id
    saved = ann.send(Server.papers.get(id)).exam.plan
    (which, group) = (each(0, 1), saved.groups[0])
    expect saved.subjects().map(it => it.target.name)
      == ["Time series", "Time  series", "Time\u{a0}series"]

    topic = saved.topics[which]
    raised = Target { ..topic.target, minimum: 4 }
    expect ann.send(Server.topics.update(id, topic.id, Edit.of(topic.target, raised))) == raised
    grouping = Grouping { ..group.grouping, minimum: 10 }
    expect ann.send(Server.groups.update(id, group.id, Edit.of(group.grouping, grouping)))
      == grouping

    // The two can't be made any more alike.
    twin = Target { ..raised, name: saved.topics[1 - which].target.name }
    expect ann.send(Server.topics.update(id, topic.id, Edit.of(raised, twin))) fails e
      and e.message == "There's already a topic with that name."

    if each(false, true) {
      renamed = Target { ..raised, name: "Trends" }
      expect ann.send(Server.topics.update(id, topic.id, Edit.of(raised, renamed))) == renamed
    }

    ann.send(Server.approval.give(id, Seen.of(ann.send(Server.papers.get(id)).revision), []))
    expect ann.send(Server.papers.get(id)).status is :approved(_)
  })
}

// Each is one of Unicode's 25 white space characters.
type Space = Int where 0 <= it < 25
type Gap = List<Space> where 1 <= it.size <= 4

fn spaced(words: [Str], gaps: (Gap, Gap)) -> Text {
  spaces = (
    "\t\n\u{b}\u{c}\r \u{85}\u{a0}\u{1680}\u{2000}\u{2001}\u{2002}\u{2003}\u{2004}\u{2005}"
      + "\u{2006}\u{2007}\u{2008}\u{2009}\u{200a}\u{2028}\u{2029}\u{202f}\u{205f}\u{3000}"
  ).chars.list()
  (first, second) = (gaps.0.map(it => "{spaces[it]}"), gaps.1.map(it => "{spaces[it]}"))
  "{words[0]}{first.join("")}{words[1]}{second.join("")}{words[2]}"
}

test "names with the same words are one name, whatever white space is between them" (
  saved: (Gap, Gap),
  typed: (Gap, Gap),
  is_group: Bool,
) {
  set_time_limit(5m)
  play(() => {
    paper = physics.written()
    target = Target { name: spaced(["Long", "time", "series"], saved), minimum: 0 }
    _ = paper.ann.send(
      if is_group {
        Server.groups.add(paper.id, [paper.heat, paper.waves], target)
      } else {
        Server.topics.add(paper.id, target)
      }
    )

    expect is_taken(paper, spaced(["long", "TIME", "series"], typed))
    expect not is_taken(paper, spaced(["Long", "times", "eries"], typed))
  })
}
