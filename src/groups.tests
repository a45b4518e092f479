import tasks
import server/scenarios { kill, start }
import ../share/coverage { Span }
import ./account { joined }
import ./helpers { LedPaper, new_paper, new_topic }
import ./main { play }
import ./papers
import ./readings
import ./statistics { Statistics }
import ./topics

with scenarios

fn first_group(paper: Statistics) -> Group { paper.now().exam.plan.groups[0] }

fn changing(paper: Statistics, change: fn(edit Grouping)) -> calls.ExportCall<Grouping> {
  group = first_group(paper)
  var changed = copy group.grouping
  change(edit changed)
  Server.groups.update(paper.id, group.id, Edit.of(group.grouping, changed))
}

fn removing_topic(paper: Statistics, name: Str) -> calls.ExportCall<()> {
  topic = paper.now().exam.plan.topics.first_where(it => it.target.name == name) else never
  Server.topics.remove(paper.id, Seen.of(topic))
}

fn first_span(paper: Statistics) -> Span {
  (paper.bo.send(Server.papers.list())[0].standings.first_where(it => it.subject.is_group)
    else never).span
}

test "a short group stops an approval, and only a real change to it clears one" {
  play(() => {
    paper = statistics.approved()
    paper.add_chance()
    expect paper.now().status is :cleared(_, _)
      and first_span(paper) == Span { fewest: 24, most: 52 }
    expect paper.ann.send(paper.approving_with(named: [])) fails e
      and e.message == "This paper can't be approved yet. Chance is 2 marks short."

    _ = paper.ann.send(changing(paper, it => { it.minimum = 24 }))
    paper.ann.send(paper.approving_with(named: []))
    (before, entries) = (paper.now(), paper.entries())
    _ = paper.ann.send(changing(paper, it => it.topic_ids.reverse()))
    kill()
    start([])
    expect paper.now() == before and paper.entries() == entries and before.status is :approved(_)

    paper.ann.send(Server.groups.remove(paper.id, Seen.of(first_group(paper))))
    expect paper.now().status is :cleared(_, _) and paper.now().exam.plan.groups.is_empty()
    expect paper.entries().first_items(4).map(it => (it.summary, it.cleared_approval)) == [
      ("removed the group Chance", true),
      ("approved the paper", false),
      ("changed the minimum for Chance from 26 to 24", false),
      ("added the group Chance (Probability, Distributions), with a minimum of 26", true),
    ]
  })
}

test "each kind of change clears the approval and is recorded, and leaves what's been read" {
  play(() => {
    paper = statistics.approved()
    _ = paper.ann.send(paper.grouping("Late", 0, ["Time series", "Regression", "Time series"]))
    paper.ann.send(paper.approving_with(named: []))
    shown = paper.now().exam.questions
      .map(it => readings.Shown { id: it.id, fingerprint: it.content.fingerprint() })
    paper.bo.send(Server.readings.note(paper.id, shown))

    (kind, sampling) = (each(0..3), paper.topic_id("Sampling"))
    _ = paper.ann.send(changing(paper, it => match kind {
      0 => it.name = "LATE"
      1 => it.minimum = 1
      else => it.topic_ids.push(sampling)
    }))

    expect paper.now().status is :cleared(_, _)
    expect paper.entries()[0].summary
      == [
        "renamed Late to LATE",
        "changed the minimum for Late from 0 to 1",
        "changed the topics of Late from (Regression, Time series) to (Sampling, Regression, Time series)",
      ][kind]
    expect paper.bo.send(Server.readings.unread(paper.id)).is_empty()
  })
}

test "a topic stays while it's in a group, and a group keeps two topics" {
  play(() => {
    paper = statistics.fresh()
    _ = new_topic(paper.ann, paper.id, "Ethics", 0)
    _ = paper.ann.send(paper.grouping("Fringe", 0, ["Ethics", "Time series"]))
    expect paper.ann.send(removing_topic(paper, "Ethics")) fails e
      and e.message == "Ethics is in 1 group: Fringe. Take it out first."

    (regression, series) = (paper.topic_id("Regression"), paper.topic_id("Time series"))
    expect paper.ann.send(changing(paper, it => { it.topic_ids = [series] })) fails e
      and e.message == "Tick at least two topics for the group."
    _ = paper.ann.send(changing(paper, it => { it.topic_ids = [regression, series] }))
    expect first_span(paper) == Span { fewest: 8, most: 28 }
    paper.ann.send(removing_topic(paper, "Ethics"))

    // The groups are named even if the topic has marks too.
    paper.add_chance()
    paper.add_shapes()
    expect paper.ann.send(removing_topic(paper, "Distributions")) fails e
      and e.message == "Distributions is in 2 groups: Chance, Shapes. Take it out first."
  })
}

test "a group that breaks a limit is refused, and changes nothing" {
  play(() => {
    paper = statistics.fresh()
    paper.add_chance()
    (ann, id, pair) = (paper.ann, paper.id, ["Sampling", "Regression"])
    (before, entries) = (paper.now(), paper.entries())
    expect ann.send(paper.grouping("chance", 0, pair)) fails e
      and e.message == "There's already a group with that name."
    expect ann.send(paper.grouping("probability", 0, pair)) fails e
      and e.message == "There's already a topic with that name."
    expect ann.send(changing(paper, it => { it.name = "sampling" })) fails e and e.kind is :invalid
    expect ann.send(paper.grouping("Twice", 0, ["Sampling", "Sampling"])) fails e
      and e.kind is :invalid

    sampling = before.exam.plan.topics[3]
    renaming = Edit.of(sampling.target, Target { ..sampling.target, name: "Chance" })
    expect ann.send(Server.topics.update(id, sampling.id, renaming)) fails e and e.kind is :invalid
    expect new_topic(ann, id, " CHANCE", 0) fails e and e.kind is :invalid

    // Neither a topic of another paper nor a group can be in a group.
    for stray in [new_topic(ann, new_paper(ann), "Heat", 0), first_group(paper).id] {
      ids = pair.map(it => paper.topic_id(it)) + [stray]
      expect ann.send(Server.groups.add(id, ids, Target { name: "Stray", minimum: 0 })) fails e
        and e.message == "One of those topics isn't on this paper."
      expect ann.send(changing(paper, it => it.topic_ids.push(stray))) fails e
        and e.kind is :invalid
    }

    expect paper.now() == before and paper.entries() == entries
  })
}

test "a minimum of 1,001 is refused, and so is a 21st group" {
  play(() => {
    paper = statistics.fresh()
    paper.add_chance()
    ids = first_group(paper).grouping.topic_ids
    statuses = [1_001, 1_000].map(minimum => {
      body = `{"paper_id":"`
        + paper.id
        + `","topic_ids":["`
        + ids.join(`","`)
        + `"],"target":{"name":"High","minimum":`
        + "{minimum}}}"
      paper.ann.post("/_calls/groups/add", body).status()
    })

    expect statuses == [400, 200]
    for number in 3..=20 {
      _ = paper.ann.send(Server.groups.add(paper.id, ids, Target {
        name: "Group {number}",
        minimum: 0,
      }))
    }

    expect paper.ann.send(Server.groups.add(paper.id, ids, Target {
      name: "More",
      minimum: 0,
    })) fails e and e.message == "A paper can have up to 20 groups."

    expect paper.now().exam.plan.groups.size == 20
  })
}

test "a lecturer is refused each call, and an outsider as if there were no such paper" {
  play(() => {
    (paper, di) = (statistics.fresh(), joined("di"))
    paper.add_chance()
    (before, group, kind) = (paper.now(), first_group(paper), each(0..3))
    refusals = [(paper.bo, paper.id), (di, paper.id), (di, "missing")].map(((client, id)) => {
      reply = match kind {
        0 => client.post_call(Server.groups.add(id, group.grouping.topic_ids, Target {
          name: "Mine",
          minimum: 0,
        }))
        1 => client.post_call(Server.groups.update(id, group.id, Edit.of(group.grouping, Grouping {
          ..group.grouping,
          minimum: 0,
        })))
        else => client.post_call(Server.groups.remove(id, Seen.of(group)))
      }

      "{reply.status()} {reply.text_at("message")}"
    })

    expect refusals == [
      "403 Only the paper's leader can do that.",
      "404 {access.no_such_paper}",
      "404 {access.no_such_paper}",
    ]
    expect paper.now() == before
  })
}

test "a screen that's out of date can't overwrite or remove a group" {
  play(() => {
    paper = statistics.fresh()
    paper.add_chance()
    renaming = changing(paper, it => { it.name = "Luck" })
    removing = Server.groups.remove(paper.id, Seen.of(first_group(paper)))
    _ = paper.ann.send(changing(paper, it => { it.minimum = 20 }))
    expect paper.ann.send(renaming) fails e and e.code == "changed_elsewhere"
    expect paper.ann.send(removing) fails e and e.code == "changed_elsewhere"
  })
}

test "if a topic is grouped as it's removed, or a paper as it's approved, just one takes effect" {
  play(() => {
    paper = statistics.approved()
    _ = new_topic(paper.ann, paper.id, "Ethics", 0)
    grouping = paper.grouping("Fringe", 1, ["Ethics", "Time series"])
    (is_removal, removing, giving) =
      (each(true, false), removing_topic(paper, "Ethics"), paper.approving_with(named: []))
    simulate(only: [], () => {
      replies = tasks.map_index(2, i => if i == 0 {
        paper.ann.post_call(grouping)
      } else {
        paper.ann.post_call(if is_removal { removing } else { giving })
      })

      (now, is_grouped) = (paper.now(), replies[0].status() == 200)
      expect now.status is not :approved(_) and (is_grouped or is_removal)
      expect (now.exam.plan.groups.size, now.exam.plan.topics.size)
        == if is_grouped { (1, 8) } else { (0, 7) }
    })
  })
}
