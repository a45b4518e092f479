import tasks
import server/scenarios
import ./main { play }
import ./physics { Physics }
import ./questions

with scenarios

fn layout(paper: Physics) -> List<Text> {
  paper.now().exam.parts().map(part => part.questions.map(it => it.content.title).join(" "))
}

test "a question is in one place at a time, just where the leader puts it" {
  play(() => {
    paper = physics.arranged()
    (ovens, organs) = (paper.question("Ovens").id, paper.question("Organs").id)
    paper.ann.send(Server.sections.place(paper.id, ovens, paper.section(1).id, organs))
    expect layout(paper) == ["Warm-up", "Engines Ovens Organs Sunlight"]

    // Organs isn't in this section, as can happen on a screen that's out of date.
    paper.ann.send(Server.sections.place(paper.id, ovens, paper.section(0).id, organs))
    paper.ann.send(Server.sections.place(paper.id, organs, none, none))
    expect layout(paper) == ["Warm-up Ovens", "Engines Sunlight"]
    expect paper.ann.send(Server.sections.place(paper.id, ovens, "gone", none)) fails e
      and e.message == "That section has been removed."
  })
}

test "moving a section up twice from the same screen moves it once" {
  play(() => {
    paper = physics.arranged()
    moving = Server.sections.move_above(paper.id, paper.section(1).id, paper.section(0).id)
    for _ in 0..2 { paper.ann.send(moving) }
    expect layout(paper) == ["Engines Organs Sunlight Ovens", "Warm-up"]
  })
}

test "a lecturer can't rearrange the paper, even by removing their own question" {
  play(() => {
    paper = physics.arranged()
    (id, first, engines) = (paper.id, paper.section(0), paper.question("Engines"))
    expect paper.bo.send(Server.sections.add(id, first.rubric)) fails e and e.kind is :forbidden
    change = Edit.of(first.rubric, Rubric { required: 3 })
    expect paper.bo.send(Server.sections.update(id, first.id, change)) fails e
      and e.kind is :forbidden
    for call in [
      Server.sections.remove(id, Seen.of(first)),
      Server.sections.move_above(id, paper.section(1).id, first.id),
      Server.sections.place(id, engines.id, none, none),
    ] {
      expect paper.bo.send(call) fails e and e.kind is :forbidden
    }

    expect paper.bo.send(Server.questions.remove(id, Seen.of(engines))) fails e
      and e.message.starts_with("That question is on the paper.")
  })
}

test "if a question is placed and removed at once, just one of the two happens" {
  play(() => {
    paper = physics.arranged()
    lasers = paper.question("Lasers")
    attempts = [
      (paper.ann, Server.sections.place(paper.id, lasers.id, paper.section(0).id, none)),
      (paper.cy, Server.questions.remove(paper.id, Seen.of(lasers))),
    ]

    simulate(only: [], () => {
      statuses = tasks.map_index(2, i => attempts[i].0.post_call(attempts[i].1).status())
      is_placed = layout(paper)[0] == "Warm-up Lasers"
      expect if is_placed { statuses == [200, 400] } else { statuses == [404, 200] }
    })
  })
}
