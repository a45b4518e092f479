import server/scenarios
import ../share/question { Share }
import ./account { joined }
import ./helpers { colleague_id, history_of, LedPaper, new_topic }
import ./main { play }
import ./physics
import ./team
import ./topics

with scenarios

test "only its author can edit or remove a question, and not even the leader can" {
  play(() => {
    paper = physics.written()
    removal = Server.questions.remove(paper.id, Seen.of(paper.question("Organs")))
    for other in [paper.ann, paper.cy] {
      expect paper.set_marks(other, "Engines", 1, 19) fails e
        and e.message == "Only its author can edit a question."
      expect other.send(removal) fails e and e.message == "Only its author can remove a question."
    }

    paper.set_marks(paper.bo, "Engines", 15, 5)
    expect paper.question("Engines").content == paper.content("Engines", 15, 5)
    expect history_of(paper.cy, paper.id)[0].summary
      == "edited “Engines”: Heat 20 → 15, Waves 0 → 5"
    paper.bo.send(removal)
    expect paper.now().exam.questions.size == 5
  })
}

test "once its author has left, nobody can edit a question, and only the leader can remove it" {
  play(() => {
    paper = physics.written()
    paper.ann.send(Server.team.remove(paper.id, colleague_id(paper.ann, paper.id, "bo")))
    removal = Server.questions.remove(paper.id, Seen.of(paper.question("Engines")))
    expect paper.set_marks(paper.bo, "Engines", 1, 1) fails e and e.kind is :not_found
    expect paper.set_marks(paper.ann, "Engines", 1, 1) fails e and e.kind is :forbidden
    expect paper.cy.send(removal) fails e and e.kind is :forbidden
    paper.ann.send(removal)
  })
}

test "a stranger can't read a question or add one" {
  play(() => {
    (paper, student) = (physics.written(), joined("student"))
    reading = Server.questions.get(paper.id, paper.question("Engines").id)
    expect student.send(reading) fails e and e.kind is :not_found
    expect paper.write(student, "Easy", 5, 5) fails e and e.kind is :not_found
  })
}

test "a question needs some marks, each given once to a topic of its paper" {
  play(() => {
    paper = physics.written()
    five = Share { topic_id: paper.heat, marks: 5 }
    twice = Content { title: "Twice", shares: [five, five] }
    elsewhere = Content { title: "Elsewhere", shares: [five, Share { topic_id: "gone", marks: 1 }] }
    expect paper.write(paper.bo, "Nothing", 0, 0) fails e
      and e.message == "Give marks to at least one topic."
    expect paper.bo.send(Server.questions.add(paper.id, twice)) fails e
      and e.message.contains("just once")
    expect paper.bo.send(Server.questions.add(paper.id, elsewhere)) fails e
      and e.message.contains("has been removed")
  })
}

test "a topic can't be removed while questions give it marks" {
  play(() => {
    paper = physics.written()
    heat = paper.now().exam.plan.topics[0]
    expect paper.ann.send(Server.topics.remove(paper.id, Seen.of(heat))) fails e
      and e.message.starts_with("Heat has marks in 5 questions.")
  })
}

test "a topic can be removed once every question gives it 0 marks" {
  play(() => {
    paper = physics.written()
    optics = new_topic(paper.ann, paper.id, "Optics", 0)
    var content = paper.content("Mirrors", 5, 5)
    content.shares.push(Share { topic_id: optics, marks: 0 })
    _ = paper.bo.send(Server.questions.add(paper.id, content))
    paper.ann.send(Server.topics.remove(paper.id, Seen.of(paper.now().exam.plan.topics[2])))
    expect paper.now().exam.plan.topics.map(it => it.id) == [paper.heat, paper.waves]
    expect paper.question("Mirrors").content == paper.content("Mirrors", 5, 5)
  })
}
