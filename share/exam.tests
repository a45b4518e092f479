import ./plan { Group, Grouping, Heading, Rubric, Section, Target, Topic }
import ./question { Content, Share }

// A paper on heat and waves, which other tests use too. Each question has its marks on those two.
//
//   Section A, answer 1 of 1:  a (4, 6)
//   Section B, answer 2 of 4:  b (20, 0)  c (0, 20)  d (5, 15)  e (12, 8)
//   Spare:                     f (10, 10)
pub fn physics(heat: Int = 0, waves: Int = 0) -> Exam {
  Exam {
    plan: Plan {
      heading: Heading { course: "Physics", sitting: "May" },
      topics: [
        Topic { id: "heat", target: Target { name: "Heat", minimum: heat } },
        Topic { id: "waves", target: Target { name: "Waves", minimum: waves } },
      ],
      sections: [
        Section { id: "A", rubric: Rubric { required: 1 }, question_ids: ["a"] },
        Section { id: "B", rubric: Rubric { required: 2 }, question_ids: ["b", "c", "d", "e"] },
      ],
    },
    questions: [
      split("f", 10, 10), split("e", 12, 8), split("d", 5, 15),
      split("c", 0, 20), split("b", 20, 0), split("a", 4, 6),
    ],
  }
}

pub fn group(name: Str, minimum: Int, topic_ids: [Text]) -> Group {
  Group { id: name, grouping: Grouping { name, minimum, topic_ids } }
}

pub fn split(id: Str, heat: Int, waves: Int) -> Question {
  shares: List<Share> = [
    Share { topic_id: "heat", marks: heat },
    Share { topic_id: "waves", marks: waves },
  ]
  Question { id, author: "Ann", content: Content { title: id, shares } }
}

test "parts are lettered, and their questions are numbered through the paper in the leader's order" {
  parts = physics().parts()
  expect parts.map(it => "{it.label} from {it.first_number}")
    == ["Section A from 1", "Section B from 2"]
  expect parts[1].questions.map(it => it.id) == ["b", "c", "d", "e"]
  expect physics().spares().map(it => it.id) == ["f"]
}

fn instruction_for(required: Size, offered: Size) -> Text {
  Part {
    ..physics().parts()[0],
    required,
    questions: List.filled(offered, split("a", 1, 1)),
  }.instruction()
}

expect instruction_for(2, 5) == "Answer any 2 of 5"
expect instruction_for(1, 1) == "Answer this question"
expect instruction_for(2, 2) == "Answer both questions"
expect instruction_for(3, 3) == "Answer all 3 questions"
expect instruction_for(1, 0) == "Answer 1 question"

test "a part leaves out a question that doesn't exist, and still asks for as many answers" {
  var paper = physics()
  paper.questions.retain(it => it.id != "c")
  part = paper.parts()[1]
  expect part.questions.map(it => it.id) == ["b", "d", "e"] and part.required == 2
}
