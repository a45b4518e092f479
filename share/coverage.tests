import ./exam { physics, split }
import ./plan { Target, Topic }
import ./question { Share }

test "a topic's fewest and most marks add up section by section, and leave out the spares" {
  parts = physics().parts()
  expect span(parts, ["heat"]) == Span { fewest: 4 + 0 + 5, most: 4 + 20 + 12 }
  expect span(parts, ["waves"]) == Span { fewest: 6 + 0 + 8, most: 6 + 20 + 15 }
  expect span(parts, ["optics"]) == Span { fewest: 0, most: 0 }
  expect best_picks(parts[1], ["heat"], :dodge) == [false, true, true, false]
  expect best_picks(parts[1], ["heat"], :seek) == [true, false, false, true]
}

test "a section with too few questions counts them all" {
  short = Part { ..physics().parts()[1], required: 9 }
  expect span([short], ["heat"]) == Span { fewest: 37, most: 37 }
}

expect span([], ["heat"]) == Span { fewest: 0, most: 0 }
expect worth(physics().parts()).text() == "50"
expect Span { fewest: 45, most: 50 }.text() == "45–50"

test "topics are dodged together by one choice, so their figures aren't the sums of their own" {
  parts = physics().parts()
  expect span(parts, ["heat", "waves"]) == Span { fewest: 50, most: 50 }
  expect best_picks(parts[1], ["heat", "waves"], :dodge) == [true, true, false, false]
  expect span(parts, ["heat", "optics", "heat"]) == span(parts, ["heat"])
}

test "the most on the other topics may take another choice than the dodge" {
  var paper = physics()
  paper.questions[1] = split("e", 12, 30)
  expect best_picks(paper.parts()[1], ["heat"], :dodge) == [false, true, true, false]
  expect most_elsewhere(paper, ["heat"]) == 6 + 20 + 30
  expect most_elsewhere(paper, ["waves", "heat"]) == 0
}

// Small numbers make ties likely.
type Few = Int where 0 <= it <= 6

test "the figures match those from trying every choice" (sections: List<(Few, List<(Few, Few)>)>) {
  parts = sections.first_items(3).map(((required, marks)) => Part {
    ..physics().parts()[0],
    required,
    questions: marks.first_items(6).map(((heat, waves)) => split("q", heat, waves)),
  })

  expect span(parts, ["heat"]) == try_everything(parts, it => it.content.shares[0].marks)
  expect worth(parts)
    == try_everything(parts, it => it.content.shares[0].marks + it.content.shares[1].marks)
}

test "so do the figures for two topics of three, and for the one that's left" (
  required: Few,
  marks: List<(Few, Few, Few)>,
) {
  var paper = physics()
  paper.plan.topics.push(Topic { id: "optics", target: Target { name: "Optics", minimum: 0 } })
  paper.plan.sections[1].rubric.required = 1 + required
  paper.plan.sections[1].question_ids.clear()
  paper.questions = [split("a", 4, 6)]
  for index, (heat, waves, optics) in marks.first_items(8) {
    var written = split("q{index}", heat, waves)
    written.content.shares.push(Share { topic_id: "optics", marks: optics })
    paper.plan.sections[1].question_ids.push(written.id)
    paper.questions.push(written)
  }

  (parts, ids) = (paper.parts(), ["optics", "heat"].map(id => Text(id)))
  expect span(parts, ids)
    == try_everything(parts, it => it.content.marks_on("heat") + it.content.marks_on("optics"))
  expect most_elsewhere(paper, ids)
    == try_everything(parts, it => it.content.marks_on("waves")).most
}

// Lists the marks of every student that there could be, across the whole paper.
fn try_everything(parts: [Part], marks_of: fn(question.Question) -> Int) -> Span {
  var students: List<Int> = [0]
  for part in parts {
    var next = List<Int>()
    for bits in 0..(1 << part.questions.size) {
      var answers = List<Int>()
      for i, offered in part.questions {
        if (bits >> i) & 1 == 1 { answers.push(marks_of(offered)) }
      }

      if answers.size == min(part.required, part.questions.size) {
        next.append(students.map(so_far => so_far + answers.sum()))
      }
    }

    students = next
  }

  Span { fewest: students.min() else never, most: students.max() else never }
}
