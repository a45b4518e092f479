import ./exam { physics, split }
import ./question

test "a topic's fewest and most marks add up section by section, and leave out the spares" {
  parts = physics().parts()
  expect span(parts, "heat") == Span { fewest: 4 + 0 + 5, most: 4 + 20 + 12 }
  expect span(parts, "waves") == Span { fewest: 6 + 0 + 8, most: 6 + 20 + 15 }
  expect span(parts, "optics") == Span { fewest: 0, most: 0 }
  expect best_picks(parts[1], "heat", :dodge) == [false, true, true, false]
  expect best_picks(parts[1], "heat", :seek) == [true, false, false, true]
}

test "a section with too few questions counts them all" {
  short = Part { ..physics().parts()[1], required: 9 }
  expect span([short], "heat") == Span { fewest: 37, most: 37 }
}

expect span([], "heat") == Span { fewest: 0, most: 0 }
expect worth(physics().parts()).text() == "50"
expect Span { fewest: 45, most: 50 }.text() == "45–50"

// Small numbers make ties likely.
type Few = Int where 0 <= it <= 6

test "the figures match those from trying every choice" (sections: List<(Few, List<(Few, Few)>)>) {
  parts = sections.first_items(3).map(((required, marks)) => Part {
    ..physics().parts()[0],
    required,
    questions: marks.first_items(6).map(((heat, waves)) => split("q", heat, waves)),
  })

  expect span(parts, "heat") == try_everything(parts, it => it.content.shares[0].marks)
  expect worth(parts)
    == try_everything(parts, it => it.content.shares[0].marks + it.content.shares[1].marks)
}

// Lists the marks of every student that there could be, across the whole paper.
fn try_everything(parts: [Part], marks_of: fn(question.Question) -> Int) -> Span {
  var students: List<Int> = [0]
  for part in parts {
    var next = List<Int>()
    for bits in 0..(1 << part.questions.size) {
      var answers = List<Int>()
      for i, offered in part.questions {
        if (bits >> i) & 1 == 1 { answers.push(marks_of(offered)) }
      }

      if answers.size == min(part.required, part.questions.size) {
        next.append(students.map(so_far => so_far + answers.sum()))
      }
    }

    students = next
  }

  Span { fewest: students.min() else never, most: students.max() else never }
}
