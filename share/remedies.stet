// Single moves that would make a topic harder to dodge. None takes a topic below its minimum, or
// any further below it. This looks at the likeliest moves, and may miss others.
import ./coverage { best_marks, Standing }
import ./exam { Exam, Part }
import ./question { Question }

// The question `out` becomes spare, and `replacement` takes its place if there is one. `fewest` is
// what the topic's fewest marks would then be, and `shortfall` is that of all the topics together.
pub data Remedy { out: Question, replacement: Question?, fewest: Int, shortfall: Int }

// How many questions of a section, and how many spares for each, are tried.
const breadth = 3

// Those that leave the whole paper closest to its minimums come first, and a swap comes before a
// move that would cost students a choice.
pub fn for_topic(paper: Exam, topic_id: Str) -> List<Remedy> {
  (standings, spares) = (coverage.standings(paper), paper.spares())
  index = standings.find_where(it => it.topic.id == topic_id) else return []
  var found = List<Remedy>()
  for part in paper.parts() {
    weakest = part.questions.sorted_by(it => it.content.marks_on(topic_id))
    for out in weakest.first_items(breadth) {
      for replacement in replacements(part, out, spares, topic_id) {
        after = restate(standings, part, with_swap(part, out, replacement))
        if after[index].span.fewest > standings[index].span.fewest
            and is_no_worse(standings, after) {
          shortfall = after.sum(it => it.shortfall())
          found.push(Remedy { out, replacement, fewest: after[index].span.fewest, shortfall })
        }
      }
    }
  }

  found.sorted_by(it => (it.shortfall, it.replacement is none, -it.fewest))
}

// Spares that are worth as much as `out`, and then none if the section can do without it.
fn replacements(part: Part, out: Question, spares: [Question], topic_id: Str) -> List<Question?> {
  equals = spares.filter(it => it.content.marks() == out.content.marks())
  strongest = equals.sorted_by(it => -it.content.marks_on(topic_id))
  var options = strongest.first_items(breadth).map(it => some(it))
  if part.questions.size > part.required { options.push(none) }
  options
}

fn with_swap(part: Part, out: Question, replacement: Question?) -> Part {
  Part {
    ..part,
    questions: part.questions.filter_map(it => if it.id == out.id {
      replacement
    } else {
      some(it)
    }),
  }
}

// The standings once one part has changed. The other parts needn't be worked through again.
fn restate(standings: [Standing], was: Part, now: Part) -> List<Standing> {
  var restated = standings.list()
  for edit standing in restated {
    id = standing.topic.id
    standing.span.fewest += best_marks(now, id, :dodge) - best_marks(was, id, :dodge)
    standing.span.most += best_marks(now, id, :seek) - best_marks(was, id, :seek)
  }

  restated
}

fn is_no_worse(before: [Standing], after: [Standing]) -> Bool {
  for index, standing in after {
    if standing.shortfall() > before[index].shortfall() { return false }
  }

  true
}
