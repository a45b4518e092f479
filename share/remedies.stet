// Single moves that would make a topic or a group harder to dodge. None takes any topic or group
// below its minimum, or any further below it.
part remedy_proofs
part shortlist

import ./coverage { best_marks, span, Standing }
import ./exam { Exam, Part }
import ./question { Question }

// The question `out` becomes spare, and `replacement` takes its place if there is one. `fewest` is
// what the subject's fewest marks would then be, and `shortfall` is that of all the subjects
// together.
pub data Remedy { out: Question, replacement: Question?, fewest: Int, shortfall: Int }

// The best few moves in each section, with the best of all first.
pub fn for_subject(paper: Exam, subject_id: Str) -> List<Remedy> {
  claim every remedy in result { is_foretold(paper, subject_id, remedy) }

  (standings, spares) = (coverage.standings(paper), paper.spares())
  index = standings.find_where(it => it.subject.id == subject_id) else return []
  spare_marks = Map.of(spares, it => (it.id, marks_by_subject(standings, it)))
  best_first(paper.parts().flat_map(part => for_part(standings, index, part, spares, spare_marks)))
}

// Those that leave the whole paper closest to its minimums come first, and a swap comes before a
// move that would cost students a choice.
fn best_first(found: [Remedy]) -> List<Remedy> {
  found.sorted_by(it => (it.shortfall, it.replacement is none, -it.fewest))
}

// The moves within one part that would raise the subject at `index`.
fn for_part(
  standings: [Standing],
  index: Int,
  part: Part,
  spares: [Question],
  spare_marks: SpareMarks,
) -> List<Remedy> {
  require 0 <= index < standings.size
  claim every it in result {
    is_move(it, part, spares) and foretells(it, standings, index, part)
  }

  shortlist(standings, index, part, spares, spare_marks)
    .filter_map(it => weigh(standings, index, part, it.out, it.replacement))
}

// Returns none unless the move raises the subject at `index`, and leaves no subject further short.
fn weigh(
  standings: [Standing],
  index: Int,
  part: Part,
  out: Question,
  replacement: Question?,
) -> Remedy? {
  require 0 <= index < standings.size
  claim if result is some(it) {
    it.out == out and it.replacement == replacement and foretells(it, standings, index, part)
  }

  after = restate(standings, part, with_swap(part, out, replacement))
  fewest = after[index].span.fewest
  if fewest <= standings[index].span.fewest or not is_no_worse(standings, after) { return none }
  Remedy { out, replacement, fewest, shortfall: after.sum(it => it.shortfall()) }
}

fn with_swap(part: Part, out: Question, replacement: Question?) -> Part {
  var changed = copy part
  position = part.questions.find_where(it => it.id == out.id) else return changed
  if replacement is some(spare) {
    changed.questions[position] = spare
  } else {
    _ = changed.questions.remove(position)
  }

  changed
}

// The standings once one part has changed. The other parts needn't be worked through again.
fn restate(standings: [Standing], was: Part, now: Part) -> List<Standing> {
  claim is_restated(standings, result, was, now)

  var restated = standings.list()
  for edit standing in restated {
    ids = standing.subject.topic_ids
    standing.span.fewest += best_marks(now, ids, :dodge) - best_marks(was, ids, :dodge)
    standing.span.most += best_marks(now, ids, :seek) - best_marks(was, ids, :seek)
  }

  restated
}

fn is_no_worse(before: [Standing], after: [Standing]) -> Bool {
  require before.size == after.size
  claim result == every i in 0..after.size { after[i].shortfall() <= before[i].shortfall() }

  for index, standing in after {
    if standing.shortfall() > before[index].shortfall() { return false }
  }

  true
}
