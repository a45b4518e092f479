// A section can have ten thousand moves, which are too many to work the figures out afresh for.
// This ranks them all by a shortcut, and `weigh` then works through the best.
part of remedies

const shortlist_size = 5

// Stands for the marks of a question that isn't there, which no student would pick.
const unpickable = Int.max_value()

// Where a part's best dodge of one subject stops.
data Cutoff { heaviest_picked: Int, lightest_left: Int }

// What each spare gives to each subject, by its id. It's worked out once, and not for every move.
type SpareMarks = Map<Text, List<Int>>

// The best moves within one part for the subject at `index`.
fn shortlist(
  standings: [Standing],
  index: Int,
  part: Part,
  spares: [Question],
  spare_marks: SpareMarks,
) -> List<Remedy> {
  require 0 <= index < standings.size
  claim every it in result { is_move(it, part, spares) }

  if part.questions.is_empty() { return [] }
  cutoffs = standings.map(it => cutoff(part, it.subject.topic_ids))
  topic_ids = standings[index].subject.topic_ids
  strongest = spares.sorted_by(it => -spare_marks[it.id][index])
  no_marks = List.filled(standings.size, unpickable)
  var found = List<Remedy>()
  for out in part.questions.sorted_by(it => it.content.marks_across(topic_ids)) {
    invariant every it in found { is_move(it, part, spares) }

    going = marks_by_subject(standings, out)
    for replacement in replacements(part, out, strongest) {
      invariant every it in found { is_move(it, part, spares) }

      coming = if replacement is some(spare) { spare_marks[spare.id][..] } else { no_marks[..] }
      (fewest, shortfall) = forecast(standings, index, cutoffs, going, coming) else continue
      found.push(Remedy { out, replacement, fewest, shortfall })
    }
  }

  best_first(found).first_items(shortlist_size).list()
}

// Spares that are worth as much as `out`, and then none if the section can do without it.
fn replacements(part: Part, out: Question, spares: [Question]) -> List<Question?> {
  claim every option in result { may_replace(part, out, option, spares) }

  var options = spares.filter(it => it.content.marks() == out.content.marks()).map(it => some(it))
  if part.questions.size > part.required { options.push(none) }
  options
}

fn marks_by_subject(standings: [Standing], question: Question) -> List<Int> {
  standings.map(it => question.content.marks_across(it.subject.topic_ids))
}

// The subject's fewest marks and the paper's shortfall after a move. Returns none unless it raises
// that subject, and leaves no subject further short.
fn forecast(
  standings: [Standing],
  index: Int,
  cutoffs: [Cutoff],
  going: [Int],
  coming: [Int],
) -> (Int, Int)? {
  rise = cutoffs[index].gain(going[index], coming[index])
  if rise <= 0 { return none }
  var shortfall = 0
  for i, standing in standings {
    fewest = standing.span.fewest + cutoffs[i].gain(going[i], coming[i])
    missing = max(0, standing.subject.target.minimum - fewest)
    if missing > standing.shortfall() { return none }
    shortfall += missing
  }

  (standings[index].span.fewest + rise, shortfall)
}

fn cutoff(part: Part, topic_ids: [Text]) -> Cutoff {
  marks = part.marks_across(topic_ids).sorted()
  Cutoff {
    heaviest_picked: marks[part.answered() - 1],
    lightest_left: marks.get(part.answered()) else unpickable,
  }
}

// How the fewest marks change if a question with `going` marks gives way to one with `coming`.
fn Cutoff.gain(self, going: Int, coming: Int) -> Int {
  if going <= @heaviest_picked {
    min(coming, @lightest_left) - going
  } else {
    min(coming, @heaviest_picked) - @heaviest_picked
  }
}
