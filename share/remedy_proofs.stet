// A remedy's figures are worked out from the one part that it changes. This proves that they're the
// figures of the whole paper once the swap has been made.
part of remedies

pub proof fn keeps_its_promise(paper: Exam, subject_id: Str, remedy: Remedy, applied: Exam) {
  require paper.is_sound() and for_subject(paper, subject_id).has(remedy)
  require is_applied(paper, remedy, applied)
  claim is_borne_out(remedy, subject_id, coverage.standings(paper), coverage.standings(applied))

  prove is_foretold(paper, subject_id, remedy)

  (before, parts) = (coverage.standings(paper), paper.parts())
  index = before.find_where(it => it.subject.id == subject_id) else return
  at = parts.find_where(
    part => is_move(remedy, part, paper.spares()) and foretells(remedy, before, index, part)
  ) else return
  chart_follows(paper, remedy, applied, at)
  forecast_comes_true(remedy, before, coverage.standings(applied), index, parts[at])
}

pub proof fn uses_an_equal_spare(paper: Exam, subject_id: Str, remedy: Remedy, spare: Question) {
  require for_subject(paper, subject_id).has(remedy) and remedy.replacement == spare
  claim paper.questions.has(spare) and paper.plan.times_placed(spare.id) == 0
  claim spare.content.marks() == remedy.out.content.marks()

  prove is_foretold(paper, subject_id, remedy)
}

// Compares the chart before a swap with the chart after it.
pub spec fn is_borne_out(
  remedy: Remedy,
  subject_id: Str,
  before: [Standing],
  after: [Standing],
) -> Bool {
  if after.size != before.size { return false }
  rises_as_promised = any i, row in after {
    row.subject.id == subject_id
      and before[i].span.fewest < row.span.fewest
      and row.span.fewest == remedy.fewest
  }

  harms_nothing = every i, row in after { row.shortfall() <= before[i].shortfall() }
  meets_every_minimum = every row in after { row.shortfall() == 0 }
  rises_as_promised and harms_nothing and meets_every_minimum == (remedy.shortfall == 0)
}

// `applied` is the paper that `sections.swap` saves.
pub spec fn is_applied(paper: Exam, remedy: Remedy, applied: Exam) -> Bool {
  applied.questions == paper.questions
    and applied.plan == paper.plan.with_swap(remedy.out.id, remedy.replacement?.id)
}

// ## What the search establishes

pub spec fn is_foretold(paper: Exam, subject_id: Str, remedy: Remedy) -> Bool {
  standings = coverage.standings(paper)
  index = standings.find_where(it => it.subject.id == subject_id) else return false
  any part in paper.parts() {
    is_move(remedy, part, paper.spares()) and foretells(remedy, standings, index, part)
  }
}

spec fn is_move(remedy: Remedy, part: Part, spares: [Question]) -> Bool {
  part.questions.has(remedy.out) and may_replace(part, remedy.out, remedy.replacement, spares)
}

spec fn may_replace(part: Part, out: Question, replacement: Question?, spares: [Question]) -> Bool {
  spare = replacement else return part.questions.size > part.required
  spares.has(spare) and spare.content.marks() == out.content.marks()
}

spec fn foretells(remedy: Remedy, standings: [Standing], index: Int, was: Part) -> Bool {
  require 0 <= index < standings.size

  now = with_swap(was, remedy.out, remedy.replacement)
  remedy.fewest == fewest_after(standings[index], was, now)
    and remedy.fewest > standings[index].span.fewest
    and (every row in standings {
      fewest_after(row, was, now) >= min(row.subject.target.minimum, row.span.fewest)
    })
    and (remedy.shortfall == 0)
      == every row in standings { fewest_after(row, was, now) >= row.subject.target.minimum }
}

spec fn fewest_after(row: Standing, was: Part, now: Part) -> Int {
  row.span.fewest
    + best_marks(now, row.subject.topic_ids, :dodge)
    - best_marks(was, row.subject.topic_ids, :dodge)
}

// ## From one part to the whole paper

spec fn is_restated(before: [Standing], after: [Standing], was: Part, now: Part) -> Bool {
  after.size == before.size and every i in 0..before.size {
    after[i].subject == before[i].subject
      and after[i].span.fewest == fewest_after(before[i], was, now)
  }
}

proof fn forecast_comes_true(
  remedy: Remedy,
  before: [Standing],
  after: [Standing],
  index: Int,
  part: Part,
) {
  require 0 <= index < before.size and foretells(remedy, before, index, part)
  require is_restated(before, after, part, with_swap(part, remedy.out, remedy.replacement))
  claim is_borne_out(remedy, before[index].subject.id, before, after)
}

proof fn chart_follows(paper: Exam, remedy: Remedy, applied: Exam, at: Int) {
  require paper.is_sound() and is_applied(paper, remedy, applied)

  spec parts = paper.parts()

  require 0 <= at < parts.size and is_move(remedy, parts[at], paper.spares())

  spec changed = with_swap(parts[at], remedy.out, remedy.replacement)
  claim is_restated(coverage.standings(paper), coverage.standings(applied), parts[at], changed)

  changes_just_that_part(paper, remedy, applied, at)
  prove every row in coverage.standings(paper) {
    span(applied.parts(), row.subject.topic_ids).fewest == fewest_after(row, parts[at], changed)
  } by {
    one_part_makes_the_difference(parts, applied.parts(), at, changed, row.subject.topic_ids)
  }
}

// Parts that are alike may still be numbered differently.
spec fn are_alike(a: Part, b: Part) -> Bool {
  a.required == b.required and a.questions == b.questions
}

proof fn changes_just_that_part(paper: Exam, remedy: Remedy, applied: Exam, at: Int) {
  require paper.is_sound() and is_applied(paper, remedy, applied)

  spec was = paper.parts()
  spec now = applied.parts()

  require 0 <= at < was.size and is_move(remedy, was[at], paper.spares())

  claim now.size == was.size
  claim are_alike(now[at], with_swap(was[at], remedy.out, remedy.replacement))
  claim every i in 0..was.size { i == at or are_alike(now[i], was[i]) }

  sections = paper.plan.sections
  prove paper.sets_out(sections[at], was[at])
  prove sections[at].question_ids.has(remedy.out.id)
  prove if remedy.replacement is some(spare) { paper.question(spare.id) == spare }
  prove every i in 0..sections.size { i == at or not sections[i].question_ids.has(remedy.out.id) }
  prove every i in 0..sections.size {
    i == at or applied.plan.sections[i].question_ids == sections[i].question_ids
  }

  prove every i in 0..sections.size {
    i == at or applied.sets_out(applied.plan.sections[i], was[i])
  }

  prove applied.sets_out(
    applied.plan.sections[at],
    with_swap(was[at], remedy.out, remedy.replacement),
  )
  prove every i in 0..sections.size { applied.sets_out(applied.plan.sections[i], now[i]) }
}

proof fn one_part_makes_the_difference(
  was: [Part],
  now: [Part],
  at: Int,
  changed: Part,
  topic_ids: [Text],
) {
  require now.size == was.size and 0 <= at < was.size and are_alike(now[at], changed)
  require every i in 0..was.size { i == at or are_alike(now[i], was[i]) }
  claim span(now, topic_ids).fewest - span(was, topic_ids).fewest
    == best_marks(changed, topic_ids, :dodge) - best_marks(was[at], topic_ids, :dodge)
}
