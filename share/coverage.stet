// The fewest and the most marks that a student could face on a set of topics, which may be just
// one. The server decides on an approval with these functions, and the page draws its figures with
// them.
import ./exam { Exam, Part }
import ./picking
import ./plan { Subject }

// What a student is trying to do about some topics.
pub type Aim = dodge | seek

pub data Span { fewest: Int, most: Int }
pub data Standing { subject: Subject, span: Span }

// Has a Bool for each of the part's questions, which is true if the student answers it.
pub fn best_picks(part: Part, topic_ids: [Text], aim: Aim) -> List<Bool> {
  claim may_pick(part, result)

  picks_by(part.marks_across(topic_ids), part.answered(), aim)
}

fn picks_by(marks: [Int], count: Size, aim: Aim) -> List<Bool> {
  require count <= marks.size

  match aim {
    :dodge => picking.lightest(marks, count)
    :seek => picking.lightest(picking.negated(marks), count)
  }
}

pub fn marks_faced(part: Part, picks: [Bool], topic_ids: [Text]) -> Int {
  require picks.size == part.questions.size
  claim result == picking.total(part.marks_across(topic_ids), picks)

  picking.add_up(part.marks_across(topic_ids), picks)
}

// Adding up each question's marks is the slow step for a large group, so this does that just once.
pub fn best_marks(part: Part, topic_ids: [Text], aim: Aim) -> Int {
  marks = part.marks_across(topic_ids)
  picking.add_up(marks, picks_by(marks, part.answered(), aim))
}

pub fn span(parts: [Part], topic_ids: [Text]) -> Span {
  Span {
    fewest: parts.sum(part => best_marks(part, topic_ids, :dodge)),
    most: parts.sum(part => best_marks(part, topic_ids, :seek)),
  }
}

// The most that a student could earn on the paper's other topics. That isn't always what the best
// dodge leaves, since a question that carries more of these topics may be worth more in all.
pub fn most_elsewhere(paper: Exam, topic_ids: [Text]) -> Int {
  span(paper.parts(), paper.plan.other_topic_ids(topic_ids)).most
}

// The rows of the chart: each topic and then each group, with its own span.
pub fn standings(paper: Exam) -> List<Standing> {
  claim result.size == paper.plan.subjects().size
  claim every i, subject in paper.plan.subjects() {
    result[i].subject == subject and result[i].span == span(paper.parts(), subject.topic_ids)
  }

  parts = paper.parts()
  paper.plan.subjects().map(subject => Standing { subject, span: span(parts, subject.topic_ids) })
}

// How far the subject's fewest marks are below its minimum, or 0 if they aren't.
pub fn Standing.shortfall(self) -> Int {
  claim if @span.fewest >= @subject.target.minimum {
    result == 0
  } else {
    @span.fewest + result == @subject.target.minimum
  }

  max(0, @subject.target.minimum - @span.fewest)
}

// What the answers are worth in all. That varies if a section's questions differ in their marks.
pub fn worth(parts: [Part]) -> Span {
  var whole = Span { fewest: 0, most: 0 }
  for part in parts {
    marks = part.questions.map(it => it.content.marks()).sorted()
    whole.fewest += marks.first_items(part.answered()).sum()
    whole.most += marks.last_items(part.answered()).sum()
  }

  whole
}

pub fn Span.text(self) -> Text {
  if @fewest == @most { "{@most}" } else { "{@fewest}–{@most}" }
}

// ## What's proved
// A student's choice has their picks for each part of the paper.

pub spec fn may_pick(part: Part, picks: [Bool]) -> Bool {
  picks.size == part.questions.size and picks.count(it => it) == part.answered()
}

pub spec fn may_choose(parts: [Part], choice: [List<Bool>]) -> Bool {
  choice.size == parts.size and every i in 0..parts.size { may_pick(parts[i], choice[i]) }
}

pub spec fn faced(parts: [Part], choice: [List<Bool>], topic_ids: [Text]) -> Int {
  require may_choose(parts, choice)

  if parts.is_empty() { return 0 }
  last = parts.size - 1
  faced(parts[..last], choice[..last], topic_ids)
    + picking.total(parts[last].marks_across(topic_ids), choice[last])
}

pub proof fn no_student_leaves_the_span(parts: [Part], choice: [List<Bool>], topic_ids: [Text]) {
  require may_choose(parts, choice)
  claim span(parts, topic_ids).fewest
    <= faced(parts, choice, topic_ids)
    <= span(parts, topic_ids).most

  if parts.size > 0 {
    last = parts.size - 1
    no_student_leaves_the_span(parts[..last], choice[..last], topic_ids)
    no_picks_do_better(parts[last], choice[last], topic_ids)
  }
}

proof fn no_picks_do_better(part: Part, picks: [Bool], topic_ids: [Text]) {
  require may_pick(part, picks)
  claim best_marks(part, topic_ids, :dodge)
    <= picking.total(part.marks_across(topic_ids), picks)
    <= best_marks(part, topic_ids, :seek)

  marks = part.marks_across(topic_ids)
  keenest = best_picks(part, topic_ids, :seek)
  picking.is_unbeatable(marks, best_picks(part, topic_ids, :dodge), picks)
  picking.is_unbeatable(picking.negated(marks), keenest, picks)
  picking.negating_negates_total(marks, picking.negated(marks), keenest)
  picking.negating_negates_total(marks, picking.negated(marks), picks)
}

// The span is no wider than it has to be, since the best picks reach its ends.
pub proof fn best_picks_reach_the_ends(
  parts: [Part],
  choice: [List<Bool>],
  topic_ids: [Text],
  aim: Aim,
) {
  require choice.size == parts.size
  require every i in 0..parts.size { choice[i] == best_picks(parts[i], topic_ids, aim) }
  claim may_choose(parts, choice)
  claim faced(parts, choice, topic_ids) == match aim {
    :dodge => span(parts, topic_ids).fewest
    :seek => span(parts, topic_ids).most
  }

  if parts.size > 0 {
    last = parts.size - 1
    best_picks_reach_the_ends(parts[..last], choice[..last], topic_ids, aim)
    best_picks_give_best_marks(parts[last], choice[last], topic_ids, aim)
  }
}

proof fn best_picks_give_best_marks(part: Part, picks: [Bool], topic_ids: [Text], aim: Aim) {
  require picks == best_picks(part, topic_ids, aim)
  claim picking.total(part.marks_across(topic_ids), picks) == best_marks(part, topic_ids, aim)
}

// No student earns more on the other topics than is shown, and one who seeks them earns just that.
pub proof fn nobody_earns_more_elsewhere(paper: Exam, choice: [List<Bool>], topic_ids: [Text]) {
  spec parts = paper.parts()
  spec others = paper.plan.other_topic_ids(topic_ids)

  require may_choose(parts, choice)

  spec is_seeking = every i in 0..parts.size { choice[i] == best_picks(parts[i], others, :seek) }
  claim faced(parts, choice, others) <= most_elsewhere(paper, topic_ids)
  claim if is_seeking {
    faced(parts, choice, others) == most_elsewhere(paper, topic_ids)
  }

  no_student_leaves_the_span(parts, choice, others)
  if is_seeking { best_picks_reach_the_ends(parts, choice, others, :seek) }
}

// Two papers that differ only in who wrote what have the same figures, for any set of topics.
pub proof fn authors_change_no_figure(one: Exam, other: Exam, topic_ids: [Text]) {
  require one.is_sound() and other.is_sound() and one.plan == other.plan
  require every id: Text { one.question(id)?.content == other.question(id)?.content }
  claim span(one.parts(), topic_ids) == span(other.parts(), topic_ids)

  (ours, theirs) = (one.parts(), other.parts())
  prove every i in 0..ours.size { are_alike(ours[i], theirs[i]) }
  alike_parts_have_one_span(ours, theirs, topic_ids)
}

spec fn are_alike(one: Part, other: Part) -> Bool {
  one.required == other.required
    and one.questions.size == other.questions.size
    and every i in 0..one.questions.size { one.questions[i].content == other.questions[i].content }
}

proof fn alike_parts_have_one_span(ours: [Part], theirs: [Part], topic_ids: [Text]) {
  require ours.size == theirs.size and every i in 0..ours.size { are_alike(ours[i], theirs[i]) }
  claim span(ours, topic_ids) == span(theirs, topic_ids)

  if ours.size > 0 {
    last = ours.size - 1
    alike_parts_have_one_span(ours[..last], theirs[..last], topic_ids)
    alike_parts_have_one_best(ours[last], theirs[last], topic_ids, :dodge)
    alike_parts_have_one_best(ours[last], theirs[last], topic_ids, :seek)
  }
}

proof fn alike_parts_have_one_best(one: Part, other: Part, topic_ids: [Text], aim: Aim) {
  require are_alike(one, other)
  claim best_marks(one, topic_ids, aim) == best_marks(other, topic_ids, aim)

  prove one.marks_across(topic_ids) == other.marks_across(topic_ids)
}
