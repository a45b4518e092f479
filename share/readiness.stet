// Whether a paper is fit to be approved.
import ./coverage { faced, may_choose, span, Standing }
import ./direction { isolated }
import ./exam { Exam, Part }
import ./picking
import ./plan { Group, Section, Topic }

pub fn is_ready(paper: Exam) -> Bool {
  // It agrees with the chart, and asks for nothing else but a finished plan.
  claim if every section in paper.plan.sections { paper.has_all_of(section) } {
    result
      == (paper.plan.topics.size > 0
        and paper.plan.sections.size > 0
        and (every it in paper.plan.sections { it.rubric.required <= it.question_ids.size })
        and every it in coverage.standings(paper) { it.shortfall() == 0 })
  }

  parts = paper.parts()
  not paper.plan.topics.is_empty()
    and not parts.is_empty()
    and parts.all(part => part.required <= part.questions.size)
    and paper.plan.subjects().all(it => it.target.minimum <= span(parts, it.topic_ids).fewest)
}

// The harm that the app exists to prevent: however a student chooses on a paper that's ready, they
// face at least the minimum on each topic.
pub proof fn nobody_dodges_a_topic(paper: Exam, choice: [List<Bool>], topic: Topic) {
  require is_ready(paper) and paper.plan.topics.has(topic) and may_choose(paper.parts(), choice)
  claim faced(paper.parts(), choice, [topic.id]) >= topic.target.minimum

  coverage.no_student_leaves_the_span(paper.parts(), choice, [topic.id])
}

// The same goes for each group.
pub proof fn nobody_dodges_a_group(paper: Exam, choice: [List<Bool>], group: Group) {
  require is_ready(paper) and paper.plan.groups.has(group) and may_choose(paper.parts(), choice)
  claim faced(paper.parts(), choice, group.grouping.topic_ids) >= group.grouping.minimum

  coverage.no_student_leaves_the_span(paper.parts(), choice, group.grouping.topic_ids)
}

// The chart never hides a dodge: no student ends up further below a minimum than it says.
pub proof fn no_shortfall_is_understated(paper: Exam, choice: [List<Bool>], row: Standing) {
  require coverage.standings(paper).has(row) and may_choose(paper.parts(), choice)
  claim faced(paper.parts(), choice, row.subject.topic_ids) + row.shortfall()
    >= row.subject.target.minimum

  coverage.no_student_leaves_the_span(paper.parts(), choice, row.subject.topic_ids)
}

// Says why a paper isn't ready, with a sentence for each reason.
pub fn obstacles(paper: Exam) -> List<Text> {
  claim result.is_empty() == is_ready(paper)

  var found = List<Text>()
  if paper.plan.topics.is_empty() { found.push("It has no topics.") }
  if paper.plan.sections.is_empty() { found.push("It has no sections.") }
  parts = paper.parts()
  spec has_outline = found.is_empty()
  for done, part in parts {
    invariant found.is_empty()
      == (has_outline and every i in 0..done { parts[i].required <= parts[i].questions.size })

    missing = Int(part.required) - part.questions.size
    if missing > 0 {
      found.push("{part.label} needs {missing.with_noun("more question", "more questions")}.")
    }
  }

  // Until there's a section, saying that every topic falls short wouldn't help.
  if paper.plan.sections.is_empty() { return found }
  standings = coverage.standings(paper)
  spec is_finished = found.is_empty()
  for done, standing in standings {
    invariant found.is_empty()
      == (is_finished and every i in 0..done { standings[i].shortfall() == 0 })

    if standing.shortfall() > 0 {
      found.push(
        "{isolated(standing.subject.target.name)} is {standing.shortfall().with_noun("mark", "marks")} short."
      )
    }
  }

  found
}

// Whether the marks that a student can earn depend on what they choose. That's allowed, but is
// seldom meant.
pub fn is_uneven(part: Part) -> Bool {
  worth = coverage.worth([part])
  worth.fewest != worth.most
}

// ## The same harm, told from the leader's sections
// These don't mention parts, so they can't share a mistake with `Exam.parts`.

// Whether a student picks as many of each section's questions as its rubric asks for.
pub spec fn follows_rubrics(sections: [Section], choice: [List<Bool>]) -> Bool {
  choice.size == sections.size and every i, section in sections {
    choice[i].size == section.question_ids.size
      and choice[i].count(it => it) == section.rubric.required
  }
}

pub spec fn marks_met(
  paper: Exam,
  sections: [Section],
  choice: [List<Bool>],
  topic_ids: [Text],
) -> Int {
  require follows_rubrics(sections, choice)

  if sections.is_empty() { return 0 }
  last = sections.size - 1
  marks_met(paper, sections[..last], choice[..last], topic_ids)
    + picking.total(marks_offered(paper, sections[last], topic_ids), choice[last])
}

spec fn marks_offered(paper: Exam, section: Section, topic_ids: [Text]) -> [Int] {
  section.question_ids.map(id => paper.question(id)?.content.marks_across(topic_ids) else 0)
}

pub proof fn nobody_who_follows_the_rubrics_dodges_a_topic(
  paper: Exam,
  choice: [List<Bool>],
  topic: Topic,
) {
  require every section in paper.plan.sections { paper.has_all_of(section) }
  require is_ready(paper) and paper.plan.topics.has(topic)
  require follows_rubrics(paper.plan.sections, choice)
  claim marks_met(paper, paper.plan.sections, choice, [topic.id]) >= topic.target.minimum

  parts_give_the_same_marks(paper, paper.plan.sections, paper.parts(), choice, [topic.id])
  nobody_dodges_a_topic(paper, choice, topic)
}

pub proof fn nobody_who_follows_the_rubrics_dodges_a_group(
  paper: Exam,
  choice: [List<Bool>],
  group: Group,
) {
  require every section in paper.plan.sections { paper.has_all_of(section) }
  require is_ready(paper) and paper.plan.groups.has(group)
  require follows_rubrics(paper.plan.sections, choice)

  spec topic_ids = group.grouping.topic_ids
  claim marks_met(paper, paper.plan.sections, choice, topic_ids) >= group.grouping.minimum

  parts_give_the_same_marks(paper, paper.plan.sections, paper.parts(), choice, topic_ids)
  nobody_dodges_a_group(paper, choice, group)
}

proof fn parts_give_the_same_marks(
  paper: Exam,
  sections: [Section],
  parts: [Part],
  choice: [List<Bool>],
  topic_ids: [Text],
) {
  require follows_rubrics(sections, choice) and parts.size == sections.size
  require every i, section in sections {
    paper.sets_out(section, parts[i]) and parts[i].required == section.rubric.required
  }

  claim may_choose(parts, choice)
  claim faced(parts, choice, topic_ids) == marks_met(paper, sections, choice, topic_ids)

  if parts.size > 0 {
    last = parts.size - 1
    parts_give_the_same_marks(paper, sections[..last], parts[..last], choice[..last], topic_ids)
    prove parts[last].marks_across(topic_ids) == marks_offered(paper, sections[last], topic_ids)
  }
}
