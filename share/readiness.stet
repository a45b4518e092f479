// Whether a paper is fit to be approved.
import ./coverage { faced, may_choose, span }
import ./exam { Exam, Part }
import ./plan { Topic }

pub fn is_ready(paper: Exam) -> Bool {
  (parts, topics) = (paper.parts(), paper.plan.topics)
  not topics.is_empty()
    and not parts.is_empty()
    and parts.all(part => part.required <= part.questions.size)
    and topics.all(topic => topic.target.minimum <= span(parts, topic.id).fewest)
}

// The harm that the app exists to prevent: however a student chooses on a paper that's ready, they
// face at least the minimum on each topic.
pub proof fn nobody_dodges_a_minimum(paper: Exam, choice: [List<Bool>], topic: Topic) {
  require is_ready(paper) and paper.plan.topics.has(topic) and may_choose(paper.parts(), choice)
  claim faced(paper.parts(), choice, topic.id) >= topic.target.minimum

  coverage.no_student_leaves_the_span(paper.parts(), choice, topic.id)
}

// Says why a paper isn't ready, with a sentence for each reason.
pub fn obstacles(paper: Exam) -> List<Text> {
  var found = List<Text>()
  if paper.plan.topics.is_empty() { found.push("It has no topics.") }
  if paper.plan.sections.is_empty() { found.push("It has no sections.") }
  for part in paper.parts() {
    missing = Int(part.required) - part.questions.size
    if missing > 0 {
      found.push("{part.label} needs {missing.with_noun("more question", "more questions")}.")
    }
  }

  // Until there's a section, saying that every topic falls short wouldn't help.
  if paper.plan.sections.is_empty() { return found }
  for standing in coverage.standings(paper) {
    if standing.shortfall() > 0 {
      found.push(
        "{standing.topic.target.name} is {standing.shortfall().with_noun("mark", "marks")} short."
      )
    }
  }

  found
}

// Whether the marks that a student can earn depend on what they choose. That's allowed, but is
// seldom meant.
pub fn is_uneven(part: Part) -> Bool {
  worth = coverage.worth([part])
  worth.fewest != worth.most
}
