// The leader reads the questions on some screens, and approves them on another that doesn't show
// their wording. This remembers what they read in between, until the page is reloaded.
import ../../share/exam { Exam }
import ../../share/question { Content, Question }

var as_read = Map<Text, Content>()  // by question

// A screen that shows questions in full calls this once, as it opens. A change that comes in later
// doesn't count as read, since they may have scrolled past it.
pub fn note(questions: [Question]) {
  for question in questions { @as_read[question.id] = question.content }
}

// The questions on the paper that are no longer as they were read.
pub fn changed_in(paper: Exam) -> List<Question> {
  paper.placed().filter(it => @as_read.get(it.id) is some(content) and content != it.content)
}
