// A paper's plan together with its questions.
import ./direction { isolated }
import ./plan { max_topics, Plan, Section }
import ./question { Content, Question }

// `questions` has the spare ones too, which are in no section.
pub data Exam { plan: Plan, questions: List<Question> }

// A section as a student meets it. Its questions are numbered on from the section before.
pub data Part {
  key id: Text,
  label: Text,
  title: Text,
  required: Size,
  first_number: Int,
  questions: List<Question>,
}

// Where a question is on the paper. `section` is a label, such as "Section B".
pub data Place { section: Text, number: Int }

pub fn Exam.question(self, id: Str) -> Question? {
  claim if result is some(found) {
    found.id == id and @questions.has(found)
  } else {
    every other in @questions { other.id != id }
  }

  @questions.first_where(it => it.id == id)
}

pub fn Exam.placed(self) -> List<Question> { @parts().flat_map(part => part.questions) }

pub fn Exam.spares(self) -> List<Question> { @questions.filter(it => not @plan.has_placed(it.id)) }

// The paper as it would be if one of its questions were edited.
pub fn Exam.with_content(self, id: Str, content: Content) -> Exam {
  questions = @questions.map(it => if it.id == id { Question { ..it, content } } else { it })
  Exam { plan: @plan, questions }
}

// Whether every question that the section lists has been written.
pub spec fn Exam.has_all_of(self, section: Section) -> Bool {
  every id in section.question_ids { @question(id) is not none }
}

// No two questions share an id, and those in the sections exist and are listed once.
pub spec fn Exam.is_sound(self) -> Bool {
  @questions.all_distinct(it => it.id)
    and (every section in @plan.sections { @has_all_of(section) })
    and every id: Text { @plan.times_placed(id) <= 1 }
}

// Whether the part has just the section's questions, in the section's order.
pub spec fn Exam.sets_out(self, section: Section, part: Part) -> Bool {
  part.questions.size == section.question_ids.size
    and every i, id in section.question_ids { @question(id) == part.questions[i] }
}

// This leaves out a question that doesn't exist. No saved paper lists one, but the board can for a
// moment, if the leader moves a question just as its author removes it.
pub fn Exam.parts(self) -> List<Part> {
  claim result.size == @plan.sections.size
  claim every i, section in @plan.sections {
    result[i].id == section.id and result[i].required == section.rubric.required
  }

  claim every i, section in @plan.sections {
    if @has_all_of(section) { @sets_out(section, result[i]) }
  }

  var parts = List<Part>(), first_number = 1
  for index, section in @plan.sections {
    questions = section.question_ids.filter_map(id => @question(id))
    next_number = first_number + questions.size
    parts.push(Part {
      id: section.id,
      label: section_label(index),
      title: section.rubric.title,
      required: section.rubric.required,
      first_number,
      questions,
    })

    first_number = next_number
  }

  parts
}

// Returns none for a spare question.
pub fn Exam.place_of(self, id: Str) -> Place? {
  var first_number = 1
  for index, section in @plan.sections {
    if section.question_ids.find(id) is some(position) {
      return Place { section: section_label(index), number: first_number + position }
    }

    first_number += section.question_ids.size
  }

  none
}

pub fn section_label(index: Int) -> Text { "Section {Char(u8('A' + index % 26))}" }

// How many questions a student answers, which is all of them while there are too few.
pub fn Part.answered(self) -> Size {
  claim result == if @required <= @questions.size { @required } else { @questions.size }

  min(@required, @questions.size)
}

// What each of its questions gives to these topics together.
pub fn Part.marks_across(self, topic_ids: [Text]) -> List<Int> {
  claim result.size == @questions.size
  claim every i in 0..result.size { result[i] == @questions[i].content.marks_across(topic_ids) }

  // Searching the list for each share is too slow for a large group, so this uses a Set. No paper
  // has more topics than the limit, but a proof has to know that the Set has room for them.
  if topic_ids.size > max_topics {
    return @questions.map(it => it.content.marks_across(topic_ids))
  }

  wanted = Set.of(topic_ids)
  @questions.map(it => it.content.shares.sum(share => if wanted.has(share.topic_id) {
    Int(share.marks)
  } else {
    0
  }))
}

pub fn Part.heading(self) -> Text {
  if @title.is_blank() { @label } else { "{@label}: {isolated(@title)}" }
}

pub fn Part.instruction(self) -> Text {
  match (@required, @questions.size) {
    (required, offered) if required > offered =>
      "Answer {required.with_noun("question", "questions")}"
    (1, 1) => "Answer this question"
    (2, 2) => "Answer both questions"
    (required, offered) if required == offered => "Answer all {offered} questions"
    (required, offered) => "Answer any {required} of {offered}"
  }
}
