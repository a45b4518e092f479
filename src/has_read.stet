// What it means for someone to have *read* a question, which Approve warns the leader about. There
// are two ways:
//
// - They wrote it as it stands. Being its author isn't enough, since it may have been passed to
//   them unseen.
// - They have a *reading* of it as it stands. That's a row in `State.readings`, with a fingerprint
//   of the title, wording and marks. They get one when a screen that shows all three is first
//   visible, when they approve after being warned of the question, and when they pass on what they
//   wrote.
//
// The store's rules use this too, so it's apart from readings.stet, which saves the readings.
part of state

pub fn State.has_read(self, reader: Reader, person_id: Str, question_id: Str) -> Bool {
  saved = @questions.get((reader.owner, question_id)) else return true  // There's nothing to read.
  if saved.is_written_by(person_id) { return true }
  reading = @readings.get((reader.owner, question_id, person_id)) else return false
  saved.content.read(reader) is some(content) and reading.read(reader) == content.fingerprint()
}

pub fn SavedQuestion.is_written_by(self, person_id: Str) -> Bool {
  @author_id == person_id and not @is_passed_on
}
