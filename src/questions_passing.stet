// Passing a question on, which is `Server.questions.pass_on`. Its scenes are in passing.tests.
part of questions

// Makes a colleague the question's author. They needn't accept.
export mutation pass_on(
  user: User,
  edit db: State,
  edit tx: Tx,
  paper_id: Text,
  seen: Seen<Question>,
  person_id: Text,
) {
  spec key = (paper_id, seen.value.id)

  // It works just for its author, who is on the team and has seen it as it stands, and who picks
  // someone else on the team whose account isn't disabled.
  claim succeeds
    == (is_authors_view(old db, user, paper_id, seen.value)
      and person_id != user.id
      and (old db).lecturers.has((paper_id, person_id))
      and (old tx).members.get(person_id)?.disabled != true)
  claim if succeeds { db.questions.row(key)?.author_id == person_id }

  // No other question changes hands, and no title, wording, mark, place or comment changes.
  claim db.questions.differs_only_at(old db.questions, key)
  claim have_same_words(old db, db) and identical(db.comments, old db.comments)

  // Nobody is spared reading a question, and nobody has to read one again.
  claim if succeeds { readings.are_unchanged(old db, db, paper_id) }

  (viewer, id) = (access.viewer(db, user, paper_id), seen.value.id)
  saved = viewer.question(db, id, :pass_on)
  passed = shown(db, viewer, id, saved)
  seen.check_unchanged(passed)
  if person_id == saved.author_id { fail calls.invalid("That question is yours already.") }

  // The team is checked first, so that this says nothing of anyone else's account.
  if not db.lecturers.has((paper_id, person_id)) {
    fail calls.invalid("They aren't on this paper's team.")
  }

  if state.is_disabled(tx.members, person_id) {
    fail calls.invalid("Their account has been disabled, so they couldn't edit the question.")
  }

  // What they wrote has counted as read without a reading, and now it needs one.
  if saved.is_written_by(user.id) { readings.count_as_read(edit db, viewer, [id]) }
  db.questions.put((paper_id, id), SavedQuestion {
    ..saved,
    author_id: person_id,
    is_passed_on: true,
  })

  name = account.name_of(db, person_id)
  edits.record(
    edit db,
    edit tx,
    paper_id,
    "passed {quoted(passed.content.title)} on to {isolated(name)}",
  )
}

// ## What the claims are stated in, and what follows from them

spec fn is_authors_view(db: State, user: User, paper_id: Str, seen: Question) -> Bool {
  db.papers.has(paper_id)
    and db.lecturers.has((paper_id, user.id))
    and db.questions.row((paper_id, seen.id)) is some(saved)
    and saved.author_id == user.id
    and seen.author == account.name_of(db, user.id)
    and saved.content.read(private_rows.read_as(paper_id)) == seen.content
}

// Whether every paper has the same plan in both, and the same questions with the same content.
spec fn have_same_words(before: State, after: State) -> Bool {
  identical(after.plans, before.plans) and every key: (Text, Text) {
    after.questions.row(key)?.content == before.questions.row(key)?.content
  }
}

// So passing a question on changes no figure, for any set of topics.
pub proof fn same_words_give_same_figures(
  before: State,
  after: State,
  paper_id: Str,
  topic_ids: [Text],
) {
  spec was = before.exam(private_rows.read_as(paper_id))
  spec now = after.exam(private_rows.read_as(paper_id))

  require before.is_sound() and have_same_words(before, after)

  claim if was is some(earlier) and now is some(later) {
    coverage.span(later.parts(), topic_ids) == coverage.span(earlier.parts(), topic_ids)
  }

  if was is some(earlier) and now is some(later) {
    coverage.authors_change_no_figure(later, earlier, topic_ids)
  }
}
