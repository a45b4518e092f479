// The questions that lecturers write for a paper.
import calls { Edit, Seen }
import server/backend { Tx, User }
import server/private_rows { Private }
import ../share/coverage
import ../share/direction { isolated, quoted }
import ../share/plan { max_questions, Plan }
import ../share/question { Content, Question }
import ./access
import ./account
import ./edits
import ./readings
import ./state { SavedQuestion, State }
import ./team { Colleague }

pub data OpenQuestion {
  question: Question,
  edited_at: Moment,
  may_edit: Bool,
  may_remove: Bool,
  may_pass_to: List<Colleague>,
}

export query get(user: User, db: State, paper_id: Text, id: Text) -> OpenQuestion {
  viewer = access.viewer(db, user, paper_id)
  saved = viewer.question(db, id, :read)
  OpenQuestion {
    question: shown(db, viewer, id, saved),
    edited_at: saved.edited_at,
    may_edit: viewer.refusal(db, saved, :update) is none,
    may_remove: viewer.refusal(db, saved, :remove) is none,
    may_pass_to: if viewer.refusal(db, saved, :pass_on) is none {
      team.get(user, db, paper_id).colleagues.filter(it => it.id != saved.author_id)
    } else {
      []
    },
  }
}

// Returns the new question's id. It's spare until the leader puts it in a section.
export mutation add(
  user: User,
  edit db: State,
  edit tx: Tx,
  paper_id: Text,
  content: Content,
) -> Text {
  current = access.viewer(db, user, paper_id).plan(db)
  if db.questions.count_under(paper_id) >= max_questions {
    fail calls.invalid("A paper can have up to {max_questions} questions, counting its spares.")
  }

  id = tx.new_id()
  db.questions.insert((paper_id, id), SavedQuestion {
    author_id: user.id,
    edited_at: tx.now,
    content: Private(paper_id, checked(content, current)),
  })

  edits.record(edit db, edit tx, paper_id, "wrote {quoted(content.title)}")
  id
}

// The form has a field for every topic, so it edits the content with a share for each.
export query to_edit(user: User, db: State, paper_id: Text, id: Text) -> Content {
  viewer = access.viewer(db, user, paper_id)
  viewer.open(viewer.question(db, id, :update).content).spread_over(viewer.plan(db).topics)
}

export mutation update(
  user: User,
  edit db: State,
  edit tx: Tx,
  paper_id: Text,
  id: Text,
  change: Edit<Content>,
) -> Content {
  viewer = access.viewer(db, user, paper_id)
  (saved, current) = (viewer.question(db, id, :update), viewer.plan(db))
  was = viewer.open(saved.content)
  content = checked(change.over(was.spread_over(current.topics)), current)
  if content != was {
    db.questions.put((paper_id, id), SavedQuestion {
      ..saved,
      edited_at: tx.now,
      content: Private(paper_id, content),
      is_passed_on: false,
    })

    edits.record(edit db, edit tx, paper_id, describe_change(was, content, current))
  }

  content.spread_over(current.topics)
}

export mutation remove(
  user: User,
  edit db: State,
  edit tx: Tx,
  paper_id: Text,
  seen: Seen<Question>,
) {
  (viewer, id) = (access.viewer(db, user, paper_id), seen.value.id)
  removed = shown(db, viewer, id, viewer.question(db, id, :remove))
  seen.check_unchanged(removed)
  if viewer.plan(db).has_placed(id) {
    fail calls.invalid(
      "That question is on the paper. The leader has to take it out of its section first."
    )
  }

  db.questions.remove((paper_id, id))
  _ = db.comments.remove_range(:under((paper_id, id)))
  _ = db.readings.remove_range(:under((paper_id, id)))
  edits.record(edit db, edit tx, paper_id, "removed {quoted(removed.content.title)}")
}

// Makes a colleague the question's author. They needn't accept.
export mutation pass_on(
  user: User,
  edit db: State,
  edit tx: Tx,
  paper_id: Text,
  seen: Seen<Question>,
  person_id: Text,
) {
  spec key = (paper_id, seen.value.id)

  // It works just for its author, who is on the team and has seen it as it stands, and who picks
  // someone else on the team whose account isn't disabled.
  claim succeeds
    == (is_authors_view(old db, user, paper_id, seen.value)
      and person_id != user.id
      and (old db).lecturers.has((paper_id, person_id))
      and (old tx).members.get(person_id)?.disabled != true)
  claim if succeeds { db.questions.row(key)?.author_id == person_id }

  // No other question changes hands, and no title, wording, mark, place or comment changes.
  claim db.questions.differs_only_at(old db.questions, key)
  claim have_same_words(old db, db) and identical(db.comments, old db.comments)

  // Nobody is spared reading a question, and nobody has to read one again.
  claim if succeeds { readings.are_unchanged(old db, db, paper_id) }

  (viewer, id) = (access.viewer(db, user, paper_id), seen.value.id)
  saved = viewer.question(db, id, :pass_on)
  passed = shown(db, viewer, id, saved)
  seen.check_unchanged(passed)
  if person_id == saved.author_id { fail calls.invalid("That question is yours already.") }

  // The team is checked first, so that this says nothing of anyone else's account.
  if not db.lecturers.has((paper_id, person_id)) {
    fail calls.invalid("They aren't on this paper's team.")
  }

  if state.is_disabled(tx.members, person_id) {
    fail calls.invalid("Their account has been disabled, so they couldn't edit the question.")
  }

  // What they wrote has counted as read without a reading, and now it needs one.
  if saved.is_written_by(user.id) { readings.count_as_read(edit db, viewer, [id]) }
  db.questions.put((paper_id, id), SavedQuestion {
    ..saved,
    author_id: person_id,
    is_passed_on: true,
  })

  name = account.name_of(db, person_id)
  edits.record(
    edit db,
    edit tx,
    paper_id,
    "passed {quoted(passed.content.title)} on to {isolated(name)}",
  )
}

spec fn is_authors_view(db: State, user: User, paper_id: Str, seen: Question) -> Bool {
  db.papers.has(paper_id)
    and db.lecturers.has((paper_id, user.id))
    and db.questions.row((paper_id, seen.id)) is some(saved)
    and saved.author_id == user.id
    and seen.author == account.name_of(db, user.id)
    and saved.content.read(private_rows.read_as(paper_id)) == seen.content
}

// Whether every paper has the same plan in both, and the same questions with the same content.
spec fn have_same_words(before: State, after: State) -> Bool {
  identical(after.plans, before.plans) and every key: (Text, Text) {
    after.questions.row(key)?.content == before.questions.row(key)?.content
  }
}

// So passing a question on changes no figure, for any set of topics.
pub proof fn same_words_give_same_figures(
  before: State,
  after: State,
  paper_id: Str,
  topic_ids: [Text],
) {
  spec was = before.exam(private_rows.read_as(paper_id))
  spec now = after.exam(private_rows.read_as(paper_id))

  require before.is_sound() and have_same_words(before, after)

  claim if was is some(earlier) and now is some(later) {
    coverage.span(later.parts(), topic_ids) == coverage.span(earlier.parts(), topic_ids)
  }

  if was is some(earlier) and now is some(later) {
    coverage.authors_change_no_figure(later, earlier, topic_ids)
  }
}

fn shown(db: State, viewer: access.Viewer, id: Str, saved: SavedQuestion) -> Question {
  Question { id, author: account.name_of(db, saved.author_id), content: viewer.open(saved.content) }
}

// Returns the content as it's saved, with its shares in the topics' order and no empty ones.
fn checked(content: Content, current: Plan) -> Content {
  claim if succeeds { result.fits(current.topics) }

  if content.shares.any(share => share.marks > 0 and not current.has_topic(share.topic_id)) {
    fail calls.invalid("One of those topics has been removed. Give its marks to another.")
  }

  if Set.of(content.shares.map(share => share.topic_id)).size < content.shares.size {
    fail calls.invalid("Give each topic its marks just once.")
  }

  if content.marks() == 0 { fail calls.invalid("Give marks to at least one topic.") }
  Content {
    ..content,
    shares: content.spread_over(current.topics).shares.filter(it => it.marks > 0),
  }
}

fn describe_change(was: Content, now: Content, current: Plan) -> Text {
  var changes = List<Text>()
  if was.title != now.title { changes.push("renamed from {quoted(was.title)}") }
  if was.wording != now.wording { changes.push("reworded") }
  for topic in current.topics {
    (before, after) = (was.marks_on(topic.id), now.marks_on(topic.id))
    if before != after {
      changes.push("{isolated(topic.target.name)} {before} → {after}")
    }
  }

  "edited {quoted(now.title)}: {changes.join(", ")}"
}
