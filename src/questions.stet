// The questions that lecturers write for a paper.
part questions_passing

import calls { Edit, Seen }
import server/backend { Tx, User }
import server/private_rows { Private }
import ../share/coverage
import ../share/direction { isolated, quoted }
import ../share/plan { max_questions, Plan }
import ../share/question { Content, Question }
import ./access
import ./account
import ./edits
import ./readings
import ./state { SavedQuestion, State }
import ./team { Colleague }

pub data OpenQuestion {
  question: Question,
  edited_at: Moment,
  may_edit: Bool,
  may_remove: Bool,
  may_pass_to: List<Colleague>,
}

export query get(user: User, db: State, paper_id: Text, id: Text) -> OpenQuestion {
  viewer = access.viewer(db, user, paper_id)
  saved = viewer.question(db, id, :read)
  OpenQuestion {
    question: shown(db, viewer, id, saved),
    edited_at: saved.edited_at,
    may_edit: viewer.refusal(db, saved, :update) is none,
    may_remove: viewer.refusal(db, saved, :remove) is none,
    may_pass_to: if viewer.refusal(db, saved, :pass_on) is none {
      team.get(user, db, paper_id).colleagues.filter(it => it.id != saved.author_id)
    } else {
      []
    },
  }
}

// Returns the new question's id. It's spare until the leader puts it in a section.
export mutation add(
  user: User,
  edit db: State,
  edit tx: Tx,
  paper_id: Text,
  content: Content,
) -> Text {
  current = access.viewer(db, user, paper_id).plan(db)
  if db.questions.count_under(paper_id) >= max_questions {
    fail calls.invalid("A paper can have up to {max_questions} questions, counting its spares.")
  }

  id = tx.new_id()
  db.questions.insert((paper_id, id), SavedQuestion {
    author_id: user.id,
    edited_at: tx.now,
    content: Private(paper_id, checked(content, current)),
  })

  edits.record(edit db, edit tx, paper_id, "wrote {quoted(content.title)}")
  id
}

// The form has a field for every topic, so it edits the content with a share for each.
export query to_edit(user: User, db: State, paper_id: Text, id: Text) -> Content {
  viewer = access.viewer(db, user, paper_id)
  viewer.open(viewer.question(db, id, :update).content).spread_over(viewer.plan(db).topics)
}

export mutation update(
  user: User,
  edit db: State,
  edit tx: Tx,
  paper_id: Text,
  id: Text,
  change: Edit<Content>,
) -> Content {
  viewer = access.viewer(db, user, paper_id)
  (saved, current) = (viewer.question(db, id, :update), viewer.plan(db))
  was = viewer.open(saved.content)
  content = checked(change.over(was.spread_over(current.topics)), current)
  if content != was {
    db.questions.put((paper_id, id), SavedQuestion {
      ..saved,
      edited_at: tx.now,
      content: Private(paper_id, content),
      is_passed_on: false,
    })

    edits.record(edit db, edit tx, paper_id, describe_change(was, content, current))
  }

  content.spread_over(current.topics)
}

export mutation remove(
  user: User,
  edit db: State,
  edit tx: Tx,
  paper_id: Text,
  seen: Seen<Question>,
) {
  (viewer, id) = (access.viewer(db, user, paper_id), seen.value.id)
  removed = shown(db, viewer, id, viewer.question(db, id, :remove))
  seen.check_unchanged(removed)
  if viewer.plan(db).has_placed(id) {
    fail calls.invalid(
      "That question is on the paper. The leader has to take it out of its section first."
    )
  }

  db.questions.remove((paper_id, id))
  _ = db.comments.remove_range(:under((paper_id, id)))
  _ = db.readings.remove_range(:under((paper_id, id)))
  edits.record(edit db, edit tx, paper_id, "removed {quoted(removed.content.title)}")
}

fn shown(db: State, viewer: access.Viewer, id: Str, saved: SavedQuestion) -> Question {
  Question { id, author: account.name_of(db, saved.author_id), content: viewer.open(saved.content) }
}

// Returns the content as it's saved, with its shares in the topics' order and no empty ones.
fn checked(content: Content, current: Plan) -> Content {
  claim if succeeds { result.fits(current.topics) }

  if content.shares.any(share => share.marks > 0 and not current.has_topic(share.topic_id)) {
    fail calls.invalid("One of those topics has been removed. Give its marks to another.")
  }

  if Set.of(content.shares.map(share => share.topic_id)).size < content.shares.size {
    fail calls.invalid("Give each topic its marks just once.")
  }

  if content.marks() == 0 { fail calls.invalid("Give marks to at least one topic.") }
  Content {
    ..content,
    shares: content.spread_over(current.topics).shares.filter(it => it.marks > 0),
  }
}

fn describe_change(was: Content, now: Content, current: Plan) -> Text {
  var changes = List<Text>()
  if was.title != now.title { changes.push("renamed from {quoted(was.title)}") }
  if was.wording != now.wording { changes.push("reworded") }
  for topic in current.topics {
    (before, after) = (was.marks_on(topic.id), now.marks_on(topic.id))
    if before != after {
      changes.push("{isolated(topic.target.name)} {before} → {after}")
    }
  }

  "edited {quoted(now.title)}: {changes.join(", ")}"
}
