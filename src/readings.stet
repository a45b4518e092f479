// Saves what each person has read, and lists what they haven't. The leader reads the questions on
// some screens, and approves them on another that doesn't show their wording, perhaps days later.
// has_read.stet says what counts as read.
import server/backend { User }
import server/private_rows { Private }
import ./access { Viewer }
import ./state { State }

// A question as a screen showed it.
pub data Shown { id: Text, fingerprint: Text }

pub data Unread { id: Text, title: Text }

// It skips a question that has changed or gone since it was shown, so a call that comes late can't
// undo a newer one.
export mutation note(user: User, edit db: State, paper_id: Text, questions: List<Shown>) {
  // Reading isn't an edit.
  claim identical(db, State { ..old db, readings: db.readings })

  // Nothing comes to count as read but what the page says that it showed.
  claim every id: Text {
    if has_read(db, user, paper_id, id) and not has_read(old db, user, paper_id, id) {
      any shown in questions {
        shown.id == id and shown.fingerprint == fingerprint_of(db, paper_id, id)
      }
    }
  }

  viewer = access.viewer(db, user, paper_id)

  // The Map drops repeats, so a caller can't have one question hashed thousands of times.
  for id, fingerprint in Map.of(questions, it => (it.id, it.fingerprint)) {
    if current_fingerprint(db, viewer, id) == fingerprint {
      db.readings.put((paper_id, id, user.id), Private<Text>(paper_id, fingerprint))
    }
  }
}

// The questions in sections that the user hasn't read as they stand, in the paper's order.
export query unread(user: User, db: State, paper_id: Text) -> List<Unread> {
  claim if succeeds {
    db.saved_plan(paper_id) is some(current) and every id: Text {
      result.any(it => it.id == id)
        == (current.times_placed(id) > 0 and not has_read(db, user, paper_id, id))
    }
  }

  viewer = access.viewer(db, user, paper_id)
  unread_ids(db, viewer).map(id => Unread { id, title: viewer.title_of(db, id) })
}

// The questions in sections that the viewer hasn't read as they stand, in the paper's order.
pub fn unread_ids(db: State, viewer: Viewer) -> List<Text> {
  viewer.plan(db).placed_ids().filter(id => not is_read(db, viewer, id))
}

// The questions that need no reading, because the viewer wrote them as they stand. One that was
// passed to them is their own, but isn't among these until they edit it.
pub fn read_by_writing_ids(db: State, viewer: Viewer) -> List<Text> {
  viewer.question_ids(db, saved => saved.is_written_by(viewer.id))
}

// Counts these questions as read as they now stand, though no screen has shown them.
pub fn count_as_read(edit db: State, viewer: Viewer, question_ids: [Text]) {
  claim identical(db, State { ..old db, readings: db.readings })
  claim every id: Text {
    is_read(db, viewer, id) == (is_read(old db, viewer, id) or question_ids.has(id))
  }

  for done, id in question_ids {
    invariant every other: Text {
      is_read(db, viewer, other)
        == (is_read(old db, viewer, other) or question_ids[..done].has(other))
    }

    fingerprint = current_fingerprint(db, viewer, id) else panic("these questions exist")
    db.readings.put((viewer.paper_id, id, viewer.id), Private(viewer.paper_id, fingerprint))
  }
}

fn is_read(db: State, viewer: Viewer, question_id: Str) -> Bool {
  db.has_read(viewer.reader, viewer.id, question_id)
}

// Returns none if the question has been removed.
fn current_fingerprint(db: State, viewer: Viewer, question_id: Str) -> Text? {
  saved = try db.questions.get((viewer.paper_id, question_id))
  saved.content.read(viewer.reader)?.fingerprint()
}

// ## What the claims are stated in

pub spec fn has_read(db: State, user: User, paper_id: Str, question_id: Str) -> Bool {
  db.has_read(private_rows.read_as(paper_id), user.id, question_id)
}

// Whether everyone counts as having read just the same questions of the paper in both.
pub spec fn are_unchanged(before: State, after: State, paper_id: Str) -> Bool {
  reader = private_rows.read_as(paper_id)
  every person_id: Text {
    every id: Text {
      after.has_read(reader, person_id, id) == before.has_read(reader, person_id, id)
    }
  }
}

spec fn fingerprint_of(db: State, paper_id: Str, question_id: Str) -> Text? {
  saved = try db.questions.row((paper_id, question_id))
  saved.content.read(private_rows.read_as(paper_id))?.fingerprint()
}
