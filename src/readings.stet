// What each person has read. The leader reads the questions on some screens, and approves them on
// another that doesn't show their wording, perhaps days later.
import server/backend { User }
import server/private_rows { Private }
import ./access { Viewer }
import ./state { State }

// A question as a screen showed it.
pub data Shown { id: Text, fingerprint: Text }

pub data Unread { id: Text, title: Text }

// It skips a question that has changed or gone since it was shown, so a call that comes late can't
// undo a newer one.
export mutation note(user: User, edit db: State, paper_id: Text, questions: List<Shown>) {
  // Reading isn't an edit.
  claim identical(db, State { ..old db, readings: db.readings })

  viewer = access.viewer(db, user, paper_id)
  for shown in questions {
    if fingerprint_of(db, viewer, shown.id) == shown.fingerprint {
      db.readings.put((paper_id, shown.id, user.id), Private<Text>(paper_id, shown.fingerprint))
    }
  }
}

// The questions in sections that the user hasn't read as they stand, in the paper's order.
export query unread(user: User, db: State, paper_id: Text) -> List<Unread> {
  viewer = access.viewer(db, user, paper_id)
  viewer.unread_ids(db).map(id => Unread { id, title: viewer.title_of(db, id) })
}

fn fingerprint_of(db: State, viewer: Viewer, question_id: Str) -> Text? {
  saved = try db.questions.get((viewer.paper_id, question_id))
  viewer.open(saved.content).fingerprint()
}
