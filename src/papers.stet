// Starting a paper, and reading the ones that the user works on.
import server/backend { Tx, User }
import server/private_rows { Private }
import ../share/exam { Exam }
import ../share/plan { Heading, Plan }
import ./access
import ./account
import ./history
import ./state { Lecturer, Paper, State }

pub data ListedPaper { key id: Text, heading: Heading, leader: Text, is_leader: Bool }

pub data OpenPaper {
  id: Text,
  exam: Exam,
  my_question_ids: List<Text>,
  leader: Text,
  is_leader: Bool,
}

export query list(user: User, db: State) -> List<ListedPaper> {
  access.paper_ids(db, user).map(id => {
    viewer = access.viewer(db, user, id)
    ListedPaper {
      id,
      heading: viewer.plan(db).heading,
      leader: account.name_of(db, viewer.paper(db).leader_id),
      is_leader: viewer.is_leader(db),
    }
  })
}

export query get(user: User, db: State, id: Text) -> OpenPaper {
  viewer = access.viewer(db, user, id)
  OpenPaper {
    id,
    exam: viewer.exam(db),
    my_question_ids: viewer.own_question_ids(db),
    leader: account.name_of(db, viewer.paper(db).leader_id),
    is_leader: viewer.is_leader(db),
  }
}

// Returns the new paper's id.
export mutation start(_: User, edit db: State, edit tx: Tx, heading: Heading) -> Text {
  create(edit db, edit tx, heading)
}

pub fn create(edit db: State, edit tx: Tx, heading: Heading) -> Text {
  id = tx.new_id()
  db.papers.insert(id, Paper { leader_id: tx.user_id })
  db.plans.insert(id, Private(id, Plan { heading }))
  db.lecturers.insert((id, tx.user_id), Lecturer {
    email: account.email_of(tx.members, tx.user_id),
  })

  history.record(edit db, edit tx, id, "started the paper")
  id
}
