// Starting, reading, renaming and deleting papers.
import calls { Edit, Seen }
import json { Json }
import server/backend { Tx, User }
import server/private_rows { Private }
import ../share/coverage { Standing }
import ../share/exam { Exam }
import ../share/plan { Heading, Plan }
import ./access
import ./account
import ./edits
import ./history
import ./readings
import ./state { Lecturer, Paper, State }

// This is the saved status, with a name in place of an id.
pub type Status = draft | approved(at: Moment) | cleared(person: Text, at: Moment)

pub data ListedPaper {
  key id: Text,
  heading: Heading,
  status: Status,
  standings: List<Standing>,
  question_count: Int,
  leader: Text,
  is_leader: Bool,
}

pub data OpenPaper {
  id: Text,
  exam: Exam,
  status: Status,
  revision: Int,
  own_question_ids: List<Text>,     // those that the user may edit, including any passed to them
  read_by_writing_ids: List<Text>,  // those that they wrote as they stand, and so needn't open
  comment_counts: Map<Text, Int>,   // by question
  leader: Text,
  is_leader: Bool,
}

// A tab that was opened before a release is refused unless these keep their names in JSON.
pub OpenPaper is Json {
  own_question_ids as "my_question_ids"
  read_by_writing_ids as "written_ids"
}

export query list(user: User, db: State) -> List<ListedPaper> {
  claim if succeeds {
    every listed in result { db.lecturers.has((listed.id, user.id)) }
  }

  access.paper_ids(db, user).map(id => {
    viewer = access.viewer(db, user, id)
    (paper, contents) = (viewer.paper(db), viewer.exam(db))
    ListedPaper {
      id,
      heading: contents.plan.heading,
      status: status_of(db, paper),
      standings: coverage.standings(contents),
      question_count: contents.questions.size,
      leader: account.name_of(db, paper.leader_id),
      is_leader: viewer.is_leader(db),
    }
  })
}

export query get(user: User, db: State, id: Text) -> OpenPaper {
  // The revision that a decision sends back is that of the paper which is shown with it.
  claim if succeeds {
    db.papers.row(id)?.revision == result.revision
      and db.exam(private_rows.read_as(id)) == result.exam
  }

  viewer = access.viewer(db, user, id)
  (paper, contents) = (viewer.paper(db), viewer.exam(db))
  comment_counts =
    Map.of(contents.questions, it => (it.id, Int(db.comments.count_under((id, it.id)))))
  OpenPaper {
    id,
    exam: contents,
    status: status_of(db, paper),
    revision: paper.revision,
    own_question_ids: viewer.own_question_ids(db),
    read_by_writing_ids: readings.read_by_writing_ids(db, viewer),
    comment_counts,
    leader: account.name_of(db, paper.leader_id),
    is_leader: viewer.is_leader(db),
  }
}

fn status_of(db: State, paper: Paper) -> Status {
  match paper.status {
    :draft => :draft
    :approved(at) => :approved(at)
    :cleared(person_id, at) => :cleared(account.name_of(db, person_id), at)
  }
}

// Returns the new paper's id.
export mutation start(_: User, edit db: State, edit tx: Tx, heading: Heading) -> Text {
  create(edit db, edit tx, heading)
}

pub fn create(edit db: State, edit tx: Tx, heading: Heading) -> Text {
  id = tx.new_id()
  db.papers.insert(id, Paper(tx.user_id))
  db.plans.insert(id, Private(id, Plan { heading }))
  db.lecturers.insert((id, tx.user_id), Lecturer {
    email: account.email_of(tx.members, tx.user_id),
  })

  history.record(edit db, edit tx, id, "started the paper")
  id
}

export mutation set_heading(
  user: User,
  edit db: State,
  edit tx: Tx,
  id: Text,
  change: Edit<Heading>,
) -> Heading {
  was = access.leader(db, user, id).plan(db)
  heading = change.over(was.heading)
  if heading != was.heading {
    edits.save_plan(edit db, edit tx, id, Plan { ..was, heading }, "edited the heading")
  }

  heading
}

export mutation delete(user: User, edit db: State, id: Text, revision: Seen<Int>) {
  leader = access.leader(db, user, id)
  edits.check_revision(revision, leader.paper(db))
  if db.lecturers.count_under(id) > 1 {
    fail calls.invalid(
      "Colleagues are still working on this paper. Remove them from its team first."
    )
  }

  _ = db.questions.remove_range(:under(id))
  _ = db.comments.remove_range(:under(id))
  _ = db.readings.remove_range(:under(id))
  _ = db.events.remove_range(:under(id))
  _ = db.invitations.remove_range(:under(id))
  db.lecturers.remove((id, user.id))
  db.plans.remove(id)
  db.papers.remove(id)
}
