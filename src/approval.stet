// The leader's approval of a whole paper. edits.stet clears it.
import calls { Seen }
import server/backend { Tx, User }
import server/private_rows
import ../share/readiness
import ./access
import ./edits
import ./history
import ./readings
import ./state { State }

// `named` has the ids of the questions that the leader was told they hadn't read. Those then count
// as read.
export mutation give(
  user: User,
  edit db: State,
  edit tx: Tx,
  paper_id: Text,
  revision: Seen<Int>,
  named: List<Text>,
) {
  // It works just when the leader is looking at the latest revision of a paper that's ready, and
  // has either read or been told of each question in its sections.
  claim succeeds
    == (is_leaders_view(old db, user, paper_id, revision)
      and is_ready(old db, paper_id)
      and all_are_read_or_named(old db, user, paper_id, named))
  claim if succeeds { db.papers.row(paper_id)?.status is some(:approved(_)) }

  leader = access.leader(db, user, paper_id)
  (paper, exam) = (leader.paper(db), leader.exam(db))
  edits.check_revision(revision, paper)
  if not readiness.is_ready(exam) {
    fail calls.invalid("This paper can't be approved yet. {readiness.obstacles(exam).join(" ")}")
  }

  unread = readings.unread_ids(db, leader)
  if not unread.all(id => named.has(id)) {
    fail calls.invalid(
      "This paper has questions that you haven't read. Look it over, and try again."
    )
  }

  if paper.status is :approved(_) { return }
  readings.count_as_read(edit db, leader, unread)
  db.papers.put(paper_id, paper.revised(:approved(tx.now)))
  history.record(edit db, edit tx, paper_id, "approved the paper")
}

export mutation withdraw(
  user: User,
  edit db: State,
  edit tx: Tx,
  paper_id: Text,
  revision: Seen<Int>,
) {
  claim succeeds == is_leaders_view(old db, user, paper_id, revision)
  claim if succeeds { db.papers.row(paper_id)?.status is not some(:approved(_)) }

  paper = access.leader(db, user, paper_id).paper(db)
  edits.check_revision(revision, paper)
  if paper.status is not :approved(_) { return }
  db.papers.put(paper_id, paper.revised(:draft))
  history.record(edit db, edit tx, paper_id, "withdrew the approval")
}

spec fn is_leaders_view(db: State, user: User, paper_id: Str, seen: Seen<Int>) -> Bool {
  db.papers.row(paper_id) is some(paper)
    and paper.leader_id == user.id
    and db.lecturers.has((paper_id, user.id))
    and paper.revision == seen.value
}

spec fn is_ready(db: State, paper_id: Str) -> Bool {
  db.exam(private_rows.read_as(paper_id)) is some(paper) and readiness.is_ready(paper)
}

spec fn all_are_read_or_named(db: State, user: User, paper_id: Str, named: [Text]) -> Bool {
  current = db.saved_plan(paper_id) else return false
  every id: Text {
    if current.times_placed(id) > 0 { named.has(id) or readings.has_read(db, user, paper_id, id) }
  }
}
