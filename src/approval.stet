// The leader's approval of a whole paper. edits.stet clears it.
import calls { Seen }
import server/backend { Tx, User }
import ../share/readiness
import ./access
import ./edits
import ./history
import ./state { State }

export mutation give(user: User, edit db: State, edit tx: Tx, paper_id: Text, revision: Seen<Int>) {
  leader = access.leader(db, user, paper_id)
  (paper, exam) = (leader.paper(db), leader.exam(db))
  edits.check_revision(revision, paper)
  if not readiness.is_ready(exam) {
    fail calls.invalid("This paper can't be approved yet. {readiness.obstacles(exam).join(" ")}")
  }

  if paper.status is :approved(_) { return }
  db.papers.put(paper_id, paper.revised(:approved(tx.now)))
  history.record(edit db, edit tx, paper_id, "approved the paper")
}

export mutation withdraw(
  user: User,
  edit db: State,
  edit tx: Tx,
  paper_id: Text,
  revision: Seen<Int>,
) {
  paper = access.leader(db, user, paper_id).paper(db)
  edits.check_revision(revision, paper)
  if paper.status is not :approved(_) { return }
  db.papers.put(paper_id, paper.revised(:draft))
  history.record(edit db, edit tx, paper_id, "withdrew the approval")
}
