// The leader's approval of a whole paper. edits.stet clears it.
import calls { Seen }
import server/backend { Tx, User }
import ../share/readiness
import ./access
import ./history
import ./state { State }

const has_changed = "The paper has changed since you saw it. Look it over, and try again."

export mutation give(user: User, edit db: State, edit tx: Tx, paper_id: Text, revision: Seen<Int>) {
  leader = access.leader(db, user, paper_id)
  (paper, exam) = (leader.paper(db), leader.exam(db))
  revision.check_unchanged(paper.revision, message: has_changed)
  if not readiness.is_ready(exam) {
    fail calls.invalid("This paper can't be approved yet. {readiness.obstacles(exam).join(" ")}")
  }

  if paper.status is :approved(_) { return }
  db.papers.put(paper_id, paper.revised(:approved(tx.now)))
  history.record(edit db, edit tx, paper_id, "approved the paper")
}

export mutation withdraw(
  user: User,
  edit db: State,
  edit tx: Tx,
  paper_id: Text,
  revision: Seen<Int>,
) {
  paper = access.leader(db, user, paper_id).paper(db)
  revision.check_unchanged(paper.revision, message: has_changed)
  if paper.status is not :approved(_) { return }
  db.papers.put(paper_id, paper.revised(:draft))
  history.record(edit db, edit tx, paper_id, "withdrew the approval")
}
