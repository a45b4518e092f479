// What every edit of a paper has to do.
import calls { Seen }
import server/backend { Tx }
import server/private_rows { Private }
import ../share/plan { Plan }
import ./history
import ./state { Paper, State }

pub fn save_plan(edit db: State, edit tx: Tx, paper_id: Str, take changed: Plan, summary: Str) {
  claim identical(db.saved_plan(paper_id), some(old changed))
  claim db.plans.differs_only_at(old db.plans, paper_id)
    and identical(db.questions, old db.questions)

  db.plans.put(paper_id, Private(paper_id, changed))
  record(edit db, edit tx, paper_id, summary)
}

// Clears the paper's approval, and adds the edit to its history.
pub fn record(edit db: State, edit tx: Tx, paper_id: Str, summary: Str) {
  paper = db.papers.get(paper_id) else fail calls.not_found()
  was_approved = paper.status is :approved(_)
  db.papers.put(
    paper_id,
    paper.revised(if was_approved { :cleared(tx.user_id, tx.now) } else { paper.status }),
  )
  history.record(edit db, edit tx, paper_id, summary, cleared_approval: was_approved)
}

// Refuses a decision that was made on an earlier revision of the paper.
pub fn check_revision(seen: Seen<Int>, paper: Paper) {
  message = "The paper has changed since you saw it. Look it over, and try again."
  seen.check_unchanged(paper.revision, message: message)
}
