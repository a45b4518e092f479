// What every edit of a paper has to do.
import server/backend { Tx }
import server/private_rows { Private }
import ../share/plan { Plan }
import ./history
import ./state { State }

pub fn save_plan(edit db: State, edit tx: Tx, paper_id: Str, take changed: Plan, summary: Str) {
  db.plans.put(paper_id, Private(paper_id, changed))
  record(edit db, edit tx, paper_id, summary)
}

pub fn record(edit db: State, edit tx: Tx, paper_id: Str, summary: Str) {
  history.record(edit db, edit tx, paper_id, summary)
}
