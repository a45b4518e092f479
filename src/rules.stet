// The rules that every change has to follow, whichever mutation made it. If one is broken, nothing
// is saved. Each `proved require` has `stet prove` show that no mutation can break that rule.
part of state

fn check_team(before: State, after: State, edit tx: saved_state.Tx) {
  only_own_name = after.names.all_changes(before.names, (id, _, _) => id == tx.user_id)
  tx.guard_rule(
    "only staff can set someone else's name",
    only_own_name or tx.role >= Role.staff.rank(),
  )

  leader_decides = after.papers.all_changes(before.papers, (_, was, now) => {
    if was is some(paper) {
      paper.leader_id == tx.user_id or now?.leader_id == paper.leader_id
    } else {
      now?.leader_id == tx.user_id
    }
  })

  kept_leader = tx.keeps_rule("only its leader can hand over or delete a paper", leader_decides)
  proved require kept_leader
}

fn check_plans(before: State, after: State, edit tx: saved_state.Tx) {
  by_leader = after.plans.all_changes(before.plans, (id, _, _) => {
    before.is_leader(id, tx.user_id) or after.is_leader(id, tx.user_id)
  })

  kept_by_leader = tx.keeps_rule("only the leader changes a paper's plan", by_leader)
  proved require kept_by_leader
}
