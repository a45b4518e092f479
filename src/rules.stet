// The test for each rule that `State.rules` lists. Each compares the data before and after a change
// that `user_id` has made.
part of state

fn only_leader_hands_over(before: State, after: State, user_id: Str) -> Bool {
  after.papers.all_changes(before.papers, (_, was, now) => {
    paper = was else return now?.leader_id == user_id
    paper.leader_id == user_id or now?.leader_id == paper.leader_id
  })
}

fn only_leader_plans(before: State, after: State, user_id: Str) -> Bool {
  after.plans.all_changes(before.plans, (id, _, _) => {
    before.is_leader(id, user_id) or after.is_leader(id, user_id)
  })
}
