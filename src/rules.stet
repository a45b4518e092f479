// The test for each rule that `State.rules` lists. Each compares the data before and after a change
// that `user_id` has made.
part of state

fn only_leader_hands_over(before: State, after: State, user_id: Str) -> Bool {
  after.papers.all_changes(before.papers, (_, was, now) => {
    paper = was else return now?.leader_id == user_id
    paper.leader_id == user_id or now?.leader_id == paper.leader_id
  })
}

// People put themselves on a team, by starting its paper or with an invitation, and may leave it.
fn leader_picks_team(before: State, after: State, user_id: Str) -> Bool {
  leader_invites = after.invitations.all_changes(before.invitations, (key, _, now) => {
    now is none or before.is_leader(key.0, user_id)
  })

  leader_invites and after.lecturers.all_changes(before.lecturers, (key, _, now) => {
    (paper_id, person_id) = key
    lecturer = now else return person_id == user_id or before.is_leader(paper_id, user_id)
    is_invited = before.invitations.has((paper_id, lecturer.email))
    person_id == user_id and (is_invited or not before.papers.has(paper_id))
  })
}

fn leader_is_on_team(before: State, after: State) -> Bool {
  after.papers.all_changes(before.papers, (id, was, now) => {
    paper = now else return true
    was?.leader_id == paper.leader_id or after.lecturers.has((id, paper.leader_id))
  })
    and after.lecturers.all_changes(before.lecturers, (key, _, now) => {
      now is not none or not after.is_leader(key.0, key.1)
    })
}

fn only_leader_plans(before: State, after: State, user_id: Str) -> Bool {
  after.plans.all_changes(before.plans, (id, _, _) => {
    before.is_leader(id, user_id) or after.is_leader(id, user_id)
  })
}

fn history_stays(before: State, after: State) -> Bool {
  after.events.all_changes(
    before.events,
    (key, was, _) => was is none or not after.papers.has(key.0),
  )
}
