// Changes of leader. The leader hands a paper over, or a lecturer takes over one that's *stranded*,
// which means that its leader's account is disabled.
part of team

export mutation hand_over(
  user: User,
  edit db: State,
  edit tx: Tx,
  paper_id: Text,
  person_id: Text,
) {
  _ = access.leader(db, user, paper_id)
  check_on_team(db, paper_id, person_id)
  if db.is_leader(paper_id, person_id) { return }
  change_leader(
    edit db,
    edit tx,
    paper_id,
    person_id,
    "made {isolated(account.name_of(db, person_id))} the leader",
  )
}

// A query that's given the State can't read the accounts, so this fetches both itself, and
// privacy.stet lists the function that does the rest.
export query is_stranded(user: User, paper_id: Text) -> Bool {
  claim succeeds == (is_stranded_in(user, _, _, paper_id) returned _)

  is_stranded_in(user, database.state(), database.members(), paper_id)
}

pub fn is_stranded_in(user: User, db: State, accounts: Members, paper_id: Str) -> Bool {
  state.is_disabled(accounts, access.viewer(db, user, paper_id).paper(db).leader_id)
}

export mutation take_over(user: User, edit db: State, edit tx: Tx, paper_id: Text) {
  // It works just for a lecturer on the team, while the leader's account is disabled and theirs
  // isn't.
  claim succeeds
    == ((old db).lecturers.has((paper_id, user.id))
      and (old db).papers.row(paper_id) is some(was)
      and (old tx).members.get(was.leader_id)?.disabled == true
      and (old tx).members.get(user.id)?.disabled != true)
  claim if succeeds {
    db.is_leader(paper_id, user.id) and identical(db.lecturers, old db.lecturers)
  }

  former = account.name_of(db, access.successor(db, tx.members, user, paper_id).paper(db).leader_id)
  change_leader(edit db, edit tx, paper_id, user.id, "took over from {isolated(former)} as leader")
}

// `action` begins the entry in the history.
fn change_leader(edit db: State, edit tx: Tx, paper_id: Str, person_id: Str, action: Str) {
  if state.is_disabled(tx.members, person_id) {
    fail calls.invalid("Their account has been disabled, so they couldn't lead the paper.")
  }

  var paper = db.papers.get(paper_id) else fail calls.not_found()
  paper.leader_id = person_id
  db.papers.put(paper_id, paper)

  var summary = Text(action)
  withdrawn = db.invitations.remove_range(:under(paper_id)).size
  if withdrawn > 0 {
    summary += ", which withdrew {withdrawn.with_noun("invitation", "invitations")}"
  }

  edits.record(edit db, edit tx, paper_id, summary)
}
