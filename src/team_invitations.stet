// Invitations to a paper. The leader invites an email address, and whoever has confirmed that
// address can accept. So a colleague needn't have joined yet, and inviting can't show who has an
// account.
part of team

// An invitation, as the person who is invited sees it. Anyone can take any name and start a paper
// for any course, so only `leader_email` says whose paper it really is.
pub data Offer {
  key paper_id: Text,
  course: Text,
  sitting: Text,
  leader: Text,
  leader_email: ShownAddress,
}

// A query that's given the State can't read the accounts, so this fetches both itself.
export query offers(user: User) -> List<Offer> {
  (db, address) = (database.state(), account.email_of(database.members(), user.id))
  db.invitations.all_with_key(it => it.invitee, address).keys().map(((paper_id, _)) => {
    (course, sitting) = access.title_for_invitee(db, address, paper_id)
    paper = db.papers.get(paper_id) else fail calls.not_found()
    leader = db.lecturers.get((paper_id, paper.leader_id)) else panic("a leader is on their team")
    Offer {
      paper_id,
      course,
      sitting,
      leader: account.name_of(db, paper.leader_id),
      leader_email: addresses.shown(leader.email),
    }
  })
}

export mutation invite(user: User, edit db: State, edit tx: Tx, paper_id: Text, address: Email) {
  leader = access.leader(db, user, paper_id)
  if leader.lecturers(db).any(((_, lecturer)) => lecturer.email == "{address}") {
    fail calls.invalid("They're on the team already.", field: "address")
  }

  db.invitations.put((paper_id, "{address}"), Invitation { sent_at: tx.now })
  history.record(edit db, edit tx, paper_id, "invited {address}")
}

export mutation withdraw(user: User, edit db: State, edit tx: Tx, paper_id: Text, address: Text) {
  leader = access.leader(db, user, paper_id)
  if leader.lecturers(db).any(((_, lecturer)) => lecturer.email == address) {
    fail calls.invalid("They've accepted already. You can remove them from the team.")
  }

  if not db.invitations.has((paper_id, address)) { return }
  db.invitations.remove((paper_id, address))
  history.record(edit db, edit tx, paper_id, "withdrew the invitation to {address}")
}

export mutation accept(user: User, edit db: State, edit tx: Tx, paper_id: Text) {
  // The store's rule takes the address from the new row. This says that it's the account's own.
  claim if succeeds and not (old db).lecturers.has((paper_id, user.id)) {
    (old tx).members.get(user.id) is some(member)
      and (old db).invitations.has((paper_id, member.name.lower_ascii()))
  }

  if db.lecturers.has((paper_id, user.id)) { return }
  address = account.email_of(tx.members, user.id)
  if not db.invitations.has((paper_id, address)) {
    fail calls.not_found("That invitation has been withdrawn.")
  }

  db.invitations.remove((paper_id, address))
  db.lecturers.insert((paper_id, user.id), Lecturer { email: address })
  history.record(edit db, edit tx, paper_id, "joined the team")
}

export mutation decline(user: User, edit db: State, edit tx: Tx, paper_id: Text) {
  db.invitations.remove((paper_id, account.email_of(tx.members, user.id)))
}
