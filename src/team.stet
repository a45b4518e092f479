// Who works on a paper. The leader invites an email address, and whoever has confirmed that address
// can accept. So a colleague needn't have joined yet, and inviting can't show who has an account.
import calls
import email { Email }
import server/backend { Tx, User }
import server/members { Members }
import ../share/direction { isolated }
import ./access
import ./account
import ./addresses { ShownAddress }
import ./edits
import ./history
import ./state { database, Invitation, Lecturer, State }

pub data Colleague { key id: Text, name: Text, email: ShownAddress, is_leader: Bool }

pub data Invitee { key email: Text, invited_at: Moment }
pub data Team { colleagues: List<Colleague>, invitees: List<Invitee> }

// An invitation, as the person who is invited sees it. Anyone can take any name and start a paper
// for any course, so only `leader_email` says whose paper it really is.
pub data Offer {
  key paper_id: Text,
  course: Text,
  sitting: Text,
  leader: Text,
  leader_email: ShownAddress,
}

export query get(user: User, db: State, paper_id: Text) -> Team {
  viewer = access.viewer(db, user, paper_id)
  colleagues = viewer.lecturers(db).map(((id, lecturer)) => Colleague {
    id,
    name: account.name_of(db, id),
    email: addresses.shown(lecturer.email),
    is_leader: db.is_leader(paper_id, id),
  })

  Team {
    colleagues: colleagues.sorted_by(it => (not it.is_leader, it.name.lower_ascii())),
    invitees: viewer.invitations(db)
      .map(((address, invitation)) => Invitee { email: address, invited_at: invitation.sent_at }),
  }
}

// A query that's given the State can't read the accounts, so this fetches both itself.
export query offers(user: User) -> List<Offer> {
  (db, address) = (database.state(), account.email_of(database.members(), user.id))
  db.invitations.all_with_key(it => it.invitee, address).keys().map(((paper_id, _)) => {
    (course, sitting) = access.title_for_invitee(db, address, paper_id)
    paper = db.papers.get(paper_id) else fail calls.not_found()
    leader = db.lecturers.get((paper_id, paper.leader_id)) else panic("a leader is on their team")
    Offer {
      paper_id,
      course,
      sitting,
      leader: account.name_of(db, paper.leader_id),
      leader_email: addresses.shown(leader.email),
    }
  })
}

// Whether the leader's account is disabled, so that any lecturer may take over. Like `offers`, it
// has to fetch the accounts, so privacy.stet lists the function that does the rest.
export query is_stranded(user: User, paper_id: Text) -> Bool {
  claim succeeds == (has_disabled_leader(user, _, _, paper_id) returned _)

  has_disabled_leader(user, database.state(), database.members(), paper_id)
}

pub fn has_disabled_leader(user: User, db: State, accounts: Members, paper_id: Str) -> Bool {
  state.is_disabled(accounts, access.viewer(db, user, paper_id).paper(db).leader_id)
}

export mutation invite(user: User, edit db: State, edit tx: Tx, paper_id: Text, address: Email) {
  leader = access.leader(db, user, paper_id)
  if leader.lecturers(db).any(((_, lecturer)) => lecturer.email == "{address}") {
    fail calls.invalid("They're on the team already.", field: "address")
  }

  db.invitations.put((paper_id, "{address}"), Invitation { sent_at: tx.now })
  history.record(edit db, edit tx, paper_id, "invited {address}")
}

export mutation withdraw(user: User, edit db: State, edit tx: Tx, paper_id: Text, address: Text) {
  leader = access.leader(db, user, paper_id)
  if leader.lecturers(db).any(((_, lecturer)) => lecturer.email == address) {
    fail calls.invalid("They've accepted already. You can remove them from the team.")
  }

  if not db.invitations.has((paper_id, address)) { return }
  db.invitations.remove((paper_id, address))
  history.record(edit db, edit tx, paper_id, "withdrew the invitation to {address}")
}

export mutation accept(user: User, edit db: State, edit tx: Tx, paper_id: Text) {
  // The store's rule takes the address from the new row. This says that it's the account's own.
  claim if succeeds and not (old db).lecturers.has((paper_id, user.id)) {
    (old tx).members.get(user.id) is some(member)
      and (old db).invitations.has((paper_id, member.name.lower_ascii()))
  }

  if db.lecturers.has((paper_id, user.id)) { return }
  address = account.email_of(tx.members, user.id)
  if not db.invitations.has((paper_id, address)) {
    fail calls.not_found("That invitation has been withdrawn.")
  }

  db.invitations.remove((paper_id, address))
  db.lecturers.insert((paper_id, user.id), Lecturer { email: address })
  history.record(edit db, edit tx, paper_id, "joined the team")
}

export mutation decline(user: User, edit db: State, edit tx: Tx, paper_id: Text) {
  db.invitations.remove((paper_id, account.email_of(tx.members, user.id)))
}

export mutation leave(user: User, edit db: State, edit tx: Tx, paper_id: Text) {
  _ = access.viewer(db, user, paper_id)
  take_off_team(edit db, paper_id, user.id)
  history.record(edit db, edit tx, paper_id, "left the team")
}

export mutation remove(user: User, edit db: State, edit tx: Tx, paper_id: Text, person_id: Text) {
  _ = access.leader(db, user, paper_id)
  take_off_team(edit db, paper_id, person_id)
  name = account.name_of(db, person_id)
  history.record(edit db, edit tx, paper_id, "removed {isolated(name)} from the team")
}

export mutation hand_over(
  user: User,
  edit db: State,
  edit tx: Tx,
  paper_id: Text,
  person_id: Text,
) {
  _ = access.leader(db, user, paper_id)
  check_on_team(db, paper_id, person_id)
  if db.is_leader(paper_id, person_id) { return }
  change_leader(
    edit db,
    edit tx,
    paper_id,
    person_id,
    "made {isolated(account.name_of(db, person_id))} the leader",
  )
}

export mutation take_over(user: User, edit db: State, edit tx: Tx, paper_id: Text) {
  // It works just for a lecturer on the team, while the leader's account is disabled and theirs
  // isn't.
  claim succeeds
    == ((old db).lecturers.has((paper_id, user.id))
      and (old db).papers.row(paper_id) is some(was)
      and (old tx).members.get(was.leader_id)?.disabled == true
      and (old tx).members.get(user.id)?.disabled != true)
  claim if succeeds {
    db.is_leader(paper_id, user.id) and identical(db.lecturers, old db.lecturers)
  }

  former = account.name_of(db, access.successor(db, tx.members, user, paper_id).paper(db).leader_id)
  change_leader(edit db, edit tx, paper_id, user.id, "took over from {isolated(former)} as leader")
}

// `action` begins the entry in the history.
fn change_leader(edit db: State, edit tx: Tx, paper_id: Str, person_id: Str, action: Str) {
  if state.is_disabled(tx.members, person_id) {
    fail calls.invalid("Their account has been disabled, so they couldn't lead the paper.")
  }

  var paper = db.papers.get(paper_id) else fail calls.not_found()
  paper.leader_id = person_id
  db.papers.put(paper_id, paper)

  var summary = Text(action)
  withdrawn = db.invitations.remove_range(:under(paper_id)).size
  if withdrawn > 0 {
    summary += ", which withdrew {withdrawn.with_noun("invitation", "invitations")}"
  }

  edits.record(edit db, edit tx, paper_id, summary)
}

fn take_off_team(edit db: State, paper_id: Str, person_id: Str) {
  check_on_team(db, paper_id, person_id)
  if db.is_leader(paper_id, person_id) {
    fail calls.invalid("Hand the paper over to a colleague before you leave it.")
  }

  db.lecturers.remove((paper_id, person_id))
}

fn check_on_team(db: State, paper_id: Str, person_id: Str) {
  if not db.lecturers.has((paper_id, person_id)) {
    fail calls.not_found("They're no longer on the team.")
  }
}
