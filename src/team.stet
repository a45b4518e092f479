// Who is on a paper's team, and how they leave it. Its parts say how they join and who leads, and
// their exports are this module's, as in `Server.team.invite`.
part team_invitations
part team_leader

import calls
import email { Email }
import server/backend { Tx, User }
import server/members { Members }
import ../share/direction { isolated }
import ./access
import ./account
import ./addresses { ShownAddress }
import ./edits
import ./history
import ./state { database, Invitation, Lecturer, State }

pub data Colleague { key id: Text, name: Text, email: ShownAddress, is_leader: Bool }

pub data Invitee { key email: Text, invited_at: Moment }
pub data Team { colleagues: List<Colleague>, invitees: List<Invitee> }

export query get(user: User, db: State, paper_id: Text) -> Team {
  viewer = access.viewer(db, user, paper_id)
  colleagues = viewer.lecturers(db).map(((id, lecturer)) => Colleague {
    id,
    name: account.name_of(db, id),
    email: addresses.shown(lecturer.email),
    is_leader: db.is_leader(paper_id, id),
  })

  Team {
    colleagues: colleagues.sorted_by(it => (not it.is_leader, it.name.lower_ascii())),
    invitees: viewer.invitations(db)
      .map(((address, invitation)) => Invitee { email: address, invited_at: invitation.sent_at }),
  }
}

export mutation leave(user: User, edit db: State, edit tx: Tx, paper_id: Text) {
  _ = access.viewer(db, user, paper_id)
  take_off_team(edit db, paper_id, user.id)
  history.record(edit db, edit tx, paper_id, "left the team")
}

export mutation remove(user: User, edit db: State, edit tx: Tx, paper_id: Text, person_id: Text) {
  _ = access.leader(db, user, paper_id)
  take_off_team(edit db, paper_id, person_id)
  name = account.name_of(db, person_id)
  history.record(edit db, edit tx, paper_id, "removed {isolated(name)} from the team")
}

fn take_off_team(edit db: State, paper_id: Str, person_id: Str) {
  check_on_team(db, paper_id, person_id)
  if db.is_leader(paper_id, person_id) {
    fail calls.invalid("Hand the paper over to a colleague before you leave it.")
  }

  db.lecturers.remove((paper_id, person_id))
}

fn check_on_team(db: State, paper_id: Str, person_id: Str) {
  if not db.lecturers.has((paper_id, person_id)) {
    fail calls.not_found("They're no longer on the team.")
  }
}
