// Who may see and do what. Queries and mutations get their rows from these functions, and don't
// test the user themselves.
import calls
import server/backend { User }
import server/members { Members }
import server/private_rows { Private, Reader }
import ../share/exam { Exam }
import ../share/plan { Name, Plan }
import ./state { Invitation, Lecturer, Paper, SavedQuestion, State }

// Someone who is on a paper's team. Only this module can make one, and nothing that's written in a
// paper can be read without it.
pub check Viewer { pub readonly id: Text, pub readonly paper_id: Text, pub readonly reader: Reader }
  where reader.owner == paper_id

pub const no_such_paper = "That paper doesn't exist, or you aren't on its team."

pub fn viewer(db: State, user: User, paper_id: Str) -> Viewer {
  claim succeeds == db.lecturers.has((paper_id, user.id))
  claim if succeeds {
    result.id == user.id and result.paper_id == paper_id and result.reader.owner == paper_id
  }

  if not db.lecturers.has((paper_id, user.id)) { fail calls.not_found(no_such_paper) }
  Viewer { id: user.id, paper_id, reader: private_rows.read_as(paper_id) }
}

pub fn leader(db: State, user: User, paper_id: Str) -> Viewer {
  claim succeeds == (db.lecturers.has((paper_id, user.id)) and db.is_leader(paper_id, user.id))

  member = viewer(db, user, paper_id)
  if not member.is_leader(db) { fail calls.forbidden("Only the paper's leader can do that.") }
  member
}

// Someone who may take the paper over.
pub fn successor(db: State, accounts: Members, user: User, paper_id: Str) -> Viewer {
  member = viewer(db, user, paper_id)
  if not state.is_disabled(accounts, member.paper(db).leader_id) {
    fail calls.forbidden("A paper can be taken over only while its leader's account is disabled.")
  }

  member
}

// A paper's course and sitting, which are all of its text that someone may see before they accept
// an invitation. Its instructions could give away what's on it.
pub fn title_for_invitee(db: State, address: Str, paper_id: Str) -> (Name, Name) {
  claim if succeeds {
    db.invitations.has((paper_id, address))
      and db.saved_plan(paper_id) is some(saved)
      and result == (saved.heading.course, saved.heading.sitting)
  }

  if not db.invitations.has((paper_id, address)) { fail calls.not_found(no_such_paper) }
  stored = db.plans.get(paper_id) else fail calls.not_found(no_such_paper)
  heading =
    stored.read(private_rows.read_as(paper_id))?.heading else fail calls.not_found(no_such_paper)
  (heading.course, heading.sitting)
}

// The ids of the papers whose teams the user is on, newest first.
pub fn paper_ids(db: State, user: User) -> List<Text> {
  db.lecturers.all_with_key(it => it.person, user.id).reversed().keys().map(key => key.0)
}

pub fn Viewer.open<T: Copy + Owned>(self, stored: Private<T>) -> T {
  stored.read(@reader) else fail calls.not_found(no_such_paper)
}

pub fn Viewer.paper(self, db: State) -> Paper {
  db.papers.get(@paper_id) else fail calls.not_found(no_such_paper)
}

pub fn Viewer.plan(self, db: State) -> Plan {
  @open(db.plans.get(@paper_id) else fail calls.not_found(no_such_paper))
}

pub fn Viewer.exam(self, db: State) -> Exam {
  db.exam(@reader) else fail calls.not_found(no_such_paper)
}

pub fn Viewer.is_leader(self, db: State) -> Bool { db.is_leader(@paper_id, @id) }

// Each has the person's id.
pub fn Viewer.lecturers(self, db: State) -> List<(Text, Lecturer)> {
  db.lecturers.all().under(@paper_id).map(row => (row.key().1, row.value()))
}

// Each has the address that was invited.
pub fn Viewer.invitations(self, db: State) -> List<(Text, Invitation)> {
  db.invitations.all().under(@paper_id).map(row => (row.key().1, row.value()))
}

// ## Questions

pub type QuestionAction = read | update | remove | pass_on

// Returns the question if the viewer may do `action` to it.
pub fn Viewer.question(self, db: State, id: Str, action: QuestionAction) -> SavedQuestion {
  saved =
    db.questions.get((@paper_id, id)) else fail calls.not_found("That question has been removed.")
  if @refusal(db, saved, action) is some(reason) { fail calls.forbidden(reason) }
  saved
}

pub fn Viewer.title_of(self, db: State, question_id: Str) -> Text {
  @open(@question(db, question_id, :read).content).title
}

// Returns why the viewer may not do `action`, or none if they may. Queries ask this too, so that
// the page offers only what the server would allow.
pub fn Viewer.refusal(self, db: State, saved: SavedQuestion, action: QuestionAction) -> Literal? {
  question_rules(
    action,
    is_author: saved.author_id == @id,
    is_leader: @is_leader(db),
    author_has_left: not db.lecturers.has((@paper_id, saved.author_id)),
  )
}

table question_rules(
  action: QuestionAction,
  is_author: Bool,
  is_leader: Bool,
  author_has_left: Bool,
) -> Literal? {
  :read    | _    | _    | _    => none
  _        | true | _    | _    => none
  :update  | _    | _    | _    => "Only its author can edit a question."
  :pass_on | _    | _    | _    => "Only its author can pass a question on."
  :remove  | _    | true | true => none
  :remove  | _    | _    | _    => "Only its author can remove a question."
}

// Those whose author they now are, whoever wrote them.
pub fn Viewer.own_question_ids(self, db: State) -> List<Text> {
  @question_ids(db, saved => saved.author_id == @id)
}

pub fn Viewer.question_ids(self, db: State, is_wanted: fn(SavedQuestion) -> Bool) -> List<Text> {
  var ids = List<Text>()
  for row in db.questions.all().under(@paper_id) {
    if is_wanted(row.value()) { ids.push(row.key().1) }
  }

  ids
}
