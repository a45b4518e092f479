// These tests break each rule on purpose. The mutations never do, so nothing else would notice if a
// rule were weakened or removed.
import ../share/plan { Group, Grouping, Heading, Rubric, Section, Target, Topic }
import ../share/question { Share }

// Ann leads the paper "p", and Bo is on its team. He wrote the question "q", which gives 5 marks to
// its one topic and is in its one section, and another that's "spare". Ann has read "q".
fn sample_state() -> State {
  var db = State {}
  db.papers.insert("p", Paper { leader_id: "ann" })
  db.plans.insert("p", Private("p", sample_plan()))
  for id in ["q", "spare"] { db.questions.insert(("p", id), question_by("bo")) }
  db.readings.insert(("p", "q", "ann"), reading())
  for id in ["ann", "bo"] {
    db.lecturers.insert(("p", id), Lecturer { email: "{id}@example.com" })
  }

  db
}

fn sample_plan() -> Plan {
  Plan {
    heading: Heading { course: "Physics", sitting: "May" },
    topics: [Topic { id: "heat", target: Target { name: "Heat", minimum: 5 } }],
    sections: [Section { id: "A", rubric: Rubric { required: 1 }, question_ids: ["q"] }],
  }
}

fn question_by(author_id: Str, topic_id: Str = "heat", marks: Int = 5) -> SavedQuestion {
  content = Content { title: "Engines", shares: [Share { topic_id, marks }] }
  SavedQuestion { author_id, edited_at: Moment.epoch(), content: Private("p", content) }
}

fn comment_by(author_id: Str, text: Str = "Fine by me.") -> SavedComment {
  SavedComment { author_id, at: Moment.epoch(), text: Private<Text>("p", text) }
}

fn reading(saved: SavedQuestion = question_by("bo")) -> Private<Text> {
  Private<Text>("p", (saved.content.read(private_rows.read_as("p")) else never).fingerprint())
}

fn entry_by(person_id: Str, at: Moment = Moment.epoch(), owner: Str = "p") -> Private<Event> {
  Private(owner, Event { person_id, at, summary: "did something" })
}

fn change_plan(edit db: State, change: fn(edit Plan)) {
  var changed = sample_plan()
  change(edit changed)
  db.plans.put("p", Private("p", changed))
  set_status(edit db, :draft)
}

fn set_question(edit db: State, id: Str, saved: SavedQuestion?) {
  if saved is some(row) { db.questions.put(("p", id), row) } else { db.questions.remove(("p", id)) }
  set_status(edit db, :draft)
}

fn set_leader(edit db: State, leader_id: Str) {
  db.papers.put("p", Paper { ..(db.papers.get("p") else never).revised(:draft), leader_id })
}

fn set_status(edit db: State, status: Status) {
  db.papers.put("p", (db.papers.get("p") else never).revised(status))
}

// Returns the name of the rule that `user_id` would break with this edit, or "" if there's none.
// Unless told not to, it adds an entry to the history, as a mutation would.
fn broken_rule(
  user_id: Str,
  role: Role = :member,
  before: State = sample_state(),
  adds_entry: Bool = true,
  make_edit: fn(edit State),
) -> Text {
  var after = copy before, tx = saved_state.fake_tx(user_id, Moment.epoch(), role.rank())
  make_edit(edit after)
  if adds_entry { after.events.insert(("p", "latest"), entry_by(user_id)) }
  saved_state.run_rules(before, after, edit tx)
  if tx.broken_rule is some(rule) { "{rule.text()}" } else { "" }
}

test "only staff can set someone else's name" {
  expect broken_rule("ann", db => db.names.put("ann", "Ann")) == ""
  expect broken_rule("bo", role: :staff, db => db.names.put("ann", "Ann")) == ""
  expect broken_rule("bo", db => db.names.put("ann", "Ann"))
    == "only staff can set someone else's name"
}

const leader_rule =
  "only its leader can hand over or delete a paper, unless it's taken from a disabled one"

test "only its leader can hand over or delete a paper" {
  rule = leader_rule
  expect broken_rule("ann", db => set_leader(edit db, "bo")) == ""
  expect broken_rule("bo", db => set_leader(edit db, "bo")) == rule
  expect broken_rule("bo", role: :admin, db => db.papers.remove("p")) == rule
  expect broken_rule("bo", db => db.papers.put("new", Paper { leader_id: "ann" })) == rule
}

test "a disabled leader's paper can be taken over by a lecturer, but not given away or deleted" {
  (user, successor, is_disabled) =
    (each("bo", "cy"), each(some("bo"), some("ann"), some("cy"), none), each(false, true))
  var tx = saved_state.fake_tx(user, Moment.epoch())
  leader_id = members.add_account(edit tx, "di@example.com", members.no_password(), database).id
  if is_disabled {
    members.disable(edit tx, leader_id, members.allowed_by_app(), database)
  }

  var before = sample_state()
  before.lecturers.insert(("p", leader_id), Lecturer { email: "di@example.com" })
  set_leader(edit before, leader_id)
  var after = copy before
  if successor is some(id) { set_leader(edit after, id) } else { after.papers.remove("p") }
  after.events.insert(("p", "latest"), entry_by(user))
  saved_state.run_rules(before, after, edit tx)
  broken = if tx.broken_rule is some(rule) { "{rule.text()}" } else { "" }
  expect broken == if is_disabled and user == "bo" and successor == "bo" { "" } else { leader_rule }
}

test "a paper isn't handed to a disabled account" {
  var tx = saved_state.fake_tx("ann", Moment.epoch())
  id = members.add_account(edit tx, "cy@example.com", members.no_password(), database).id
  is_disabled = each(false, true)
  if is_disabled {
    members.disable(edit tx, id, members.allowed_by_app(), database)
  }

  var before = sample_state()
  before.lecturers.insert(("p", id), Lecturer { email: "cy@example.com" })
  var after = copy before
  set_leader(edit after, id)
  after.events.insert(("p", "latest"), entry_by("ann"))
  saved_state.run_rules(before, after, edit tx)
  broken = if tx.broken_rule is some(rule) { "{rule.text()}" } else { "" }
  expect broken == if is_disabled { "a paper isn't handed to a disabled account" } else { "" }
}

test "no invitation survives a change of leader" {
  var before = sample_state()
  for id in ["p", "p2"] {
    before.invitations.put((id, "cy@example.com"), Invitation { sent_at: Moment.epoch() })
  }

  expect broken_rule("ann", before: before, db => set_leader(edit db, "bo"))
    == "no invitation survives a change of leader"
  expect broken_rule("ann", before: before, db => {
    set_leader(edit db, "bo")
    db.invitations.remove(("p", "cy@example.com"))
  }) == ""
}

test "the leader says who is on the team" {
  rule = "the leader says who is on the team"
  (address, invitation) = ("cy@example.com", Invitation { sent_at: Moment.epoch() })
  expect broken_rule("ann", db => db.invitations.put(("p", address), invitation)) == ""
  expect broken_rule("bo", db => db.invitations.put(("p", address), invitation)) == rule

  var invited = sample_state()
  invited.invitations.put(("p", address), invitation)
  cy = Lecturer { email: address }
  expect broken_rule("cy", before: invited, db => db.lecturers.put(("p", "cy"), cy)) == ""
  expect broken_rule("bo", before: invited, db => db.lecturers.put(("p", "cy"), cy)) == rule
  expect broken_rule("cy", db => db.lecturers.put(("p", "cy"), cy)) == rule

  expect broken_rule(each("ann", "bo"), db => db.lecturers.remove(("p", "bo"))) == ""
  expect broken_rule("cy", db => db.lecturers.remove(("p", "bo"))) == rule
}

test "a paper's leader is on its team" {
  rule = "a paper's leader is on its team"
  expect broken_rule("ann", db => db.lecturers.remove(("p", "ann"))) == rule
  expect broken_rule("ann", db => set_leader(edit db, "cy")) == rule
}

test "only the leader changes a paper's plan" {
  expect broken_rule("ann", db => change_plan(edit db, it => { it.heading.sitting = "June" })) == ""
  expect broken_rule("bo", db => change_plan(edit db, it => { it.heading.sitting = "June" }))
    == "only the leader changes a paper's plan"
}

test "a paper's history is never rewritten" {
  rule = "a paper's history is never rewritten"
  event = Event { person_id: "ann", at: Moment.epoch(), summary: "started the paper" }
  var before = sample_state()
  before.events.put(("p", "1"), Private("p", event))
  forged = Private("p", Event { ..event, person_id: "bo" })
  expect broken_rule("ann", before: before, db => db.events.put(("p", "2"), Private("p", event)))
    == ""
  expect broken_rule("ann", before: before, db => db.events.put(("p", "1"), forged)) == rule
  expect broken_rule("ann", before: before, db => db.events.remove(("p", "1"))) == rule
}

test "lecturers edit only their own questions" {
  rule = "lecturers edit only their own questions"
  edited = question_by("bo", marks: 9)
  expect broken_rule("bo", db => set_question(edit db, "q", edited)) == ""
  expect broken_rule("ann", db => set_question(edit db, each("q", "new"), edited)) == rule
  expect broken_rule("ann", db => set_question(edit db, "q", question_by("ann"))) == rule
  expect broken_rule("ann", db => set_question(edit db, "spare", none)) == rule
  expect broken_rule("cy", db => set_question(edit db, "new", question_by("cy"))) == rule

  var bo_gone = sample_state()
  bo_gone.lecturers.remove(("p", "bo"))
  expect broken_rule("ann", before: bo_gone, db => set_question(edit db, "spare", none)) == ""
  expect broken_rule(each("ann", "bo"), before: bo_gone, db => set_question(edit db, "q", edited))
    == rule
}

fn passed_to(author_id: Str, marks: Int = 5) -> SavedQuestion {
  SavedQuestion { ..question_by(author_id, marks: marks), is_passed_on: true }
}

const passing_rule = "only its author passes a question on, and only to a colleague who can sign in"

test "only its author passes a question on, while they're on the team, and only to a colleague" {
  (id, to_ann) = (each("q", "spare"), passed_to("ann"))
  expect broken_rule("bo", db => set_question(edit db, id, to_ann)) == ""
  expect broken_rule("bo", db => set_question(edit db, id, passed_to("cy"))) == passing_rule
  expect broken_rule("bo", db => set_question(edit db, "new", to_ann))
    == "lecturers edit only their own questions"

  var before = sample_state()
  before.lecturers.insert(("p2", "cy"), Lecturer { email: "cy@example.com" })
  expect broken_rule("bo", before: before, db => set_question(edit db, id, passed_to("cy")))
    == passing_rule
  before.lecturers.remove(("p", "bo"))
  expect broken_rule(each("ann", "bo"), before: before, db => set_question(edit db, id, to_ann))
    == "lecturers edit only their own questions"
}

test "a question isn't passed to a disabled account" {
  var tx = saved_state.fake_tx("bo", Moment.epoch())
  id = members.add_account(edit tx, "cy@example.com", members.no_password(), database).id
  is_disabled = each(false, true)
  if is_disabled {
    members.disable(edit tx, id, members.allowed_by_app(), database)
  }

  var before = sample_state()
  before.lecturers.insert(("p", id), Lecturer { email: "cy@example.com" })
  var after = copy before
  set_question(edit after, "q", passed_to(id))
  after.events.insert(("p", "latest"), entry_by("bo"))
  saved_state.run_rules(before, after, edit tx)
  broken = if tx.broken_rule is some(rule) { "{rule.text()}" } else { "" }
  expect broken == if is_disabled { passing_rule } else { "" }
}

test "a question that changes hands keeps its words, marks and place" {
  rule = "a question that changes hands keeps its words, marks and place"
  expect broken_rule("bo", db => set_question(edit db, "q", passed_to("ann", marks: 9))) == rule

  var before = sample_state()
  set_question(edit before, "q", question_by("ann"))
  expect broken_rule("ann", before: before, db => {
    set_question(edit db, "q", passed_to("bo"))
    change_plan(edit db, it => it.sections[0].question_ids.clear())
  }) == rule
}

test "being passed a question doesn't count as writing it" {
  expect broken_rule("bo", db => set_question(edit db, "q", question_by("ann")))
    == "being passed a question doesn't count as writing it"
}

test "every mark belongs to one of its paper's topics" {
  rule = "every mark belongs to one of its paper's topics"
  expect broken_rule("bo", db => set_question(edit db, "q", question_by("bo", "law"))) == rule
  expect broken_rule("ann", db => change_plan(edit db, it => it.topics.clear())) == rule

  // An empty share wouldn't stop its topic from being removed.
  expect broken_rule("bo", db => set_question(edit db, "q", question_by("bo", marks: 0))) == rule
}

test "a section's questions exist, and none is on the paper twice" {
  rule = "a section's questions exist, and none is on the paper twice"
  id = each("q", "unwritten")
  expect broken_rule("ann", db => change_plan(edit db, it => it.sections[0].question_ids.push(id)))
    == rule
  expect broken_rule("bo", db => {
    set_question(edit db, "q", none)
    db.readings.remove(("p", "q", "ann"))
  }) == rule
}

test "a release won't start on a stray mark, or on a question that's missing or listed twice" {
  var db = sample_state()
  expect marks_have_topics(State {}, db) and sections_are_sound(State {}, db)
  second = Section {
    id: "B",
    rubric: Rubric { required: 1 },
    question_ids: [each("q", "unwritten")],
  }

  change_plan(edit db, it => it.sections.push(second))
  set_question(edit db, "spare", question_by("bo", "law"))
  expect not marks_have_topics(State {}, db) and not sections_are_sound(State {}, db)
}

// Adds the topic "waves", which no question uses, and a group.
fn add_group(edit changed: Plan, topic_ids: [Text], minimum: Int = 0) {
  changed.topics.push(Topic { id: "waves", target: Target { name: "Waves", minimum: 0 } })
  changed.groups.push(Group { id: "g", grouping: Grouping { name: "Both", minimum, topic_ids } })
}

test "every group has at least two topics, all on its paper, and a release won't start otherwise" {
  ids = each("heat waves", "heat", "", "heat heat", "heat waves law", "heat g")
    .words()
    .map(it => Text(it))
  is_sound = ids == ["heat", "waves"]
  expect broken_rule("ann", db => change_plan(edit db, it => add_group(edit it, ids)))
    == if is_sound { "" } else { "every group has at least two topics, all on its paper" }

  var db = sample_state()
  change_plan(edit db, it => add_group(edit it, ids))
  expect groups_are_sound(State {}, db) == is_sound
}

test "a paper isn't approved while a group falls short" {
  var before = sample_state()
  minimum = each(5, 6)
  change_plan(edit before, it => add_group(edit it, ["heat", "waves"], minimum: minimum))
  expect broken_rule("ann", before: before, db => set_status(edit db, :approved(Moment.epoch())))
    == if minimum == 5 { "" } else { "a paper is approved only if it's ready" }
}

test "only the leader approves a paper, and only if it's ready" {
  approved = Status.approved(Moment.epoch())
  expect broken_rule("ann", db => set_status(edit db, approved)) == ""
  expect broken_rule("bo", db => set_status(edit db, approved))
    == "only the leader approves a paper"

  var short = sample_state()
  set_question(edit short, "q", question_by("bo", marks: 4))
  expect broken_rule("ann", before: short, db => set_status(edit db, approved))
    == "a paper is approved only if it's ready"
}

test "a paper is approved only if its questions count as read" {
  var before = sample_state()
  match each("never read", "read by another", "passed to her", "read before an edit") {
    "never read" => before.readings.remove(("p", "q", "ann"))
    "read by another" => {
      before.readings.remove(("p", "q", "ann"))
      before.readings.put(("p", "q", "cy"), reading())
    }
    "passed to her" => set_question(edit before, "q", passed_to("ann", marks: 9))
    else => set_question(edit before, "q", question_by("bo", marks: 9))
  }

  expect broken_rule("ann", before: before, db => set_status(edit db, :approved(Moment.epoch())))
    == "a paper is approved only if its questions count as read"
}

test "any edit clears the approval" {
  rule = "any edit clears the approval"
  edited = question_by("bo", marks: 9)
  expect broken_rule("bo", db => db.questions.put(("p", "q"), edited)) == rule
  broken = broken_rule("ann", db => {
    if each(true, false) {
      set_question(edit db, "new", question_by("ann"))
    } else {
      change_plan(edit db, it => { it.heading.sitting = "June" })
    }

    set_status(edit db, :approved(Moment.epoch()))
  })

  expect broken == rule
}

test "a revision never goes back, and a handover or a decision raises it" {
  var before = sample_state()
  was = Paper { leader_id: "ann", status: :cleared("bo", Moment.epoch()), revision: 7 }
  before.papers.put("p", was)
  now = each(
    Paper { ..was, revision: 6 },
    Paper { ..was, leader_id: "bo" },
    Paper { ..was, status: :approved(Moment.epoch()) },
    Paper { ..was, status: :draft },
  )

  expect broken_rule("ann", before: before, db => db.papers.put("p", now))
    == "a paper's revision only goes up"
  expect broken_rule("ann", before: before, db => db.papers.put("p", Paper { ..now, revision: 8 }))
    == ""
}

test "nobody can comment in another's name" {
  comment = SavedComment {
    author_id: "bo",
    at: Moment.epoch(),
    text: Private<Text>("p", "Fine by me."),
  }

  expect broken_rule("bo", db => db.comments.put(("p", "q", "1"), comment)) == ""
  expect broken_rule("ann", db => db.comments.put(("p", "q", "1"), comment))
    == "nobody can comment in another's name"
}

test "only the team comments, and on its own questions" {
  rule = "only the team comments, and on its own questions"
  expect broken_rule("cy", role: :admin, db => db.comments.put(("p", "q", "1"), comment_by("cy")))
    == rule
  expect broken_rule("bo", db => db.comments.put(("p", "unwritten", "1"), comment_by("bo"))) == rule

  misfiled = SavedComment { ..comment_by("bo"), text: Private<Text>("another paper", "Hard.") }
  expect broken_rule("bo", db => db.comments.put(("p", "q", "1"), misfiled)) == rule
}

test "nobody deletes, replaces or rewords a comment, but it goes with its question" {
  rule = "a comment stays as long as its question"
  key: (Text, Text, Text) = ("p", "spare", "1")
  var before = sample_state()
  before.comments.put(key, comment_by("bo"))
  user = each("ann", "bo")
  expect broken_rule(user, before: before, db => db.comments.remove(key)) == rule
  expect broken_rule(user, before: before, db => db.comments.put(key, comment_by(user, "No.")))
    == rule
  expect broken_rule("bo", before: before, db => {
    set_question(edit db, "spare", none)
    db.comments.remove(key)
  }) == ""
}

test "nobody reads for someone else or from outside the team, or wipes out what's been read" {
  rule = "each person's reading is their own"
  key: (Text, Text, Text) = ("p", "spare", "ann")
  expect broken_rule("ann", adds_entry: false, db => db.readings.put(key, reading())) == ""
  expect broken_rule("bo", db => db.readings.put(key, reading())) == rule
  expect broken_rule("cy", db => db.readings.put(("p", "q", "cy"), reading())) == rule
  expect broken_rule("ann", db => db.readings.put(("p", "unwritten", "ann"), reading())) == rule

  var before = sample_state()
  before.readings.put(key, reading())
  expect broken_rule(each("ann", "bo"), before: before, db => db.readings.remove(key)) == rule
}

test "an entry can't be in another's name, misdated, unreadable or from outside the team" {
  (user, entry) = each(
    ("ann", entry_by("bo")),
    ("ann", entry_by("ann", at: Moment.epoch() + 1h)),
    ("ann", entry_by("ann", owner: "another paper")),
    ("cy", entry_by("cy")),
  )

  expect broken_rule(user, adds_entry: false, db => db.events.put(("p", "1"), entry))
    == "an entry says who on the team made it, and when"
}

test "every kind of change to a paper needs an entry in its history" {
  (kind, adds_entry) = (each(0..7), each(true, false))
  broken = broken_rule("ann", adds_entry: adds_entry, db => match kind {
    0 => set_question(edit db, "new", question_by("ann"))
    1 => change_plan(edit db, it => { it.heading.sitting = "June" })
    2 => set_status(edit db, :approved(Moment.epoch()))
    3 => set_leader(edit db, "bo")
    4 => db.lecturers.remove(("p", "bo"))
    5 => db.invitations.put(("p", "cy@example.com"), Invitation { sent_at: Moment.epoch() })
    else => db.comments.put(("p", "q", "1"), comment_by("ann"))
  })

  expect broken == if adds_entry { "" } else { "a change to a paper goes in its history" }
}

test "a deleted paper leaves no row in any table" {
  var before = sample_state()
  before.questions.remove(("p", "spare"))
  before.questions.put(("p", "q"), question_by("ann"))
  before.events.put(("p", "1"), entry_by("ann"))
  before.invitations.put(("p", "cy@example.com"), Invitation { sent_at: Moment.epoch() })
  left = each(
    "nothing",
    "plans",
    "questions",
    "comments",
    "readings",
    "events",
    "lecturers",
    "invitations",
  )

  // A question that's left would have to keep its comment and its reading, by other rules.
  if left == "questions" {
    before.readings.remove(("p", "q", "ann"))
  } else {
    before.comments.put(("p", "q", "1"), comment_by("bo"))
  }

  broken = broken_rule("ann", before: before, adds_entry: false, db => {
    db.papers.remove("p")
    if left != "plans" { db.plans.remove("p") }
    if left != "questions" { _ = db.questions.remove_range(:under("p")) }
    if left != "comments" { _ = db.comments.remove_range(:under("p")) }
    if left != "readings" { _ = db.readings.remove_range(:under("p")) }
    if left != "events" { _ = db.events.remove_range(:under("p")) }
    if left != "lecturers" { _ = db.lecturers.remove_range(:under("p")) }
    if left != "invitations" { _ = db.invitations.remove_range(:under("p")) }
  })

  expect broken == if left == "nothing" { "" } else { "what's deleted leaves nothing behind" }
}

test "a removed question leaves no comment and no reading" {
  var before = sample_state()
  if each(true, false) {
    before.comments.put(("p", "spare", "1"), comment_by("ann"))
  } else {
    before.readings.put(("p", "spare", "ann"), reading())
  }

  expect broken_rule("bo", before: before, db => set_question(edit db, "spare", none))
    == "what's deleted leaves nothing behind"
}

// ## Reading a paper

test "a paper is read with all of its questions, and none of a paper with a longer id" {
  var db = sample_state()
  db.names.put("bo", "Bo")
  db.questions.insert(("p2", "other"), question_by("bo"))
  paper = db.exam(private_rows.read_as("p")) else never
  expect paper.questions.map(it => "{it.id} by {it.author}") == ["q by Bo", "spare by Bo"]
}
