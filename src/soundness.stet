// The tests for `State.invariants`. A paper's plan and its questions refer to each other, and its
// groups refer to its topics. This says what it means for them to agree, and has the guards that
// test it, and the one that a paper's leader is on its team.
part of state

pub spec fn State.is_sound(self) -> Bool {
  @has_sound_marks() and @has_sound_sections() and @has_sound_groups()
}

spec fn State.has_sound_marks(self) -> Bool {
  every key: (Text, Text) { @is_soundly_marked(key) }
}

spec fn State.has_sound_sections(self) -> Bool {
  every key: (Text, Text) { @is_soundly_placed(key) }
}

spec fn State.has_sound_groups(self) -> Bool {
  every paper_id: Text { @is_soundly_grouped(paper_id) }
}

// Every mark of the question belongs to one of its paper's topics.
spec fn State.is_soundly_marked(self, key: (Text, Text)) -> Bool {
  saved = @questions.row(key) else return true
  saved.content.read(private_rows.read_as(key.0)) is some(content)
    and @saved_plan(key.0) is some(current)
    and content.fits(current.topics)
}

// The question is on its paper at most once, and not at all unless it exists.
spec fn State.is_soundly_placed(self, key: (Text, Text)) -> Bool {
  current = @saved_plan(key.0) else return true
  current.times_placed(key.1) <= if @questions.row(key) is none { 0 } else { 1 }
}

// Each of the paper's groups has at least two topics, and all of them are on the paper.
spec fn State.is_soundly_grouped(self, paper_id: Str) -> Bool {
  current = @saved_plan(paper_id) else return true
  every group in current.groups { group.grouping.fits(current.topics) }
}

pub spec fn State.saved_plan(self, paper_id: Str) -> Plan? {
  @plans.row(paper_id)?.read(private_rows.read_as(paper_id))
}

pub proof fn new_state_is_sound() { claim State {}.is_sound() }

// ## The leader

// This can be broken by a change of leader, or by taking someone off a team.
fn leader_is_on_team(before: State, after: State) -> Bool {
  after.papers.all_changes(before.papers, (id, was, now) => {
    paper = now else return true
    was?.leader_id == paper.leader_id or after.lecturers.has((id, paper.leader_id))
  })
    and after.lecturers.all_changes(before.lecturers, (key, _, now) => {
      now is not none or not after.is_leader(key.0, key.1)
    })
}

// ## The guards of soundness
// When a release starts, `before` is empty. Each guard then walks the rows itself, since a proof
// can follow that.

// This can be broken by saving a question, or by saving a plan that lacks a topic.
inline fn marks_have_topics(before: State, after: State) -> Bool {
  if before.plans.size() == 0 { return all_marks_have_topics(after) }
  after.questions.all_changes(before.questions, (key, _, _) => has_known_topics(after, key))
    and after.plans.all_changes(before.plans, (paper_id, _, _) => {
      after.questions.all().under(paper_id).keys().all(key => has_known_topics(after, key))
    })
}

fn all_marks_have_topics(db: State) -> Bool {
  claim if result { db.has_sound_marks() }

  db.questions.all().keys().all(key => has_known_topics(db, key))
}

fn has_known_topics(db: State, key: (Text, Text)) -> Bool {
  claim result == db.is_soundly_marked(key)

  saved = db.questions.get(key) else return true
  content = saved.content.read(private_rows.read_as(key.0)) else return false
  current = plan_of(db, key.0) else return false
  content.shares.all(share => share.marks > 0 and current.has_topic(share.topic_id))
}

// This can be broken by saving a plan, or by removing a question.
inline fn sections_are_sound(before: State, after: State) -> Bool {
  if before.plans.size() == 0 { return all_sections_are_sound(after) }
  after.plans.all_changes(before.plans, (id, _, _) => all_are_soundly_placed(after, id))
    and after.questions.all_changes(before.questions, (key, _, now) => {
      now is not none or plan_of(after, key.0)?.has_placed(key.1) != true
    })
}

fn all_sections_are_sound(db: State) -> Bool {
  claim if result { db.has_sound_sections() }

  db.plans.all().keys().all(id => all_are_soundly_placed(db, id))
}

fn all_are_soundly_placed(db: State, paper_id: Str) -> Bool {
  claim every key: (Text, Text) {
    if result and key.0 == paper_id { db.is_soundly_placed(key) }
  }

  current = plan_of(db, paper_id) else return true
  placed = current.placed_ids()
  has_no_repeats(placed) and placed.all(id => db.questions.has((paper_id, id)))
}

fn has_no_repeats(ids: [Text]) -> Bool {
  claim if result {
    every id: Text { ids.count(it => it == id) <= 1 }
  }

  var seen = Set<Text>()
  for done, next in ids {
    invariant every id: Text {
      ids[..done].count(it => it == id) == if seen.has(id) { 1 } else { 0 }
    }

    if seen.has(next) { return false }
    seen.add(next)
  }

  true
}

// This can be broken only by saving a plan.
inline fn groups_are_sound(before: State, after: State) -> Bool {
  if before.plans.size() == 0 { return all_groups_are_sound(after) }
  after.plans.all_changes(before.plans, (id, _, _) => all_groups_fit(after, id))
}

fn all_groups_are_sound(db: State) -> Bool {
  claim if result { db.has_sound_groups() }

  db.plans.all().keys().all(id => all_groups_fit(db, id))
}

fn all_groups_fit(db: State, paper_id: Str) -> Bool {
  claim result == db.is_soundly_grouped(paper_id)

  current = plan_of(db, paper_id) else return true
  current.groups.all(group => group.grouping.fits(current.topics))
}

fn plan_of(db: State, paper_id: Str) -> Plan? {
  stored = try db.plans.get(paper_id)
  stored.read(private_rows.read_as(paper_id))
}
