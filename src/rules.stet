// How the saved rows may change. Each heading begins with the function that `State.rules` calls,
// which names its rules, and then has their tests. A test compares the data before and after a
// change that `user_id` has made, and each `proved require` has `stet prove` show that no mutation
// can fail it. The invariants, which are about the rows as they stand, are in soundness.stet.
part of state

// ## The leader and the team

inline fn keep_team_rules(before: State, after: State, edit tx: saved_state.Tx) {
  has_rightful_leader = tx.keeps_rule(
    "only its leader can hand over or delete a paper, unless it's taken from a disabled one",
    leader_changes_by_right(before, after, tx.user_id, tx.members),
  )
  proved require has_rightful_leader

  is_successor_enabled = tx.keeps_rule(
    "a paper isn't handed to a disabled account",
    new_leader_is_enabled(before, after, tx.members),
  )
  proved require is_successor_enabled

  are_invitations_withdrawn = tx.keeps_rule(
    "no invitation survives a change of leader",
    new_leader_has_no_invitations(before, after),
  )
  proved require are_invitations_withdrawn

  is_team_picked_by_leader = tx.keeps_rule(
    "the leader says who is on the team",
    leader_picks_team(before, after, tx.user_id),
  )
  proved require is_team_picked_by_leader
}

fn leader_changes_by_right(
  before: State,
  after: State,
  user_id: Str,
  accounts: members.Members,
) -> Bool {
  after.papers.all_changes(before.papers, (id, was, now) => {
    paper = was else return now?.leader_id == user_id
    is_takeover = now?.leader_id == user_id
      and before.lecturers.has((id, user_id))
      and accounts.get(paper.leader_id)?.disabled == true
    paper.leader_id == user_id or now?.leader_id == paper.leader_id or is_takeover
  })
}

// The paper would be stranded until a lecturer took it over.
fn new_leader_is_enabled(before: State, after: State, accounts: members.Members) -> Bool {
  after.papers.all_changes(before.papers, (_, was, now) => {
    (some(earlier), some(later)) = (was, now) else return true
    later.leader_id == earlier.leader_id or accounts.get(later.leader_id)?.disabled != true
  })
}

// Otherwise the old leader could let someone in after they'd lost the right to.
fn new_leader_has_no_invitations(before: State, after: State) -> Bool {
  after.papers.all_changes(before.papers, (id, was, now) => {
    (some(earlier), some(later)) = (was, now) else return true
    later.leader_id == earlier.leader_id or after.invitations.count_under(id) == 0
  })
}

// People put themselves on a team, by starting its paper or with an invitation, and may leave it.
fn leader_picks_team(before: State, after: State, user_id: Str) -> Bool {
  leader_invites = after.invitations.all_changes(before.invitations, (key, _, now) => {
    now is none or before.is_leader(key.0, user_id)
  })

  leader_invites and after.lecturers.all_changes(before.lecturers, (key, _, now) => {
    (paper_id, person_id) = key
    lecturer = now else return person_id == user_id or before.is_leader(paper_id, user_id)
    is_invited = before.invitations.has((paper_id, lecturer.email))
    is_starting_it = not before.papers.has(paper_id) and after.papers.has(paper_id)
    person_id == user_id and (is_invited or is_starting_it)
  })
}

// ## Who edits what

inline fn keep_editing_rules(before: State, after: State, edit tx: saved_state.Tx) {
  is_planned_by_leader = tx.keeps_rule(
    "only the leader changes a paper's plan",
    only_leader_plans(before, after, tx.user_id),
  )
  proved require is_planned_by_leader

  is_edited_by_author = tx.keeps_rule(
    "lecturers edit only their own questions",
    only_authors_edit(before, after, tx.user_id),
  )
  proved require is_edited_by_author
}

fn only_leader_plans(before: State, after: State, user_id: Str) -> Bool {
  after.plans.all_changes(before.plans, (id, _, _) => {
    before.is_leader(id, user_id) or after.is_leader(id, user_id)
  })
}

fn only_authors_edit(before: State, after: State, user_id: Str) -> Bool {
  after.questions.all_changes(before.questions, (key, was, now) => {
    paper_id = key.0
    if not before.lecturers.has((paper_id, user_id))
        and not after.lecturers.has((paper_id, user_id)) {
      return false
    }

    earlier = was else return now?.author_id == user_id

    // Otherwise nobody could ever clear away the questions of someone who has left.
    is_cleared_away = now is none
      and before.is_leader(paper_id, user_id)
      and not before.lecturers.has((paper_id, earlier.author_id))
    earlier.author_id == user_id or is_cleared_away
  })
}

// ## Passing a question on

inline fn keep_passing_rules(before: State, after: State, edit tx: saved_state.Tx) {
  is_passed_by_author = tx.keeps_rule(
    "only its author passes a question on, and only to a colleague who can sign in",
    only_authors_pass_on(before, after, tx.user_id, tx.members),
  )
  proved require is_passed_by_author

  is_passed_unchanged = tx.keeps_rule(
    "a question that changes hands keeps its words, marks and place",
    passing_on_is_no_edit(before, after),
  )
  proved require is_passed_unchanged

  is_passed_without_reading = tx.keeps_rule(
    "being passed a question doesn't count as writing it",
    passing_on_is_no_reading(before, after),
  )
  proved require is_passed_without_reading
}

// A disabled account could neither edit the question nor pass it back.
fn only_authors_pass_on(
  before: State,
  after: State,
  user_id: Str,
  accounts: members.Members,
) -> Bool {
  after.questions.all_changes(before.questions, (key, was, now) => {
    (some(earlier), some(later)) = (was, now) else return true
    if later.author_id == earlier.author_id { return true }
    earlier.author_id == user_id
      and before.lecturers.has((key.0, user_id))
      and after.lecturers.has((key.0, later.author_id))
      and accounts.get(later.author_id)?.disabled != true
  })
}

// Otherwise someone could put words in a colleague's name.
fn passing_on_is_no_edit(before: State, after: State) -> Bool {
  after.questions.all_changes(before.questions, (key, was, now) => {
    (some(earlier), some(later)) = (was, now) else return true
    later.author_id == earlier.author_id
      or (later.content == earlier.content and after.plans.get(key.0) == before.plans.get(key.0))
  })
}

// Otherwise a lecturer could get an edit past Approve, by passing the question to the leader.
fn passing_on_is_no_reading(before: State, after: State) -> Bool {
  after.questions.all_changes(before.questions, (_, was, now) => {
    (some(earlier), some(later)) = (was, now) else return true
    later.author_id == earlier.author_id or not later.is_written_by(later.author_id)
  })
}

// ## The approval

inline fn keep_approval_rules(before: State, after: State, edit tx: saved_state.Tx) {
  is_approved_by_leader = tx.keeps_rule(
    "only the leader approves a paper",
    only_leader_approves(before, after, tx.user_id),
  )
  proved require is_approved_by_leader

  is_ready_if_approved =
    tx.keeps_rule("a paper is approved only if it's ready", approved_only_if_ready(before, after))
  proved require is_ready_if_approved

  is_read_if_approved = tx.keeps_rule(
    "a paper is approved only if its questions count as read",
    approved_only_if_read(before, after, tx.user_id),
  )
  proved require is_read_if_approved

  is_cleared_if_edited =
    tx.keeps_rule("any edit clears the approval", edits_clear_approval(before, after))
  proved require is_cleared_if_edited

  is_revision_raised =
    tx.keeps_rule("a paper's revision only goes up", revision_goes_up(before, after))
  proved require is_revision_raised
}

fn only_leader_approves(before: State, after: State, user_id: Str) -> Bool {
  after.papers.all_changes(before.papers, (id, _, _) => {
    not is_approved(after, id) or (before.is_leader(id, user_id) and after.is_leader(id, user_id))
  })
}

fn approved_only_if_ready(before: State, after: State) -> Bool {
  after.papers.all_changes(before.papers, (id, _, _) => {
    not is_approved(after, id)
      or (after.exam(private_rows.read_as(id)) is some(paper) and readiness.is_ready(paper))
  })
}

fn approved_only_if_read(before: State, after: State, user_id: Str) -> Bool {
  after.papers.all_changes(before.papers, (id, _, _) => {
    if not is_approved(after, id) { return true }
    current = plan_of(after, id) else return false
    current.placed_ids().all(placed => after.has_read(private_rows.read_as(id), user_id, placed))
  })
}

// The new revision stops an approval that was already on its way.
fn edits_clear_approval(before: State, after: State) -> Bool {
  after.plans.all_changes(before.plans, (id, _, _) => is_new_draft(before, after, id))
    and after.questions.all_changes(
      before.questions,
      (key, _, _) => is_new_draft(before, after, key.0),
    )
}

fn is_new_draft(before: State, after: State, id: Str) -> Bool {
  if is_approved(after, id) { return false }
  (some(was), some(now)) = (before.papers.get(id), after.papers.get(id)) else return true
  now.revision > was.revision
}

// A decision or a change of leader raises it too, so no two versions of a paper share a revision.
fn revision_goes_up(before: State, after: State) -> Bool {
  after.papers.all_changes(before.papers, (_, was, now) => {
    (some(earlier), some(later)) = (was, now) else return true
    later.revision > earlier.revision
  })
}

fn is_approved(db: State, id: Str) -> Bool {
  db.papers.get(id) is some(paper) and paper.status is :approved(_)
}

// ## Comments

inline fn keep_comment_rules(before: State, after: State, edit tx: saved_state.Tx) {
  is_in_own_name = tx.keeps_rule(
    "nobody can comment in another's name",
    comments_are_own(before, after, tx.user_id),
  )
  proved require is_in_own_name

  is_from_the_team = tx.keeps_rule(
    "only the team comments, and on its own questions",
    only_team_comments(before, after, tx.user_id),
  )
  proved require is_from_the_team

  stays_with_its_question =
    tx.keeps_rule("a comment stays as long as its question", comments_stay(before, after))
  proved require stays_with_its_question
}

fn comments_are_own(before: State, after: State, user_id: Str) -> Bool {
  after.comments.all_changes(
    before.comments,
    (_, _, now) => now is none or now?.author_id == user_id,
  )
}

fn only_team_comments(before: State, after: State, user_id: Str) -> Bool {
  after.comments.all_changes(before.comments, (key, _, now) => {
    comment = now else return true
    (paper_id, question_id, _) = key
    before.lecturers.has((paper_id, user_id))
      and after.questions.has((paper_id, question_id))
      and comment.text.owner == paper_id
  })
}

fn comments_stay(before: State, after: State) -> Bool {
  after.comments.all_changes(before.comments, (key, was, now) => {
    was is none or (now is none and not after.questions.has((key.0, key.1)))
  })
}

// ## Readings

inline fn keep_reading_rules(before: State, after: State, edit tx: saved_state.Tx) {
  is_own_reading =
    tx.keeps_rule("each person's reading is their own", readings_are_own(before, after, tx.user_id))
  proved require is_own_reading
}

// Nobody reads for someone else, and a reading is forgotten only when its question goes.
fn readings_are_own(before: State, after: State, user_id: Str) -> Bool {
  after.readings.all_changes(before.readings, (key, _, now) => {
    (paper_id, question_id, person_id) = key
    has_question = after.questions.has((paper_id, question_id))
    if now is none { return not has_question }
    has_question and person_id == user_id and before.lecturers.has((paper_id, user_id))
  })
}

// ## The history

inline fn keep_history_rules(before: State, after: State, edit tx: saved_state.Tx) {
  is_never_rewritten =
    tx.keeps_rule("a paper's history is never rewritten", history_stays(before, after))
  proved require is_never_rewritten

  is_signed_and_dated = tx.keeps_rule(
    "an entry says who on the team made it, and when",
    entries_are_own(before, after, tx.user_id, tx.now),
  )
  proved require is_signed_and_dated

  has_every_change =
    tx.keeps_rule("a change to a paper goes in its history", changes_are_recorded(before, after))
  proved require has_every_change
}

fn history_stays(before: State, after: State) -> Bool {
  after.events.all_changes(
    before.events,
    (key, was, _) => was is none or not after.papers.has(key.0),
  )
}

// Someone who joins or leaves is on the team on only one side of that change.
fn entries_are_own(before: State, after: State, user_id: Str, time: Moment) -> Bool {
  after.events.all_changes(before.events, (key, _, now) => {
    stored = now else return true
    event = stored.read(private_rows.read_as(key.0)) else return false
    is_on_team = before.lecturers.has((key.0, user_id)) or after.lecturers.has((key.0, user_id))
    is_on_team and event.person_id == user_id and event.at == time
  })
}

// A paper's row changes with each edit of its plan or questions, by `edits_clear_approval`.
fn changes_are_recorded(before: State, after: State) -> Bool {
  after.papers.all_changes(before.papers, (id, _, _) => is_recorded(before, after, id))
    and after.lecturers.all_changes(
      before.lecturers,
      (key, _, _) => is_recorded(before, after, key.0),
    )
    and after.comments.all_changes(
      before.comments,
      (key, _, _) => is_recorded(before, after, key.0),
    )
    and after.invitations.all_changes(
      before.invitations,
      (key, _, now) => now is none or is_recorded(before, after, key.0),
    )
}

// A paper that's deleted has no history left to add to.
fn is_recorded(before: State, after: State, paper_id: Str) -> Bool {
  not after.papers.has(paper_id)
    or after.events.count_under(paper_id) > before.events.count_under(paper_id)
}

// ## Deleting

inline fn keep_deletion_rules(before: State, after: State, edit tx: saved_state.Tx) {
  leaves_no_rows =
    tx.keeps_rule("what's deleted leaves nothing behind", nothing_is_left_behind(before, after))
  proved require leaves_no_rows
}

fn nothing_is_left_behind(before: State, after: State) -> Bool {
  after.papers.all_changes(before.papers, (id, _, now) => now is not none or has_no_rows(after, id))
    and after.questions.all_changes(before.questions, (key, _, now) => {
      now is not none
        or (after.comments.count_under(key) == 0 and after.readings.count_under(key) == 0)
    })
}

fn has_no_rows(db: State, paper_id: Str) -> Bool {
  not db.plans.has(paper_id)
    and db.questions.count_under(paper_id) == 0
    and db.comments.count_under(paper_id) == 0
    and db.readings.count_under(paper_id) == 0
    and db.events.count_under(paper_id) == 0
    and db.lecturers.count_under(paper_id) == 0
    and db.invitations.count_under(paper_id) == 0
}
