// What the server saves. Rows are held in memory, and each change is synced to a log on disk before
// the reply is sent. rules.stet says how they may change, and soundness.stet what has to be true of
// them.
part has_read
part rules
part soundness

import server/members
import server/private_rows { Private, Reader }
import server/saved_state
import server/store
import ../share/exam { Exam }
import ../share/plan { Plan }
import ../share/question { Content, Question }
import ../share/readiness
import ./roles { Role }

// A form shows the message that follows each `where`.
pub type UserName = Text
  where not it.is_blank() and it.char_count() <= 100, "Enter a name of up to 100 characters."

// A paper is `cleared` from the first edit after an approval until it's approved again.
pub type Status = draft | approved(at: Moment) | cleared(person_id: Text, at: Moment)

// `revision` goes up with each edit, decision or change of leader, so it says which paper the
// leader was looking at. Other modules can set the status only by `revised`, which main.stet has a
// claim about.
pub type Paper {
  pub leader_id: Text,
  pub readonly status: Status = :draft,
  pub readonly revision: Int = 0,
}

pub Paper is store.Row

pub fn Paper.new(leader_id: Str) -> Paper { Paper { leader_id } }

pub fn Paper.revised(self, status: Status) -> Paper {
  Paper { ..self, status, revision: @revision + 1 }
}

pub data SavedQuestion {
  author_id: Text,
  edited_at: Moment,
  content: Private<Content>,
  is_passed_on: Bool = false,  // since it was last edited, which has_read.stet has to know
}

pub data SavedComment { author_id: Text, at: Moment, text: Private<Text> }

// Someone's place on a paper's team. The leader has one too.
pub data Lecturer { email: Text }

pub data LecturerIndexes { person: store.Index<Text> }

pub LecturerIndexes is store.Indexes<(Text, Text), Lecturer> {
  fn add_keys(edit self, key: (Text, Text), _lecturer: Lecturer) { @person.add(key.1) }
}

pub data Invitation { sent_at: Moment }

pub data InvitationIndexes { invitee: store.Index<Text> }

pub InvitationIndexes is store.Indexes<(Text, Text), Invitation> {
  fn add_keys(edit self, key: (Text, Text), _invitation: Invitation) { @invitee.add(key.1) }
}

pub data Event { person_id: Text, at: Moment, summary: Text, cleared_approval: Bool = false }

// All that's written in a paper is `Private`, and its owner is the paper's id.
pub type State {
  pub names: store.Table<Text, UserName> = store.Table(),       // by user
  pub papers: store.Table<Text, Paper> = store.Table(),         // by id
  pub plans: store.Table<Text, Private<Plan>> = store.Table(),  // by paper

  // By paper and id.
  pub questions: store.Table<(Text, Text), SavedQuestion> = store.Table(),
  pub events: store.Table<(Text, Text), Private<Event>> = store.Table(),

  // By paper, question and id.
  pub comments: store.Table<(Text, Text, Text), SavedComment> = store.Table(),

  // By paper, question and user. Each is a fingerprint, as has_read.stet explains.
  pub readings: store.Table<(Text, Text, Text), Private<Text>> = store.Table(),

  // By paper and user.
  pub lecturers: store.Table<(Text, Text), Lecturer, store.InMemory, LecturerIndexes> =
    store.Table(),

  // By paper and email address.
  pub invitations: store.Table<(Text, Text), Invitation, store.InMemory, InvitationIndexes> =
    store.Table(),
}

pub State is store.Tables

pub const database = saved_state.Database<State>.new()

// Users sign in with an email address that they've shown is theirs. Their session is in a cookie.
pub const store_options: saved_state.Options = saved_state.Options {
  members: members.Options {
    token_transport: :cookie,
    names: :confirmed_emails,
    // So that an admin who leaves can be removed by another. Any admin can then demote or disable
    // the rest.
    top_role: Role.admin.rank(),
  },
}

pub State is saved_state.Stored {
  keeps_members = true
  keeps_jobs = true
  staff_role = Role.staff.rank()  // The lowest rank for an export that takes `Staff`.

  // This runs after every change, and if a rule is broken, nothing is saved. rules.stet has
  // each `keep_` function under its own heading.
  fn rules(before: State, after: State, edit tx: saved_state.Tx) {
    // A new table won't compile until it's listed here, as a reminder to give it a rule.
    State {
      names: _,
      papers: _,
      plans: _,
      questions: _,
      events: _,
      comments: _,
      readings: _,
      lecturers: _,
      invitations: _,
    } = after

    only_own_name = after.names.all_changes(before.names, (id, _, _) => id == tx.user_id)
    tx.guard_rule(
      "only staff can set someone else's name",
      only_own_name or tx.role >= Role.staff.rank(),
    )

    keep_team_rules(before, after, edit tx)
    keep_editing_rules(before, after, edit tx)
    keep_passing_rules(before, after, edit tx)
    keep_approval_rules(before, after, edit tx)
    keep_comment_rules(before, after, edit tx)
    keep_reading_rules(before, after, edit tx)
    keep_history_rules(before, after, edit tx)
    keep_deletion_rules(before, after, edit tx)

    // No mutation breaks the three rules that `invariants` guards.
    if not tx.skips_proof {
      proved require if before.is_sound() { after.has_sound_marks() }
      proved require if before.is_sound() { after.has_sound_sections() }
      proved require if before.is_sound() { after.has_sound_groups() }
    }
  }

  // These run after every change too, and a release tests them on the rows that it starts with.
  fn invariants(before: State, after: State, edit checks: saved_state.Checks) {
    is_led_from_the_team =
      checks.keeps_rule("a paper's leader is on its team", leader_is_on_team(before, after))
    proved require is_led_from_the_team

    has_topics = marks_have_topics(before, after)
    checks.guard_rule("every mark belongs to one of its paper's topics", has_topics)
    has_questions = sections_are_sound(before, after)
    checks.guard_rule("a section's questions exist, and none is on the paper twice", has_questions)
    has_members = groups_are_sound(before, after)
    checks.guard_rule("every group has at least two topics, all on its paper", has_members)

    // Rows that pass those three guards when a release starts are sound, as `rules` takes them to
    // be.
    proved require if before.is_sound() and checks.have_passed() and has_topics {
      after.has_sound_marks()
    }

    proved require if before.is_sound() and checks.have_passed() and has_questions {
      after.has_sound_sections()
    }

    proved require if before.is_sound() and checks.have_passed() and has_members {
      after.has_sound_groups()
    }
  }
}

pub fn State.is_leader(self, paper_id: Str, user_id: Str) -> Bool {
  // The rules and the code both call this, so only this claim would notice a mistake in it.
  claim result == (@papers.get(paper_id) is some(paper) and paper.leader_id == user_id)

  @papers.get(paper_id)?.leader_id == user_id
}

pub fn is_disabled(accounts: members.Members, user_id: Str) -> Bool {
  accounts.get(user_id)?.disabled == true
}

// The paper that `reader` is for, with its questions in the order that they were written.
pub fn State.exam(self, reader: Reader) -> Exam? {
  claim result?.plan == @plans.row(reader.owner)?.read(reader)
  claim if result is some(paper) { are_as_saved(paper.questions, @questions, reader) }
  claim if result is some(paper) and @is_sound() { paper.is_sound() }

  stored = try @plans.get(reader.owner)
  paper = Exam {
    plan: try stored.read(reader),
    questions: read_questions(@questions, @names, reader),
  }

  prove @saved_plan(reader.owner) == paper.plan
  prove every section in paper.plan.sections {
    every id in section.question_ids {
      paper.plan.times_placed(id) > 0 and if @is_sound() { @is_soundly_placed((reader.owner, id)) }
    }
  }

  paper
}

// This takes just the tables that it reads, so a proof knows that changing another makes no
// difference to it.
fn read_questions(
  questions: store.Table<(Text, Text), SavedQuestion>,
  names: store.Table<Text, UserName>,
  reader: Reader,
) -> List<Question> {
  claim are_as_saved(result, questions, reader)
  claim result.all_distinct(it => it.id)

  questions.all().under(reader.owner).to_list().map(((key, saved)) => Question {
    id: key.1,
    author: names.get(saved.author_id) else "",
    content: saved.content.read(reader) else panic("a question is private to its own paper"),
  })
}

// Whether `found` has every question of the reader's paper and no other, each as it's saved.
spec fn are_as_saved(
  found: [Question],
  questions: store.Table<(Text, Text), SavedQuestion>,
  reader: Reader,
) -> Bool {
  (every it in found {
    questions.row((reader.owner, it.id)) is some(saved) and saved.content.read(reader) == it.content
  })
    and every id: Text {
      if questions.row((reader.owner, id)) is not none {
        any it in found { it.id == id }
      }
    }
}
