// Proves that a paper's exports tell an outsider nothing. Nothing calls this code.
import calls { CallError, Edit, Seen }
import email { Email }
import server/backend { Tx, User }
import ../share/plan { Group, Grouping, Heading, Rubric, Section, Target, Topic }
import ../share/question { Content, Question }
import ./access
import ./approval
import ./comments { CommentText }
import ./groups
import ./history
import ./papers
import ./questions
import ./readings { Shown }
import ./sections
import ./state { State }
import ./team
import ./topics

// Each export that takes a paper's id, with its other arguments. Add a case for each new one. Only
// `team.accept` and `team.decline` are left out, since they're for outsiders.
pub type Call =
  | get_paper
  | set_heading(Edit<Heading>)
  | delete_paper(Seen<Int>)
  | approve(Seen<Int>, List<Text>)
  | withdraw_approval(Seen<Int>)
  | list_history(Text?)
  | list_comments(Text)
  | add_comment(Text, CommentText)
  | get_question(Text)
  | get_question_to_edit(Text)
  | add_question(Content)
  | update_question(Text, Edit<Content>)
  | remove_question(Seen<Question>)
  | pass_question_on(Seen<Question>, Text)
  | note_reading(List<Shown>)
  | list_unread
  | add_topic(Target)
  | update_topic(Text, Edit<Target>)
  | remove_topic(Seen<Topic>)
  | add_group(List<Text>, Target)
  | update_group(Text, Edit<Grouping>)
  | remove_group(Seen<Group>)
  | add_section(Rubric)
  | update_section(Text, Edit<Rubric>)
  | remove_section(Seen<Section>)
  | move_section(Text, Text)
  | place(Text, Text?, Text?)
  | swap(Seen<Int>, Text, Text?)
  | get_team
  | invite(Email)
  | withdraw_invitation(Text)
  | leave
  | remove_lecturer(Text)
  | hand_over(Text)
  | is_stranded
  | take_over

// The refusal is a constant, so it can't depend on what's in the paper, or on whether it exists.
pub fn outsider_learns_nothing(
  edit db: State,
  edit tx: Tx,
  user: User,
  paper_id: Text,
  call: Call,
) -> ProofOnly<Bool> fails nothing {
  claim result

  if db.lecturers.has((paper_id, user.id)) { return proof_only(true) }
  expected = calls.not_found(access.no_such_paper)
  make(edit db, edit tx, user, paper_id, call) catch failure {
    CallError(refusal) = failure else return proof_only(false)
    return proof_only(identical(refusal, expected) and identical(db, old db))
  }

  proof_only(false)
}

fn make(edit db: State, edit tx: Tx, user: User, paper: Text, call: Call) {
  match call {
    :get_paper => { _ = papers.get(user, db, paper) }
    :set_heading(change) => {
      _ = papers.set_heading(user, edit db, edit tx, paper, change)
    }
    :delete_paper(seen) => papers.delete(user, edit db, paper, seen)
    :approve(seen, named) => approval.give(user, edit db, edit tx, paper, seen, named)
    :withdraw_approval(seen) => approval.withdraw(user, edit db, edit tx, paper, seen)
    :list_history(before) => { _ = history.list(user, db, paper, before) }
    :list_comments(id) => { _ = comments.list(user, db, paper, id) }
    :add_comment(id, text) => comments.add(user, edit db, edit tx, paper, id, text)
    :get_question(id) => { _ = questions.get(user, db, paper, id) }
    :get_question_to_edit(id) => { _ = questions.to_edit(user, db, paper, id) }
    :add_question(content) => { _ = questions.add(user, edit db, edit tx, paper, content) }
    :update_question(id, change) => {
      _ = questions.update(user, edit db, edit tx, paper, id, change)
    }
    :remove_question(seen) => questions.remove(user, edit db, edit tx, paper, seen)
    :pass_question_on(seen, id) => questions.pass_on(user, edit db, edit tx, paper, seen, id)
    :note_reading(shown) => readings.note(user, edit db, paper, shown)
    :list_unread => { _ = readings.unread(user, db, paper) }
    :add_topic(target) => { _ = topics.add(user, edit db, edit tx, paper, target) }
    :update_topic(id, change) => { _ = topics.update(user, edit db, edit tx, paper, id, change) }
    :remove_topic(seen) => topics.remove(user, edit db, edit tx, paper, seen)
    :add_group(ids, target) => { _ = groups.add(user, edit db, edit tx, paper, ids, target) }
    :update_group(id, change) => { _ = groups.update(user, edit db, edit tx, paper, id, change) }
    :remove_group(seen) => groups.remove(user, edit db, edit tx, paper, seen)
    :add_section(rubric) => { _ = sections.add(user, edit db, edit tx, paper, rubric) }
    :update_section(id, change) => {
      _ = sections.update(user, edit db, edit tx, paper, id, change)
    }
    :remove_section(seen) => sections.remove(user, edit db, edit tx, paper, seen)
    :move_section(id, other) => sections.move_above(user, edit db, edit tx, paper, id, other)
    :place(id, to, before) => sections.place(user, edit db, edit tx, paper, id, to, before)
    :swap(seen, out, spare) => sections.swap(user, edit db, edit tx, paper, seen, out, spare)
    :get_team => { _ = team.get(user, db, paper) }
    :invite(address) => team.invite(user, edit db, edit tx, paper, address)
    :withdraw_invitation(address) => team.withdraw(user, edit db, edit tx, paper, address)
    :leave => team.leave(user, edit db, edit tx, paper)
    :remove_lecturer(id) => team.remove(user, edit db, edit tx, paper, id)
    :hand_over(id) => team.hand_over(user, edit db, edit tx, paper, id)
    :is_stranded => { _ = team.is_stranded_in(user, db, tx.members, paper) }
    :take_over => team.take_over(user, edit db, edit tx, paper)
  }
}
