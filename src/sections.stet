// The sections into which the leader arranges a paper's questions.
import calls { Edit, Seen }
import server/backend { Tx, User }
import ../share/direction { quoted }
import ../share/exam { section_label }
import ../share/plan { max_sections, Plan, Rubric, Section }
import ./access
import ./edits
import ./state { State }

export mutation add(
  user: User,
  edit db: State,
  edit tx: Tx,
  paper_id: Text,
  rubric: Rubric,
) -> Text {
  var changed = access.leader(db, user, paper_id).plan(db)
  if changed.sections.size >= max_sections {
    fail calls.invalid("A paper can have up to {max_sections} sections.")
  }

  id = tx.new_id()
  summary =
    "added {section_label(changed.sections.size)}, in which students answer {rubric.required}"
  changed.sections.push(Section { id, rubric })
  edits.save_plan(edit db, edit tx, paper_id, changed, summary)
  id
}

export mutation update(
  user: User,
  edit db: State,
  edit tx: Tx,
  paper_id: Text,
  id: Text,
  change: Edit<Rubric>,
) -> Rubric {
  var changed = access.leader(db, user, paper_id).plan(db)
  index = index_of(changed, id)
  was = changed.sections[index].rubric
  rubric = change.over(was)
  if rubric == was { return was }

  changed.sections[index].rubric = rubric
  summary = describe_change(section_label(index), was, rubric)
  edits.save_plan(edit db, edit tx, paper_id, changed, summary)
  rubric
}

// Its questions become spare.
export mutation remove(
  user: User,
  edit db: State,
  edit tx: Tx,
  paper_id: Text,
  seen: Seen<Section>,
) {
  var changed = access.leader(db, user, paper_id).plan(db)
  index = index_of(changed, seen.value.id)
  seen.check_unchanged(changed.sections.remove(index))
  edits.save_plan(edit db, edit tx, paper_id, changed, "removed {section_label(index)}")
}

// This names both sections, so that a screen that's out of date can't move one further than was
// meant.
export mutation move_above(
  user: User,
  edit db: State,
  edit tx: Tx,
  paper_id: Text,
  id: Text,
  other_id: Text,
) {
  var changed = access.leader(db, user, paper_id).plan(db)
  (from, to) = (index_of(changed, id), index_of(changed, other_id))
  if from <= to { return }

  changed.move_section(from, to)
  summary = "moved {section_label(from)} up to be {section_label(to)}"
  edits.save_plan(edit db, edit tx, paper_id, changed, summary)
}

// The arguments are those of `Plan.place`.
export mutation place(
  user: User,
  edit db: State,
  edit tx: Tx,
  paper_id: Text,
  question_id: Text,
  section_id: Text?,
  before: Text?,
) {
  leader = access.leader(db, user, paper_id)
  title = leader.title_of(db, question_id)
  was = leader.plan(db)
  destination = if section_id is some(id) { section_label(index_of(was, id)) } else { "the spares" }

  var changed = copy was
  changed.place(question_id, section_id, before)
  if changed == was { return }
  edits.save_plan(edit db, edit tx, paper_id, changed, "moved {quoted(title)} to {destination}")
}

// Makes a question spare, and puts the replacement where it was. What that does to the topics
// depends on the whole paper, so this takes the revision that the leader saw.
export mutation swap(
  user: User,
  edit db: State,
  edit tx: Tx,
  paper_id: Text,
  revision: Seen<Int>,
  out_id: Text,
  replacement_id: Text?,
) {
  // It saves just the swap that `remedies` foretold the figures for.
  claim if succeeds {
    (old db).papers.row(paper_id)?.revision == revision.value
      and (old db).saved_plan(paper_id) is some(was)
      and db.saved_plan(paper_id) == was.with_swap(out_id, replacement_id)
      and identical(db.questions, old db.questions)
  }

  leader = access.leader(db, user, paper_id)
  edits.check_revision(revision, leader.paper(db))
  current = leader.plan(db)
  if not current.has_placed(out_id) { fail calls.invalid("That question isn't on the paper.") }

  var summary = "took out {quoted(leader.title_of(db, out_id))}"
  if replacement_id is some(id) {
    if current.has_placed(id) {
      fail calls.invalid("That replacement is on the paper already.")
    }

    summary += " and put in {quoted(leader.title_of(db, id))}"
  }

  edits.save_plan(edit db, edit tx, paper_id, current.with_swap(out_id, replacement_id), summary)
}

fn index_of(current: Plan, id: Str) -> Int {
  current.sections.find_where(it => it.id == id)
    else fail calls.not_found("That section has been removed.")
}

fn describe_change(label: Str, was: Rubric, now: Rubric) -> Text {
  var changes = List<Text>()
  if was.title != now.title { changes.push("retitled {label}") }
  if was.required != now.required {
    changes.push("changed the answers required in {label} from {was.required} to {now.required}")
  }

  changes.join(" and ")
}
