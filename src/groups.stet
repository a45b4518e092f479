// Sets of a paper's topics, and the minimum that its leader sets for each set as a whole.
import calls { Edit, Seen }
import server/backend { Tx, User }
import ../share/direction { isolated }
import ../share/plan { Group, Grouping, max_groups, Plan, Target }
import ./access
import ./edits
import ./state { State }
import ./subjects

export mutation add(
  user: User,
  edit db: State,
  edit tx: Tx,
  paper_id: Text,
  topic_ids: List<Text>,
  target: Target,
) -> Text {
  var changed = access.leader(db, user, paper_id).plan(db)
  if changed.groups.size >= max_groups {
    fail calls.invalid("A paper can have up to {max_groups} groups.")
  }

  id = tx.new_id()
  grouping = checked(Grouping { name: target.name, minimum: target.minimum, topic_ids }, changed)
  subjects.check_name_is_free(changed, id, grouping.name)
  summary = "added the group {isolated(grouping.name)} ({topic_names(grouping, changed)}), with a minimum of {grouping.minimum}"
  changed.groups.push(Group { id, grouping })
  edits.save_plan(edit db, edit tx, paper_id, changed, summary)
  id
}

export mutation update(
  user: User,
  edit db: State,
  edit tx: Tx,
  paper_id: Text,
  id: Text,
  change: Edit<Grouping>,
) -> Grouping {
  var changed = access.leader(db, user, paper_id).plan(db)
  index = index_of(changed, id)
  was = changed.groups[index].grouping
  grouping = checked(change.over(was), changed)
  if grouping == was { return was }

  subjects.check_name_is_free(changed, id, grouping.name)
  summary = describe_change(was, grouping, changed)
  changed.groups[index].grouping = grouping
  edits.save_plan(edit db, edit tx, paper_id, changed, summary)
  grouping
}

export mutation remove(user: User, edit db: State, edit tx: Tx, paper_id: Text, seen: Seen<Group>) {
  var changed = access.leader(db, user, paper_id).plan(db)
  group = changed.groups.remove(index_of(changed, seen.value.id))
  seen.check_unchanged(group)
  edits.save_plan(
    edit db,
    edit tx,
    paper_id,
    changed,
    "removed the group {isolated(group.grouping.name)}",
  )
}

// Returns the grouping as it's saved, with each topic once and in the plan's order.
fn checked(grouping: Grouping, current: Plan) -> Grouping {
  claim if succeeds { result.fits(current.topics) }

  if not grouping.topic_ids.all(id => current.has_topic(id)) {
    fail calls.invalid("One of those topics isn't on this paper.")
  }

  tidied = Grouping {
    ..grouping,
    topic_ids: current.topics_among(grouping.topic_ids).map(it => it.id),
  }

  if not tidied.fits(current.topics) {
    fail calls.invalid("Tick at least two topics for the group.")
  }

  tidied
}

fn index_of(current: Plan, id: Str) -> Int {
  current.groups.find_where(it => it.id == id)
    else fail calls.not_found("That group has been removed.")
}

fn topic_names(grouping: Grouping, current: Plan) -> Text {
  current.topics_among(grouping.topic_ids).map(it => isolated(it.target.name)).join(", ")
}

fn describe_change(was: Grouping, now: Grouping, current: Plan) -> Text {
  var changes = List<Text>()
  if was.target() != now.target() {
    changes.push(subjects.describe_change(was.target(), now.target()))
  }

  if was.topic_ids != now.topic_ids {
    changes.push(
      "changed the topics of {isolated(now.name)} from ({topic_names(was, current)}) to ({topic_names(now, current)})"
    )
  }

  changes.join(" and ")
}
