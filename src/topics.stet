// A paper's topics, and the minimum that its leader sets for each.
import calls { Edit, Seen }
import server/backend { Tx, User }
import ../share/direction { isolated }
import ../share/plan { max_topics, Plan, Target, Topic }
import ../share/question { Question }
import ./access
import ./edits
import ./state { State }
import ./subjects

export mutation add(
  user: User,
  edit db: State,
  edit tx: Tx,
  paper_id: Text,
  target: Target,
) -> Text {
  var changed = access.leader(db, user, paper_id).plan(db)
  if changed.topics.size >= max_topics {
    fail calls.invalid("A paper can have up to {max_topics} topics.")
  }

  id = tx.new_id()
  subjects.check_name_is_free(changed, id, target.name)
  changed.topics.push(Topic { id, target })
  summary = "added the topic {isolated(target.name)}, with a minimum of {target.minimum}"
  edits.save_plan(edit db, edit tx, paper_id, changed, summary)
  id
}

export mutation update(
  user: User,
  edit db: State,
  edit tx: Tx,
  paper_id: Text,
  id: Text,
  change: Edit<Target>,
) -> Target {
  var changed = access.leader(db, user, paper_id).plan(db)
  index = index_of(changed, id)
  was = changed.topics[index].target
  target = change.over(was)
  if target == was { return was }

  subjects.check_name_is_free(changed, id, target.name)
  changed.topics[index].target = target
  edits.save_plan(edit db, edit tx, paper_id, changed, subjects.describe_change(was, target))
  target
}

export mutation remove(user: User, edit db: State, edit tx: Tx, paper_id: Text, seen: Seen<Topic>) {
  leader = access.leader(db, user, paper_id)
  var changed = leader.plan(db)
  topic = changed.topics.remove(index_of(changed, seen.value.id))
  seen.check_unchanged(topic)

  holders = changed.groups.filter(it => it.grouping.topic_ids.has(topic.id))
  if not holders.is_empty() {
    (counted, names) =
      (holders.size.with_noun("group", "groups"), holders.map(it => isolated(it.grouping.name)))
    fail calls.invalid(
      "{isolated(topic.target.name)} is in {counted}: {names.join(", ")}. Take it out first."
    )
  }

  // Taking the marks away with it would be editing other people's questions.
  uses_of_it = count_uses(leader.exam(db).questions, topic.id)
  if uses_of_it > 0 {
    counted = uses_of_it.with_noun("question", "questions")
    fail calls.invalid(
      "{isolated(topic.target.name)} has marks in {counted}. Those have to go to other topics first."
    )
  }

  edits.save_plan(
    edit db,
    edit tx,
    paper_id,
    changed,
    "removed the topic {isolated(topic.target.name)}",
  )
}

fn count_uses(questions: [Question], topic_id: Str) -> Int {
  claim if result <= 0 {
    every it in questions {
      every share in it.content.shares { share.topic_id != topic_id or share.marks == 0 }
    }
  }

  questions.count(it => it.content.marks_on(topic_id) > 0)
}

fn index_of(current: Plan, id: Str) -> Int {
  current.topics.find_where(it => it.id == id)
    else fail calls.not_found("That topic has been removed.")
}
