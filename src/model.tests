// Plays long runs of calls on the server and on a plain model of NOTES.md. A server that refused
// everything would keep the store's rules, so this checks that just the right calls work.
import calls { Edit, Seen }
import random
import server/scenarios { TestClient, kill, start }
import ../share/plan { Grouping, Rubric, Target }
import ./account { signed_in }
import ./comments
import ./groups
import ./helpers { address_of, colleague_id, history_of, LedPaper }
import ./main { play }
import ./papers
import ./people
import ./physics { Physics }
import ./questions
import ./readings { Shown }
import ./sections
import ./team
import ./topics

type Person = ann | bo | cy

type Step =
  | write
  | set_marks
  | remove
  | pass_on
  | place
  | set_required
  | set_minimum
  | add_group
  | set_group_minimum
  | remove_group
  | hand_over
  | take_over
  | take_over_from_disabled
  | invite
  | read
  | approve
  | comment

// `section` is 2 for a spare. `as_read` has its marks as each person last read or wrote them.
data Item {
  title: Text,
  author: Person,
  marks: List<Int>,
  section: Int,
  as_read: Map<Person, List<Int>>,
}

fn Item.new(title: Str, author: Person, marks: [Int], section: Int) -> Item {
  Item { title, author, marks, section, as_read: Map.of([author], it => (it, marks.list())) }
}

fn Item.is_unread_by(self, person: Person) -> Bool {
  @section != 2 and @as_read.get(person) != @marks
}

// It starts as `physics.arranged` does.
data Model {
  items: List<Item> = [
    Item("Warm-up", :ann, [4, 6], section: 0),
    Item("Engines", :bo, [20, 0], section: 1),
    Item("Organs", :bo, [0, 20], section: 1),
    Item("Sunlight", :cy, [5, 15], section: 1),
    Item("Ovens", :cy, [12, 8], section: 1),
    Item("Lasers", :cy, [10, 10], section: 2),
  ],
  required: List<Int> = [1, 2],
  minimums: List<Int> = [9, 14],
  group_minimums: List<Int> = [],  // Each group has both topics.
  leader: Person = :ann,
  is_approved: Bool = false,
  invitation_count: Int = 0,
}

// The fewest and most marks on these topics together, by rule 1.
fn Model.figures(self, chosen: [Int]) -> (Int, Int) {
  var fewest = 0, most = 0
  for section, required in @required {
    marks = @items
      .filter(it => it.section == section)
      .map(it => chosen.sum(topic => it.marks[topic]))
      .sorted()
    fewest += marks.first_items(required).sum()
    most += marks.last_items(required).sum()
  }

  (fewest, most)
}

fn Model.is_ready(self) -> Bool {
  [0, 1].all(section => @items.count(it => it.section == section) >= @required[section])
    and [0, 1].all(topic => @figures([topic]).0 >= @minimums[topic])
    and @group_minimums.all(minimum => @figures([0, 1]).0 >= minimum)
}

// Each step uses the fields that it needs. `which` is a topic or a section.
data Move {
  step: Step,
  person: Person,
  item: Int,
  which: Int,
  number: Int,
  title: Text,
  marks: List<Int>,
}

// The paper starts out worth 50.
fn Move.group_minimum(self) -> Int { [20, 50, 51][@number] }

fn Model.allows(self, move: Move) -> Bool {
  (item, has_marks) = (@items[move.item], move.marks.sum() > 0)
  match move.step {
    :write => has_marks
    :set_marks => item.author == move.person and has_marks
    :remove => item.author == move.person and item.section == 2
    :pass_on => item.author == move.person and Person.all[move.number] != move.person
    :place | :set_required | :set_minimum | :hand_over | :invite => move.person == @leader
    :add_group | :set_group_minimum | :remove_group => move.person == @leader
    :approve => move.person == @leader and @is_ready()
    :take_over => false
    :take_over_from_disabled => move.person != @leader
    :comment | :read => true
  }
}

fn Model.after(self, move: Move) -> Model {
  var next = copy self
  match move.step {
    :write => next.items.push(Item(move.title, move.person, move.marks, section: 2))
    :set_marks => {
      if move.marks == @items[move.item].marks { return next }
      next.items[move.item].marks = move.marks
      next.items[move.item].as_read[move.person] = move.marks
    }
    :pass_on => next.items[move.item].author = Person.all[move.number]
    :remove => { _ = next.items.remove(move.item) }
    :place => next.items[move.item].section = (@items[move.item].section + 1 + move.which) % 3
    :set_required => next.required[move.which] = move.number + 1
    :set_minimum => next.minimums[move.which] = move.number * 5
    :add_group => next.group_minimums.push(move.group_minimum())
    :set_group_minimum => next.group_minimums[0] = move.group_minimum()
    :remove_group => { _ = next.group_minimums.remove(0) }
    :hand_over => next.leader = Person.all[move.number]
    :take_over | :take_over_from_disabled => next.leader = move.person
    :invite => return Model { ..self, invitation_count: @invitation_count + 1 }
    :read => {
      next.items[move.item].as_read[move.person] = @items[move.item].marks
      return next
    }
    :approve => {
      for edit item in next.items {
        if item.is_unread_by(move.person) { item.as_read[move.person] = copy item.marks }
      }

      return Model { ..next, is_approved: true }
    }
    :comment => {}
  }

  if next.leader != @leader { next.invitation_count = 0 }
  if next != self { next.is_approved = false }
  next
}

// Sends the move as a page that shows the model would.
fn send(edit paper: Physics, model: Model, move: Move) {
  (client, id) = (client_of(paper, move.person), paper.id)
  (item, current) = (model.items[move.item], paper.now().exam.plan)
  (saved, section, topic) =
    (paper.question(item.title), current.sections[move.which], current.topics[move.which])
  match move.step {
    :write => paper.write(client, move.title, move.marks[0], move.marks[1])
    :set_marks => paper.set_marks(client, item.title, move.marks[0], move.marks[1])
    :remove => client.send(Server.questions.remove(id, Seen.of(saved)))
    :pass_on => client.send(paper.passing(item.title, to: Person.all[move.number].name))
    :place => {
      destination = current.sections.get((item.section + 1 + move.which) % 3)
      client.send(Server.sections.place(id, saved.id, destination?.id, none))
    }
    :set_required => {
      change = Edit.of(section.rubric, Rubric { required: move.number + 1 })
      _ = client.send(Server.sections.update(id, section.id, change))
    }
    :set_minimum => {
      change = Edit.of(topic.target, Target { ..topic.target, minimum: move.number * 5 })
      _ = client.send(Server.topics.update(id, topic.id, change))
    }
    :add_group => {
      target = Target { name: "Group for {move.title}", minimum: move.group_minimum() }
      _ = client.send(Server.groups.add(id, [paper.heat, paper.waves], target))
    }
    :set_group_minimum => {
      group = current.groups[0]
      changed = Grouping {
        ..group.grouping,
        minimum: move.group_minimum(),
        topic_ids: [paper.waves, paper.heat],
      }

      _ = client.send(Server.groups.update(id, group.id, Edit.of(group.grouping, changed)))
    }
    :remove_group => client.send(Server.groups.remove(id, Seen.of(current.groups[0])))
    :hand_over =>
      client.send(Server.team.hand_over(id, colleague_id(client, id, Person.all[move.number].name)))
    :take_over => client.send(Server.team.take_over(id))
    :take_over_from_disabled => {
      taking = Server.team.take_over(id)

      // Their own account is enabled, or they couldn't call.
      if move.person == model.leader { return client.send(taking) }
      while_disabled(edit paper, model.leader, () => client.send(taking))
    }
    :invite => client.send(Server.team.invite(id, address_of("guest{model.invitation_count}")))
    :read => {
      shown = Shown { id: saved.id, fingerprint: saved.content.fingerprint() }
      client.send(Server.readings.note(id, [shown]))
    }
    :approve => {
      named = model.items
        .filter(it => it.is_unread_by(move.person))
        .map(it => paper.question(it.title).id)
      client.send(paper.approving_with(named))
    }
    :comment => client.send(Server.comments.add(id, saved.id, "Is this too hard?"))
  }
}

fn client_of(paper: Physics, person: Person) -> TestClient {
  [paper.ann, paper.bo, paper.cy][Int(person)]
}

// Being disabled signs them out, so they sign in again afterwards.
fn while_disabled(edit paper: Physics, person: Person, act: fn()) {
  (admin, id) = (signed_in("admin"), colleague_id(paper.ann, paper.id, person.name))
  admin.send(Server.people.set_disabled(id, true))
  act()
  admin.send(Server.people.set_disabled(id, false))
  match person {
    :ann => paper.ann = signed_in("ann")
    :bo => paper.bo = signed_in("bo")
    :cy => paper.cy = signed_in("cy")
  }
}

fn expect_agreement(paper: Physics, model: Model) {
  listed = paper.bo.send(Server.papers.list())[0]
  expect listed.standings.map(it => (it.span.fewest, it.span.most))
    == [model.figures([0]), model.figures([1])]
      + model.group_minimums.map(_ => model.figures([0, 1]))
  expect listed.standings.map(it => Int(it.subject.target.minimum))
    == model.minimums + model.group_minimums
  expect listed.question_count == model.items.size and listed.leader == model.leader.name
  expect (listed.status is :approved(_)) == model.is_approved
  expect paper.bo.send(Server.team.get(paper.id)).invitees.size == model.invitation_count
  expect paper.now().exam.questions.map(it => "{it.content.title} by {it.author}")
    == model.items.map(it => "{it.title} by {it.author.name}")
  for person in Person.all {
    unread = client_of(paper, person).send(Server.readings.unread(paper.id))
    expect unread.map(it => it.title).sorted()
      == model.items.filter(it => it.is_unread_by(person)).map(it => it.title).sorted()
  }
}

fn take_turn(edit paper: Physics, edit model: Model, move: Move) {
  (was, last_entry) = (copy model, history_of(paper.cy, paper.id)[0])
  if was.allows(move) {
    send(edit paper, was, move)
    model = was.after(move)
  } else {
    expect send(edit paper, was, move) fails e and e.kind is :forbidden | :invalid
  }

  expect_agreement(paper, model)
  entry = history_of(paper.cy, paper.id)[0]
  if (model != was and move.step != :read) or move.step == :comment {
    expect entry.id != last_entry.id and entry.person == move.person.name
    expect entry.cleared_approval == (was.is_approved and not model.is_approved)
  } else {
    expect entry == last_entry
  }
}

test "the server agrees with the model as one question is edited, read and passed around" (
  seed: Int,
) with scenarios {
  set_time_limit(5m)
  play(() => {
    var paper = physics.arranged(), model = Model {}, rng = random.new(seed)
    steps: List<Step> = [:pass_on, :pass_on, :pass_on, :set_marks, :set_marks, :read, :approve]
    for _ in 0..20 {
      move = Move {
        step: steps[rng.below(steps.size)],
        person: if rng.below(3) == 0 { Person.all[rng.below(3)] } else { model.items[1].author },
        item: 1,
        which: 0,
        number: rng.below(3),
        title: "",
        marks: [20, rng.below(2)],  // Edits are often undone.
      }

      take_turn(edit paper, edit model, move)
    }
  })
}

test "the server agrees with a plain model, call by call and after a restart" (seed: Int)
    with scenarios {
  set_time_limit(5m)
  play(() => {
    var paper = physics.arranged(), model = Model {}, rng = random.new(seed)
    for turn in 0..20 {
      if model.items.is_empty() { break }
      drawn = Step.all[rng.below(Step.all.size)]
      lacks_group = drawn is :set_group_minimum | :remove_group and model.group_minimums.is_empty()
      move = Move {
        step: if lacks_group { :add_group } else { drawn },
        person: if rng.below(3) == 0 { model.leader } else { Person.all[rng.below(3)] },
        item: rng.below(model.items.size),
        which: rng.below(2),
        number: rng.below(3),
        title: "Question {turn}",
        marks: [rng.below(4) * 5, rng.below(4) * 5],
      }

      // So that every kind of step often meets an approved paper.
      if turn % 2 == 0 {
        take_turn(edit paper, edit model, Move { ..move, step: :approve, person: model.leader })
      }

      take_turn(edit paper, edit model, move)
    }

    kill()
    start([])
    expect_agreement(paper, model)
  })
}
