import calls { Edit, Seen }
import server/access_test { Customer }
import server/scenarios { Reply, TestClient, anonymous, checkpoint }
import server/two_worlds
import ../share/plan { Grouping, Heading, Rubric, Target, Topic }
import ../share/question { Content, Question, Share }
import ./account { joined, mailed_code, signed_in }
import ./helpers { address_of, colleague_id, LedPaper, new_lecturer, new_paper, new_topic }
import ./main { play }
import ./papers
import ./people { invited }
import ./physics { Physics }
import ./team
import ./topics
import ./questions
import ./approval
import ./comments
import ./groups
import ./readings { Shown }
import ./reset
import ./sections

// This fails if a user can see or change what's another's, or use what's only for staff. It finds
// each export by itself.
test "each route keeps users apart" with scenarios {
  set_time_limit(5m)
  access_test.run(play, set_up_users, [
    :shared("/_calls/account/join"),
    :shared("/_calls/reset/*"),
  ])
}

// Each test with `two_worlds` plays a scene twice, changing only a secret, and fails if any route
// then sends an outsider something different.
test "an invitee, a former lecturer and an admin can't tell what a paper says" with scenarios {
  set_time_limit(40m)
  two_worlds.run(
    play,
    worlds => {
      (ann, id, outsiders) = paper_with_outsiders()
      written = worlds.secretly_either(
        owner: ann,
        outsiders: outsiders,
        () => fill_in(ann, id, "Ovens", marks: 5, required: 1),
        () => fill_in(ann, id, "Furnaces", marks: 8, required: 2),
      )

      for outsider in outsiders {
        try_harder_calls(outsider, id, written.text_at(""), colleague_id(ann, id, "ann"))
      }
    },
    except: ["POST /_calls/team/accept"],
  )
}

test "nor can they tell whether anything has been written or approved" with scenarios {
  set_time_limit(40m)
  two_worlds.run(
    play,
    worlds => {
      (ann, id, outsiders) = paper_with_outsiders()
      written = worlds.secretly(owner: ann, outsiders: outsiders, () => {
        added = fill_in(ann, id, "Ovens", marks: 5, required: 1)
        ann.send(Server.approval.give(id, Seen.of(filled_in_revision), []))
        added
      })

      for outsider in outsiders {
        try_harder_calls(outsider, id, written.text_at(""), colleague_id(ann, id, "ann"))
      }
    },
    except: ["POST /_calls/team/accept"],
  )
}

// Returns the leader, her paper's id, and the people who mustn't see it.
fn paper_with_outsiders() -> (TestClient, Text, List<TestClient>) {
  (ann, invitee, _) = (joined("ann"), joined("di"), joined("ed"))
  id = new_paper(ann)
  former = new_lecturer(ann, id, "bo")
  former.send(Server.team.leave(id))
  ann.send(Server.team.invite(id, address_of("di")))
  (ann, id, [former, invitee, signed_in("admin")])
}

const filled_in_revision = 7

// Puts the word in every text of the paper but its course and sitting, and so in its history too.
// Returns the reply that has the question's id.
fn fill_in(ann: TestClient, id: Str, word: Str, marks: Int, required: Int) -> Reply {
  heading = ann.send(Server.papers.get(id)).exam.plan.heading
  instructed = Heading { ..heading, instructions: "Revise {word}." }
  _ = ann.send(Server.papers.set_heading(id, Edit.of(heading, instructed)))
  topic_id = new_topic(ann, id, "Heat in {word}", marks)
  ids: List<Text> = [topic_id, new_topic(ann, id, "Light in {word}", 0)]
  _ = ann.send(Server.groups.add(id, ids, Target { name: "All of {word}", minimum: marks }))
  added = ann.post_call(Server.questions.add(id, Content {
    title: word,
    wording: "Why do {word} glow?",
    shares: [Share { topic_id, marks }],
  }))

  question_id = added.text_at("")
  section_id = ann.send(Server.sections.add(id, Rubric { title: "On {word}", required }))
  ann.send(Server.sections.place(id, question_id, section_id, none))
  ann.send(Server.comments.add(id, question_id, "{word} came up last year."))
  added
}

// Sends the calls whose arguments two_worlds wouldn't find by itself.
fn try_harder_calls(outsider: TestClient, id: Str, question_id: Str, leader_id: Str) {
  expect outsider.send(Server.questions.get(id, question_id)) fails e and e.kind is :not_found
  expect outsider.send(Server.questions.to_edit(id, question_id)) fails e and e.kind is :not_found
  expect outsider.send(Server.comments.list(id, question_id)) fails e and e.kind is :not_found

  try_group_calls(outsider, id)

  seen = Seen.of(filled_in_revision)
  guess = Question {
    id: question_id,
    author: "ann",
    content: Content { title: "Ovens", shares: [] },
  }

  for call in [
    Server.questions.pass_on(id, Seen.of(guess), leader_id),
    Server.approval.give(id, seen, [question_id]),
    Server.readings.note(id, [Shown { id: question_id, fingerprint: "" }]),
    Server.approval.withdraw(id, seen),
    Server.sections.swap(id, seen, question_id, none),
    Server.team.remove(id, leader_id),
    Server.papers.delete(id, seen),
  ] {
    expect outsider.send(call) fails e and e.kind is :not_found
  }

  // A reset signs its account out, so this one is of an account that the scene doesn't need.
  since = checkpoint()
  outsider.send(Server.reset.send_link("ed@example.com"))
  outsider.send(Server.reset.set_password(mailed_code("ed", since), "another-password"))
}

// The name is that of the group in just one of the worlds, where it would clash.
fn try_group_calls(outsider: TestClient, id: Str) {
  guess = Grouping { name: "All of Ovens", minimum: 5, topic_ids: ["one", "another"] }
  expect outsider.send(Server.groups.add(id, guess.topic_ids, guess.target())) fails e
    and e.kind is :not_found
  expect outsider.send(Server.groups.update(id, "group", Edit.of(guess, guess))) fails e
    and e.kind is :not_found
}

test "only staff can tell what a member's email address is" with scenarios {
  set_time_limit(5m)
  two_worlds.run(play, worlds => {
    (admin, (bo, _)) = (signed_in("admin"), invited("bo"))
    _ = worlds.secretly_either(
      owner: admin,
      outsiders: [bo, anonymous()],
      () => admin.post_call(Server.people.invite("Ann", "ann@example.com", :member)),
      () => admin.post_call(Server.people.invite("Ann", "amy@example.com", :member)),
    )

    try_group_calls(bo, "missing")
  })
}

// List what a lower role may use after `except`, so that a route that's added later is refused too.
const only_for_admins = """
  /_calls/people/* except /_calls/people/list /_calls/people/invite /_calls/people/withdraw
  /_calls/people/set_disabled
  """

// This is called for each of two users, on one server. If the test can't make an export work, it
// prints a line to add here, and a release waits for that.
fn set_up_users(name: Str) -> Customer {
  (user, signed_out, admin) = (joined(name), joined("old-{name}"), signed_in("admin"))
  expect signed_out.post("/_calls/sign_out", "").status() == 204
  ((clerk, _), (leaver, leaver_id)) =
    (invited("clerk-{name}", :staff), invited("left-{name}", :staff))
  paper = set_up_paper(user, name)
  Customer {
    people: [user, paper.bo],
    staff: [copy admin, copy clerk],  // They may see every account.
    staff_only: ["/_calls/people/*"],
    refused: [(signed_out, "/_calls/account/my_name"), (clerk, only_for_admins)],
    leavers: [(leaver, admin.new_call(Server.people.set_disabled(leaver_id, true)))],
  }
}

// Sends a working call to each export that the test can't make work by itself.
fn set_up_paper(ann: TestClient, name: Str) -> Physics {
  id = new_paper(ann, "Course of {name}")
  paper = Physics {
    ann,
    bo: new_lecturer(ann, id, "bo-{name}"),
    cy: new_lecturer(ann, id, "cy-{name}"),
    heat: new_topic(ann, id, "Heat of {name}", 0),
    waves: new_topic(ann, id, "Waves of {name}", 0),
    id,
  }

  (first, second) = ("First of {name}", "Second of {name}")
  paper.write(ann, first, 1, 2)
  paper.write(paper.cy, second, 2, 1)
  paper.set_marks(ann, first, 2, 2)
  (first_id, second_id) = (paper.question(first).id, paper.question(second).id)
  ann.send(Server.comments.add(id, first_id, "Comment of {name}"))
  section_id = ann.send(Server.sections.add(id, Rubric { required: 1 }))
  ann.send(Server.sections.place(id, first_id, section_id, none))
  ann.send(Server.sections.swap(id, Seen.of(paper.now().revision), first_id, second_id))
  ann.send(paper.approving())
  paper.write(ann, "Third of {name}", 1, 1)
  ann.send(Server.questions.remove(id, Seen.of(paper.question("Third of {name}"))))
  paper.write(ann, "Fourth of {name}", 1, 1)
  ann.send(paper.passing("Fourth of {name}", to: "bo-{name}"))
  rework_plan(paper, name)
  take_over_a_paper(ann, name)

  other = new_paper(paper.bo, "Other course of {name}")
  paper.bo.send(Server.team.invite(other, address_of(name)))
  paper
}

fn take_over_a_paper(ann: TestClient, name: Str) {
  former = joined("former-{name}")
  id = new_paper(former, "Stranded course of {name}")
  former.send(Server.team.invite(id, address_of(name)))
  ann.send(Server.team.accept(id))
  signed_in("admin").send(Server.people.set_disabled(colleague_id(ann, id, "former-{name}"), true))
  ann.send(Server.team.take_over(id))
}

fn rework_plan(paper: Physics, name: Str) {
  (ann, id) = (paper.ann, paper.id)
  section_id = ann.send(Server.sections.add(id, Rubric { required: 1 }))
  _ = ann.send(
    Server.sections.update(id, section_id, Edit.of(Rubric { required: 1 }, Rubric { required: 2 }))
  )
  ann.send(Server.sections.move_above(id, section_id, paper.section(0).id))
  ann.send(Server.sections.remove(id, Seen.of(paper.section(0))))

  target = Target { name: "Optics of {name}", minimum: 1 }
  topic_id = new_topic(ann, id, target.name, 0)
  _ = ann.send(Server.topics.update(id, topic_id, Edit.of(Target { ..target, minimum: 0 }, target)))
  ann.send(Server.topics.remove(id, Seen.of(Topic { id: topic_id, target })))

  for kind in ["Kept", "Dropped"] {
    _ = ann.send(Server.groups.add(id, [paper.heat, paper.waves], Target {
      name: "{kind} group of {name}",
      minimum: 0,
    }))
  }

  [kept, dropped] = paper.now().exam.plan.groups else never
  _ = ann.send(Server.groups.update(id, kept.id, Edit.of(kept.grouping, Grouping {
    ..kept.grouping,
    minimum: 1,
  })))

  ann.send(Server.groups.remove(id, Seen.of(dropped)))
}
