import calls { Seen }
import random
import tasks
import test_tabs { BrowserTab, css }
import server/scenarios { becomes_true, kill, start, wait }
import ../share/question { Content, Question }
import ./account { signed_in }
import ./helpers { colleague_id, go, LedPaper, press_approve }
import ./main { play }
import ./physics { Physics }
import ./questions
import ./sections
import ./team

with scenarios

test "Approve names the questions that the leader has never opened" with test_tabs {
  play(() => {
    paper = physics.arranged()
    tab = paper.ann.open_tab("/papers/{paper.id}")
    expect press_approve(tab) == ["Engines", "Organs", "Sunlight", "Ovens"]
    go(tab, ["Cancel"])
    expect paper.now().status is :draft

    go(tab, ["Preview"])
    expect press_approve(tab).is_empty() and paper.now().status is :approved(_)
  })
}

test "what's been read lasts through a restart and another browser, and isn't an edit"
    with test_tabs {
  play(() => {
    paper = physics.arranged()
    paper.ann.open_tab("/papers/{paper.id}/preview").close()
    paper.rewrite(paper.bo, "Engines", it => { it.wording = "Write your name." })
    paper.rewrite(paper.cy, "Lasers", it => { it.wording = "Draw a laser." })
    kill()
    start([])

    tab = signed_in("ann").open_tab("/papers/{paper.id}", browser: "phone")
    expect press_approve(tab) == ["Engines"]
    go(tab, ["Cancel", "Questions", "Engines"])
    expect press_approve(tab).is_empty() and paper.now().status is :approved(_)

    (was, entries) = (paper.now(), paper.entries())
    _ = paper.bo.open_tab("/papers/{paper.id}/preview")
    expect paper.now() == was and paper.entries() == entries
  })
}

test "each person's reading is their own, and counts from before they led" with test_tabs {
  play(() => {
    paper = physics.arranged()
    _ = paper.ann.open_tab("/papers/{paper.id}/preview")
    tab = paper.bo.open_tab("/papers/{paper.id}/questions/{paper.question("Sunlight").id}")
    paper.ann.send(Server.team.hand_over(paper.id, colleague_id(paper.ann, paper.id, "bo")))
    expect press_approve(tab) == ["Warm-up", "Ovens"]
  })
}

test "going ahead approves, and counts just the named questions as read" with test_tabs {
  play(() => {
    paper = physics.arranged()
    tab = paper.ann.open_tab("/papers/{paper.id}")
    expect press_approve(tab).size == 4
    go(tab, ["Cancel"])
    expect press_approve(tab).size == 4
    go(tab, ["Approve"])
    expect paper.now().status is :approved(_)

    paper.rewrite(paper.cy, "Ovens", it => { it.wording = "Bake a cake." })
    paper.ann.send(
      Server.sections.place(paper.id, paper.question("Lasers").id, paper.section(1).id, none)
    )
    expect press_approve(tab) == ["Ovens", "Lasers"]
  })
}

test "the server refuses an approval that leaves an unread question unnamed" {
  play(() => {
    paper = physics.arranged()
    var named = paper.ann.send(Server.readings.unread(paper.id)).map(it => it.id)
    _ = named.remove(each(0..4))
    expect paper.ann.send(paper.approving_with(named)) fails e
      and e.message.starts_with("This paper has questions that you haven't read.")
    expect paper.now().status is :draft and unread_titles(paper).size == 4
  })
}

fn unread_titles(paper: Physics) -> List<Text> {
  paper.ann.send(Server.readings.unread(paper.id)).map(it => it.title)
}

fn as_shown(paper: Physics, title: Str) -> Shown {
  opened = paper.question(title)
  Shown { id: opened.id, fingerprint: opened.content.fingerprint() }
}

test "a change that arrives on an open screen is unread, unless it's put back" with test_tabs {
  play(() => {
    paper = physics.arranged()
    screen = each("preview", "questions/{paper.question("Engines").id}")
    tab = paper.ann.open_tab("/papers/{paper.id}/{screen}")
    paper.rewrite(paper.bo, "Engines", it => { it.wording = "Write your name." })
    wait(15s)
    expect tab.is_visible("Write your name.") and unread_titles(paper).has("Engines")
    paper.rewrite(paper.bo, "Engines", it => { it.wording = "" })
    expect not unread_titles(paper).has("Engines")
  })
}

test "a reading that can't be saved is reported, and its questions stay unread" with test_tabs {
  play(() => {
    paper = physics.arranged()
    tab = paper.ann.open_tab("/papers/{paper.id}")
    tab.set_network(:lost_request(1_000), only: "POST /_calls/readings/note")
    tab.click("Preview")
    expect becomes_true(
      1m,
      () => tab.has_text(css("body"), "We couldn't record that you've read this."),
    )
    expect not tab.has_text(css("body"), "saved") and unread_titles(paper).size == 4
  })
}

test "a reading that comes late neither counts for new words nor undoes a newer one" {
  play(() => {
    paper = physics.arranged()
    late =
      Server.readings.note(paper.id, ["Engines", "Lasers", "Ovens"].map(it => as_shown(paper, it)))
    paper.rewrite(paper.bo, "Engines", it => { it.wording = "Write your name." })
    paper.cy.send(Server.questions.remove(paper.id, Seen.of(paper.question("Lasers"))))
    paper.ann.send(late)
    expect unread_titles(paper) == ["Engines", "Organs", "Sunlight"]

    paper.ann.send(Server.readings.note(paper.id, [as_shown(paper, "Engines")]))
    paper.ann.send(late)
    expect unread_titles(paper) == ["Organs", "Sunlight"]
  })
}

test "whichever way a reading and an edit race, the edited question is unread" {
  play(() => {
    paper = physics.arranged()
    noting = Server.readings.note(paper.id, [as_shown(paper, "Engines")])
    simulate(only: [], () => {
      _ = tasks.map_index(2, i => if i == 0 {
        paper.ann.send(noting)
      } else {
        paper.set_marks(paper.bo, "Engines", 18, 2)
      })

      expect unread_titles(paper).has("Engines")
    })
  })
}

test "the page and the server agree on what was read, in any alphabet" with test_tabs {
  play(() => {
    paper = physics.arranged()
    paper.rewrite(paper.bo, "Engines", it => {
      it.wording = " “𝑥” é e\u{301} </script> \\ \"\r\n\t\u{2028}"
    })

    _ = paper.ann.open_tab("/papers/{paper.id}/preview")
    expect unread_titles(paper).is_empty()
  })
}

// ## What a screen has to show

// No other figure on the paper is as large, so these can't be found on a screen by chance.
type LargeMarks = Int where 100 <= it <= 999

test "any screen that reads a question shows its title, its wording and each topic's marks" (
  heat: LargeMarks,
  waves: LargeMarks,
  is_spare: Bool,
) with test_tabs {
  set_time_limit(5m)
  play(() => {
    paper = physics.arranged()
    (title, author) = if is_spare { ("Lasers", paper.cy) } else { ("Engines", paper.bo) }
    (id, tab) = (paper.question(title).id, paper.ann.open_tab("/"))
    paper.set_marks(author, title, heat, waves)
    screens: List<Text> = [
      "", "/questions", "/questions/new?like={id}", "/questions/{id}", "/sections", "/preview",
      "/team", "/history",
    ]

    var readers = List<Text>()
    for number, screen in screens {
      wording = "This is wording {number}."
      paper.rewrite(author, title, it => { it.wording = wording })
      tab.visit("/papers/{paper.id}{screen}")
      if not counts_as_read(paper, id) { continue }
      readers.push(screen)
      shown = tab.texts(css("main"))[0].replace(" ", "")
      for part in [title, wording, "Heat {heat}", "Waves {waves}"] {
        expect shown.contains(part.replace(" ", ""))
      }
    }

    expect readers.has("/questions/{id}") and readers.has("/preview") == not is_spare
  })
}

// Approve would tell only of a question that's in a section, so this puts a spare in one for a
// moment.
fn counts_as_read(paper: Physics, id: Str) -> Bool {
  is_spare = not paper.now().exam.plan.has_placed(id)
  if is_spare {
    paper.ann.send(Server.sections.place(paper.id, id, paper.section(1).id, none))
  }

  unread = paper.ann.send(Server.readings.unread(paper.id))
  if is_spare {
    paper.ann.send(Server.sections.place(paper.id, id, none, none))
  }

  unread.all(it => it.id != id)
}

// ## Tabs in the background

fn open_hidden(paper: Physics, screen: Str) -> BrowserTab {
  tab = paper.ann.open_tab("/")
  tab.hide()
  tab.visit("/papers/{paper.id}/{screen}")
  wait(5s)
  tab
}

test "a tab reads nothing until it's first shown, and nothing when it's shown again"
    with test_tabs {
  play(() => {
    paper = physics.arranged()
    for screen in ["preview", "questions/{paper.question("Engines").id}"] {
      open_hidden(paper, screen).close()
    }

    office = paper.ann.open_tab("/papers/{paper.id}")
    expect press_approve(office) == ["Engines", "Organs", "Sunlight", "Ovens"]
    go(office, ["Cancel"])

    tab = open_hidden(paper, "preview")
    tab.show()
    expect becomes_true(5s, () => unread_titles(paper).is_empty())
    tab.hide()
    paper.rewrite(paper.bo, "Organs", it => { it.wording = "Write your name." })
    tab.show()
    expect becomes_true(15s, () => tab.is_visible("Write your name."))
    expect press_approve(office) == ["Organs"]
  })
}

type TabStep = load_preview | load_question | show | hide | edit_engines | edit_organs

test "a screen reads just what it has when it's first visible, however its tab comes and goes" (
  seed: Int,
) with test_tabs {
  set_time_limit(5m)
  play(() => {
    (paper, order) = (physics.arranged(), ["Engines", "Organs", "Sunlight", "Ovens"])
    tab = open_hidden(paper, "team")
    var rng = random.new(seed), is_visible = false

    // `waiting` has the titles that the screen has loaded as they stand, until it's first visible.
    var unread = Set.of(order), waiting = List<Str>()
    for _ in 0..12 {
      step = TabStep.all[rng.below(TabStep.all.size)]
      match step {
        :load_preview => {
          tab.visit("/papers/{paper.id}/preview")
          waiting = order.list()
        }
        :load_question => {
          tab.visit("/papers/{paper.id}/questions/{paper.question("Engines").id}")
          waiting = ["Engines"]
        }
        :show | :hide => {
          is_visible = step is :show
          if is_visible { tab.show() } else { tab.hide() }
        }
        :edit_engines | :edit_organs => {
          title = if step is :edit_engines { "Engines" } else { "Organs" }
          paper.rewrite(paper.bo, title, it => { it.wording += "Why? " })
          _ = unread.add(title)
          waiting.retain(it => it != title)
        }
      }

      if is_visible {
        for title in waiting { _ = unread.swap_remove(title) }
        waiting.clear()
      }

      wait(5s)
      expect unread_titles(paper) == order.filter(it => unread.has(it)).map(it => Text(it))
    }
  })
}

// ## Questions that change hands

test "Approve names a question that was passed to the leader, until she has read it"
    with test_tabs {
  play(() => {
    paper = physics.arranged()
    tab = paper.ann.open_tab("/papers/{paper.id}/preview")
    paper.rewrite(paper.bo, "Engines", it => { it.wording = "Write your name." })
    for title in ["Engines", "Organs"] { paper.bo.send(paper.passing(title, to: "ann")) }
    expect paper.ann.send(paper.approving_with(named: [])) fails e
      and e.message.starts_with("This paper has questions that you haven't read.")
    expect press_approve(tab) == ["Engines"]

    go(tab, each<List<Str>>(["Cancel", "Questions", "Engines"], ["Cancel", "Preview"]))
    expect press_approve(tab).is_empty() and paper.now().status is :approved(_)
  })
}

test "editing a question that was passed to her counts as reading it, and passing it on doesn't" {
  play(() => {
    paper = physics.arranged()
    for title in ["Engines", "Organs"] { paper.bo.send(paper.passing(title, to: "ann")) }
    paper.set_marks(paper.ann, "Engines", 15, 5)
    expect unread_titles(paper) == ["Organs", "Sunlight", "Ovens"]
    for title in ["Engines", "Organs"] { paper.ann.send(paper.passing(title, to: "cy")) }
    expect unread_titles(paper) == ["Organs", "Sunlight", "Ovens"]
  })
}

test "a question that the leader wrote and passed on is read until it changes, even if it comes back" {
  play(() => {
    paper = physics.arranged()
    paper.ann.send(paper.passing("Warm-up", to: "bo"))
    expect not unread_titles(paper).has("Warm-up")
    is_edited = each(false, true)
    if is_edited { paper.set_marks(paper.bo, "Warm-up", 5, 6) }
    expect unread_titles(paper).has("Warm-up") == is_edited
    paper.bo.send(paper.passing("Warm-up", to: "ann"))
    kill()
    start([])
    expect unread_titles(paper).has("Warm-up") == is_edited
  })
}

// ## Any run of reading and editing

type Step =
  | read_paper
  | read_question
  | go_elsewhere
  | go_home
  | reload
  | change_device
  | restart
  | place_the_spare
  | rename
  | reword
  | add_a_mark

// `as_read` has each question's content as they last opened it, by its id.
data Person { name: Text, tab: BrowserTab, as_read: Map<Text, Content> = Map() }

fn in_sections(paper: Physics) -> List<Question> { paper.now().exam.placed() }

// `which` picks the question, for a step that needs one.
fn take_step(paper: Physics, edit person: Person, step: Step, which: Int) {
  chosen = paper.now().exam.questions[which]
  match step {
    :read_paper => {
      go(person.tab, ["Team", "Preview"])
      for it in in_sections(paper) { person.as_read[it.id] = it.content }
    }
    :read_question => {
      go(person.tab, ["Questions", chosen.content.title])
      person.as_read[chosen.id] = chosen.content
    }
    :go_elsewhere => go(person.tab, [["Coverage", "Sections", "History"][which % 3]])
    :go_home => go(person.tab, ["Topics to Skip", "Physics"])
    :reload => person.tab.visit("/papers/{paper.id}")
    :change_device => {
      person.tab.close()
      person.tab =
        signed_in(person.name).open_tab("/papers/{paper.id}", browser: "{person.name}-{which}")
    }
    :restart => {
      kill()
      start([])
    }
    :place_the_spare => {
      spare = paper.now().exam.spares().first()?.id else return
      paper.ann.send(Server.sections.place(paper.id, spare, paper.section(1).id, none))
    }
    :rename | :reword | :add_a_mark => {
      author = match chosen.author {
        "ann" => paper.ann
        "bo" => paper.bo
        else => paper.cy
      }

      paper.rewrite(author, chosen.content.title, it => match step {
        :rename => { it.title += "s" }
        :reword => { it.wording += "Why? " }
        else => { it.shares[which % 2].marks += 1 }
      })
    }
  }
}

test "Approve names just what the leader hasn't read as it stands, whatever anyone has done" (
  seed: Int,
) with test_tabs {
  set_time_limit(10m)
  play(() => {
    paper = physics.arranged()
    var rng = random.new(seed)
    var people = [
      Person { name: "ann", tab: paper.ann.open_tab("/papers/{paper.id}") },
      Person { name: "bo", tab: paper.bo.open_tab("/papers/{paper.id}") },
    ]

    // Most runs begin with the leader reading it all, so that there's something to change.
    next_leader = rng.below(2)
    if rng.below(4) > 0 { take_step(paper, edit people[next_leader], :read_paper, 0) }
    for _ in 0..7 {
      take_step(paper, edit people[rng.below(2)], Step.all[rng.below(Step.all.size)], rng.below(6))
    }

    leader = people[next_leader]
    paper.ann.send(Server.team.hand_over(paper.id, colleague_id(paper.ann, paper.id, leader.name)))
    unread = in_sections(paper)
      .filter(it => it.author != leader.name and leader.as_read.get(it.id) != it.content)
    go(leader.tab, ["Team"])
    expect press_approve(leader.tab) == unread.map(it => Text(it.content.title))
    expect (paper.now().status is :approved(_)) == unread.is_empty()
  })
}
