import random
import test_tabs { BrowserTab, css }
import server/scenarios { kill, start, wait }
import ../share/question { Content, Question }
import ./account { signed_in }
import ./history
import ./main { play }
import ./physics { Physics }
import ./sections
import ./team { colleague_id }

with scenarios

// The page drops a click on a link that a change has only just moved.
pub fn go(tab: BrowserTab, links: [Str]) {
  for link in links {
    wait(2s)
    tab.click(link)
  }
}

// Presses Approve on the Coverage screen, and returns the titles that it asks about.
pub fn press_approve(tab: BrowserTab) -> List<Text> {
  go(tab, ["Coverage", "Approve the paper"])
  asked = tab.texts(css("dialog")).join("")
  asked.split_text("“").list()[1..].map(quoted => Text(quoted.cut_text("”").0))
}

test "Approve names the questions that the leader has never opened" with test_tabs {
  play(() => {
    paper = physics.arranged()
    tab = paper.ann.open_tab("/papers/{paper.id}")
    expect press_approve(tab) == ["Engines", "Organs", "Sunlight", "Ovens"]
    go(tab, ["Cancel"])
    expect paper.now().status is :draft

    go(tab, ["Preview"])
    expect press_approve(tab).is_empty() and paper.now().status is :approved(_)
  })
}

test "what's been read lasts through a restart and another browser, and isn't an edit"
    with test_tabs {
  play(() => {
    paper = physics.arranged()
    paper.ann.open_tab("/papers/{paper.id}/preview").close()
    paper.rewrite(paper.bo, "Engines", it => { it.wording = "Write your name." })
    paper.rewrite(paper.cy, "Lasers", it => { it.wording = "Draw a laser." })
    kill()
    start([])

    tab = signed_in("ann").open_tab("/papers/{paper.id}", browser: "phone")
    expect press_approve(tab) == ["Engines"]
    go(tab, ["Cancel", "Questions", "Engines"])
    expect press_approve(tab).is_empty() and paper.now().status is :approved(_)

    (was, entries) = (paper.now(), paper.ann.send(Server.history.list(paper.id, none)))
    _ = paper.bo.open_tab("/papers/{paper.id}/preview")
    expect paper.now() == was and paper.ann.send(Server.history.list(paper.id, none)) == entries
  })
}

test "each person's reading is their own, and counts from before they led" with test_tabs {
  play(() => {
    paper = physics.arranged()
    _ = paper.ann.open_tab("/papers/{paper.id}/preview")
    tab = paper.bo.open_tab("/papers/{paper.id}/questions/{paper.question("Sunlight").id}")
    paper.ann.send(Server.team.hand_over(paper.id, colleague_id(paper.ann, paper.id, "bo")))
    expect press_approve(tab) == ["Warm-up", "Ovens"]
  })
}

// ## Any run of reading and editing

type Step =
  | read_paper
  | read_question
  | go_elsewhere
  | go_home
  | reload
  | change_device
  | restart
  | place_the_spare
  | rename
  | reword
  | add_a_mark

// `as_read` has each question's content as they last opened it, by its id.
data Person { name: Text, tab: BrowserTab, as_read: Map<Text, Content> = Map() }

fn in_sections(paper: Physics) -> List<Question> { paper.now().exam.placed() }

// `which` picks the question, for a step that needs one.
fn take_step(paper: Physics, edit person: Person, step: Step, which: Int) {
  chosen = paper.now().exam.questions[which]
  match step {
    :read_paper => {
      go(person.tab, ["Team", "Preview"])
      for it in in_sections(paper) { person.as_read[it.id] = it.content }
    }
    :read_question => {
      go(person.tab, ["Questions", chosen.content.title])
      person.as_read[chosen.id] = chosen.content
    }
    :go_elsewhere => go(person.tab, [["Coverage", "Sections", "History"][which % 3]])
    :go_home => go(person.tab, ["Topics to Skip", "Physics"])
    :reload => person.tab.visit("/papers/{paper.id}")
    :change_device => {
      person.tab.close()
      person.tab =
        signed_in(person.name).open_tab("/papers/{paper.id}", browser: "{person.name}-{which}")
    }
    :restart => {
      kill()
      start([])
    }
    :place_the_spare => {
      spare = paper.now().exam.spares().first()?.id else return
      paper.ann.send(Server.sections.place(paper.id, spare, paper.section(1).id, none))
    }
    :rename | :reword | :add_a_mark => {
      author = match chosen.author {
        "ann" => paper.ann
        "bo" => paper.bo
        else => paper.cy
      }

      paper.rewrite(author, chosen.content.title, it => match step {
        :rename => { it.title += "s" }
        :reword => { it.wording += "Why? " }
        else => { it.shares[which % 2].marks += 1 }
      })
    }
  }
}

test "Approve names just what the leader hasn't read as it stands, whatever anyone has done" (
  seed: Int,
) with test_tabs {
  set_time_limit(10m)
  play(() => {
    paper = physics.arranged()
    var rng = random.new(seed)
    var people = [
      Person { name: "ann", tab: paper.ann.open_tab("/papers/{paper.id}") },
      Person { name: "bo", tab: paper.bo.open_tab("/papers/{paper.id}") },
    ]

    // Most runs begin with the leader reading it all, so that there's something to change.
    next_leader = rng.below(2)
    if rng.below(4) > 0 { take_step(paper, edit people[next_leader], :read_paper, 0) }
    for _ in 0..7 {
      take_step(paper, edit people[rng.below(2)], Step.all[rng.below(Step.all.size)], rng.below(6))
    }

    leader = people[next_leader]
    paper.ann.send(Server.team.hand_over(paper.id, colleague_id(paper.ann, paper.id, leader.name)))
    unread = in_sections(paper)
      .filter(it => it.author != leader.name and leader.as_read.get(it.id) != it.content)
    go(leader.tab, ["Team"])
    expect press_approve(leader.tab) == unread.map(it => Text(it.content.title))
    expect (paper.now().status is :approved(_)) == unread.is_empty()
  })
}
