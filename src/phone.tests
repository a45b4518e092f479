// Long names and titles wrap on a phone. These need layout, so they run in Chromium.
import test_tabs { BrowserTab, css }
import server/scenarios { TestClient, wait }
import ../share/plan { Heading, Rubric, Target }
import ./account { joined, signed_in }
import ./comments
import ./groups
import ./helpers { address_of, colleague_id, LedPaper, new_topic }
import ./main { play }
import ./papers
import ./people
import ./physics { Physics }
import ./sections
import ./statistics
import ./team

with scenarios

test "no screen of a paper scrolls sideways with a long topic and a long title" with test_tabs {
  set_time_limit(5m)
  play(() => {
    paper = physics.arranged()
    engines = paper.question("Engines").id
    _ = new_topic(paper.ann, paper.id, "x".repeat(80), 5)
    paper.rewrite(paper.bo, "Engines", it => { it.title = "x".repeat(80) })
    tab = paper.ann.open_tab("/")
    tab.resize(390, 800)
    screens = [
      "",
      "/questions",
      "/questions/{engines}",
      "/questions/new",
      "/sections",
      "/preview",
      "/team",
      "/history",
    ]
    too_wide = screens.filter(screen => {
      tab.visit("/papers/{paper.id}{screen}")
      tab.overflows_horizontally(css("html"))
    })

    expect too_wide == []
  })
}

test "on a phone the dodge comes straight after the chart, and on a wide screen the swaps do"
    with test_tabs {
  set_time_limit(5m)
  play(() => {
    paper = statistics.fresh()
    paper.add_chance()
    tab = paper.ann.open_tab("/papers/{paper.id}")
    expect tab.count(css("form")) == 2
    tab.resize(390, 800)
    expect follow_closely(tab, [".legend", ".dodge", ".remedies", "form"])
    tab.resize(1280, 800)
    expect follow_closely(tab, [".legend", ".remedies", "form"])
    expect tab.bounding_box(css(".dodge")).y == tab.bounding_box(css(".chart")).y
  })
}

test "a group of every topic, with a long name, fits each screen of a phone" with test_tabs {
  set_time_limit(5m)
  play(() => {
    paper = statistics.fresh()
    paper.add_chance()
    names = paper.now().exam.plan.topics.map(it => Text(it.target.name))
    group_id = paper.ann.send(paper.grouping(long("x"), 0, names.map(it => it[..])))
    home = "/papers/{paper.id}"
    tab = paper.ann.open_tab("{home}?topic={group_id}")
    tab.resize(390, 800)
    expect tab.texts(css(".line[aria-pressed=true] .figure")) == ["100", "100"]
    expect tab.texts(css(".elsewhere strong")) == ["0 marks"]

    stops: List<(Text, List<Text>)> = [
      ("{home}?topic={group_id}", ["Edit {long("x")}", "Cancel", "Remove {long("x")}", "Cancel"]),
      (home, names.map(name => "Tick {name}")),
      ("{home}/questions", []),
      ("{home}/questions/new", []),
      ("{home}/questions/{paper.question("House prices").id}", ["Edit"]),
      ("{home}/sections", []),
      ("{home}/preview", []),
      ("{home}/team", []),
      ("{home}/history", []),
      ("/", []),
    ]

    expect tour(paper.ann, 390, stops) == []
  })
}

test "on a phone, a question with a long title is passed to someone with a long name"
    with test_tabs {
  set_time_limit(5m)
  play(() => {
    (paper, name) = (physics.arranged(), "D".repeat(100))
    paper.ann.send(Server.team.invite(paper.id, address_of("di")))
    joined("di", posing_as: name).send(Server.team.accept(paper.id))
    paper.rewrite(paper.bo, "Engines", it => { it.title = long("x") })
    home = "/papers/{paper.id}"
    stops: List<(Text, List<Text>)> = [
      (
        "{home}/questions/{paper.question(long("x")).id}",
        ["Pass on", "{name} (di@example.com)", "Pass it on"],
      ),
      ("{home}/questions", []),
      ("{home}/sections", []),
      ("{home}/history", []),
    ]

    expect tour(paper.bo, 390, stops) == []
    expect paper.question(long("x")).author == name
  })
}

// Whether each box begins just below the one before it.
fn follow_closely(tab: BrowserTab, selectors: [Str]) -> Bool {
  boxes = selectors.flat_map(selector => tab.bounding_boxes(css(selector)))
  for i in 1..boxes.size {
    gap = boxes[i].y - (boxes[i - 1].y + boxes[i - 1].height)
    if gap < 0.0 or gap > 40.0 { return false }
  }

  boxes.size >= selectors.size
}

fn long(letter: Str) -> Text { letter.repeat(80) }

// Every text that someone can choose is one long word. Its second topic is short of its minimum, by
// what one swap would mend, and its approval has been cleared.
fn wordy_paper() -> Physics {
  (ann, bo) = (joined(long("a")[..60], posing_as: long("A")), joined("bo", posing_as: long("B")))
  id = ann.send(Server.papers.start(Heading {
    course: long("c"),
    sitting: long("s"),
    instructions: long("i"),
  }))

  for name in ["bo", long("d")[..60]] { ann.send(Server.team.invite(id, address_of(name))) }
  bo.send(Server.team.accept(id))
  paper = Physics {
    heat: new_topic(ann, id, long("h"), 0),
    waves: new_topic(ann, id, long("w"), 500),
    cy: copy bo,
    ann,
    bo,
    id,
  }

  _ = paper.ann.send(Server.groups.add(paper.id, [paper.heat, paper.waves], Target {
    name: long("g"),
    minimum: 1_000,
  }))

  section_id =
    paper.ann.send(Server.sections.add(paper.id, Rubric { title: long("t"), required: 1 }))
  for letter in ["x", "y", "z"] { paper.write(paper.bo, long(letter), 500, 500) }
  for letter in ["x", "y"] {
    paper.ann.send(
      Server.sections.place(paper.id, paper.question(long(letter)).id, section_id, none)
    )
  }

  paper.ann.send(paper.approving())
  paper.rewrite(paper.bo, long("x"), it => {
    it.wording = long("q")
    it.shares[0].marks = 900
    it.shares[1].marks = 100
  })

  paper.ann.send(Server.comments.add(paper.id, paper.question(long("x")).id, long("m")))
  paper
}

// The kinds of box that hold something wider than themselves, and of figure that's split over
// lines.
fn spills(tab: BrowserTab) -> List<Text> {
  boxes: List<Text> = [
    "html", "main", "dialog", ".card", ".alert", "main li", "td", ":has(> table)",
    ".shell > header", "[popover]", "main small", "h1", "h2", "main p",
  ]
  figures: List<Text> = [
    ".axis span", ".figure", ".dodge .number", ".division strong", ".tally strong",
  ]
  boxes.filter(box => tab.is_visible(css(box)) and tab.overflows_horizontally(css(box)))
    + figures.filter(figure => {
      tab.is_visible(css(figure)) and tab.bounding_boxes(css(figure)).any(it => it.height > 30.0)
    })
}

test "nothing spills from any screen or dialog, however long its names are" with test_tabs {
  set_time_limit(10m)
  play(() => {
    paper = wordy_paper()
    (home, width) = ("/papers/{paper.id}", each(390, 780, 1280))
    (placed, spare) = (paper.question(long("x")).id, paper.question(long("z")).id)
    group_id = paper.now().exam.plan.groups[0].id
    var found = List<Text>()

    // Each is a screen, and the buttons to press on it in turn.
    leaders: List<(Text, List<Text>)> = [
      (home, ["Edit {long("w")}", "Cancel", "Remove {long("w")}", "Cancel"]),
      (home, ["Apply: Swap “{long("x")}” for “{long("z")}”", "Approve the paper", "Approve"]),
      (
        "{home}?topic={group_id}",
        ["Edit {long("g")}", "Cancel", "Tick {long("h")}", "Tick {long("w")}"],
      ),
      ("{home}/sections", ["Edit Section A"]),
      ("{home}/preview", ["Edit the heading"]),
      ("{home}/team", ["Make {long("B")} the leader", "Cancel", "Remove {long("B")}"]),
      ("/", ["Account"]),
    ]

    lecturers: List<(Text, List<Text>)> = [
      (home, []),
      ("{home}/questions", ["Filter by Author"]),
      ("{home}/questions/new", []),
      ("{home}/questions/{placed}", ["Remove"]),
      ("{home}/questions/{spare}", ["Pass on", "Cancel", "Edit"]),
      ("{home}/sections", []),
      ("{home}/history", []),
      ("/account", []),
    ]

    admin = signed_in("admin")
    found += tour(paper.ann, width, leaders) + tour(paper.bo, width, lecturers)
    found += tour(joined(long("d")[..60]), width, [("/", [])])
      + tour(admin, width, [("/people", [])])
    admin.send(Server.people.set_disabled(colleague_id(paper.bo, paper.id, long("A")), true))
    found += tour(paper.bo, width, [("{home}/team", ["Take over as leader"])])
    expect found == []
  })
}

// Returns what spills at each stop.
fn tour(client: TestClient, width: Int, stops: [(Text, List<Text>)]) -> List<Text> {
  var found = List<Text>()
  tab = client.open_tab("/")
  tab.resize(width, 800)
  for (address, buttons) in stops {
    tab.visit(address)
    found += spills(tab).map(box => "{box} on {tab.title().first_bytes(20)}")
    for button in buttons {
      wait(1s)
      tab.click(button)
      found += spills(tab).map(box => "{box} after {button.first_bytes(20)}")
    }
  }

  tab.close()
  found
}
