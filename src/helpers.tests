// What the scenes of more than one feature use. Those that give a scene its users are in
// account.tests and people.tests, and the papers to begin from are in physics.tests and
// statistics.tests.
import calls { Edit, ExportCall, Seen }
import email { Email }
import test_tabs { BrowserTab, css }
import server/scenarios { TestClient, wait }
import ../share/exam { Exam }
import ../share/plan { Heading, Target }
import ../share/question { Content, Question }
import ./account { joined }
import ./approval
import ./history { Entry }
import ./papers { OpenPaper }
import ./questions
import ./team
import ./topics

// ## Any paper

pub fn new_paper(leader: TestClient, course: Str = "Physics") -> Text {
  leader.send(Server.papers.start(Heading { course, sitting: "May 2027" }))
}

pub fn new_topic(leader: TestClient, paper: Str, name: Str, minimum: Int) -> Text {
  leader.send(Server.topics.add(paper, Target { name, minimum }))
}

pub fn address_of(name: Str) -> Email { Email.read("{name}@example.com") else never }

// Has someone join the site and accept the leader's invitation.
pub fn new_lecturer(leader: TestClient, paper: Str, name: Str) -> TestClient {
  lecturer = joined(name)
  leader.send(Server.team.invite(paper, address_of(name)))
  lecturer.send(Server.team.accept(paper))
  lecturer
}

pub fn colleague_id(client: TestClient, paper: Str, name: Str) -> Text {
  (client.send(Server.team.get(paper)).colleagues.first_where(it => it.name == name) else never).id
}

// The first page of the history, newest first.
pub fn history_of(client: TestClient, paper: Str) -> List<Entry> {
  client.send(Server.history.list(paper, none)).entries
}

// As the History screen words it.
pub fn as_sentence(entry: Entry) -> Text { "{entry.person} {entry.summary}" }

// ## A paper to begin from

// `Physics` and `Statistics` both have the methods below, in any file that imports this trait. They
// see the paper as Ann does, who leads it until a scene changes that.
pub trait LedPaper {
  leader(self) -> TestClient
  paper_id(self) -> Text
}

pub fn LedPaper.now(self) -> OpenPaper { @leader().send(Server.papers.get(@paper_id())) }

pub fn LedPaper.entries(self) -> List<Entry> { history_of(@leader(), @paper_id()) }

// How the history begins.
pub fn LedPaper.latest(self, count: Size) -> List<Text> {
  @entries().first_items(count).map(as_sentence)
}

pub fn LedPaper.question(self, title: Str) -> Question { titled(@now().exam, title) }

fn titled(paper: Exam, title: Str) -> Question {
  paper.questions.first_where(it => it.content.title == title) else panic("no such question")
}

// The fewest and most marks on each topic and group, as in "9–36".
pub fn LedPaper.figures(self) -> List<Text> {
  listed = @leader().send(Server.papers.list()).first_where(it => it.id == @paper_id()) else never
  listed.standings.map(it => it.span.text())
}

// `change` is given a share for each topic, as the form is. The save is the first call that
// `editor` makes, so a refusal is always the save's own.
pub fn LedPaper.rewrite(self, editor: TestClient, title: Str, change: fn(edit Content)) {
  current = @now().exam
  question = titled(current, title)
  was = question.content.spread_over(current.plan.topics)
  var changed = copy was
  change(edit changed)
  saved = editor.send(Server.questions.update(@paper_id(), question.id, Edit.of(was, changed)))
  expect editor.send(Server.questions.to_edit(@paper_id(), question.id)) == saved
}

// The call that approves the paper as it is now, after a warning that named these questions.
pub fn LedPaper.approving_with(self, named: [Text]) -> ExportCall<()> {
  Server.approval.give(@paper_id(), Seen.of(@now().revision), named)
}

// The same with every question named, so that it doesn't matter which have been read.
pub fn LedPaper.approving(self) -> ExportCall<()> { @approving_with(@now().exam.plan.placed_ids()) }

// ## On the page

// The page drops a click on a link that a change has only just moved.
pub fn go(tab: BrowserTab, links: [Str]) {
  for link in links {
    wait(2s)
    tab.click(link)
  }
}

// Presses Approve on the Coverage screen, and returns the titles that it asks about.
pub fn press_approve(tab: BrowserTab) -> List<Text> {
  go(tab, ["Coverage", "Approve the paper"])
  asked = tab.texts(css("dialog")).join("")
  asked.split_text("“").list()[1..].map(quoted => Text(quoted.cut_text("”").0))
}

// Opens a topic or a group in Coverage's chart.
pub fn open_row(tab: BrowserTab, name: Str) {
  tab.click(css(".chart .label .topic-name", text: name))
}

pub fn tick(tab: BrowserTab, topics: [Str]) {
  for name in topics { tab.click("Tick {name}") }
}
