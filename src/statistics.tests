// The sample paper, which the scenes about sets of topics begin from. Ann leads it, and Bo is on
// its team. Its marks are in sample.stet.
import calls { Edit, ExportCall, Seen }
import test_tabs { BrowserTab, css }
import server/scenarios { TestClient }
import ../share/plan { Target }
import ../share/question { Question }
import ./account { joined }
import ./approval
import ./groups
import ./helpers { new_lecturer }
import ./history { Entry }
import ./papers { OpenPaper }
import ./questions
import ./sample
import ./sections

pub data Statistics { ann: TestClient, bo: TestClient, id: Text }

pub fn fresh() -> Statistics {
  ann = joined("ann")
  id = ann.send(Server.sample.load())
  Statistics { bo: new_lecturer(ann, id, "bo"), ann, id }
}

// The swap that the app suggests first has mended its two short topics.
pub fn approved() -> Statistics {
  paper = fresh()
  (out, spare) = (paper.question("House prices"), paper.question("Rainfall and yield"))
  paper.ann.send(Server.sections.swap(paper.id, Seen.of(paper.now().revision), out.id, spare.id))
  paper.ann.send(Server.approval.give(paper.id, Seen.of(paper.now().revision), []))
  paper
}

pub fn Statistics.now(self) -> OpenPaper { @ann.send(Server.papers.get(@id)) }

pub fn Statistics.entries(self) -> List<Entry> { @ann.send(Server.history.list(@id, none)).entries }

pub fn Statistics.topic_id(self, name: Str) -> Text {
  @now().exam.plan.topics.first_where(it => it.target.name == name)?.id else panic("no such topic")
}

pub fn Statistics.question(self, title: Str) -> Question {
  @now().exam.questions.first_where(it => it.content.title == title) else panic("no such question")
}

pub fn Statistics.set_marks(self, title: Str, topic: Str, marks: Int) {
  (id, topic_id) = (@question(title).id, @topic_id(topic))
  was = @ann.send(Server.questions.to_edit(@id, id))
  var changed = copy was
  for edit share in changed.shares {
    if share.topic_id == topic_id { share.marks = marks }
  }

  _ = @ann.send(Server.questions.update(@id, id, Edit.of(was, changed)))
}

// The call that adds a group of the topics with these names.
pub fn Statistics.grouping(self, name: Str, minimum: Int, members: [Str]) -> ExportCall<Text> {
  Server.groups.add(@id, members.map(it => @topic_id(it)), Target { name, minimum })
}

pub fn Statistics.add_chance(self) {
  _ = @ann.send(@grouping("Chance", 26, ["Probability", "Distributions"]))
}

pub fn Statistics.add_shapes(self) {
  _ = @ann.send(@grouping("Shapes", 24, ["Describing data", "Distributions"]))
}

// The questions of the dodge that's shown, leaving out the two in Section A that everyone answers.
pub fn dodge(tab: BrowserTab) -> List<Text> {
  picked = tab.texts(css(".picked a"))
  expect picked.first_items(2) == ["1. Reading a box plot", "2. Two dice"]
  picked[2..].list()
}
