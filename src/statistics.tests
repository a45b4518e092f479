// The sample paper, which the scenes about sets of topics begin from. Ann leads it, and Bo is on
// its team. Its marks are in sample.stet.
import calls { ExportCall, Seen }
import test_tabs { BrowserTab, css }
import server/scenarios { TestClient }
import ../share/plan { Target }
import ./account { joined }
import ./groups
import ./helpers { LedPaper, new_lecturer }
import ./sample
import ./sections

pub data Statistics { ann: TestClient, bo: TestClient, id: Text }

pub Statistics is LedPaper {
  fn leader(self) -> TestClient { @ann }
  fn paper_id(self) -> Text { @id }
}

pub fn fresh() -> Statistics {
  ann = joined("ann")
  id = ann.send(Server.sample.load())
  Statistics { bo: new_lecturer(ann, id, "bo"), ann, id }
}

// The swap that the app suggests first has mended its two short topics.
pub fn approved() -> Statistics {
  paper = fresh()
  (out, spare) = (paper.question("House prices"), paper.question("Rainfall and yield"))
  paper.ann.send(Server.sections.swap(paper.id, Seen.of(paper.now().revision), out.id, spare.id))
  paper.ann.send(paper.approving_with(named: []))
  paper
}

pub fn Statistics.topic_id(self, name: Str) -> Text {
  @now().exam.plan.topics.first_where(it => it.target.name == name)?.id else panic("no such topic")
}

// The call that adds a group of the topics with these names.
pub fn Statistics.grouping(self, name: Str, minimum: Int, members: [Str]) -> ExportCall<Text> {
  Server.groups.add(@id, members.map(it => @topic_id(it)), Target { name, minimum })
}

pub fn Statistics.add_chance(self) {
  _ = @ann.send(@grouping("Chance", 26, ["Probability", "Distributions"]))
}

pub fn Statistics.add_shapes(self) {
  _ = @ann.send(@grouping("Shapes", 24, ["Describing data", "Distributions"]))
}

// The questions of the dodge that's shown, leaving out the two in Section A that everyone answers.
pub fn dodge(tab: BrowserTab) -> List<Text> {
  picked = tab.texts(css(".picked a"))
  expect picked.first_items(2) == ["1. Reading a box plot", "2. Two dice"]
  picked[2..].list()
}
