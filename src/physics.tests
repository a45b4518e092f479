// The paper that most scenes begin from. Ann leads it, and Bo and Cy write for it. Each question
// has its marks on Heat and on Waves, whose minimums are 9 and 14.
//
//   Ann: Warm-up (4, 6)
//   Bo:  Engines (20, 0)  Organs (0, 20)
//   Cy:  Sunlight (5, 15)  Ovens (12, 8)  Lasers (10, 10)
import calls { ExportCall, Seen }
import server/scenarios { TestClient }
import ../share/plan { Rubric, Section }
import ../share/question { Content, Share }
import ./account { joined }
import ./helpers { colleague_id, LedPaper, new_lecturer, new_paper, new_topic }
import ./questions
import ./sections

pub data Physics {
  ann: TestClient,
  bo: TestClient,
  cy: TestClient,
  id: Text,
  heat: Text,
  waves: Text,
}

pub Physics is LedPaper {
  fn leader(self) -> TestClient { @ann }
  fn paper_id(self) -> Text { @id }
}

// Every question starts out spare.
pub fn written() -> Physics {
  ann = joined("ann")
  id = new_paper(ann)
  paper = Physics {
    bo: new_lecturer(ann, id, "bo"),
    cy: new_lecturer(ann, id, "cy"),
    heat: new_topic(ann, id, "Heat", 9),
    waves: new_topic(ann, id, "Waves", 14),
    ann,
    id,
  }

  paper.write(paper.ann, "Warm-up", 4, 6)
  paper.write(paper.bo, "Engines", 20, 0)
  paper.write(paper.bo, "Organs", 0, 20)
  paper.write(paper.cy, "Sunlight", 5, 15)
  paper.write(paper.cy, "Ovens", 12, 8)
  paper.write(paper.cy, "Lasers", 10, 10)
  paper
}

// Students answer Warm-up, and then two of Engines, Organs, Sunlight and Ovens. So they face from 9
// to 36 marks on Heat and from 14 to 41 on Waves, which only just meets both minimums.
pub fn arranged() -> Physics {
  paper = written()
  paper.add_section(1, ["Warm-up"])
  paper.add_section(2, ["Engines", "Organs", "Sunlight", "Ovens"])
  paper
}

pub fn approved() -> Physics {
  paper = arranged()
  paper.ann.send(paper.approving())
  paper
}

fn Physics.add_section(self, required: Int, titles: [Str]) {
  id = @ann.send(Server.sections.add(@id, Rubric { required }))
  for title in titles {
    @ann.send(Server.sections.place(@id, @question(title).id, id, none))
  }
}

pub fn Physics.section(self, index: Int) -> Section { @now().exam.plan.sections[index] }

pub fn Physics.content(self, title: Str, heat: Int, waves: Int) -> Content {
  Content {
    title,
    shares: [Share { topic_id: @heat, marks: heat }, Share { topic_id: @waves, marks: waves }],
  }
}

pub fn Physics.write(self, author: TestClient, title: Str, heat: Int, waves: Int) {
  _ = author.send(Server.questions.add(@id, @content(title, heat, waves)))
}

// The call that passes the question, as it is now, to someone who is on the team.
pub fn Physics.passing(self, title: Str, to: Str) -> ExportCall<()> {
  Server.questions.pass_on(@id, Seen.of(@question(title)), colleague_id(@ann, @id, to))
}

pub fn Physics.set_marks(self, editor: TestClient, title: Str, heat: Int, waves: Int) {
  @rewrite(editor, title, it => { it.shares = @content(title, heat, waves).shares })
}
