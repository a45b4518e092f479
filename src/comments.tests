import calls { Seen }
import test_tabs { css }
import server/scenarios { becomes_true }
import ./helpers { LedPaper }
import ./main { play }
import ./physics
import ./questions

with scenarios

test "the leader asks for a change, and the author sees that at their question" with test_tabs {
  play(() => {
    paper = physics.approved()
    ann = paper.ann.open_tab("/papers/{paper.id}/questions/{paper.question("Organs").id}")
    bo = paper.bo.open_tab("/papers/{paper.id}/questions")
    ann.type("Your comment", "Could the pipes warm up?")
    ann.click("Comment")
    expect becomes_true(15s, () => bo.texts(css(".comment-count")) == ["1 comment"])
    bo.click("Organs")
    bo.type("Your comment", "They could.")
    bo.click("Comment")
    expect bo.texts(css(".comments strong")) == ["ann", "bo"]
    expect bo.texts(css(".comments li p")) == ["Could the pipes warm up?", "They could."]
    expect paper.bo.send(Server.comments.list(paper.id, paper.question("Engines").id)).is_empty()
    expect paper.now().status is :approved(_)
  })
}

test "a question's comments go with it" {
  play(() => {
    paper = physics.written()
    lasers = paper.question("Lasers")
    commenting = Server.comments.add(paper.id, lasers.id, "Too hard?")
    paper.ann.send(commenting)
    paper.cy.send(Server.questions.remove(paper.id, Seen.of(lasers)))
    expect paper.ann.send(Server.comments.list(paper.id, lasers.id)).is_empty()
    expect paper.ann.send(commenting) fails e and e.message == "That question has been removed."
  })
}
