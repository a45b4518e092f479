import random
import ./exam { group, physics, split }
import ./plan { Plan, Rubric, Section, Target, Topic }
import ./question { Content, Share }

fn described(paper: Exam) -> List<Text> {
  for_subject(paper, "heat")
    .map(it => "{it.out.id} for {it.replacement?.id else "nothing"} gives {it.fewest}")
}

expect described(physics(heat: 15))
  == ["c for f gives 19", "c for nothing gives 21", "d for nothing gives 16", "d for f gives 14"]

test "a spare isn't offered if it's worth different marks, or would leave another topic short" {
  var paper = physics(heat: 15, waves: 14)
  paper.questions[0] = each(split("f", 10, 11), split("f", 13, 7))
  expect described(paper) == ["c for nothing gives 21", "d for nothing gives 16"]
}

test "a section isn't left with too few questions" {
  var paper = physics(heat: 50)
  paper.plan.sections[1].rubric.required = 4
  expect described(paper) == ["c for f gives 51", "d for f gives 46"]
}

test "a swap is found though three likelier ones would leave another topic short" {
  var paper = physics(heat: 2, waves: 27)
  paper.plan.sections = [
    Section { id: "A", rubric: Rubric { required: 4 }, question_ids: ["a", "b", "c", "d"] },
  ]

  paper.questions = [
    split("a", 0, 9), split("b", 0, 9), split("c", 0, 9), split("d", 1, 1), split("e", 9, 0),
    split("f", 2, 0),
  ]

  expect described(paper) == ["d for f gives 2"]
}

// ## Generated papers
// Each question has 4 or 5 marks on three topics, so there are many ties and many equal spares.
// A paper has up to three groups, which overlap.

fn drawn_paper(seed: Int, most_questions: Int = 14, most_required: Int = 3) -> Exam {
  var rng = random.new(seed)
  var paper = Exam { plan: Plan { heading: physics().plan.heading }, questions: [] }
  for id in ["heat", "waves", "optics"] {
    paper.plan.topics.push(Topic { id, target: Target { name: id, minimum: rng.below(10) } })
  }

  for id in ["A", "B"] {
    paper.plan.sections.push(Section {
      id,
      rubric: Rubric { required: 1 + rng.below(most_required) },
    })
  }

  for number in 0..rng.below(most_questions + 1) {
    var shares = paper.plan.topics.map(it => Share { topic_id: it.id, marks: 0 })
    for _ in 0..4 + rng.below(2) { shares[rng.below(3)].marks += 1 }
    id = "q{number}"
    paper.questions.push(Question { id, author: "Ann", content: Content { title: id, shares } })
    if edit paper.plan.sections.get(rng.below(3)) is some(section) { section.question_ids.push(id) }
  }

  for left_out in ["heat", "waves", "optics"].first_items(rng.below(4)) {
    topic_ids = paper.plan.topics.map(it => it.id).filter(id => id != left_out)
    paper.plan.groups.push(group("all but {left_out}", rng.below(8 * most_required), topic_ids))
  }

  paper
}

// Applies each suggestion for the subject, works the paper out afresh, and returns how many there
// were.
fn check_suggestions(paper: Exam, index: Int) -> Int {
  before = coverage.standings(paper)
  suggested = for_subject(paper, before[index].subject.id)
  for remedy in suggested {
    applied = Exam { ..paper, plan: paper.plan.with_swap(remedy.out.id, remedy.replacement?.id) }
    after = coverage.standings(applied)
    expect after[index].span.fewest == remedy.fewest and remedy.fewest > before[index].span.fewest
    expect after.sum(it => it.shortfall()) == remedy.shortfall
    for i, standing in after { expect standing.shortfall() <= before[i].shortfall() }
    expect applied.parts().map(it => it.answered()) == paper.parts().map(it => it.answered())
    if remedy.replacement is some(spare) {
      expect paper.spares().has(spare) and spare.content.marks() == remedy.out.content.marks()
    }
  }

  expect suggested.is_sorted_by(it => it.shortfall)
  suggested.size
}

test "each suggestion gives the figures that it promised, and harms no topic or group" (seed: Int) {
  paper = drawn_paper(seed)
  for index in 0..paper.plan.subjects().size { _ = check_suggestions(paper, index) }
}

test "the generated papers have plenty of suggestions to check" {
  var count = 0
  for seed in 0..100 { count += check_suggestions(drawn_paper(seed), 0) }
  expect count > 50

  grouped =
    List.filled_by(100, seed => drawn_paper(seed)).filter(it => not it.plan.groups.is_empty())
  expect grouped.sum(it => check_suggestions(it, 3)) > 50
}

// How good a move is, with the least first: the whole paper's shortfall, whether it costs students
// a choice, and the subject's fewest marks, negated.
type Rank = (Int, Bool, Int)

// Makes every move there is, works the paper out afresh each time, and ranks those that help.
fn ranks_by_trying_all(paper: Exam, index: Int) -> List<Rank> {
  before = coverage.standings(paper)
  var ranks = List<Rank>()
  for part in paper.parts() {
    for out in part.questions {
      equals = paper.spares().filter(it => it.content.marks() == out.content.marks())
      var options: List<Text?> = equals.map(it => some(it.id))
      if part.questions.size > part.required { options.push(none) }
      for option in options {
        after = coverage.standings(Exam { ..paper, plan: paper.plan.with_swap(out.id, option) })
        fewest = after[index].span.fewest
        is_harmless =
          List.filled_by(after.size, i => i).all(i => after[i].shortfall() <= before[i].shortfall())
        if is_harmless and fewest > before[index].span.fewest {
          ranks.push((after.sum(it => it.shortfall()), option is none, -fewest))
        }
      }
    }
  }

  ranks.sorted()
}

// The page shows three.
test "the first three suggestions are the best moves that there are" (seed: Int) {
  paper = drawn_paper(seed, most_questions: 30, most_required: 8)
  for index, subject in paper.plan.subjects() {
    ranks =
      for_subject(paper, subject.id).map(it => (it.shortfall, it.replacement is none, -it.fewest))
    expect ranks.first_items(3) == ranks_by_trying_all(paper, index).first_items(3)
  }
}
