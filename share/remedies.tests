import ./exam { physics, split }

fn described(paper: Exam) -> List<Text> {
  for_topic(paper, "heat")
    .map(it => "{it.out.id} for {it.replacement?.id else "nothing"} gives {it.fewest}")
}

expect described(physics(heat: 15))
  == ["c for f gives 19", "c for nothing gives 21", "d for nothing gives 16", "d for f gives 14"]

test "a spare isn't offered if it's worth different marks, or would leave another topic short" {
  var paper = physics(heat: 15, waves: 14)
  paper.questions[0] = each(split("f", 10, 11), split("f", 13, 7))
  expect described(paper) == ["c for nothing gives 21", "d for nothing gives 16"]
}

test "a section isn't left with too few questions" {
  var paper = physics(heat: 50)
  paper.plan.sections[1].rubric.required = 4
  expect described(paper) == ["c for f gives 51", "d for f gives 46"]
}
