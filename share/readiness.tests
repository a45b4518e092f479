import ./exam { group, physics, split }

test "a paper is ready just when no minimum is above its topic's fewest marks" {
  (heat, waves) = (each(0, 9, 10), each(13, 14, 15))
  paper = physics(heat: heat, waves: waves)
  expect is_ready(paper) == (heat <= 9 and waves <= 14)
  expect is_ready(paper) == obstacles(paper).is_empty()
}

expect obstacles(physics(heat: 10, waves: 20))
  == ["Heat is 1 mark short.", "Waves is 6 marks short."]

test "a short group holds a paper back, and is named after the short topics" {
  (waves, both) = (each(14, 15), each(50, 52))
  var paper = physics(waves: waves)
  paper.plan.groups = [group("Both", both, ["heat", "waves"])]
  expect is_ready(paper) == (waves == 14 and both == 50)
  expect obstacles(paper).join(" ") == match (waves, both) {
    (14, 50) => ""
    (14, _) => "Both is 2 marks short."
    (_, 50) => "Waves is 1 mark short."
    else => "Waves is 1 mark short. Both is 2 marks short."
  }
}

test "an unfinished paper isn't ready, though no topic falls short" {
  var paper = physics()
  reason = each("It has no topics.", "It has no sections.", "Section B needs 1 more question.")
  match reason {
    "It has no topics." => paper.plan.topics.clear()
    "It has no sections." => paper.plan.sections.clear()
    else => paper.plan.sections[1].rubric.required = 5
  }

  expect not is_ready(paper) and obstacles(paper) == [reason]
}

test "unequal questions make a section uneven only if there's a choice" {
  part = Part { ..physics().parts()[0], questions: [split("a", 5, 5), split("b", 5, 6)] }
  expect is_uneven(part) and not is_uneven(Part { ..part, required: 2 })
  expect not is_uneven(physics().parts()[1])
}
