import ./exam { physics }

// The paper starts as "a|bcde", and f is spare.
fn after_placing(question_id: Str, section_id: Text?, before: Text?) -> Text {
  var moved = physics().plan
  moved.place(question_id, section_id, before)
  moved.sections.map(it => it.question_ids.join("")).join("|")
}

test after_placing {
  "f", "B", "c"   => "a|bfcde"
  "b", "B", "e"   => "a|cdbe"
  "d", "A", "a"   => "da|bce"
  "d", "A", "e"   => "ad|bce"
  "c", "B", "c"   => "a|bdec"
  "a", none, none => "|bcde"
}
