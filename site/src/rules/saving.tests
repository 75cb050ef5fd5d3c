import ./plan { example }

test "a plan reads back the same" { expect from_text(to_text(example())) == example() }

test "a plan that breaks a rule is refused, with the reason" {
  var saved = save(example())
  saved.tools[1].hole = saved.tools[0].hole
  expect restore(saved) fails Unusable { why: "The hook for Mini pump is in one of those holes." }
  saved.tools[1].hole = Hole { column: 200, row: 200 }
  expect restore(saved) fails Unusable { why: "Pressure gauge is off the board." }
  saved.tools[0].design.outline = []
  expect read_checked(json.encode(saved)) is none
}

expect from_text("[1, 2]") fails Unusable { why: "It isn't a tool board plan." }
