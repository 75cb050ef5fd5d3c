import ../geometry/point { point }
import ../testing/samples {
  at, bar_design, board_of, cabinet, frame_design, hung, socket, with_pins,
}
import ../testing/shapes { box }
import ./fixture { Fixture }
import ./hook { Hook }
import ./plan { example }

test "a plan reads back the same" { expect from_text(to_text(example())) == example() }

test "a plan reads back the same with the largest board, the most benches and a hundred tools" {
  slots = List.filled_by(4, i => box(5, 10 + 20 * i, 15, 20 + 20 * i))
  places = List.filled_by(100, i => {
    at(
      hung(Design { ..bar_design(20, 100), name: "Gauge {i}", cutouts: slots }),
      95 - i % 20,
      i / 20 * 10,
    )
  })

  var board = board_of(places, columns: 96, rows: 48)
  expect board.change_panel(board.panel.with_hole_toggled(Hole { column: 95, row: 47 }))
  expect from_text(to_text(Plan { board, benches: 99 })) == Plan { board, benches: 99 }
}

test "a plan that breaks a rule is refused, with the reason" {
  var saved = save(example())
  saved.tools[1].hole = saved.tools[0].hole
  expect restore(saved) fails Unusable {
    why: "Pressure gauge couldn't be hung at O31, P31. The hook for Mini pump is in one of those holes.",
  }

  saved.tools[1].hole = Hole { column: 200, row: 200 }
  expect restore(saved) fails Unusable { why: "Pressure gauge is off the board." }
  saved.tools[0].design.outline = []
  expect read_checked(json.encode(saved)) is none
}

test "wherever a tool is refused, on any hook, the reason starts with its name" {
  (hook, length) = (each(Hook.all), each(15, 100))
  panel = Panel { columns: 12, rows: 12, blocked: [Hole { column: 1, row: 3 }] }
  first = SavedTool { design: bar_design(60, 60, hook: :ring), hole: Hole { column: 6, row: 6 } }
  design = Design { ..bar_design(16, length, hook: hook), name: "Gauge" }
  var refused = 0
  for column in -1..=12 {
    for row in -1..=12 {
      tools = [first, SavedTool { design, hole: Hole { column, row } }]
      _ = restore(SavedPlan { panel, benches: 1, tools }) catch problem {
        expect problem.why.starts_with("Gauge")
        refused += 1
        continue
      }
    }
  }

  // That many are off the board.
  expect refused > 52
}

test "a saved tool that's marked in the middle of a cut-out doesn't cost the whole plan" {
  frame = Design {
    ..bar_design(160, 260),
    cutouts: [box(15, 15, 145, 180)],
    mark: point(80.0, 90.0),
  }

  plan = Plan { board: board_of([at(hung(frame), 8, 8)]), benches: 1 }
  expect not hung(frame).is_held and from_text(to_text(plan)) == plan
}

test "a tool that would drop still has to be clear of the others where it's shown" {
  lever = SavedTool { ..save(example()).tools[2], hole: Hole { column: 9, row: 13 } }
  frame = SavedTool { design: frame_design(50, 50), hole: Hole { column: 9, row: 4 } }
  saved = SavedPlan { panel: Panel { columns: 48, rows: 24 }, benches: 1, tools: [frame, lever] }
  expect restore(saved) fails Unusable {
    why: "Tire lever couldn't be hung at N10, O10. Frame could no longer be lifted off.",
  }
}

expect from_text("[1, 2]") fails Unusable { why: "It isn't a tool board plan." }

test "a plan from before there were fixtures opens as it was, with none" {
  text = `{"panel":{"columns":24,"rows":24,"blocked":[]},"benches":2,"tools":[{"design":`
    + `{"name":"Bar","job":"general","hook":"peg","outline":[{"x":0,"y":0},{"x":20,"y":0},`
    + `{"x":20,"y":100},{"x":0,"y":100}],"cutouts":[],"mark":{"x":10,"y":0},`
    + `"grip":{"from":0,"to":100}},"hole":{"column":2,"row":1}}]}`
  expect from_text(text)
    == Plan { board: board_of([at(hung(bar_design(20, 100)), 2, 1)]), benches: 2 }
  expect from_text(text).board.panel.fixtures == [] and example().board.panel.fixtures == []
}

test "a plan from before there were pins has none, and nor has the example" {
  text = to_text(example()).replace(`,"is_pinned":false`, "")
  expect not text.contains("pinned") and from_text(text) == example()
  expect example().board.pinned.is_empty()
}

test "pins stay with their tools, though reading numbers the tools afresh" {
  var board = with_pins(example().board, [3, 17])
  board.take_down(2)
  opened = from_text(to_text(Plan { board, benches: 1 })).board
  expect opened.pinned.map(id => opened.places[id]) == [board.places[3], board.places[17]]
}

test "any fixtures read back the same, in order and with their twins" (fixtures: List<Fixture>) {
  panel = Panel { columns: 12, rows: 12, fixtures: [copy socket] + fixtures + [copy socket] }
  expect from_text(to_text(Plan { board: Board(panel), benches: 1 })).board.panel == panel
}

fn example_with(fixture: Str) -> Text {
  to_text(example()).replace(`"fixtures":[]`, `"fixtures":[` + fixture + "]")
}

test "a plan with a fixture in a tool's way is refused, and the reason names both" {
  written = `{"name":"Cabinet","left":0,"top":-300,"width":1220,"height":300}`
  expect from_text(example_with(written)) fails Unusable {
    why: "Needle-nose pliers couldn't be hung at C44, D44. Lifting Needle-nose pliers off would hit Cabinet.",
  }

  expect from_text(example_with(written.replace("-300", "-320"))).board.panel.fixtures
    == [Fixture { ..cabinet, top: -320 }]
}

fn why_refused(text: Str) -> Text? {
  _ = from_text(text) catch problem { return problem.why }
  none
}

test "a plan with a fixture that's out of range is refused, with what's wrong" {
  (good, bad, field, reason) = each(
    (`"Socket"`, `" "`, "name", "must have 1 to 40 characters"),
    (
      "Socket",
      "Socket, for the stand's lamp and the radio",
      "name",
      "must have 1 to 40 characters",
    ),
    ("300", "3001", "left", "must be a whole number from -1000 to 3000"),
    ("80", "0", "width", "must be a whole number from 1 to 4000"),
    ("120", "12.5", "height", "must be a whole number"),
  )

  expect why_refused(example_with(json.encode(socket).replace(good, bad)))
    == "A fixture isn't valid: \"panel.fixtures[0].{field}\": {reason}."
}
