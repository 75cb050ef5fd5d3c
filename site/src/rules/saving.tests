import ../geometry/point { point }
import ../geometry/polygon { box }
import ./board { at, board_of, hung }
import ./hook { Hook }
import ./plan { example }
import ./tool { bar_design, frame_design }

test "a plan reads back the same" { expect from_text(to_text(example())) == example() }

test "so does one with the largest board, the most benches and a hundred tools with cut-outs" {
  slots = List.filled_by(4, i => box(5, 10 + 20 * i, 15, 20 + 20 * i))
  places = List.filled_by(100, i => {
    at(
      hung(Design { ..bar_design(20, 100), name: "Gauge {i}", cutouts: slots }),
      95 - i % 20,
      i / 20 * 10,
    )
  })

  var board = board_of(places, columns: 96, rows: 48)
  expect board.change_panel(board.panel.with_hole_toggled(Hole { column: 95, row: 47 }))
  expect from_text(to_text(Plan { board, benches: 99 })) == Plan { board, benches: 99 }
}

test "a plan that breaks a rule is refused, with the reason" {
  var saved = save(example())
  saved.tools[1].hole = saved.tools[0].hole
  expect restore(saved) fails Unusable {
    why: "Pressure gauge couldn't be hung at O31, P31. The hook for Mini pump is in one of those holes.",
  }

  saved.tools[1].hole = Hole { column: 200, row: 200 }
  expect restore(saved) fails Unusable { why: "Pressure gauge is off the board." }
  saved.tools[0].design.outline = []
  expect read_checked(json.encode(saved)) is none
}

test "wherever a tool is refused, on any hook, the reason starts with its name" {
  (hook, length) = (each(Hook.all), each(15, 100))
  panel = Panel { columns: 12, rows: 12, blocked: [Hole { column: 1, row: 3 }] }
  first = SavedTool { design: bar_design(60, 60, hook: :ring), hole: Hole { column: 6, row: 6 } }
  design = Design { ..bar_design(16, length, hook: hook), name: "Gauge" }
  var refused = 0
  for column in -1..=12 {
    for row in -1..=12 {
      tools = [first, SavedTool { design, hole: Hole { column, row } }]
      _ = restore(SavedPlan { panel, benches: 1, tools }) catch problem {
        expect problem.why.starts_with("Gauge")
        refused += 1
        continue
      }
    }
  }

  // That many are off the board.
  expect refused > 52
}

test "a saved tool that's marked in the middle of a cut-out doesn't cost the whole plan" {
  frame = Design {
    ..bar_design(160, 260),
    cutouts: [box(15, 15, 145, 180)],
    mark: point(80.0, 90.0),
  }

  plan = Plan { board: board_of([at(hung(frame), 8, 8)]), benches: 1 }
  expect not hung(frame).is_held and from_text(to_text(plan)) == plan
}

test "a tool that would drop still has to be clear of the others where it's shown" {
  lever = SavedTool { ..save(example()).tools[2], hole: Hole { column: 9, row: 13 } }
  frame = SavedTool { design: frame_design(50, 50), hole: Hole { column: 9, row: 4 } }
  saved = SavedPlan { panel: Panel { columns: 48, rows: 24 }, benches: 1, tools: [frame, lever] }
  expect restore(saved) fails Unusable {
    why: "Tire lever couldn't be hung at N10, O10. Frame could no longer be lifted off.",
  }
}

expect from_text("[1, 2]") fails Unusable { why: "It isn't a tool board plan." }
