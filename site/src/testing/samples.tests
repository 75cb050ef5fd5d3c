// The designs, tools, fixtures and boards that the tests share.
import ../geometry/point { point }
import ../rules/board { Board }
import ../rules/catalog
import ../rules/design { Design, Job }
import ../rules/fixture { Fixture }
import ../rules/hook { Hook }
import ../rules/panel { Hole, Panel }
import ../rules/place { Place }
import ../rules/tool { Tool }
import ./shapes { box }

// A plain bar, which hangs straight down from the middle of its top edge.
pub fn bar_design(width: Int, length: Int, hook: Hook = :peg, job: Job = :general) -> Design {
  mark = point(F64(width) / 2.0, 0.0)
  Design { name: "Bar", job, hook, outline: box(0, 0, width, length), mark }
}

// A frame that's 100 by 250 mm. Its opening is 60 by 80, and starts `opening_top` down.
pub fn frame_design(mark_x: Int, mark_y: Int, opening_top: Int = 10) -> Design {
  Design {
    ..bar_design(100, 250),
    name: "Frame",
    cutouts: [box(20, opening_top, 80, opening_top + 80)],
    mark: point(F64(mark_x), F64(mark_y)),
  }
}

pub fn from_catalog(name: Str) -> Design {
  catalog.designs.first_where(it => it.name == name) else panic("the catalog has no {name}")
}

pub fn hung(design: Design) -> Frozen<Tool> {
  Frozen.of(Tool(design) catch flaw { panic("{flaw.advice}") })
}

pub fn bar(width: Int, length: Int, hook: Hook = :peg, job: Job = :general) -> Frozen<Tool> {
  hung(bar_design(width, length, hook: hook, job: job))
}

// It's 20 by 200 mm, and hangs from a spot 10 mm below its top.
pub fn long_bar() -> Frozen<Tool> {
  hung(Design { ..bar_design(20, 200), mark: point(10.0, 10.0) })
}

pub fn torx() -> Frozen<Tool> { hung(from_catalog("Torx driver")) }

pub fn at(tool: Frozen<Tool>, column: Int, row: Int) -> Place {
  Place { tool, hole: Hole { column, row } }
}

// A bar that's 20 by 100 mm. Columns and rows count from 0, so (2, 1) is hole B3.
pub fn named(name: Str, column: Int, row: Int, hook: Hook = :peg, job: Job = :general) -> Place {
  at(hung(Design { ..bar_design(20, 100, hook: hook, job: job), name }), column, row)
}

pub const socket = Fixture { name: "Socket", left: 300, top: 200, width: 80, height: 120 }
pub const cabinet = Fixture { name: "Cabinet", left: 0, top: -300, width: 1220, height: 300 }
pub const bin = Fixture { name: "Bin", left: 480, top: 200, width: 140, height: 120 }
pub const rack = Fixture { name: "Rack", left: 0, top: 0, width: 1150, height: 610 }

pub fn board_of(places: [Place], columns: Int = 24, rows: Int = 24) -> Board {
  var board = Board(Panel { columns, rows })
  for place in places {
    board.hang(board.unused_id(), place) catch refusal { panic("the test's board is refused") }
  }

  board
}

pub fn board_with(fixtures: [Fixture]) -> Board { Board(Panel { columns: 48, rows: 24, fixtures }) }

pub fn with_pins(take board: Board, ids: [Int]) -> Board {
  for id in ids { board.set_pinned(id, true) }
  board
}

// Tools on the example board, by the names and holes that the page gives them.
pub const example_hammer: Text = "Hammer at B19, B20, C19, C20"
pub const example_pump: Text = "Mini pump at O31, P31"
pub const example_torx: Text = "Torx driver at F36, F37"

// Spots on the example board.
pub const on_hammer = point(482.6, 200.0)
pub const on_hacksaw = point(609.6, 80.0)
pub const on_bare_board = point(1100.0, 280.0)
