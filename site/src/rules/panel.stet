// The sheet of pegboard and its fixtures, with no tools. Its holes are an inch apart, and start
// half an inch from the edges.
import json { Json }
import ../geometry/point { Point, point }
import ../geometry/rect { millimeters }
import ./fixture { Fixture }

// The distance between holes, in tenths of a millimeter.
pub const pitch = 254

pub type Columns = Int where 12 <= it <= 96, "A board is 12 to 96 inches wide."
pub type Rows = Int where 12 <= it <= 48, "A board is 12 to 48 inches high."

// A spot in the grid, counted from the top left corner. It may be off the panel.
pub data Hole is Json { column: GridLine, row: GridLine }
pub type GridLine = Int where -200 <= it <= 200

// A blocked hole has a screw in it, or a batten behind it.
pub data Panel is Json {
  columns: Columns,
  rows: Rows,
  blocked: List<Hole> = [],
  fixtures: List<Fixture> = [],
}

// Whether there's really a hole here that a peg can go into.
pub fn Panel.has_hole(self, hole: Hole) -> Bool {
  // The board's claims lean on this function, so it has one of its own.
  claim result
    == (0 < hole.x() < @width()
      and 0 < hole.y() < @height()
      and every other in @blocked { other != hole })

  @is_in_grid(hole) and not @blocked.has(hole)
}

pub fn Panel.is_in_grid(self, hole: Hole) -> Bool {
  0 <= hole.column < @columns and 0 <= hole.row < @rows
}

pub fn Panel.with_hole_toggled(self, hole: Hole) -> Panel {
  claim result.columns == @columns and result.rows == @rows
  claim identical(result.fixtures, @fixtures)
  claim every other: Hole {
    result.blocked.has(other) == (@blocked.has(other) != (other == hole))
  }

  others = @blocked.filter(other => other != hole)
  Panel { ..self, blocked: if @blocked.has(hole) { others } else { others + [hole] } }
}

pub fn Panel.resized(self, columns: Columns, rows: Rows) -> Panel {
  claim result.is_resized(self, columns, rows)

  Panel {
    ..self,
    columns,
    rows,
    blocked: @blocked.filter(hole => hole.column < columns and hole.row < rows),
  }
}

// It has the new size and the same fixtures, and each of its holes is blocked just if it was
// before.
pub spec fn Panel.is_resized(self, before: Panel, columns: Columns, rows: Rows) -> Bool {
  @columns == columns
    and @rows == rows
    and identical(@fixtures, before.fixtures)
    and every hole: Hole {
      if @is_in_grid(hole) { @blocked.has(hole) == before.blocked.has(hole) }
    }
}

pub fn Panel.width(self) -> Int { @columns * pitch }
pub fn Panel.height(self) -> Int { @rows * pitch }
pub fn Panel.size(self) -> Point { point(millimeters(@width()), millimeters(@height())) }

pub fn Hole.x(self) -> Int { @column * pitch + pitch / 2 }
pub fn Hole.y(self) -> Int { @row * pitch + pitch / 2 }
pub fn Hole.center(self) -> Point { point(millimeters(@x()), millimeters(@y())) }

pub fn nearest_hole(spot: Point) -> Hole {
  grid = spot / millimeters(pitch)
  Hole {
    column: grid.x.floor().to_int_clamped(-150, 150),
    row: grid.y.floor().to_int_clamped(-150, 150),
  }
}

// Rows have letters and columns have numbers, as in "C12". There are no letters above the board.
pub fn Hole.label(self) -> Text {
  if @row < 0 { "{-@row} above A{@column + 1}" } else { "{row_label(@row)}{@column + 1}" }
}

// The hole that has this label, in capitals or not.
pub fn Panel.hole_named(self, typed: Str) -> Hole? {
  claim if result is some(hole) { @is_in_grid(hole) }

  wanted = typed.trim().upper_ascii()
  for row in 0..@rows {
    for column in 0..@columns {
      hole = Hole { column, row }
      if hole.label() == wanted { return hole }
    }
  }

  none
}

pub fn row_label(row: Int) -> Text {
  proved require row >= 0

  letter = "{Char(u8(65 + row % 26))}"
  if row < 26 { letter } else { row_label(row / 26 - 1) + letter }
}

expect Hole { column: 11, row: 2 }.label() == "C12"
expect Hole { column: 11, row: -2 }.label() == "2 above A12"
expect [0, 25, 26, 47].map(row_label) == ["A", "Z", "AA", "AV"]
expect Hole { column: 1, row: 0 }.center() == point(38.1, 12.7)
expect nearest_hole(point(50.0, -1.0)) == Hole { column: 1, row: -1 }

test "every row and column of the largest panel is found by its label" {
  panel = Panel { columns: 96, rows: 48 }
  for column in 0..96 {
    hole = Hole { column, row: column / 2 }
    expect panel.hole_named(hole.label()) == hole
  }

  expect ["", "A0", "A97", "AW1"].all(typed => panel.hole_named(typed) is none)
}

test "a smaller panel keeps the blocked holes that are still on it" {
  (near, far) = (Hole { column: 11, row: 11 }, Hole { column: 12, row: 3 })
  expect Panel { columns: 24, rows: 24, blocked: [near, far] }.resized(12, 12).blocked == [near]
}
