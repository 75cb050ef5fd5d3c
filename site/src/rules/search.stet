// Looking for places where a tool may hang.
import ../geometry/point { Point }
import ./board { Board }
import ./panel { Hole, Panel }
import ./place { Place }
import ./tool { Tool }

// Every spot in the panel's grid, in reading order.
fn grid(panel: Panel) -> List<Hole> {
  claim every hole in result { panel.is_in_grid(hole) }
  claim every hole: Hole {
    if panel.is_in_grid(hole) { result.has(hole) }
  }

  var holes = List<Hole>()
  for row in 0..panel.rows {
    for column in 0..panel.columns { holes.push(Hole { column, row }) }
  }

  holes
}

// The holes that could take the top left peg of this tool's hook.
pub fn open_holes(board: Board, id: Int, tool: Frozen<Tool>) -> List<Hole> {
  claim every hole: Hole {
    result.has(hole) == (board.panel.is_in_grid(hole) and board.allows(id, Place { tool, hole }))
  }

  grid(board.panel).filter(hole => board.refusal(id, Place { tool, hole }) is none)
}

// The allowed place whose hole is nearest to `wanted`. There's none only if the board has none.
pub fn nearest_place(board: Board, id: Int, tool: Frozen<Tool>, wanted: Hole) -> Place? {
  claim if result is some(found) { identical(found.tool, tool) and board.allows(id, found) }
  claim every hole: Hole {
    if board.panel.is_in_grid(hole) and board.allows(id, Place { tool, hole }) {
      result is some(found) and distance(found.hole, wanted) <= distance(hole, wanted)
    }
  }

  holes = grid(board.panel).sorted_by(hole => distance(hole, wanted))
  hole = try holes.first_where(hole => board.refusal(id, Place { tool, hole }) is none)
  Place { tool, hole }
}

// This is squared, which keeps it whole.
pub fn distance(a: Hole, b: Hole) -> Int {
  (across, down) = (a.column - b.column, a.row - b.row)
  across * across + down * down
}

// The hole that puts the seat of the tool's hook nearest to a spot.
pub fn hole_for_seat(tool: Tool, seat: Point) -> Hole {
  panel.nearest_hole(seat - tool.design.hook.seat())
}

pub table Direction | columns: i8 | rows: i8 {
  left              | -1          | 0
  right             | 1           | 0
  up                | 0           | -1
  down              | 0           | 1
}

// The first allowed place in a straight line from where the tool is, jumping over what's between.
pub fn next_place(board: Board, id: Int, direction: Direction) -> Place? {
  var moved = copy try board.places.get(id)
  loop {
    hole = Hole {
      column: moved.hole.column + direction.columns,
      row: moved.hole.row + direction.rows,
    }

    if not board.panel.is_in_grid(hole) { return none }
    moved.hole = hole
    if board.refusal(id, moved) is none { return moved }
  }
}
