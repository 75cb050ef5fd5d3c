import ../testing/samples { at, bar, board_of }

fn wheel_tool() -> Frozen<Tool> { bar(20, 100, job: :wheels) }

test "a tool strays once it's more than a hand's width from its job" {
  // Four holes leave a gap of 81.6 mm, and five leave 107.
  expect strays(board_of([at(wheel_tool(), 2, 2), at(wheel_tool(), 6, 2)])) == []
  expect strays(board_of([at(wheel_tool(), 2, 2), at(wheel_tool(), 7, 2)])) == [2]
  expect strays(board_of([at(wheel_tool(), 2, 2), at(bar(20, 100), 20, 2)])) == []
}

test "a tool in between links two groups, and otherwise the smaller one strays" {
  apart = [0, 1, 9, 10, 11].map(column => at(wheel_tool(), column, 2))
  expect strays(board_of(apart)) == [1, 2]
  expect clusters(board_of(apart + [at(wheel_tool(), 5, 2)]), :wheels) == [[1, 2, 3, 4, 5, 6]]
}

test "a new tool goes next to its job's main group" {
  board = board_of([at(wheel_tool(), 1, 1), at(wheel_tool(), 20, 15), at(wheel_tool(), 22, 15)])
  found = place_with_job(board, 4, wheel_tool())
  expect found?.hole.column == 21 and found?.hole.row == 15
}

test "the first tool of a job keeps its distance from other jobs" {
  board = board_of([at(wheel_tool(), 11, 9)])
  found = place_with_job(board, 2, bar(20, 100)) else panic("there's room")
  expect gap(found, board.places[1]) > hand_width
}

test "a stray can be brought back" {
  var board = board_of([at(wheel_tool(), 20, 15), at(wheel_tool(), 1, 1)])
  board.hang(2, place_with_job(board, 2, wheel_tool()) else panic("there's room"))
  expect strays(board) == []
}

// A row of wheel tools along the top, with a row of other tools under it.
fn two_rows(first: Int, count: Int) -> List<Place> {
  (wheel, other) = (wheel_tool(), bar(20, 100))
  List.filled_by(count, i => at(wheel, first + i, 0))
    + List.filled_by(count, i => at(other, first + i, 6))
}

test "a tool goes at the end of its job's long row, and not under another job's" {
  var board = board_of(two_rows(0, 30), columns: 48)
  board.hang(61, place_with_job(board, 61, wheel_tool()) else panic("there's room"))
  expect strays(board) == []
}

type Column = Int where 0 <= it < 36
type Count = Int where 1 <= it <= 36

test "a new tool joins its job if any hole lets it" (first: Column, count: Count, width: Width) {
  board = board_of(two_rows(first, min(count, 36 - first)), columns: 36, rows: 18)
  (id, tool) = (board.unused_id(), bar(width, 60, job: :wheels))
  found = place_with_job(board, id, tool) else panic("there's room")
  expect joins_its_job(board, id, found)
    == search.open_holes(board, id, tool)
      .any(hole => joins_its_job(board, id, Place { tool, hole }))
}

type Width = Int where 5 <= it <= 120

fn joins_its_job(board: Board, id: Int, place: Place) -> Bool {
  var changed = copy board
  changed.hang(id, place) catch _ { panic("the place is allowed") }
  not strays(changed).has(id)
}
