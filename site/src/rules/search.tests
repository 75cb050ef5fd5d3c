import ../geometry/point { point }
import ../testing/samples { at, bar, board_of }

test "a tool that's wanted in a taken place goes beside it" {
  board = board_of([at(bar(40, 100), 1, 4)])
  found = nearest_place(board, 2, bar(40, 100), Hole { column: 1, row: 4 })
  expect found?.hole == Hole { column: 3, row: 4 }
}

test "a tool that's longer than the board has no place" {
  board = board_of([], columns: 12, rows: 12)
  expect nearest_place(board, 1, bar(20, 300), Hole { column: 1, row: 1 }) is none
  expect open_holes(board, 1, bar(20, 300)).is_empty()
}

test "a long tool fits only the top row, away from the sides" {
  holes = open_holes(board_of([], columns: 12, rows: 12), 1, bar(40, 250))
  expect holes == List.filled_by(10, i => Hole { column: i + 1, row: 0 })
}

test "a step jumps over a neighbor, and stops at the edge" {
  board = board_of([at(bar(20, 100), 0, 4), at(bar(20, 100), 1, 4)])
  expect next_place(board, 1, :right)?.hole == Hole { column: 2, row: 4 }
  expect next_place(board, 1, :up)?.hole == Hole { column: 0, row: 3 }
  expect next_place(board, 1, :left) is none and next_place(board, 2, :left) is none
}

expect hole_for_seat(bar(20, 100), point(38.0, 48.0)) == Hole { column: 1, row: 0 }
