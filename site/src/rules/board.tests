import ../testing/samples { at, bar, bar_design, board_of, hung, with_pins }
import ../testing/shapes { corners }
import ./design { Design }

test "every peg needs a real hole" {
  board = Board(Panel { columns: 12, rows: 12, blocked: [Hole { column: 5, row: 3 }] })
  heavy = bar(10, 40, hook: :heavy)
  expect board.refusal(1, at(heavy, 4, 2)) == :no_hole(Hole { column: 5, row: 3 })
  expect board.refusal(1, at(heavy, 3, 2)) is none
  expect board.refusal(1, at(bar(10, 40), 2, -1)) == :no_hole(Hole { column: 2, row: -1 })
}

test "a tool can't hang over an edge" {
  board = board_of([], columns: 12, rows: 12)
  expect board.refusal(1, at(bar(24, 100), 0, 0)) is none
  expect board.refusal(1, at(bar(27, 100), each(0, 11), 0)) == :overhangs

  // The seat is 48.1 mm down, and the board is 304.8 mm high.
  expect board.refusal(1, at(bar(20, 256), 3, 0)) is none
  expect board.refusal(1, at(bar(20, 257), 3, 0)) == :overhangs
}

test "two hooks can't share a hole" {
  board = board_of([at(bar(10, 40, hook: :heavy), 4, 4)])
  expect board.refusal(2, at(bar(10, 40), 5, 3)) == :hole_taken(1)
  expect board.refusal(2, at(bar(10, 40), 6, 4)) is none
}

test "neighbors keep 4 mm apart" {
  board = board_of([at(bar(20, 100), 4, 4)])
  expect board.refusal(2, at(bar(22, 100), 5, 4)) is none
  expect board.refusal(2, at(bar(23, 100), 5, 4)) == :crowds(1)
}

test "a tool that fits at rest is refused if either one couldn't then be lifted" {
  // Seats four rows apart leave 101.6 mm, of which the upper tool takes 50.
  upper = at(bar(20, 50), 4, 4)
  expect board_of([upper]).refusal(2, at(bar(20, 100), 4, 8)) is none

  in_ring = at(bar(60, 100, hook: :ring), 4, 9)
  expect not in_ring.crowds(upper)
  expect board_of([upper]).refusal(2, in_ring) == :blocked_by(1)
  expect board_of([in_ring]).refusal(2, upper) == :would_block(1)
}

test "a tool keeps clear of another tool's hook" {
  // The wide bar passes above the other tool, but not above its hook.
  board = board_of([at(bar(10, 40), 6, 5)])
  expect board.refusal(2, at(bar(120, 10), 4, 4)) == :crowds(1)
}

test "a small tool can hang inside the arch of a large one, if it isn't in the way" {
  arch =
    corners([(0, 0), (200, 0), (200, 250), (180, 250), (180, 20), (20, 20), (20, 250), (0, 250)])
  board = board_of([at(hung(Design { ..bar_design(200, 1), outline: arch }), 8, 2)])
  expect board.refusal(2, at(bar(20, 60), 8, 6)) is none
  expect board.refusal(2, at(bar(20, 200, hook: :ring), 8, 9)) == :blocked_by(1)
}

test "a tool is never in its own way, and a refused move leaves it where it was" {
  var board = board_of([at(bar(20, 100), 4, 4), at(bar(20, 100), 8, 4)])
  board.hang(1, at(bar(20, 100), 4, 5))
  expect board.hang(1, at(bar(20, 100), 8, 5)) fails Refusal.hole_taken(2)
  expect board.places[1].hole == Hole { column: 4, row: 5 }
  board.take_down(2)
  board.hang(1, at(bar(20, 100), 8, 5))
  expect board.places.size == 1
}

test "the panel can't lose a hole that's in use" {
  var board = board_of([at(bar(20, 100), 14, 4)])
  expect not board.change_panel(Panel { columns: 14, rows: 24 })
  expect not board.change_panel(Panel { ..board.panel, blocked: [Hole { column: 14, row: 5 }] })
  expect board.change_panel(Panel { columns: 15, rows: 12 })
}

test "a pinned tool can be changed in its hole, but not moved until it's unpinned" {
  var board = with_pins(board_of([at(bar(20, 100), 4, 4), at(bar(20, 100), 8, 4)]), [1])
  expect board.hang(1, at(bar(20, 100), 4, 5)) fails Refusal.pinned
  board.hang(1, at(bar(30, 60, hook: :heavy), 4, 4))
  board.hang(2, at(bar(20, 100), 8, 5))
  expect board.pinned == Set.of([1])
  board.set_pinned(1, false)
  board.hang(1, at(bar(20, 100), 4, 5))
}

test "a tool that's given a removed one's id doesn't get its pin" {
  var board = with_pins(board_of([at(bar(20, 100), 4, 4), at(bar(20, 100), 8, 4)]), [1, 2])
  board.take_down(2)
  board.hang(board.unused_id(), at(bar(20, 100), 12, 4))
  expect board.places.has(2) and board.pinned == Set.of([1])
}

test "the order of pinning makes no difference to a board" {
  board = board_of([at(bar(20, 100), 4, 4), at(bar(20, 100), 8, 4)])
  expect with_pins(board, [1, 2]) == with_pins(board, [2, 1]) and with_pins(board, [1]) != board
}
