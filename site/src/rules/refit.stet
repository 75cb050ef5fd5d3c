// Changing a board's fixtures, and rehanging the tools that they land on.
import ./board { Board }
import ./fixture { Fixture }
import ./panel { Hole, Panel }
import ./place { Place }
import ./search
import ./tool_set { has_tools_of }

// `place` is where the tool that couldn't be rehung is now.
pub data NoRoom { place: Place, is_pinned: Bool = false }

// The same board with these fixtures in place of its own.
pub fn with_fixtures(board: Board, fixtures: [Fixture]) -> Board fails NoRoom {
  claim if succeeds {
    identical(result.panel, Panel { ..board.panel, fixtures }) and has_tools_of(result, board)
  }

  // No pinned tool moves, so it's refused if one is in the way.
  claim if succeeds { result.keeps_pins_of(board) }

  // A tool that could stay hasn't moved.
  claim if succeeds { leaves_alone(result, board, fixtures) }

  // No tool could be any nearer to its old holes.
  claim if succeeds {
    every id, place in board.places { is_nearest(result, id, place) }
  }

  // It's never refused if every tool could stay.
  claim if fails {
    any _, place in board.places { not place.is_clear_of(fixtures) }
  }

  // So renaming or removing fixtures is never refused, and moves no tool.
  claim if every it in fixtures {
    any was in board.panel.fixtures { was.area() == it.area() }
  } {
    succeeds and every id, place in board.places { identical(result.places.get(id), some(place)) }
  }

  if board.pinned_misfit(Panel { ..board.panel, fixtures }) is some(place) {
    fail NoRoom { place, is_pinned: true }
  }

  var changed = those_that_stay(board, fixtures)

  // A small tool has more choice, so it mustn't take the only room for a large one.
  largest_first = board.places.keys().sorted_by(id => (-size_of(board.places[id]), id))
  for done, id in largest_first {
    invariant identical(changed.panel, Panel { ..board.panel, fixtures })
    invariant changed.keeps_pins_of(board)
    invariant leaves_alone(changed, board, fixtures) and is_settled(changed, board)
    invariant every earlier in largest_first[..done] { changed.places.has(earlier) }

    if not changed.places.has(id) and not rehang(edit changed, board, id) {
      fail NoRoom { place: board.places[id] }
    }
  }

  changed
}

// The board with these fixtures, and without the tools that are in their way.
fn those_that_stay(board: Board, fixtures: [Fixture]) -> Board {
  proved require every id in board.pinned { board.places[id].is_clear_of(fixtures) }
  claim identical(result.panel, Panel { ..board.panel, fixtures }) and result.keeps_pins_of(board)
  claim leaves_alone(result, board, fixtures) and is_part_of(result, board)

  var left = copy board
  for id, place in board.places {
    invariant identical(left.panel, board.panel) and left.keeps_pins_of(board)
    invariant leaves_alone(left, board, fixtures) and is_part_of(left, board)

    if not place.is_clear_of(fixtures) { left.take_down(id) }
  }

  if not left.change_panel(Panel { ..board.panel, fixtures }) {
    panic("the tools that are left are clear of the fixtures")
  }

  left
}

// Puts back a tool that has come down. Returns false if there's no room for it.
fn rehang(edit board: Board, before: Board, id: Int) -> Bool {
  proved require before.places.has(id) and not board.places.has(id) and is_settled(board, before)
  claim identical(board.panel, old board.panel) and board.places.has(id) == result
  claim every other_id: Int {
    other_id == id or identical(board.places.get(other_id), (old board).places.get(other_id))
  }

  claim is_settled(board, before) and board.keeps_pins_of(old board)

  was = before.places[id]
  place = search.nearest_place(board, id, was.tool, was.hole) else return false
  spec emptier = board
  board.hang_allowed(id, place)

  // One more tool opens no hole to the others, so they're still as near as they can be.
  prove every other_id, other in emptier.places {
    identical(board.places.get(other_id), some(other))
  }

  prove every other_id, _ in board.places {
    is_nearest(board, other_id, before.places[other_id])
  } by {
    stays_nearest(emptier, board, other_id, before.places[other_id])
  }

  true
}

// The area that a tool's box sweeps as it's lifted.
fn size_of(place: Place) -> Int {
  bounds = place.tool.bounds
  (bounds.right - bounds.left) * (bounds.bottom - bounds.top + place.tool.lift)
}

spec fn leaves_alone(board: Board, before: Board, fixtures: [Fixture]) -> Bool {
  every id, place in before.places {
    if place.is_clear_of(fixtures) { identical(board.places.get(id), some(place)) }
  }
}

spec fn is_part_of(board: Board, before: Board) -> Bool {
  every id, place in board.places { identical(before.places.get(id), some(place)) }
}

// Each tool that's on the board was there before, and is as near to its old holes as it can be.
spec fn is_settled(board: Board, before: Board) -> Bool {
  every id, place in board.places {
    before.places.has(id)
      and identical(place.tool, before.places[id].tool)
      and is_nearest(board, id, before.places[id])
  }
}

// The tool is on the board, and no hole that's allowed is nearer to where it was before.
spec fn is_nearest(board: Board, id: Int, before: Place) -> Bool {
  board.places.has(id) and every hole: Hole {
    if board.panel.is_in_grid(hole) and board.allows(id, Place { tool: before.tool, hole }) {
      search.distance(board.places[id].hole, before.hole) <= search.distance(hole, before.hole)
    }
  }
}

proof fn stays_nearest(emptier: Board, fuller: Board, id: Int, before: Place) {
  require identical(emptier.panel, fuller.panel)
    and is_part_of(emptier, fuller)
    and fuller.keeps_pins_of(emptier)
    and fuller.places.has(id)
  require every hole: Hole {
    if emptier.panel.is_in_grid(hole) and emptier.allows(id, Place { tool: before.tool, hole }) {
      search.distance(fuller.places[id].hole, before.hole) <= search.distance(hole, before.hole)
    }
  }

  claim is_nearest(fuller, id, before)

  prove every place: Place {
    if fuller.allows(id, place) { emptier.allows(id, place) }
  }
}

pub data Move { key id: Int, from: Place, to: Place }

// The tools that are in other holes than they were.
pub fn moves(before: Board, after: Board) -> List<Move> {
  claim every id: Int {
    result.count(move => move.id == id) == if has_moved(before, after, id) { 1 } else { 0 }
  }

  claim every move in result {
    identical(before.places.get(move.id), some(move.from))
      and identical(after.places.get(move.id), some(move.to))
  }

  var found = List<Move>()
  for id, from in before.places {
    if after.places.get(id) is some(to) and to.hole != from.hole {
      found.push(Move { id, from, to })
    }
  }

  found
}

spec fn has_moved(before: Board, after: Board, id: Int) -> Bool {
  before.places.has(id) and after.places.has(id) and before.places[id].hole != after.places[id].hole
}
