// Changing a board's fixtures, and rehanging the tools that they land on.
import ./board { Board }
import ./fixture { Fixture }
import ./panel { Hole, Panel }
import ./place { Place }
import ./search
import ./tidy { has_tools_of }

// `place` is where the tool that couldn't be rehung is now.
pub data NoRoom { place: Place }

// The same board with these fixtures in place of its own.
pub fn with_fixtures(board: Board, fixtures: [Fixture]) -> Board fails NoRoom {
  claim if succeeds {
    identical(result.panel, Panel { ..board.panel, fixtures }) and has_tools_of(result, board)
  }

  // A tool that could stay hasn't moved.
  claim if succeeds { leaves_alone(result, board, fixtures) }

  // No tool could be any nearer to its old holes.
  claim if succeeds {
    every id, place in board.places { is_nearest(result, id, place) }
  }

  // It's never refused if every tool could stay.
  claim if fails {
    any _, place in board.places { not place.is_clear_of(fixtures) }
  }

  // A small tool has more choice, so it mustn't take the only room for a large one.
  in_the_way = board.places.keys().filter(id => not board.places[id].is_clear_of(fixtures))
  largest_first = in_the_way.sorted_by(id => (-size_of(board.places[id]), id))

  var changed = copy board
  for id in largest_first { changed.take_down(id) }
  if not changed.change_panel(Panel { ..board.panel, fixtures }) {
    panic("the tools that are left are clear of the fixtures")
  }

  for id in largest_first {
    before = board.places[id]
    place = search.nearest_place(changed, id, before.tool, before.hole)
      else fail NoRoom { place: before }
    changed.hang(id, place) catch _ { panic("the search gives only allowed places") }
  }

  changed
}

// The area that a tool's box sweeps as it's lifted.
fn size_of(place: Place) -> Int {
  bounds = place.tool.bounds
  (bounds.right - bounds.left) * (bounds.bottom - bounds.top + place.tool.lift)
}

spec fn leaves_alone(board: Board, before: Board, fixtures: [Fixture]) -> Bool {
  every id, place in before.places {
    if place.is_clear_of(fixtures) { identical(board.places.get(id), some(place)) }
  }
}

// The tool is on the board, and no hole that's allowed is nearer to where it was before.
spec fn is_nearest(board: Board, id: Int, before: Place) -> Bool {
  board.places.has(id) and every hole: Hole {
    if board.panel.is_in_grid(hole) and board.allows(id, Place { tool: before.tool, hole }) {
      search.distance(board.places[id].hole, before.hole) <= search.distance(hole, before.hole)
    }
  }
}

pub data Move { key id: Int, from: Place, to: Place }

// The tools that are in other holes than they were.
pub fn moves(before: Board, after: Board) -> List<Move> {
  claim every id, place in before.places {
    result.count(move => move.id == id)
      == if after.places.get(id) is some(now) and now.hole != place.hole { 1 } else { 0 }
  }

  claim every move in result {
    identical(before.places.get(move.id), some(move.from))
      and identical(after.places.get(move.id), some(move.to))
  }

  var found = List<Move>()
  for id, from in before.places {
    if after.places.get(id) is some(to) and to.hole != from.hole {
      found.push(Move { id, from, to })
    }
  }

  found
}
