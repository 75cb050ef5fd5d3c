// The hook list. It's worked out from the board each time, and is never stored.
import ./board { Board }
import ./design { Job }
import ./hook { Hook }
import ./panel { Hole }
import ./plan { Plan }

// One hook to put up. `id` is its tool's.
pub data Fitting { id: Int, tool: Text, job: Job, hook: Hook, holes: List<Hole> }

// The hooks on the board, from the top left corner on.
pub fn fittings(board: Board) -> List<Fitting> {
  // Each tool has exactly one line, and each line says what's really on the board.
  claim every id, _ in board.places { result.count(line => line.id == id) == 1 }
  claim every line in result {
    board.places.get(line.id) is some(place)
      and line.tool == place.tool.design.name
      and line.job == place.tool.design.job
      and line.hook == place.tool.design.hook
      and line.holes == place.pegs()
  }

  var lines = List<Fitting>()
  for id, place in board.places {
    drawn = place.tool.design
    lines.push(Fitting {
      id,
      tool: drawn.name,
      job: drawn.job,
      hook: drawn.hook,
      holes: place.pegs(),
    })
  }

  lines.sort_by(line => (board.places[line.id].hole.row, board.places[line.id].hole.column))
  lines
}

// The lines for the tools that would drop, in the same order.
pub fn dropping(board: Board) -> List<Fitting> {
  claim every id, place in board.places {
    result.count(line => line.id == id) == if place.tool.is_held { 0 } else { 1 }
  }

  claim every line in result {
    board.places.get(line.id) is some(place)
      and line.tool == place.tool.design.name
      and line.holes == place.pegs()
  }

  fittings(board).filter(line => not board.places[line.id].tool.is_held)
}

// How many of one kind of hook to buy.
pub data Purchase { hook: Hook, per_board: Int, total: Int }

// There's a line for each kind of hook that the board uses.
pub fn purchases(plan: Plan) -> List<Purchase> {
  spec places = plan.board.places.values()
  claim every line in result {
    line.per_board == places.count(place => place.tool.design.hook == line.hook)
      and line.total == line.per_board * plan.benches
  }

  // No bench is left a hook short, and no kind is bought twice or for nothing.
  claim every hook: Hook {
    result.count(line => line.hook == hook)
      == if places.any(place => place.tool.design.hook == hook) { 1 } else { 0 }
  }

  var lines = List<Purchase>()
  for done, hook in Hook.all {
    invariant every kind: Hook {
      lines.count(line => line.hook == kind)
        == if Int(kind) < done and places.any(place => place.tool.design.hook == kind) {
          1
        } else {
          0
        }
    }

    per_board = plan.board.places.values().count(place => place.tool.design.hook == hook)
    if per_board > 0 {
      lines.push(Purchase { hook, per_board, total: per_board * plan.benches })
    }
  }

  lines
}
