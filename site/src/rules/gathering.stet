// Bringing a job's tools to its pinned ones, before a layout is tried and after one is chosen.
import ./board { Board }
import ./groups { Approach }
import ./layouts { tallest_first }
import ./tool_set { Tools, has_only, has_tools_of }

// The boards that a layout can start from. The first has just the pinned tools, so that pinning a
// tool on a tidy board usually leaves it tidy. On the others, the jobs that have a pinned tool have
// had the first choice of the room round it.
pub fn starts(pinned_only: Board, tools: Tools) -> List<Board> {
  proved require has_only(pinned_only, tools)
  claim every start in result {
    start.keeps_panel_and_pins_of(pinned_only) and has_only(start, tools)
  }

  var found: List<Board> = [pinned_only]
  for approach in Approach.all {
    if gathered(pinned_only, tools, approach) is some(start) and not found.has(start) {
      found.push(start)
    }
  }

  found
}

// Adds the tools whose jobs have a pinned one. The jobs take turns, so that none gets walled in.
fn gathered(pinned_only: Board, tools: Tools, approach: Approach) -> Board? {
  proved require has_only(pinned_only, tools)
  claim if result is some(board) {
    board.keeps_panel_and_pins_of(pinned_only) and has_only(board, tools)
  }

  var board = copy pinned_only
  for id in tallest_first(tools) {
    if pinned_only.places.has(id) or groups.ids_for(pinned_only, tools[id].design.job).is_empty() {
      continue
    }

    board.hang_allowed(id, try groups.place_with_job(board, id, tools[id], approach: approach))
  }

  board
}

// Even the best layout can leave a tool away from its job's pins, with room for it beside them.
// Each move adds a tool to a pinned group, so this ends.
pub fn drawn_to_pins(laid_out: Board) -> Board {
  claim result.keeps_panel_and_pins_of(laid_out) and has_tools_of(result, laid_out)

  var board = copy laid_out
  var may_move = not board.pinned.is_empty()
  while may_move {
    invariant board.keeps_panel_and_pins_of(laid_out) and has_tools_of(board, laid_out)

    may_move = false
    for id in laid_out.places.keys() {
      invariant board.keeps_panel_and_pins_of(laid_out) and has_tools_of(board, laid_out)

      board.hang_allowed(id, groups.place_by_pins(board, id) else continue)
      may_move = true
    }
  }

  board
}
