// Tools by their ids, wherever they hang, and the ways to claim which of them a board has.
import ./board { Board }
import ./tool { Tool }

pub type Tools = Map<Int, Frozen<Tool>>

pub fn tools_on(board: Board) -> Tools {
  claim has_exactly(board, result)

  var tools = Tools()
  for id, place in board.places { tools[id] = place.tool }
  tools
}

pub spec fn has_exactly(board: Board, tools: Tools) -> Bool {
  every id: Int {
    board.places.has(id) == tools.has(id)
      and if tools.has(id) { identical(board.places[id].tool, tools[id]) }
  }
}

// Some of the tools may be missing, but there's no other, and none is changed.
pub spec fn has_only(board: Board, tools: Tools) -> Bool {
  every id: Int {
    if board.places.has(id) {
      tools.has(id) and identical(board.places[id].tool, tools[id])
    }
  }
}

pub spec fn has_tools_of(board: Board, before: Board) -> Bool {
  every id: Int {
    board.places.has(id) == before.places.has(id)
      and if before.places.has(id) { identical(board.places[id].tool, before.places[id].tool) }
  }
}
