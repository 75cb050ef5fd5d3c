// Rearranges a whole board by job. Each tool goes in the allowed place that's nearest to what a
// layout wishes for it, so no layout can break a rule.
import ./board { Board }
import ./gathering
import ./groups
import ./layouts { Wish, is_for_all }
import ./panel { Columns, Panel, Rows }
import ./search
import ./tool_set { Tools, has_exactly, has_only, has_tools_of, tools_on }

// The same tools on the same panel, laid out afresh round the pinned ones. Gives none if no layout
// is as tidy as this one.
pub fn tidied(board: Board) -> Board? {
  claim if result is some(found) {
    identical(found.panel, board.panel)
      and has_tools_of(found, board)
      and found.keeps_pins_of(board)
  }

  // It never leaves more tools apart from their jobs than there were.
  claim if result is some(found)
      and groups.strays(board) returns before
      and groups.strays(found) returns after {
    after.size <= before.size
  }

  found = try rearranged(board, board.panel)
  if groups.strays(found).size <= groups.strays(board).size { found } else { none }
}

// The tools stay where they are if they can, and are otherwise rearranged.
pub fn resized(board: Board, columns: Columns, rows: Rows) -> Board? {
  claim if result is some(found) {
    found.panel.is_resized(board.panel, columns, rows)
      and has_tools_of(found, board)
      and found.keeps_pins_of(board)
  }

  panel = board.panel.resized(columns, rows)
  var changed = copy board
  if changed.change_panel(panel) { changed } else { rearranged(board, panel) }
}

// Gives none if a pinned tool can't stay on this panel, or the others can't be fitted round them.
fn rearranged(board: Board, panel: Panel) -> Board? {
  claim if result is some(found) {
    identical(found.panel, panel) and has_tools_of(found, board) and found.keeps_pins_of(board)
  }

  var pinned_only = copy board
  for id, _ in board.places {
    invariant pinned_only.keeps_pins_of(board)
    invariant every kept, place in pinned_only.places {
      identical(board.places.get(kept), some(place))
    }

    if not board.pinned.has(id) { pinned_only.take_down(id) }
  }

  if pinned_only.change_panel(panel) { arrange_round(pinned_only, tools_on(board)) } else { none }
}

// Hangs all of the tools on a bare panel, or gives none if no layout that it tries fits them.
pub fn arrange(panel: Panel, tools: Tools) -> Board? {
  claim if result is some(board) { identical(board.panel, panel) and has_exactly(board, tools) }

  arrange_round(Board(panel), tools)
}

// Hangs the rest of the tools on a board that has just the pinned ones. It tries these in order,
// and stops at the first that leaves no tool apart from its job:
// 1. Each layout by job, with nothing but the pinned tools in its way.
// 2. The same layouts, once the jobs that have a pinned tool have huddled round it.
// 3. The same layouts, once those jobs have reached from one pinned tool toward another.
// Otherwise it takes the tidiest of those, or if none fitted, packs the tools by size. Last, it
// moves each tool that can still join its job's pins.
fn arrange_round(pinned_only: Board, tools: Tools) -> Board? {
  proved require has_only(pinned_only, tools)
  claim if result is some(board) {
    board.keeps_panel_and_pins_of(pinned_only) and has_exactly(board, tools)
  }

  var best: Board? = none
  var least = (Int.max_value(), 0)
  for start in gathering.starts(pinned_only, tools) {
    invariant if best is some(it) {
      it.keeps_panel_and_pins_of(pinned_only) and has_exactly(it, tools)
    }

    for wishes in layouts.by_job(pinned_only.panel, tools) {
      invariant if best is some(it) {
        it.keeps_panel_and_pins_of(pinned_only) and has_exactly(it, tools)
      }

      board = settle(start, tools, wishes) else continue
      strays = groups.strays(board)
      if strays.is_empty() { return board }

      // In a tie, it's better that a job is with its pinned tool.
      untidiness = (Int(strays.size), strays.count(id => board.pinned.has(id)))
      if untidiness < least { (best, least) = (some(board), untidiness) }
    }
  }

  chosen = best else try settle(pinned_only, tools, layouts.packed_by_size(tools))
  gathering.drawn_to_pins(chosen)
}

// Grants the wishes of the tools that aren't on `start` yet. Gives none if one fits nowhere.
fn settle(start: Board, tools: Tools, wishes: [Wish]) -> Board? {
  proved require has_only(start, tools) and is_for_all(wishes, tools)
  claim if result is some(board) {
    board.keeps_panel_and_pins_of(start) and has_exactly(board, tools)
  }

  var board = copy start
  for wish in wishes {
    // Whatever is on the board so far came from `tools`, unchanged.
    invariant board.keeps_panel_and_pins_of(start) and has_only(board, tools)

    if not start.places.has(wish.id) and not grant(edit board, wish, tools) { return none }
  }

  // An early tool may have taken a nook that the rest of its job couldn't follow it into.
  for id in groups.strays(board) {
    // Every tool is on the board by now, and one that can't be moved stays where it is.
    invariant board.keeps_panel_and_pins_of(start) and has_exactly(board, tools)

    _ = grant(edit board, Wish { id, seat: none }, tools)
  }

  board
}

// Returns false if the tool fits nowhere.
fn grant(edit board: Board, wish: Wish, tools: Tools) -> Bool {
  claim board.keeps_panel_and_pins_of(old board)
  claim if has_only(old board, tools) { has_only(board, tools) }
  claim if result { board.places.has(wish.id) }
  claim every id: Int {
    if (old board).places.has(id) { board.places.has(id) }
  }

  if board.pinned.has(wish.id) { return true }
  tool = tools[wish.id]
  found = match wish.seat {
    some(seat) => search.nearest_place(board, wish.id, tool, search.hole_for_seat(tool, seat))
    none => groups.place_with_job(board, wish.id, tool)
  }

  board.hang_allowed(wish.id, found else return false)
  true
}
