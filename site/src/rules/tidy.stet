// Rearranges a whole board by job. The layouts here are only wishes: each tool then goes in the
// allowed place that's nearest its wish, so no layout can break a rule.
import ../geometry/point { Point, point }
import ../geometry/rect { millimeters }
import ../geometry/shelves
import ./board { Board }
import ./design { Job }
import ./groups { Approach }
import ./panel { Columns, Panel, Rows, pitch }
import ./search
import ./tool { Tool }

pub type Tools = Map<Int, Frozen<Tool>>

// Where a tool's seat should be. With none, it goes beside the others for its job.
data Wish { id: Int, seat: Point? }

// One job's tools in rows, measured from the top left corner of them all.
data Block { size: Point, seats: List<(Int, Point)> }

// The same tools on the same panel, laid out afresh round the pinned ones. Gives none if no layout
// is as tidy as this one.
pub fn tidied(board: Board) -> Board? {
  claim if result is some(found) {
    identical(found.panel, board.panel)
      and has_tools_of(found, board)
      and found.keeps_pins_of(board)
  }

  // It never leaves more tools apart from their jobs than there were.
  claim if result is some(found)
      and groups.strays(board) returns before
      and groups.strays(found) returns after {
    after.size <= before.size
  }

  found = try rearranged(board, board.panel)
  if groups.strays(found).size <= groups.strays(board).size { found } else { none }
}

// The tools stay where they are if they can, and are otherwise rearranged.
pub fn resized(board: Board, columns: Columns, rows: Rows) -> Board? {
  claim if result is some(found) {
    found.panel.is_resized(board.panel, columns, rows)
      and has_tools_of(found, board)
      and found.keeps_pins_of(board)
  }

  panel = board.panel.resized(columns, rows)
  var changed = copy board
  if changed.change_panel(panel) { changed } else { rearranged(board, panel) }
}

// Gives none if a pinned tool can't stay on this panel, or the others can't be fitted round them.
fn rearranged(board: Board, panel: Panel) -> Board? {
  claim if result is some(found) {
    identical(found.panel, panel) and has_tools_of(found, board) and found.keeps_pins_of(board)
  }

  var pinned = copy board
  for id, _ in board.places {
    invariant pinned.keeps_pins_of(board)
    invariant every kept, place in pinned.places { identical(board.places.get(kept), some(place)) }

    if not board.pinned.has(id) { pinned.take_down(id) }
  }

  if pinned.change_panel(panel) { arrange_round(pinned, tools_on(board)) } else { none }
}

pub spec fn has_tools_of(board: Board, before: Board) -> Bool {
  every id: Int {
    board.places.has(id) == before.places.has(id)
      and if before.places.has(id) { identical(board.places[id].tool, before.places[id].tool) }
  }
}

// Hangs all of the tools on a bare panel, or gives none if no layout that it tries holds them.
pub fn arrange(panel: Panel, tools: Tools) -> Board? {
  claim if result is some(board) {
    identical(board.panel, panel) and holds_exactly(board, tools)
  }

  arrange_round(Board(panel), tools)
}

// Hangs the rest of the tools on a board that has just the pinned ones.
fn arrange_round(pinned: Board, tools: Tools) -> Board? {
  proved require holds_only(pinned, tools)
  claim if result is some(board) { is_grown_from(board, pinned) and holds_exactly(board, tools) }

  var best: Board? = none
  var least = (Int.max_value(), 0)
  for start in starts(pinned, tools) {
    invariant if best is some(it) { is_grown_from(it, pinned) and holds_exactly(it, tools) }

    for wishes in layouts(pinned.panel, tools) {
      invariant if best is some(it) { is_grown_from(it, pinned) and holds_exactly(it, tools) }

      board = settle(start, tools, wishes) else continue
      strays = groups.strays(board)
      if strays.is_empty() { return board }

      // In a tie, it's better that a job is with its pinned tool.
      untidiness = (Int(strays.size), strays.count(id => board.pinned.has(id)))
      if untidiness < least { (best, least) = (some(board), untidiness) }
    }
  }

  drawn_to_pins(best else try settle(pinned, tools, packed_by_size(tools)))
}

// Even the best layout can leave a tool away from its job's pins, with room for it beside them.
// Each move adds a tool to a pinned group, so this ends.
fn drawn_to_pins(laid_out: Board) -> Board {
  claim is_grown_from(result, laid_out) and has_tools_of(result, laid_out)

  var board = copy laid_out
  var may_move = not board.pinned.is_empty()
  while may_move {
    invariant is_grown_from(board, laid_out) and has_tools_of(board, laid_out)

    may_move = false
    for id in laid_out.places.keys() {
      invariant is_grown_from(board, laid_out) and has_tools_of(board, laid_out)

      board.hang_allowed(id, groups.place_by_pins(board, id) else continue)
      may_move = true
    }
  }

  board
}

// The usual layouts are tried first, so that pinning a tool on a tidy board leaves it tidy. Then
// the jobs that have a pinned tool get the first choice of the room round it.
fn starts(pinned: Board, tools: Tools) -> List<Board> {
  proved require holds_only(pinned, tools)
  claim every start in result { is_grown_from(start, pinned) and holds_only(start, tools) }

  var found: List<Board> = [pinned]
  for approach in Approach.all {
    if gathered(pinned, tools, approach) is some(start) and not found.has(start) {
      found.push(start)
    }
  }

  found
}

// Adds the tools whose jobs have a pinned one. The jobs take turns, so that none gets walled in.
fn gathered(pinned: Board, tools: Tools, approach: Approach) -> Board? {
  proved require holds_only(pinned, tools)
  claim if result is some(board) { is_grown_from(board, pinned) and holds_only(board, tools) }

  var board = copy pinned
  for id in tallest_first(tools) {
    if pinned.places.has(id) or groups.ids_for(pinned, tools[id].design.job).is_empty() { continue }
    board.hang_allowed(id, try groups.place_with_job(board, id, tools[id], approach: approach))
  }

  board
}

// The best-looking layouts come first.
fn layouts(panel: Panel, tools: Tools) -> List<List<Wish>> {
  claim every wishes in result { is_for_all(wishes, tools) }

  block_widths.filter_map(width => in_blocks(panel, tools, width)) + [packed_by_job(tools)]
}

// If it can, a job stays within about the width of someone's shoulders. These are in millimeters.
const block_widths = [460.0, 360.0, 310.0, 260.0, 210.0, 180.0, 155.0, 610.0, 810.0, 1210.0]

pub spec fn holds_exactly(board: Board, tools: Tools) -> Bool {
  every id: Int {
    board.places.has(id) == tools.has(id)
      and if tools.has(id) { identical(board.places[id].tool, tools[id]) }
  }
}

spec fn holds_only(board: Board, tools: Tools) -> Bool {
  every id: Int {
    if board.places.has(id) {
      tools.has(id) and identical(board.places[id].tool, tools[id])
    }
  }
}

spec fn is_grown_from(board: Board, start: Board) -> Bool {
  identical(board.panel, start.panel) and board.keeps_pins_of(start)
}

// Every tool has a wish, so none can be left behind.
spec fn is_for_all(wishes: [Wish], tools: Tools) -> Bool {
  every id: Int {
    if tools.has(id) { wishes.any(wish => wish.id == id) }
  }
}

fn tools_on(board: Board) -> Tools {
  claim holds_exactly(board, result)

  var tools = Tools()
  for id, place in board.places { tools[id] = place.tool }
  tools
}

fn settle(start: Board, tools: Tools, wishes: [Wish]) -> Board? {
  proved require holds_only(start, tools) and is_for_all(wishes, tools)
  claim if result is some(board) { is_grown_from(board, start) and holds_exactly(board, tools) }

  var board = copy start
  for wish in wishes {
    // Whatever is on the board so far came from `tools`, unchanged.
    invariant is_grown_from(board, start) and holds_only(board, tools)

    if not start.places.has(wish.id) and not grant(edit board, wish, tools) { return none }
  }

  // An early tool may have taken a nook that the rest of its job couldn't follow it into.
  for id in groups.strays(board) {
    // Every tool is on the board by now, and one that can't be moved stays where it is.
    invariant is_grown_from(board, start) and holds_exactly(board, tools)

    _ = grant(edit board, Wish { id, seat: none }, tools)
  }

  board
}

// Returns false if the tool fits nowhere.
fn grant(edit board: Board, wish: Wish, tools: Tools) -> Bool {
  claim is_grown_from(board, old board)
  claim if holds_only(old board, tools) { holds_only(board, tools) }
  claim if result { board.places.has(wish.id) }
  claim every id: Int {
    if (old board).places.has(id) { board.places.has(id) }
  }

  if board.pinned.has(wish.id) { return true }
  tool = tools[wish.id]
  found = match wish.seat {
    some(seat) => search.nearest_place(board, wish.id, tool, search.hole_for_seat(tool, seat))
    none => groups.place_with_job(board, wish.id, tool)
  }

  board.hang_allowed(wish.id, found else return false)
  true
}

// Makes a block for each job, and spreads those over the panel. Gives none if they're too tall.
fn in_blocks(panel: Panel, tools: Tools, width: F64) -> List<Wish>? {
  claim if result is some(wishes) { is_for_all(wishes, tools) }

  room = panel.size()
  jobs = Job.all.filter(job => tools.any((_, tool) => tool.design.job == job))
  blocks = jobs.map(job => block_for(job, tools, min(room.x, width)))
  sizes = blocks.map(block => block.size)
  rows = shelves.shelve(sizes, room.x)
  if shelves.total_size(rows).y > room.y { return none }
  corners = shelves.spread(sizes, rows, room)

  var wishes = List<Wish>()
  for i, block in blocks {
    invariant every earlier in blocks[..i] {
      every seat in earlier.seats { wishes.any(wish => wish.id == seat.0) }
    }

    wishes.append(block.seats.map(((id, seat)) => Wish { id, seat: corners[i] + seat }))
  }

  wishes
}

fn block_for(job: Job, tools: Tools, width: F64) -> Block {
  claim every id, tool in tools {
    if tool.design.job == job { result.seats.any(seat => seat.0 == id) }
  }

  ids = tallest_first(tools).filter(id => tools[id].design.job == job)
  sizes = ids.map(id => room_for(tools[id]))
  rows = shelves.shelve(sizes, width)
  size = shelves.total_size(rows)
  corners = shelves.spread(sizes, rows, size)
  seats = List.filled_by(ids.size, i => {
    tool = tools[ids[i]]
    seat = point(sizes[i].x / 2.0 - tool.bounds.middle().x, headroom(tool))
    (ids[i], corners[i] + seat)
  })

  Block { size, seats }
}

// The width is a whole number of holes, so that snapping keeps the spacing of a row.
fn room_for(tool: Tool) -> Point {
  step = millimeters(pitch)
  width = ((tool.bounds.size().x + 12.0) / step).ceil() * step
  point(width, headroom(tool) + millimeters(tool.bounds.bottom))
}

// The height above the seat that the hook takes, or the tool as it's lifted.
fn headroom(tool: Tool) -> F64 {
  millimeters(max(tool.lift - tool.bounds.top, -tool.design.hook.body().top))
}

// On a crowded board, each job starts as near the top left corner as it can, and huddles there.
fn packed_by_job(tools: Tools) -> List<Wish> {
  claim is_for_all(result, tools)

  var wishes = List<Wish>()
  for done, job in Job.all {
    invariant every id, tool in tools {
      if Int(tool.design.job) < done { wishes.any(wish => wish.id == id) }
    }

    ids = tallest_first(tools).filter(id => tools[id].design.job == job)
    wishes.append(ids.map(id => Wish {
      id,
      seat: if id == ids[0] { some(Point {}) } else { none },
    }))
  }

  wishes
}

// The last resort ignores the jobs.
fn packed_by_size(tools: Tools) -> List<Wish> {
  claim is_for_all(result, tools)

  tallest_first(tools).map(id => Wish { id, seat: Point {} })
}

fn tallest_first(tools: Tools) -> List<Int> {
  claim every id: Int { result.has(id) == tools.has(id) }

  tools.keys().sorted_by(id => (-room_for(tools[id]).y, id))
}
