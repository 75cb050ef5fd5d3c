// Ways to lay tools out on a panel. A layout is only a list of wishes, and knows nothing of what's
// allowed, or of what's on the board already.
import ../geometry/point { Point, point }
import ../geometry/rect { millimeters }
import ../geometry/shelves
import ./design { Job }
import ./panel { Panel, pitch }
import ./tool { Tool }
import ./tool_set { Tools }

// Where a tool's seat should be. With none, it goes beside the others for its job.
pub data Wish { id: Int, seat: Point? }

// One job's tools in rows, measured from the top left corner of them all.
data Block { size: Point, seats: List<(Int, Point)> }

// If it can, a job stays within about the width of someone's shoulders. These are in millimeters.
const block_widths = [460.0, 360.0, 310.0, 260.0, 210.0, 180.0, 155.0, 610.0, 810.0, 1210.0]

// Every tool has a wish, so none can be left behind.
pub spec fn is_for_all(wishes: [Wish], tools: Tools) -> Bool {
  every id: Int {
    if tools.has(id) { wishes.any(wish => wish.id == id) }
  }
}

// The best-looking come first: blocks of each width, and then the jobs packed close.
pub fn by_job(panel: Panel, tools: Tools) -> List<List<Wish>> {
  claim every wishes in result { is_for_all(wishes, tools) }

  block_widths.filter_map(width => in_blocks(panel, tools, width)) + [packed_by_job(tools)]
}

// Makes a block for each job, and spreads those over the panel. Gives none if they're too tall.
fn in_blocks(panel: Panel, tools: Tools, width: F64) -> List<Wish>? {
  claim if result is some(wishes) { is_for_all(wishes, tools) }

  room = panel.size()
  jobs = Job.all.filter(job => tools.any((_, tool) => tool.design.job == job))
  blocks = jobs.map(job => block_for(job, tools, min(room.x, width)))
  sizes = blocks.map(block => block.size)
  rows = shelves.shelve(sizes, room.x)
  if shelves.total_size(rows).y > room.y { return none }
  corners = shelves.spread(sizes, rows, room)

  var wishes = List<Wish>()
  for i, block in blocks {
    invariant every earlier in blocks[..i] {
      every seat in earlier.seats { wishes.any(wish => wish.id == seat.0) }
    }

    wishes.append(block.seats.map(((id, seat)) => Wish { id, seat: corners[i] + seat }))
  }

  wishes
}

fn block_for(job: Job, tools: Tools, width: F64) -> Block {
  claim every id, tool in tools {
    if tool.design.job == job { result.seats.any(seat => seat.0 == id) }
  }

  ids = tallest_first(tools).filter(id => tools[id].design.job == job)
  sizes = ids.map(id => room_for(tools[id]))
  rows = shelves.shelve(sizes, width)
  size = shelves.total_size(rows)
  corners = shelves.spread(sizes, rows, size)
  seats = List.filled_by(ids.size, i => {
    tool = tools[ids[i]]
    seat = point(sizes[i].x / 2.0 - tool.bounds.middle().x, headroom(tool))
    (ids[i], corners[i] + seat)
  })

  Block { size, seats }
}

// The width is a whole number of holes, so that snapping keeps the spacing of a row.
fn room_for(tool: Tool) -> Point {
  step = millimeters(pitch)
  width = ((tool.bounds.size().x + 12.0) / step).ceil() * step
  point(width, headroom(tool) + millimeters(tool.bounds.bottom))
}

// The height above the seat that the hook takes, or the tool as it's lifted.
fn headroom(tool: Tool) -> F64 {
  millimeters(max(tool.lift - tool.bounds.top, -tool.design.hook.body().top))
}

// On a crowded board, each job starts as near the top left corner as it can, and huddles there.
fn packed_by_job(tools: Tools) -> List<Wish> {
  claim is_for_all(result, tools)

  var wishes = List<Wish>()
  for done, job in Job.all {
    invariant every id, tool in tools {
      if Int(tool.design.job) < done { wishes.any(wish => wish.id == id) }
    }

    ids = tallest_first(tools).filter(id => tools[id].design.job == job)
    wishes.append(ids.map(id => Wish {
      id,
      seat: if id == ids[0] { some(Point {}) } else { none },
    }))
  }

  wishes
}

// The last resort ignores the jobs.
pub fn packed_by_size(tools: Tools) -> List<Wish> {
  claim is_for_all(result, tools)

  tallest_first(tools).map(id => Wish { id, seat: Point {} })
}

pub fn tallest_first(tools: Tools) -> List<Int> {
  claim every id: Int { result.has(id) == tools.has(id) }

  tools.keys().sorted_by(id => (-room_for(tools[id]).y, id))
}
