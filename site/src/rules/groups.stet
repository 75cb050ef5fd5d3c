// Keeping the tools for one job close together.
import ../geometry/point { Point, point }
import ./board { Board }
import ./design { Job }
import ./panel { Hole }
import ./place { Place }
import ./search
import ./tool { Tool }

// Two tools are close if the gap between their boxes is at most a hand's width, in millimeters.
pub const hand_width = 100.0

// The ids of a job's tools, in groups that are linked by closeness. The largest group is first.
pub fn clusters(board: Board, job: Job) -> List<List<Int>> {
  var found = List<List<Int>>()
  for id in ids_for(board, job) {
    var joined: List<Int> = [id]
    var apart = List<List<Int>>()
    for cluster in found {
      is_close = cluster.any(other => gap(board.places[id], board.places[other]) <= hand_width)
      if is_close { joined.extend(cluster) } else { apart.push(cluster) }
    }

    found = apart + [joined.sorted()]
  }

  found.sorted_by(cluster => (-cluster.size, cluster[0]))
}

pub fn ids_for(board: Board, job: Job) -> List<Int> {
  board.places.keys().filter(id => board.places[id].tool.design.job == job).sorted()
}

// The tools that hang apart from the main group of their job.
pub fn strays(board: Board) -> List<Int> {
  var found = List<Int>()
  for job in Job.all {
    for rank, cluster in clusters(board, job) {
      if rank > 0 { found.extend(cluster) }
    }
  }

  found
}

fn gap(a: Place, b: Place) -> F64 {
  between = a.middle() - b.middle()
  reach = (a.tool.bounds.size() + b.tool.bounds.size()) / 2.0
  point(max(between.x.abs() - reach.x, 0.0), max(between.y.abs() - reach.y, 0.0)).length()
}

// Where a tool joins its job's main group: near its middle, or on the side that's toward the job's
// nearest stray, so that a few such tools may link the two.
pub type Approach = huddle | bridge

// An allowed place with the rest of the tool's job. The first of a job gets open space.
pub fn place_with_job(
  board: Board,
  id: Int,
  tool: Frozen<Tool>,
  approach: Approach = :huddle,
) -> Place? {
  claim if result is some(found) { identical(found.tool, tool) and board.allows(id, found) }

  // "There's no room" is said only when it's true.
  claim every hole: Hole {
    if board.panel.is_in_grid(hole) and board.allows(id, Place { tool, hole }) {
      result is not none
    }
  }

  var others = copy board
  others.take_down(id)
  job = clusters(others, tool.design.job).map(ids => ids.map(other => others.places[other]))
  main = job.first() else []
  aim = if main.is_empty() { roomiest_spot(others) } else { aim_for(main, job[1..], approach) }
  wanted = search.hole_for_seat(tool, aim - tool.bounds.middle())
  nearest = try search.nearest_place(board, id, tool, wanted)
  if main.is_empty() or is_beside(nearest, main) { return nearest }

  // The place that's nearest the middle of a long group can be beyond another job's tools.
  nearest_beside(board, id, tool, main, aim) else nearest
}

// For a tool whose group has no pinned tool, an allowed place beside a group of its job that has.
pub fn place_by_pins(board: Board, id: Int) -> Place? {
  require board.places.has(id)
  claim if result is some(found) {
    identical(found.tool, board.places[id].tool) and board.allows(id, found)
  }

  tool = board.places[id].tool
  with_pins = clusters(board, tool.design.job).filter(ids => ids.any(it => board.pinned.has(it)))
  if with_pins.is_empty() or with_pins.any(ids => ids.has(id)) { return none }
  group = with_pins.flat_map(ids => ids.map(other => board.places[other]))
  nearest_beside(board, id, tool, group, middle_of(group))
}

fn nearest_beside(board: Board, id: Int, tool: Frozen<Tool>, group: [Place], aim: Point) -> Place? {
  claim if result is some(found) { identical(found.tool, tool) and board.allows(id, found) }

  allowed = search.open_holes(board, id, tool).map(hole => Place { tool, hole })
  allowed.filter(place => is_beside(place, group)).min_by(place => place.middle().distance_to(aim))
}

fn aim_for(main: [Place], apart: [List<Place>], approach: Approach) -> Point {
  if approach == :huddle or apart.is_empty() { return middle_of(main) }
  pairs = apart.flat_map(group => group.flat_map(stray => main.map(it => (stray, it))))
  (nearest, _) = pairs.min_by(((stray, it)) => gap(stray, it)) else panic("no group is empty")
  nearest.middle()
}

fn is_beside(place: Place, group: [Place]) -> Bool {
  group.any(other => gap(place, other) <= hand_width)
}

fn middle_of(group: [Place]) -> Point {
  var total = Point {}
  for place in group { total += place.middle() }
  total / F64(group.size)
}

// Of a hundred spots, the one that's furthest from the tools and the edges.
fn roomiest_spot(board: Board) -> Point {
  size = board.panel.size()
  spots = List.filled_by(100, i => {
    point(size.x * (F64(i % 10) + 0.5), size.y * (F64(i / 10) + 0.5)) / 10.0
  })

  spots.max_by(spot => room_at(board, spot)) else Point {}
}

// An edge counts as twice as far as it is, since no neighbor will grow from there.
fn room_at(board: Board, spot: Point) -> F64 {
  rest = board.panel.size() - spot
  var room = 2.0 * min(min(spot.x, rest.x), min(spot.y, rest.y))
  for _, other in board.places { room = min(room, other.middle().distance_to(spot)) }
  room
}
