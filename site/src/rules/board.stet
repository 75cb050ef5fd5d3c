// A panel with tools on it. Only this file can make or change one, so the rules always hold.
import ../geometry/point { Point, point }
import ../geometry/polygon
import ../geometry/rect { millimeters }
import ./fixture { Fixture }
import ./panel { Hole, Panel }
import ./place { Clash, Place, are_apart }

pub type Board {
  pub readonly panel: Panel,
  pub readonly places: Map<Int, Place>,
  // The ids of the tools that have to stay where they are.
  pub readonly pinned: Set<Int>,
}
  // Every hook's pegs land on real holes, and no tool hangs over an edge.
  claim every _, place in @places {
    every peg in place.pegs() { @panel.has_hole(peg) }
  }
  claim every _, place in @places { place.is_within(@panel) }
  // No two hooks share a hole.
  claim every i, a in @places {
    every j, b in @places {
      i == j or every peg in a.pegs() { not b.pegs().has(peg) }
    }
  }
  // Each tool can be lifted off while all the others stay put.
  claim every i, a in @places {
    every j, b in @places { i == j or not a.is_blocked_by(b) }
  }
  // Every hook, and every tool all the way up its lift, keeps clear of the fixtures.
  claim every _, place in @places { place.is_clear_of(@panel.fixtures) }
  // A pin goes with its tool, so a new tool can't inherit one.
  claim every id in @pinned { @places.has(id) }

// Why a tool can't go in a place. Each id is that of the other tool.
pub type Refusal =
  | pinned
  | no_hole(Hole)
  | overhangs
  | near_fixture(Fixture, Clash)
  | hole_taken(id: Int)
  | crowds(id: Int)
  | blocked_by(id: Int)
  | would_block(id: Int)

pub fn Board.new(panel: Panel) -> Board {
  claim identical(result.panel, panel) and result.places.is_empty() and result.pinned.is_empty()

  Board { panel, places: Map(), pinned: Set() }
}

// Whether the rules let the tool with this id hang here. Its present place is ignored, unless it's
// pinned there.
pub spec fn Board.allows(self, id: Int, place: Place) -> Bool {
  (if @pinned.has(id) { place.hole == @places[id].hole })
    and (every peg in place.pegs() { @panel.has_hole(peg) })
    and place.is_within(@panel)
    and place.is_clear_of(@panel.fixtures)
    and every other_id, other in @places { other_id == id or can_be_neighbors(place, other) }
}

// The same tools are pinned, and each one's top left peg is in the same hole.
pub spec fn Board.keeps_pins_of(self, before: Board) -> Bool {
  every id: Int {
    @pinned.has(id) == before.pinned.has(id)
      and if before.pinned.has(id) { @places[id].hole == before.places[id].hole }
  }
}

pub spec fn Board.keeps_panel_and_pins_of(self, before: Board) -> Bool {
  identical(@panel, before.panel) and @keeps_pins_of(before)
}

spec fn can_be_neighbors(a: Place, b: Place) -> Bool {
  (every peg in a.pegs() { not b.pegs().has(peg) })
    and not a.is_blocked_by(b)
    and not b.is_blocked_by(a)
}

// The first thing that's wrong with a place, if anything is.
pub fn Board.refusal(self, id: Int, place: Place) -> Refusal? {
  claim (result is none) == @allows(id, place)

  if @pinned.has(id) and place.hole != @places[id].hole { return :pinned }
  if not place.is_within(@panel) { return :overhangs }
  if place.pegs().first_where(peg => not @panel.has_hole(peg)) is some(peg) { return :no_hole(peg) }

  if place.first_clash(@panel.fixtures) is some((fixture, clash)) {
    return :near_fixture(fixture, clash)
  }

  // A hole that's taken is the plainest reason, so it comes before any other neighbor's.
  for other_id, other in @places {
    if other_id != id and place.shares_hole_with(other) { return :hole_taken(other_id) }
  }

  for other_id, other in @places {
    invariant every seen_id, seen in @places {
      _rest.has(seen_id) or seen_id == id or can_be_neighbors(place, seen)
    }

    if other_id != id and conflict(place, other_id, other) is some(found) { return found }
  }

  none
}

pub fn conflict(place: Place, other_id: Int, other: Place) -> Refusal? {
  claim (result is none) == can_be_neighbors(place, other)

  if place.shares_hole_with(other) { return :hole_taken(other_id) }
  if place.is_blocked_by(other) {
    return if place.crowds(other) { :crowds(other_id) } else { :blocked_by(other_id) }
  }

  if other.is_blocked_by(place) { :would_block(other_id) } else { none }
}

// Hangs a new tool, or moves or replaces the one that has this id.
pub fn Board.hang(edit self, id: Int, place: Place) fails Refusal {
  claim succeeds == (old self).allows(id, place)
  claim if fails { identical(self, old self) } else { identical(@places.get(id), some(place)) }
  claim identical(@panel, old @panel) and @keeps_pins_of(old self)
  claim every other_id: Int {
    other_id == id or identical(@places.get(other_id), (old @places).get(other_id))
  }

  if @refusal(id, place) is some(found) { fail found }
  @places[id] = place
}

// For a place that's known to be allowed, such as one that a search has found.
pub fn Board.hang_allowed(edit self, id: Int, place: Place) {
  proved require @allows(id, place)

  @hang(id, place) catch _ { panic("the place is proved to be allowed") }
}

pub fn Board.take_down(edit self, id: Int) {
  claim not @places.has(id) and identical(@panel, old @panel)
  claim every other_id: Int {
    other_id == id or identical(@places.get(other_id), (old @places).get(other_id))
  }

  claim every other_id: Int {
    @pinned.has(other_id) == (other_id != id and (old @pinned).has(other_id))
  }

  @pinned.swap_remove(id)
  @places.retain((other_id, _) => other_id != id)
}

pub fn Board.set_pinned(edit self, id: Int, is_pinned: Bool) {
  require @places.has(id)
  claim identical(@places, old @places) and identical(@panel, old @panel)
  claim every other_id: Int {
    @pinned.has(other_id) == if other_id == id { is_pinned } else { (old @pinned).has(other_id) }
  }

  if is_pinned { @pinned.add(id) } else { @pinned.swap_remove(id) }
}

// Puts the same tools in the same places on another panel. Returns false if one wouldn't fit.
pub fn Board.change_panel(edit self, panel: Panel) -> Bool {
  claim result == every _, place in @places {
    place.is_within(panel)
      and place.is_clear_of(panel.fixtures)
      and every peg in place.pegs() { panel.has_hole(peg) }
  }

  claim identical(@places, old @places) and identical(@pinned, old @pinned)
  claim identical(@panel, if result { panel } else { old @panel })

  fits = @places.all((_, place) => place.fits_on(panel))
  if fits { @panel = panel }
  fits
}

// A pinned tool that couldn't stay where it is on another panel, if there is one.
pub fn Board.pinned_misfit(self, panel: Panel) -> Place? {
  claim (result is none) == every id in @pinned { @places[id].fits_on(panel) }
  claim if result is some(place) {
    not place.fits_on(panel) and any id in @pinned { identical(@places[id], place) }
  }

  @places[try @pinned.keys().first_where(id => not @places[id].fits_on(panel))]
}

pub fn Board.unused_id(self) -> Int {
  claim not @places.has(result)

  (@places.keys().max() else 0) + 1
}

// Whatever tool or hook takes a pinned one's place, its top left peg goes in the very same hole.
pub proof fn a_pinned_peg_stays_put(board: Board, id: Int, place: Place) {
  require board.pinned.has(id) and board.allows(id, place)
  claim if place.pegs() returns after and board.places[id].pegs() returns before {
    after[0] == before[0]
  }
}

// A pin gets in the way of nothing else: not another tool, nor a change to its own in that hole.
pub proof fn pins_refuse_only_their_own_moves(
  board: Board,
  unpinned: Board,
  id: Int,
  place: Place,
) {
  require identical(unpinned.panel, board.panel) and identical(unpinned.places, board.places)
  require unpinned.pinned.is_empty()
  require not board.pinned.has(id) or place.hole == board.places[id].hole
  claim board.allows(id, place) == unpinned.allows(id, place)
}

// The harm that the rules are there to prevent: at no height of its lift does any point of a tool
// come within 4 mm of another tool, or of another hook.
pub proof fn lifting_knocks_nothing_down(
  board: Board,
  id: Int,
  other_id: Int,
  rise: Int,
  x: Int,
  y: Int,
) {
  require board.places.has(id) and board.places.has(other_id) and id != other_id
  require 0 <= rise <= board.places[id].tool.lift and board.places[id].covers(x, y, rise)
  claim every near_x in x - 40..=x + 40 {
    every near_y in y - 40..=y + 40 { not board.places[other_id].occupies(near_x, near_y) }
  }
}

// The same of the true outlines, in millimeters. `spot` is any point of the lifted tool, and
// `other` is any point of another tool or its hook. Each is measured from its own seat.
pub proof fn outlines_keep_apart(
  board: Board,
  id: Int,
  other_id: Int,
  rise: F64,
  spot: Point,
  other: Point,
) {
  require board.places.has(id) and board.places.has(other_id) and id != other_id
  require 0.0 <= rise <= millimeters(board.places[id].tool.lift)
  require polygon.has(board.places[id].tool.outline(), spot)
  require polygon.has(board.places[other_id].tool.outline(), other)
    or board.places[other_id].tool.design.hook.body().holds(other)
  claim are_apart(
    board.places[id].seat() + spot - point(0.0, rise),
    board.places[other_id].seat() + other,
  )

  board.places[id].keeps_apart(board.places[other_id], rise, spot, other)
}

// Nor does any point of a true outline, at any height of its lift, come within 4 mm of a fixture.
// `spot` is measured from the tool's seat, and `other` from the board's corner.
pub proof fn outlines_keep_off_fixtures(
  board: Board,
  id: Int,
  fixture: Fixture,
  rise: F64,
  spot: Point,
  other: Point,
) {
  require board.places.has(id) and board.panel.fixtures.has(fixture) and fixture.has(other)
  require 0.0 <= rise <= millimeters(board.places[id].tool.lift)
  require polygon.has(board.places[id].tool.outline(), spot)
  claim are_apart(board.places[id].seat() + spot - point(0.0, rise), other)

  board.places[id].keeps_off(fixture, rise, spot, other)
}

// Nor does any point of the room that's kept for a hook.
pub proof fn hooks_keep_off_fixtures(
  board: Board,
  id: Int,
  fixture: Fixture,
  spot: Point,
  other: Point,
) {
  require board.places.has(id) and board.panel.fixtures.has(fixture) and fixture.has(other)
  require board.places[id].tool.design.hook.body().holds(spot)
  claim are_apart(board.places[id].seat() + spot, other)

  board.places[id].hook_keeps_off(fixture, spot, other)
}

// No point of a true outline is over an edge, by more than a hundredth of a millimeter's rounding.
pub proof fn outlines_stay_on_the_board(board: Board, id: Int, spot: Point) {
  require board.places.has(id) and polygon.has(board.places[id].tool.outline(), spot)
  claim -0.01 <= (board.places[id].seat() + spot).x <= board.panel.size().x + 0.01
  claim -0.01 <= (board.places[id].seat() + spot).y <= board.panel.size().y + 0.01

  board.places[id].stays_within(board.panel, spot)
}
