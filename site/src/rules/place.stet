// A tool in a particular place, and what it means for one tool to be in another's way,
// or too near a fixture.
import ../geometry/point { Point, point }
import ../geometry/polygon
import ../geometry/rect { Rect, Tenths, millimeters }
import ./fixture { Fixture }
import ./panel { Hole, Panel }
import ./tool { Lift, Tool }

part proofs/place

// A hand wobbles, so a tool's path keeps this many tenths of a millimeter from everything else.
pub const clearance = 40

// `hole` takes the top left peg of the tool's hook.
pub data Place { tool: Frozen<Tool>, hole: Hole } where hole.column < 200 and hole.row < 200

pub fn Place.pegs(self) -> List<Hole> { @tool.design.hook.pegs(@hole) }
pub fn Place.seat_x(self) -> Int { @hole.x() + @tool.design.hook.seat_x() }
pub fn Place.seat_y(self) -> Int { @hole.y() + @tool.design.hook.seat_y() }
pub fn Place.seat(self) -> Point { point(millimeters(@seat_x()), millimeters(@seat_y())) }
pub fn Place.middle(self) -> Point { @seat() + @tool.bounds.middle() }

pub fn Place.is_within(self, panel: Panel) -> Bool {
  0 <= @seat_x() + @tool.bounds.left
    and @seat_x() + @tool.bounds.right <= panel.width()
    and 0 <= @seat_y() + @tool.bounds.top
    and @seat_y() + @tool.bounds.bottom <= panel.height()
}

// Whether it could hang here if it had the panel to itself.
pub fn Place.fits_on(self, panel: Panel) -> Bool {
  @is_within(panel) and @is_clear_of(panel.fixtures) and @pegs().all(peg => panel.has_hole(peg))
}

pub fn Place.shares_hole_with(self, other: Place) -> Bool {
  claim result == any peg in @pegs() { other.pegs().has(peg) }

  // Hooks are small, so those that are far apart can't share a hole.
  if (@hole.column - other.hole.column).abs() > 1 or (@hole.row - other.hole.row).abs() > 1 {
    return false
  }

  @pegs().any(peg => other.pegs().has(peg))
}

// Whether lifting this tool off would bring it too near the other tool, or the other's hook.
pub fn Place.is_blocked_by(self, other: Place) -> Bool { @would_hit(other, @tool.lift) }

// Whether it's too near the other even at rest.
pub fn Place.crowds(self, other: Place) -> Bool { @would_hit(other, 0) }

fn Place.would_hit(self, other: Place, rise: Lift) -> Bool {
  // The tests of bounds only save time.
  claim result == any part in @tool.cover {
    meets(part, rise, @offset_from(other), other.tool.design.hook.body())
      or any still in other.tool.cover { meets(part, rise, @offset_from(other), still) }
  }

  offset = @offset_from(other)
  if not meets(@tool.bounds, rise, offset, other.tool.footprint) { return false }

  hook = other.tool.design.hook.body()
  @tool.cover.any(
    part => meets(part, rise, offset, hook)
      or (meets(part, rise, offset, other.tool.bounds)
        and other.tool.cover.any(still => meets(part, rise, offset, still)))
  )
}

// What would come too near a fixture: the tool at rest, its hook, or the tool as it's lifted off.
pub type Clash = tool | hook | lift

pub fn Place.is_clear_of(self, fixtures: [Fixture]) -> Bool {
  fixtures.all(fixture => not @clashes(fixture, :hook) and not @clashes(fixture, :lift))
}

// The first fixture that's too near, and how. The lift is blamed only if there's room at rest.
pub fn Place.first_clash(self, fixtures: [Fixture]) -> (Fixture, Clash)? {
  claim (result is none) == @is_clear_of(fixtures)
  claim if result is some((fixture, clash)) {
    fixtures.has(fixture)
      and @clashes(fixture, clash)
      and (clash == :tool or fixtures.all(it => not @clashes(it, :tool)))
      and (clash != :lift or fixtures.all(it => not @clashes(it, :hook)))
  }

  // A search asks this of every hole, and most fixtures are nowhere near.
  offset = @offset_from_corner()
  if not fixtures.any(it => meets(@tool.footprint, @tool.lift, offset, it.area())) { return none }

  if fixtures.first_where(it => @clashes(it, :tool)) is some(found) { return (found, :tool) }
  if fixtures.first_where(it => @clashes(it, :hook)) is some(found) { return (found, :hook) }
  (try fixtures.first_where(it => @clashes(it, :lift)), :lift)
}

fn Place.clashes(self, fixture: Fixture, clash: Clash) -> Bool {
  match clash {
    :tool => @would_reach(fixture.area(), 0)
    :hook => meets(@tool.design.hook.body(), 0, @offset_from_corner(), fixture.area())
    :lift => @would_reach(fixture.area(), @tool.lift)
  }
}

fn Place.would_reach(self, area: Rect, rise: Lift) -> Bool {
  // The test of bounds only saves time.
  claim result == any part in @tool.cover { meets(part, rise, @offset_from_corner(), area) }

  offset = @offset_from_corner()
  meets(@tool.bounds, rise, offset, area)
    and @tool.cover.any(part => meets(part, rise, offset, area))
}

// Where the moving tool's seat is, from the other's or from the board's corner.
data Offset { x: Int, y: Int }

fn Place.offset_from(self, other: Place) -> Offset {
  Offset { x: @seat_x() - other.seat_x(), y: @seat_y() - other.seat_y() }
}

fn Place.offset_from_corner(self) -> Offset { Offset { x: @seat_x(), y: @seat_y() } }

// Whether a rectangle comes within the clearance of another, at any time while it rises.
fn meets(moving: Rect, rise: Lift, offset: Offset, still: Rect) -> Bool {
  offset.x + moving.left - clearance <= still.right
    and offset.x + moving.right + clearance >= still.left
    and offset.y + moving.top - rise - clearance <= still.bottom
    and offset.y + moving.bottom + clearance >= still.top
}

// The rest of this file says the same point by point, for the claims.

// Whether the tool covers a point of the board, once it has been raised by `rise`.
pub spec fn Place.covers(self, x: Int, y: Int, rise: Int) -> Bool {
  any part in @tool.cover { part.has(x - @seat_x(), y + rise - @seat_y()) }
}

// Whether a point of the board is taken by the tool at rest, or by its hook.
pub spec fn Place.occupies(self, x: Int, y: Int) -> Bool {
  @covers(x, y, 0) or @tool.design.hook.body().has(x - @seat_x(), y - @seat_y())
}

// More than 4 mm apart, either across or down.
pub spec fn are_apart(a: Point, b: Point) -> Bool {
  (a.x - b.x).abs() > 4.0 or (a.y - b.y).abs() > 4.0
}
