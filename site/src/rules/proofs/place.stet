// From the rule, which is about rectangles in whole tenths, to the true outlines in millimeters.
part of place

// What the rule says of the rectangles is true of every point that they cover.
pub proof fn Place.keeps_apart(self, other: Place, rise: F64, spot: Point, other_spot: Point) {
  require not @is_blocked_by(other) and 0.0 <= rise <= millimeters(@tool.lift)
  require polygon.has(@tool.outline(), spot)
  require polygon.has(other.tool.outline(), other_spot)
    or other.tool.design.hook.body().holds(other_spot)
  claim are_apart(@seat() + spot - point(0.0, rise), other.seat() + other_spot)

  if @tool.cover.first_where(part => part.holds(spot)) is some(part) {
    still =
      other.tool.cover.first_where(it => it.holds(other_spot)) else other.tool.design.hook.body()

    // Each point has a rectangle, and the rule has kept those two apart.
    prove still.holds(other_spot) and not meets(part, @tool.lift, @offset_from(other), still)
    points_keep_apart(self, other, part, still, rise, spot, other_spot)
  }
}

pub proof fn Place.stays_within(self, panel: Panel, spot: Point) {
  require @is_within(panel) and polygon.has(@tool.outline(), spot)
  claim -0.01 <= (@seat() + spot).x <= panel.size().x + 0.01
  claim -0.01 <= (@seat() + spot).y <= panel.size().y + 0.01

  if @tool.cover.first_where(part => part.holds(spot)) is some(part) {
    prove @tool.bounds.encloses(part)
    lies_between(@seat_x(), part.left, part.right, 0, spot.x, 0.0)
    lies_between(@seat_y(), part.top, part.bottom, 0, spot.y, 0.0)
  }
}

proof fn points_keep_apart(
  place: Place,
  other: Place,
  part: Rect,
  still: Rect,
  rise: F64,
  spot: Point,
  other_spot: Point,
) {
  require not meets(part, place.tool.lift, place.offset_from(other), still)
  require 0.0 <= rise <= millimeters(place.tool.lift)
    and part.holds(spot)
    and still.holds(other_spot)
  claim are_apart(place.seat() + spot - point(0.0, rise), other.seat() + other_spot)

  (x, y, other_x, other_y) = (place.seat_x(), place.seat_y(), other.seat_x(), other.seat_y())
  prove -60_000 <= x <= 60_000 and -60_000 <= y <= 60_000
  prove -60_000 <= other_x <= 60_000 and -60_000 <= other_y <= 60_000
  lies_between(x, part.left, part.right, 0, spot.x, 0.0)
  lies_between(y, part.top, part.bottom, place.tool.lift, spot.y, rise)
  lies_between(other_x, still.left, still.right, 0, other_spot.x, 0.0)
  lies_between(other_y, still.top, still.bottom, 0, other_spot.y, 0.0)
  (here, there) = (place.seat() + spot - point(0.0, rise), other.seat() + other_spot)
  stays_beyond(x + part.right, other_x + still.left, here.x, there.x)
  stays_beyond(other_x + still.right, x + part.left, there.x, here.x)
  stays_beyond(y + part.bottom, other_y + still.top, here.y, there.y)
  stays_beyond(other_y + still.bottom, y + part.top - place.tool.lift, there.y, here.y)
}

// The same for a fixture, whose points are measured from the board's corner.
pub proof fn Place.keeps_off(self, fixture: Fixture, rise: F64, spot: Point, other: Point) {
  require not @clashes(fixture, :lift) and 0.0 <= rise <= millimeters(@tool.lift)
  require polygon.has(@tool.outline(), spot) and fixture.has(other)
  claim are_apart(@seat() + spot - point(0.0, rise), other)

  if @tool.cover.first_where(part => part.holds(spot)) is some(part) {
    point_keeps_off(self, fixture, part, @tool.lift, rise, spot, other)
  }
}

pub proof fn Place.hook_keeps_off(self, fixture: Fixture, spot: Point, other: Point) {
  require not @clashes(fixture, :hook)
  require @tool.design.hook.body().holds(spot) and fixture.has(other)
  claim are_apart(@seat() + spot, other)

  point_keeps_off(self, fixture, @tool.design.hook.body(), 0, 0.0, spot, other)
}

proof fn point_keeps_off(
  place: Place,
  fixture: Fixture,
  part: Rect,
  lift: Lift,
  rise: F64,
  spot: Point,
  other: Point,
) {
  require not meets(part, lift, place.offset_from_corner(), fixture.area())
  require 0.0 <= rise <= millimeters(lift) and part.holds(spot) and fixture.has(other)
  claim are_apart(place.seat() + spot - point(0.0, rise), other)

  (x, y, area) = (place.seat_x(), place.seat_y(), fixture.area())
  lies_between(x, part.left, part.right, 0, spot.x, 0.0)
  lies_between(y, part.top, part.bottom, lift, spot.y, rise)
  lies_in_fixture(fixture.left, fixture.left + fixture.width, other.x)
  lies_in_fixture(fixture.top, fixture.top + fixture.height, other.y)
  here = place.seat() + spot - point(0.0, rise)

  // The rectangle is clear to the fixture's left, to its right, above it or below it.
  stays_beyond(x + part.right, area.left, here.x, other.x)
  stays_beyond(area.right, x + part.left, other.x, here.x)
  stays_beyond(y + part.bottom, area.top, here.y, other.y)
  stays_beyond(area.bottom, y + part.top - lift, other.y, here.y)
}

// One coordinate of a point in a fixture, in tenths.
proof fn lies_in_fixture(low: Int, high: Int, at: F64) {
  require -1000 <= low <= high <= 7000 and F64(low) <= at <= F64(high)
  claim F64(low * 10) - 0.1 <= at * 10.0 <= F64(high * 10) + 0.1
  claim -50_000.0 <= at <= 50_000.0
}

// One coordinate of a rising point on the board, against those of its rectangle.
proof fn lies_between(seat: Int, low: Tenths, high: Tenths, lift: Lift, at: F64, rise: F64) {
  require -60_000 <= seat <= 60_000 and F64(low) - 0.01 <= at * 10.0 <= F64(high) + 0.01
  require 0.0 <= rise <= millimeters(lift)
  claim F64(seat + low - lift) - 0.1
    <= (millimeters(seat) + at - rise) * 10.0
    <= F64(seat + high) + 0.1
  claim -50_000.0 <= millimeters(seat) + at - rise <= 50_000.0

  prove -10_001.0 <= at <= 10_001.0
}

// The rule leaves more than the clearance, so a whole tenth is spare for rounding.
proof fn stays_beyond(end: Int, start: Int, a: F64, b: F64) {
  require -400_000 <= end <= 400_000 and -400_000 <= start <= 400_000
  require -50_000.0 <= a <= 50_000.0 and -50_000.0 <= b <= 50_000.0
  require a * 10.0 <= F64(end) + 0.1 and F64(start) - 0.1 <= b * 10.0
  claim if end + 40 < start { b - a > 4.0 and a - b < -4.0 }
}
