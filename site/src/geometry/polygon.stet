// A polygon is a list of its corners, in either direction. The last one joins the first.
import ./point { Point, point }

pub data Edge { from: Point, to: Point }

// The smallest upright box around some points.
pub data Extent { low: Point, high: Point }

pub fn Extent.size(self) -> Point { @high - @low }
pub fn Extent.middle(self) -> Point { (@low + @high) / 2.0 }

pub fn extent(points: [Point]) -> Extent {
  var low = points.first() else Point {}
  var high = low
  for corner in points {
    low = point(min(low.x, corner.x), min(low.y, corner.y))
    high = point(max(high.x, corner.x), max(high.y, corner.y))
  }

  Extent { low, high }
}

pub fn edges(corners: [Point]) -> List<Edge> {
  List.filled_by(corners.size, i => Edge { from: corners[i], to: corners[(i + 1) % corners.size] })
}

// The greatest distance between two of the points, which is what a tape measure would give.
pub fn span(points: [Point]) -> F64 {
  var longest = 0.0
  for i, a in points {
    for b in points[..i] { longest = max(longest, a.distance_to(b)) }
  }

  longest
}

// The y of each place where the upright line at x crosses the polygon, from the top down. The line
// is inside between the first and the second, between the third and the fourth, and so on.
pub fn crossings(sides: [Edge], x: F64) -> List<F64> {
  var found = sides.filter(side => (side.from.x <= x) != (side.to.x <= x)).map(side => side.y_at(x))
  found.sort()
  found
}

pub fn contains(corners: [Point], spot: Point) -> Bool {
  crossings(edges(corners), spot.x).count(y => y < spot.y) % 2 == 1
}

// The edge must not be upright.
pub fn Edge.y_at(self, x: F64) -> F64 {
  @from.y + (@to.y - @from.y) * (x - @from.x) / (@to.x - @from.x)
}

pub fn Edge.distance_to(self, spot: Point) -> F64 {
  along = @to - @from
  if along.length() == 0.0 { return spot.distance_to(@from) }
  share = ((spot - @from).dot(along) / along.dot(along)).clamp(0.0, 1.0)
  spot.distance_to(@from + along * share)
}

// Whether two edges cross or touch.
pub fn Edge.meets(self, other: Edge) -> Bool {
  (@separates(other) and other.separates(self))
    or @touches(other.from)
    or @touches(other.to)
    or other.touches(@from)
    or other.touches(@to)
}

fn Edge.separates(self, other: Edge) -> Bool {
  along = @to - @from
  along.cross(other.from - @from) * along.cross(other.to - @from) < -hair
}

fn Edge.touches(self, spot: Point) -> Bool { @distance_to(spot) < hair }

// Anything smaller than this is an error of rounding.
const hair = 0.000001

// Whether the polygon's border never crosses or touches itself.
pub fn is_simple(corners: [Point]) -> Bool {
  sides = edges(corners)
  for later in 2..sides.size {
    // Neighbors share a corner, and the first edge is a neighbor of the last.
    first = if later == sides.size - 1 { 1 } else { 0 }
    if sides[first..later - 1].any(side => side.meets(sides[later])) { return false }
  }

  true
}

pub fn borders_meet(a: [Point], b: [Point]) -> Bool {
  others = edges(b)
  edges(a).any(side => others.any(other => side.meets(other)))
}
