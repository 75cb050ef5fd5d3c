// A polygon is a list of its corners, in either direction. The last one joins the first.
import ./point { Point, point }

part proofs/polygon

pub data Edge { from: Point, to: Point }

// The smallest upright box around some points.
pub data Extent { low: Point, high: Point }

pub fn Extent.size(self) -> Point { @high - @low }
pub fn Extent.middle(self) -> Point { (@low + @high) / 2.0 }

pub fn Extent.encloses(self, inner: Extent) -> Bool {
  @low.x <= inner.low.x
    and inner.high.x <= @high.x
    and @low.y <= inner.low.y
    and inner.high.y <= @high.y
}

// Whether a point is within ten meters of the origin each way, which is as far as the rules
// measure.
pub fn is_in_range(spot: Point) -> Bool {
  -10_000.0 <= spot.x <= 10_000.0 and -10_000.0 <= spot.y <= 10_000.0
}

pub fn extent(points: [Point]) -> Extent {
  claim if points.all(is_in_range) {
    is_in_range(result.low)
      and is_in_range(result.high)
      and every corner in points { result.low.x <= corner.x <= result.high.x }
  }

  var low = points.first() else Point {}
  var high = low
  for corner in points {
    low = point(min(low.x, corner.x), min(low.y, corner.y))
    high = point(max(high.x, corner.x), max(high.y, corner.y))
  }

  Extent { low, high }
}

pub fn edges(corners: [Point]) -> List<Edge> {
  claim identical(result[..], border(corners))

  List.filled_by(corners.size, i => Edge { from: corners[i], to: corners[(i + 1) % corners.size] })
}

// The greatest distance between two of the points, which is what a tape measure would give.
pub fn span(points: [Point]) -> F64 {
  var longest = 0.0
  for i, a in points {
    for b in points[..i] { longest = max(longest, a.distance_to(b)) }
  }

  longest
}

// The y of each place where the upright line at x crosses the polygon, from the top down. The line
// is inside between the first and the second, between the third and the fourth, and so on.
pub fn crossings(sides: [Edge], x: F64) -> List<F64> {
  claim if is_closed(sides) {
    every i in 1..result.size { result[i - 1] <= result[i] }
  }

  claim every y: F64 {
    result.count(found => found < y) == sides.count(side => side.is_above(x, y))
  }

  prove every side in sides {
    if is_closed(sides) and side.spans(x) { not side.y_at(x).is_nan() }
  } by {
    keeps_order(side, x, x)
  }

  var found = sides.filter(side => (side.from.x <= x) != (side.to.x <= x)).map(side => side.y_at(x))
  prove if is_closed(sides) {
    every y in found { not y.is_nan() }
  }

  found.sort()
  found
}

pub fn contains(corners: [Point], spot: Point) -> Bool {
  claim result == is_inside(border(corners), spot.x, spot.y)

  crossings(edges(corners), spot.x).count(y => y < spot.y) % 2 == 1
}

// The edge must not be upright.
pub fn Edge.y_at(self, x: F64) -> F64 {
  @from.y + (@to.y - @from.y) * (x - @from.x) / (@to.x - @from.x)
}

pub fn Edge.distance_to(self, spot: Point) -> F64 {
  along = @to - @from
  if along.length() == 0.0 { return spot.distance_to(@from) }
  share = ((spot - @from).dot(along) / along.dot(along)).clamp(0.0, 1.0)
  spot.distance_to(@from + along * share)
}

// Whether two edges cross or touch.
pub fn Edge.meets(self, other: Edge) -> Bool {
  (@separates(other) and other.separates(self))
    or @touches(other.from)
    or @touches(other.to)
    or other.touches(@from)
    or other.touches(@to)
}

fn Edge.separates(self, other: Edge) -> Bool {
  along = @to - @from
  along.cross(other.from - @from) * along.cross(other.to - @from) < -hair
}

fn Edge.touches(self, spot: Point) -> Bool { @distance_to(spot) < hair }

// Anything smaller than this is an error of rounding.
pub const hair = 0.000001

// Whether the polygon's border never crosses or touches itself.
pub fn is_simple(corners: [Point]) -> Bool {
  sides = edges(corners)
  for later in 2..sides.size {
    // Neighbors share a corner, and the first edge is a neighbor of the last.
    first = if later == sides.size - 1 { 1 } else { 0 }
    if sides[first..later - 1].any(side => side.meets(sides[later])) { return false }
  }

  true
}

pub fn borders_meet(a: [Point], b: [Point]) -> Bool {
  others = edges(b)
  edges(a).any(side => others.any(other => side.meets(other)))
}

// The rest of this file says which points are part of a polygon, for the claims.

// Whether a spot is inside the polygon, or on its border.
pub spec fn has(corners: [Point], spot: Point) -> Bool {
  is_inside(border(corners), spot.x, spot.y) or is_on_border(corners, spot)
}

pub spec fn is_on_border(corners: [Point], spot: Point) -> Bool {
  any side in border(corners) { side.passes(spot.y, spot.x - hair, spot.x + hair) }
}

pub spec fn border(corners: [Point]) -> [Edge] {
  range_list(0, corners.size).map(i => {
    Edge { from: corners[i], to: corners[if i + 1 == corners.size { 0 } else { i + 1 }] }
  })
}

// A walk straight up from inside crosses the border an odd number of times.
pub spec fn is_inside(sides: [Edge], x: F64, y: F64) -> Bool {
  sides.count(side => side.is_above(x, y)) % 2 == 1
}

pub spec fn Edge.is_above(self, x: F64, y: F64) -> Bool {
  (@from.x <= x) != (@to.x <= x) and @y_at(x) < y
}

// Whether the edge is at the height y somewhere from `left` to `right`. Rounding can leave `y_at` a
// little short of the edge's last corner, so that gap counts too.
pub spec fn Edge.passes(self, y: F64, left: F64, right: F64) -> Bool {
  (start, end) = (max(left, min(@from.x, @to.x)), min(right, max(@from.x, @to.x)))
  if not (start <= end) { return false }
  if @from.x == @to.x { return is_between(y, @from.y, @to.y) }
  is_between(y, @y_at(start), @y_at(end))
    or (left <= @to.x <= right and is_between(y, @y_at(@to.x), @to.y))
}

pub spec fn is_between(y: F64, a: F64, b: F64) -> Bool { a <= y <= b or b <= y <= a }

// The claims lean on `y_at`, so this says by itself that it gives points of the edge's line.
pub proof fn y_at_is_on_the_line(side: Edge, x: F64) {
  require is_in_range(side.from) and is_in_range(side.to) and -10_000.0 <= x <= 10_000.0
  require is_between(x, side.from.x, side.to.x) and (side.to.x - side.from.x).abs() >= 1.0e-20
  claim (side.to - side.from).cross(point(x, side.y_at(x)) - side.from).abs() <= hair
}
