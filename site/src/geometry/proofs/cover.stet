// Following one point of a polygon through the strips, until it comes to its own.
part of cover

// The polygon reaches this spot, give or take a hair, somewhere from `from` to `end`.
spec fn is_ahead(sides: [Edge], spot: Point, from: F64, end: F64) -> Bool {
  opaque
  (left, right) = (max(spot.x - polygon.hair, from), min(spot.x + polygon.hair, end))
  left <= right and not spot.y.is_nan() and polygon.reaches(sides, spot.y, left, right)
}

// Rounding aside, this many millimeters are no less than this many tenths.
spec fn is_not_left_of(length: F64, tenths: Tenths) -> Bool {
  -10_001.0 <= length <= 10_001.0 and F64(tenths) - 0.001 <= length * 10.0
}

// There's a rectangle right across the strip, at each height where the polygon is in it.
spec fn covers_strip(rects: [Rect], sides: [Edge], strip: Strip) -> Bool {
  every y: F64 {
    if polygon.reaches(sides, y, strip.from, strip.to) {
      rects.any(rect => rect.left == strip.left and rect.right == strip.right and rect.holds_y(y))
    }
  }
}

// Before the first strip, all of the polygon is still ahead.
proof fn starts_ahead(corners: [Point], sides: [Edge], extent: Extent) {
  require corners.all(polygon.is_in_range) and identical(sides, polygon.border(corners))
  require every corner in corners { extent.low.x <= corner.x <= extent.high.x }
  claim polygon.is_closed(sides)
  claim every spot: Point {
    if polygon.has(corners, spot) { is_ahead(sides, spot, extent.low.x, extent.high.x) }
  } by {
    spot_starts_ahead(sides, spot, extent.low.x, extent.high.x)
  }
}

// After a strip, what was ahead is either in its rectangles or still ahead.
proof fn is_here_or_ahead(sides: [Edge], strip: Strip, rects: [Rect], end: F64) {
  require polygon.is_closed(sides) and covers_strip(rects, sides, strip)
  require is_not_left_of(strip.from, strip.left)
  require -10_001.0 <= strip.to <= 10_001.0 and strip.to * 10.0 <= F64(strip.right) + 0.001
  claim every spot: Point {
    if is_ahead(sides, spot, strip.from, end) {
      rects.any(rect => rect.holds(spot))
        or (strip.to < end and is_ahead(sides, spot, strip.to, end))
    }
  } by {
    spot_is_here_or_ahead(sides, spot, strip.from, strip.to, end)
    is_near_strip(spot.x, strip.from, strip.to, strip.left, strip.right)
  }
}

proof fn spot_starts_ahead(sides: [Edge], spot: Point, low: F64, high: F64) {
  require polygon.is_closed(sides) and every side in sides { side.is_within(low, high) }
  require polygon.is_inside(sides, spot.x, spot.y) or any side in sides {
    side.passes(spot.y, spot.x - polygon.hair, spot.x + polygon.hair)
  }

  claim is_ahead(sides, spot, low, high)

  (left, right) = (max(spot.x - polygon.hair, low), min(spot.x + polygon.hair, high))
  if polygon.is_inside(sides, spot.x, spot.y) {
    prove any side in sides { side.is_above(spot.x, spot.y) }
    polygon.reaches_wider(sides, spot.y, left, spot.x, spot.x, right)
  } else if sides.first_where(
    side => side.passes(spot.y, spot.x - polygon.hair, spot.x + polygon.hair)
  ) is some(side) {
    polygon.passes_within(side, spot.y, spot.x - polygon.hair, spot.x + polygon.hair, low, high)
  }
}

proof fn spot_is_here_or_ahead(sides: [Edge], spot: Point, from: F64, to: F64, end: F64) {
  require polygon.is_closed(sides) and not to.is_nan() and is_ahead(sides, spot, from, end)
  claim (to < end and is_ahead(sides, spot, to, end))
    or (polygon.reaches(sides, spot.y, from, to)
      and spot.x - polygon.hair <= to
      and from <= spot.x + polygon.hair)

  (left, right) = (max(spot.x - polygon.hair, from), min(spot.x + polygon.hair, end))
  if right <= to {
    polygon.reaches_wider(sides, spot.y, from, left, right, to)
  } else if to < left {
    polygon.reaches_wider(sides, spot.y, max(spot.x - polygon.hair, to), left, right, right)
  } else {
    polygon.reaches_a_half(sides, spot.y, left, to, right)
    if polygon.reaches(sides, spot.y, left, to) {
      polygon.reaches_wider(sides, spot.y, from, left, to, to)
    } else {
      // It's in the half that's past this strip.
      polygon.reaches_wider(sides, spot.y, max(spot.x - polygon.hair, to), to, right, right)
    }
  }
}

proof fn is_near_strip(x: F64, from: F64, to: F64, left: Tenths, right: Tenths) {
  require -10_001.0 <= from <= 10_001.0 and -10_001.0 <= to <= 10_001.0
  require F64(left) - 0.001 <= from * 10.0 and to * 10.0 <= F64(right) + 0.001
  claim if x - polygon.hair <= to and from <= x + polygon.hair {
    F64(left) - 0.01 <= x * 10.0 <= F64(right) + 0.01
  }
}

proof fn tenths_keep_order(top: F64, y: F64, bottom: F64) {
  require top <= y <= bottom
  claim top * 10.0 <= y * 10.0 <= bottom * 10.0
}
