// What a strip of the plane holds of a polygon. All of this is about floats as they really round.
part of polygon

// Whether the polygon has a point at the height y, somewhere from `left` to `right`. A walk to the
// left from such a point either meets the border, or is still inside when it gets to `left`.
pub spec fn reaches(sides: [Edge], y: F64, left: F64, right: F64) -> Bool {
  opaque
  is_inside(sides, left, y) or any side in sides { side.passes(y, left, right) }
}

pub spec fn Edge.is_in_range(self) -> Bool { is_in_range(@from) and is_in_range(@to) }

pub spec fn Edge.spans(self, x: F64) -> Bool { @from.x != @to.x and is_between(x, @from.x, @to.x) }

pub spec fn Edge.is_within(self, low: F64, high: F64) -> Bool {
  low <= @from.x <= high and low <= @to.x <= high
}

// Each edge ends where the next one starts.
pub spec fn is_closed(sides: [Edge]) -> Bool {
  opaque
  every i, side in sides {
    side.is_in_range()
      and identical(side.to, sides[if i + 1 == sides.size { 0 } else { i + 1 }].from)
  }
}

// What's in a strip is in any wider one.
pub proof fn reaches_wider(sides: [Edge], y: F64, left: F64, start: F64, end: F64, right: F64) {
  require is_closed(sides) and left <= start <= end <= right and not y.is_nan()
  require reaches(sides, y, start, end)
  claim reaches(sides, y, left, right)

  prove every side in sides {
    if side.passes(y, start, end) or side.passes(y, left, start) { side.passes(y, left, right) }
  } by {
    passes_wider(side, y, left, start, end, right)
    passes_wider(side, y, left, left, start, right)
  }

  if not any side in sides { side.passes(y, left, start) } { stays_inside(sides, y, left, start) }
}

// What's in a strip is in one of its halves.
pub proof fn reaches_a_half(sides: [Edge], y: F64, left: F64, middle: F64, right: F64) {
  require is_closed(sides) and left <= middle <= right and reaches(sides, y, left, right)
  claim reaches(sides, y, left, middle) or reaches(sides, y, middle, right)

  prove every side in sides {
    if side.passes(y, left, right) {
      side.passes(y, left, middle) or side.passes(y, middle, right)
    }
  } by {
    passes_a_half(side, y, left, middle, right)
  }
}

// A level walk that meets no edge ends inside just if it starts inside.
proof fn stays_inside(sides: [Edge], y: F64, left: F64, right: F64) {
  require is_closed(sides) and left <= right and not y.is_nan()
  require every side in sides { not side.passes(y, left, right) }
  claim is_inside(sides, left, y) == is_inside(sides, right, y)

  if sides.size > 0 { counts_along(sides, sides.size, y, left, right) }
}

// The corners that are straight above such a walk.
spec fn is_overhead(corner: Point, y: F64, left: F64, right: F64) -> Bool {
  left < corner.x <= right and corner.y < y
}

// Going along the border, each edge that enters or leaves the space above the walk is above just
// one of the walk's ends. The border comes back to where it started, so there's an even number.
proof fn counts_along(sides: [Edge], done: Size, y: F64, left: F64, right: F64) {
  require is_closed(sides) and 1 <= done <= sides.size and left <= right and not y.is_nan()
  require every side in sides { not side.passes(y, left, right) }
  claim (sides[..done].count(side => side.is_above(left, y)) % 2
      == sides[..done].count(side => side.is_above(right, y)) % 2)
    == (is_overhead(sides[0].from, y, left, right)
      == is_overhead(sides[done - 1].to, y, left, right))

  is_above_one_end(sides[done - 1], y, left, right)
  if done > 1 { counts_along(sides, done - 1, y, left, right) }
}

proof fn is_above_one_end(side: Edge, y: F64, left: F64, right: F64) {
  require side.is_in_range()
    and left <= right
    and not y.is_nan()
    and not side.passes(y, left, right)
  claim (side.is_above(left, y) == side.is_above(right, y))
    == (is_overhead(side.from, y, left, right) == is_overhead(side.to, y, left, right))

  (start, end) = (max(left, min(side.from.x, side.to.x)), min(right, max(side.from.x, side.to.x)))
  if side.from.x != side.to.x and start <= end {
    keeps_order(side, start, end)
    prove every x in [left, right, side.from.x, side.to.x] {
      if start <= x <= end { is_between(side.y_at(x), side.y_at(start), side.y_at(end)) }
    } by {
      keeps_order(side, start, x)
      keeps_order(side, x, end)
    }

    starts_at_its_corner(side)
  }
}

proof fn passes_wider(side: Edge, y: F64, left: F64, start: F64, end: F64, right: F64) {
  require side.is_in_range() and left <= start <= end <= right
  claim if side.passes(y, start, end) { side.passes(y, left, right) }

  (low, high) = (min(side.from.x, side.to.x), max(side.from.x, side.to.x))
  if side.from.x != side.to.x and max(start, low) <= min(end, high) {
    keeps_order(side, max(left, low), max(start, low))
    keeps_order(side, max(start, low), min(end, high))
    keeps_order(side, min(end, high), min(right, high))
  }
}

// A strip needn't be any wider than the polygon.
pub proof fn passes_within(side: Edge, y: F64, left: F64, right: F64, low: F64, high: F64) {
  require side.is_in_range() and side.is_within(low, high) and side.passes(y, left, right)
  claim not y.is_nan()
    and max(left, low) <= min(right, high)
    and side.passes(y, max(left, low), min(right, high))

  (first, last) = (min(side.from.x, side.to.x), max(side.from.x, side.to.x))

  // Zero and negative zero are equal without being identical, and the steps below allow for that.
  prove identical(max(max(left, low), first), max(left, first)) or max(left, first) == 0.0
  if side.from.x != side.to.x {
    keeps_order(side, max(left, first), max(max(left, low), first))
    keeps_order(side, max(max(left, low), first), max(left, first))
    keeps_order(side, min(right, last), min(min(right, high), last))
    keeps_order(side, min(min(right, high), last), min(right, last))
  }
}

proof fn passes_a_half(side: Edge, y: F64, left: F64, middle: F64, right: F64) {
  require side.is_in_range() and left <= middle <= right and side.passes(y, left, right)
  claim side.passes(y, left, middle) or side.passes(y, middle, right)

  (low, high) = (min(side.from.x, side.to.x), max(side.from.x, side.to.x))
  if side.from.x != side.to.x {
    if low <= middle <= high {
      keeps_order(side, max(left, low), max(middle, low))
      keeps_order(side, max(middle, low), min(middle, high))
    }
  }
}

proof fn starts_at_its_corner(side: Edge) {
  require side.is_in_range() and side.from.x != side.to.x
  claim side.y_at(side.from.x) == side.from.y
}

// From left to right an edge only ever goes one way, since rounding never swaps two numbers.
pub proof fn keeps_order(side: Edge, a: F64, b: F64) {
  require side.is_in_range() and side.spans(a) and side.spans(b) and a <= b
  claim if (side.from.x < side.to.x) == (side.from.y <= side.to.y) {
    side.y_at(a) <= side.y_at(b)
  } else {
    side.y_at(b) <= side.y_at(a)
  }

  (run, fall) = (side.to.x - side.from.x, side.to.y - side.from.y)
  (near, far) = (fall * (a - side.from.x), fall * (b - side.from.x))
  product_keeps_order(fall, a - side.from.x, b - side.from.x)
  if side.from.y <= side.to.y {
    quotient_keeps_order(side.from.y, near, far, run)
  } else {
    quotient_keeps_order(side.from.y, far, near, run)
  }
}

proof fn product_keeps_order(factor: F64, a: F64, b: F64) {
  require -1.0e5 <= factor <= 1.0e5 and -1.0e5 <= a <= b <= 1.0e5
  claim if factor >= 0.0 { factor * a <= factor * b } else { factor * b <= factor * a }
  claim (factor * a).abs() <= 1.0e11 and (factor * b).abs() <= 1.0e11
}

proof fn quotient_keeps_order(base: F64, a: F64, b: F64, divisor: F64) {
  require -1.0e5 <= base <= 1.0e5 and -1.0e11 <= a <= b <= 1.0e11
  require -1.0e5 <= divisor <= 1.0e5 and divisor != 0.0
  claim if divisor > 0.0 {
    base + a / divisor <= base + b / divisor
  } else {
    base + b / divisor <= base + a / divisor
  }

  prove if divisor > 0.0 { a / divisor <= b / divisor } else { b / divisor <= a / divisor }
}
