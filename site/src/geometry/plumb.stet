// Where a polygon's border meets the plumb line, which is the upright line through the origin.
import ./point { Point, point }
import ./polygon { Edge, border, hair, is_inside, is_on_border }

// Whether it does so anywhere from `top` to `bottom`.
pub fn meets_border(corners: [Point], top: F64, bottom: F64) -> Bool {
  require corners.all(polygon.is_in_range) and top <= 0.0 <= bottom
  claim result == any y: F64 { top <= y <= bottom and is_on_border(corners, point(0.0, y)) }

  // If it doesn't, that whole stretch is on the same side of the border as the origin.
  claim result or every y: F64 {
    if top <= y <= bottom {
      is_inside(border(corners), 0.0, y) == is_inside(border(corners), 0.0, 0.0)
    }
  }

  sides = polygon.edges(corners)
  if sides.any(side => meets_edge(side, top, bottom)) { return true }

  prove every y: F64 {
    if top <= y <= bottom { is_inside(sides, 0.0, y) == is_inside(sides, 0.0, 0.0) }
  } by {
    if top <= y <= bottom { stays_inside(sides, y, top, bottom) }
  }

  false
}

// The line is a hair wide, so that it finds an edge that runs along it or ends on it.
fn meets_edge(side: Edge, top: F64, bottom: F64) -> Bool {
  require top <= bottom
  claim result == any y: F64 { top <= y <= bottom and side.passes(y, -hair, hair) }

  (from, to) = (side.from, side.to)
  (start, end) = (max(-hair, min(from.x, to.x)), min(hair, max(from.x, to.x)))
  if start > end { return false }
  if from.x == to.x { return overlaps(from.y, to.y, top, bottom) }
  overlaps(side.y_at(start), side.y_at(end), top, bottom)
    or (-hair <= to.x <= hair and overlaps(side.y_at(to.x), to.y, top, bottom))
}

fn overlaps(a: F64, b: F64, top: F64, bottom: F64) -> Bool {
  (a <= b and a <= bottom and top <= b) or (b <= a and b <= bottom and top <= a)
}

// An edge that misses the stretch is above all of it, or above none of it.
proof fn stays_inside(sides: [Edge], y: F64, top: F64, bottom: F64) {
  require top <= y <= bottom and top <= 0.0 <= bottom
  require every side in sides { side.is_in_range() and not meets_edge(side, top, bottom) }
  claim is_inside(sides, 0.0, y) == is_inside(sides, 0.0, 0.0)

  prove every side in sides { side.is_above(0.0, y) == side.is_above(0.0, 0.0) } by {
    if side.spans(0.0) {
      polygon.keeps_order(side, max(-hair, min(side.from.x, side.to.x)), 0.0)
      polygon.keeps_order(side, 0.0, min(hair, max(side.from.x, side.to.x)))
    }
  }
}
