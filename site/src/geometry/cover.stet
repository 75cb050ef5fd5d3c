// Covers a polygon with thin upright rectangles, which is the form in which the rules see a tool.
// The cover errs only by being too large, and by no more than a strip's width.
import ./polygon { Edge, Extent }
import ./point { Point }
import ./rect { Rect, Tenths, millimeters }

part proofs/cover

const strip_width = 20

// Its sides are `left` and `right` in tenths, and `from` and `to` in millimeters.
data Strip { left: Tenths, right: Tenths, from: F64, to: F64 }

// A stretch of y, in millimeters.
data Span { top: F64, bottom: F64 } where top <= bottom

spec fn Span.has(self, y: F64) -> Bool { @top <= y <= @bottom }

// Every point of the polygon, inside it or on its border, is in one of the rectangles.
pub spec fn covers(rects: [Rect], corners: [Point]) -> Bool {
  opaque
  every spot: Point {
    if polygon.has(corners, spot) { rects.any(rect => rect.holds(spot)) }
  }
}

pub fn cover(corners: [Point]) -> List<Rect> {
  require corners.all(polygon.is_in_range)
  claim covers(result, corners)

  sides = polygon.edges(corners)
  extent = polygon.extent(corners)
  first = round_down(extent.low.x)
  last = max(round_up(extent.high.x), first + 1)
  proof starts_ahead(corners, sides, extent)

  // The outer strips stop at the polygon's own ends, so that rounding can't leave those out.
  var strip = Strip { left: first, right: first, from: extent.low.x, to: extent.low.x }
  var rects = List<Rect>()
  while strip.right < last {
    // Each point of the polygon is covered by now, or else it's further to the right.
    invariant strip.right <= last
      and if strip.right < last { is_not_left_of(strip.to, strip.right) }
    invariant every spot: Point {
      if polygon.has(corners, spot) {
        rects.any(rect => rect.holds(spot))
          or (strip.right < last and is_ahead(sides, spot, strip.to, extent.high.x))
      }
    }

    right = min(strip.right + strip_width, last)
    to = if right == last { extent.high.x } else { millimeters(right) }
    strip = Strip { left: strip.right, right, from: strip.to, to }
    found = cover_strip(sides, strip)
    proof is_here_or_ahead(sides, strip, found, extent.high.x)
    rects.append(found)
  }

  rects
}

fn cover_strip(sides: [Edge], strip: Strip) -> List<Rect> {
  proved require polygon.is_closed(sides)
  claim covers_strip(result, sides, strip)

  merged(spans_in_strip(sides, strip.from, strip.to)).map(span => rounded_out(strip, span))
}

fn rounded_out(strip: Strip, span: Span) -> Rect {
  claim result.left == strip.left and result.right == strip.right
  claim every y: F64 {
    if span.has(y) { result.holds_y(y) }
  } by {
    tenths_keep_order(span.top, y, span.bottom)
  }

  Rect {
    left: strip.left,
    top: round_down(span.top),
    right: strip.right,
    bottom: round_up(span.bottom),
  }
}

// From any point of the polygon in the strip, a walk to the left either meets an edge or reaches
// the strip's side while still inside. So those two kinds of span take in every such point.
fn spans_in_strip(sides: [Edge], left: F64, right: F64) -> List<Span> {
  proved require polygon.is_closed(sides)
  claim every y: F64 {
    if polygon.reaches(sides, y, left, right) { result.any(span => span.has(y)) }
  }

  spans = sides.filter_map(side => span_of_edge(side, left, right))
  spans + paired(polygon.crossings(sides, left))
}

// The stretches from the first height to the second, from the third to the fourth, and so on.
fn paired(heights: [F64]) -> List<Span> {
  proved require every i in 1..heights.size { heights[i - 1] <= heights[i] }
  claim every y: F64 {
    if heights.count(height => height < y) % 2 == 1 { result.any(span => span.has(y)) }
  }

  var spans = List<Span>()
  for i in 0..heights.size by 2 { spans.push(Span { top: heights[i], bottom: heights[i + 1] }) }

  spans
}

fn span_of_edge(side: Edge, left: F64, right: F64) -> Span? {
  claim every y: F64 {
    if side.passes(y, left, right) { result is some(span) and span.has(y) }
  }

  from = max(left, min(side.from.x, side.to.x))
  to = min(right, max(side.from.x, side.to.x))
  if from > to { return none }
  is_upright = side.from.x == side.to.x
  (a, b) = if is_upright { (side.from.y, side.to.y) } else { (side.y_at(from), side.y_at(to)) }

  // Rounding can leave `y_at` a little short of the edge's last corner.
  end = if left <= side.to.x <= right { side.to.y } else { b }
  Span { top: min(min(a, b), end), bottom: max(max(a, b), end) }
}

// Joins the spans that overlap, or come within a millimeter of it.
fn merged(spans: [Span]) -> List<Span> {
  claim every y: F64 {
    if spans.any(span => span.has(y)) { result.any(span => span.has(y)) }
  }

  var joined = List<Span>()
  in_order = spans.sorted_by(span => span.top)
  for done, span in in_order {
    invariant every y: F64 {
      if in_order[..done].any(it => it.has(y)) { joined.any(it => it.has(y)) }
    }

    invariant every earlier in joined {
      every later in in_order[done..] { earlier.top <= later.top }
    }

    if edit joined.last() is some(last) and span.top <= last.bottom + 1.0 {
      last.bottom = max(last.bottom, span.bottom)
    } else {
      joined.push(span)
    }
  }

  joined
}

fn round_down(length: F64) -> Tenths { whole((length * 10.0).floor()) }
fn round_up(length: F64) -> Tenths { whole((length * 10.0).ceil()) }

fn whole(tenths: F64) -> Tenths {
  tenths.to_int(-100_000, 100_000) else panic("a tool's size is checked before it's covered")
}
