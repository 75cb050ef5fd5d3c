// Covers a polygon with thin upright rectangles, which is the form in which the rules see a tool.
// The cover errs only by being too large, and by no more than a strip's width.
import ./polygon { Edge }
import ./point { Point }
import ./rect { Rect, Tenths, millimeters }

const strip_width = 20

// A stretch of y, in millimeters.
data Span { top: F64, bottom: F64 }

pub fn cover(corners: [Point]) -> List<Rect> {
  sides = polygon.edges(corners)
  extent = polygon.extent(corners)
  (first, last) = (round_down(extent.low.x), round_up(extent.high.x))

  var rects = List<Rect>()
  for left in first..last by strip_width {
    right = min(left + strip_width, last)
    for span in merged(spans_in_strip(sides, millimeters(left), millimeters(right))) {
      rects.push(Rect { left, top: round_down(span.top), right, bottom: round_up(span.bottom) })
    }
  }

  rects
}

// From any point of the polygon in the strip, a walk to the left either meets an edge or reaches
// the strip's side while still inside. So those two kinds of span take in every such point.
fn spans_in_strip(sides: [Edge], left: F64, right: F64) -> List<Span> {
  var spans = sides.filter_map(side => span_of_edge(side, left, right))
  for pair in polygon.crossings(sides, left).chunks(2) {
    spans.push(Span { top: pair[0], bottom: pair[1] })
  }

  spans
}

fn span_of_edge(side: Edge, left: F64, right: F64) -> Span? {
  from = max(left, min(side.from.x, side.to.x))
  to = min(right, max(side.from.x, side.to.x))
  if from > to { return none }
  is_upright = side.from.x == side.to.x
  (a, b) = if is_upright { (side.from.y, side.to.y) } else { (side.y_at(from), side.y_at(to)) }
  Span { top: min(a, b), bottom: max(a, b) }
}

// Joins the spans that overlap, or come within a millimeter of it.
fn merged(spans: [Span]) -> List<Span> {
  var joined = List<Span>()
  for span in spans.sorted_by(span => span.top) {
    if edit joined.last() is some(last) and span.top <= last.bottom + 1.0 {
      last.bottom = max(last.bottom, span.bottom)
    } else {
      joined.push(span)
    }
  }

  joined
}

fn round_down(length: F64) -> Tenths { whole((length * 10.0).floor()) }
fn round_up(length: F64) -> Tenths { whole((length * 10.0).ceil()) }

fn whole(tenths: F64) -> Tenths {
  tenths.to_int(-100_000, 100_000) else panic("a tool's size is checked before it's covered")
}
