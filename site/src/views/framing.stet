// How far the board's picture and the map reach, and how much of a fixture is in them. Lengths are
// in millimeters.
import ../geometry/point { Point }
import ../geometry/polygon { Extent }
import ../rules/fixture { Fixture }
import ../rules/panel { Panel }

// The frame has the rows' letters and the columns' numbers on it.
pub const frame = 24.0

// How far the picture reaches past the board. If a fixture is off the board, there's a band round
// the frame, where its name covers no row's letter or column's number.
pub fn margin(panel: Panel) -> F64 {
  sheet = Extent { low: Point {}, high: panel.size() }
  if panel.fixtures.all(it => sheet.encloses(extent_of(it))) { frame } else { 2.0 * frame }
}

pub fn view_box(panel: Panel) -> Text {
  reach = margin(panel)
  size = panel.size() + 2.0 * reach
  "{-reach} {-reach} {size.x} {size.y}"
}

pub fn extent_of(fixture: Fixture) -> Extent {
  area = fixture.area()
  Extent { low: area.corner(), high: area.corner() + area.size() }
}

// As much of a fixture as is in the picture. One that's beyond it becomes a strip along its edge.
pub fn shown_part(panel: Panel, fixture: Fixture) -> Extent {
  (whole, size, reach) = (extent_of(fixture), panel.size(), 2.0 * frame)
  picture = Extent { low: Point {} - reach, high: size + reach }
  if picture.encloses(whole) { return whole }
  Extent {
    low: whole.low.clamped(Point {} - reach, size + frame),
    high: whole.high.clamped(Point {} - frame, size + reach),
  }
}
