// The rules measure in whole tenths of a millimeter, so that they're exact and can be proved.
import ./point { Point, point }

// Ten meters each way is far more than any tool or board needs, and nothing can overflow.
pub type Tenths = Int where -100_000 <= it <= 100_000

// An upright rectangle, with its edges included.
pub data Rect { left: Tenths, top: Tenths, right: Tenths, bottom: Tenths }
  where left <= right and top <= bottom

pub spec fn Rect.has(self, x: Int, y: Int) -> Bool { @left <= x <= @right and @top <= y <= @bottom }

// The same for a point in millimeters. A thousandth of one is allowed for the rounding of floats.
pub spec fn Rect.holds(self, spot: Point) -> Bool { @holds_x(spot.x) and @holds_y(spot.y) }

pub spec fn Rect.holds_x(self, x: F64) -> Bool {
  F64(@left) - 0.01 <= x * 10.0 <= F64(@right) + 0.01
}

pub spec fn Rect.holds_y(self, y: F64) -> Bool { F64(@top) <= y * 10.0 <= F64(@bottom) }

pub fn Rect.encloses(self, other: Rect) -> Bool {
  @left <= other.left and other.right <= @right and @top <= other.top and other.bottom <= @bottom
}

// The smallest rectangle that encloses both.
pub fn Rect.joined(self, other: Rect) -> Rect {
  Rect {
    left: min(@left, other.left),
    top: min(@top, other.top),
    right: max(@right, other.right),
    bottom: max(@bottom, other.bottom),
  }
}

pub fn Rect.corner(self) -> Point { point(millimeters(@left), millimeters(@top)) }

pub fn Rect.size(self) -> Point {
  point(millimeters(@right - @left), millimeters(@bottom - @top))
}

pub fn Rect.middle(self) -> Point { @corner() + @size() / 2.0 }

pub fn millimeters(tenths: Int) -> F64 { F64(tenths) / 10.0 }
