// Where a flat shape balances, and how it hangs. The shape is taken to be equally thick all over.
import math { pi }
import ./point { Point }
import ./polygon

// In millimeters a second, each second.
const gravity = 9810.0

// The area, and its first and second moments about the origin. Those of a cut-out can simply be
// subtracted from those of the whole.
pub data Mass { area: F64 = 0.0, moment: Point = Point {}, inertia: F64 = 0.0 }
Mass is vector

pub fn mass(outline: [Point], cutouts: [List<Point>]) -> Mass {
  var total = solid_mass(outline)
  for cutout in cutouts { total -= solid_mass(cutout) }
  total
}

// Adds up the triangles that join each edge to the origin.
fn solid_mass(corners: [Point]) -> Mass {
  var total = Mass {}
  for side in polygon.edges(corners) {
    (a, b) = (side.from, side.to)
    area = a.cross(b) / 2.0
    total += Mass {
      area,
      moment: (a + b) * (area / 3.0),
      inertia: (a.dot(a) + a.dot(b) + b.dot(b)) * area / 6.0,
    }
  }

  // Everything comes out negative if the corners run counterclockwise.
  if total.area < 0.0 { -total } else { total }
}

pub fn Mass.balance_point(self) -> Point { @moment / @area }

// How far the shape turns, clockwise in degrees, to bring its balance point under the pivot.
pub fn Mass.resting_angle(self, pivot: Point) -> F64 {
  arm = @balance_point() - pivot
  arm.x.atan2(arm.y).to_degrees()
}

// The seconds that a small swing about the pivot takes, there and back.
pub fn Mass.swing_period(self, pivot: Point) -> F64 {
  center = @balance_point()
  arm = center.distance_to(pivot)
  gyration_squared = @inertia / @area - center.dot(center)
  2.0 * pi * ((gyration_squared + arm * arm) / (gravity * arm)).sqrt()
}
