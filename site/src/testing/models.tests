// Slow, plain ways to an answer, which several tests compare the page's own with.
import ../geometry/balance
import ../geometry/point { Point }
import ../geometry/polygon
import ../rules/design { Design }

// Adds up the angles that the edges make at the spot, which shares no code with the cover.
pub fn winds_around(outline: [Point], spot: Point) -> Bool {
  turn = polygon.edges(outline).sum(side => {
    (a, b) = (side.from - spot, side.to - spot)
    a.cross(b).atan2(a.dot(b))
  })

  turn.abs() > 3.0
}

// Walks from the mark away from the balance point, a twentieth of a millimeter at a time, and gives
// how far it is to the metal. It works on the tool as drawn, and never turns it.
pub fn walk_to_metal(design: Design) -> F64 {
  arm = design.mark - balance.mass(design.outline, design.cutouts).balance_point()
  for step in 0..=200 {
    distance = F64(step) / 20.0
    spot = design.mark + arm * (distance / arm.length())
    is_cut_out = design.cutouts.any(ring => winds_around(ring, spot))
    if winds_around(design.outline, spot) and not is_cut_out { return distance }
  }

  F64.infinity()
}
