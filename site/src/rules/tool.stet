// A tool as it hangs at rest. Everything here is measured from the seat of its hook.
import ../geometry/cover { cover, covers }
import ../geometry/plumb
import ../geometry/point { Point, point }
import ../geometry/polygon { border, hair, is_inside, is_on_border }
import ../geometry/rect { Rect }
import ./design { Design, Flaw }

// A hand lifts a tool a little higher than it has to. This is in tenths of a millimeter.
pub const spare_lift = 50

// A tool may settle this many millimeters before it rests on its hook.
const most_settling = 8.0

pub type Tool {
  pub readonly design: Design,
  // How far it has turned from the way it was drawn, clockwise in degrees.
  pub readonly angle: F64,
  // How far its balance point is below the seat, in millimeters.
  pub readonly balance_depth: F64,
  pub readonly swing_seconds: F64,
  pub readonly cover: List<Rect>,
  // The box round the tool alone, and the one that takes in its hook too.
  pub readonly bounds: Rect,
  pub readonly footprint: Rect,
  // How far it has to rise before it can be drawn away from the board.
  pub readonly lift: Lift,
  // Whether its mark holds. If not, the real tool would drop from where it's shown.
  pub readonly is_held: Bool,
}
  // The rules see only the cover, which takes in the whole outline as it hangs.
  claim covers(@cover, hanging(@design.outline, @design.mark, @angle))
  claim every part in @cover { @bounds.encloses(part) }
  claim @footprint.encloses(@bounds) and @footprint.encloses(@design.hook.body())
  // It rises clear of the hook's lip, and right out of a ring.
  claim @lift >= @design.hook.lip + spare_lift
  claim if @design.hook == :ring { @lift >= @bounds.bottom + spare_lift }
  claim @is_held == mark_holds(@design, @angle)

pub type Lift = Int where 0 <= it <= 200_000

// The tracer hangs only these. A plan that's opened may have others.
pub data Held { tool: Frozen<Tool> } where tool.is_held

pub fn Tool.new(design: Design) -> Tool fails Flaw {
  claim if succeeds { identical(result.design, design) }

  mass = design.checked_mass()
  angle = mass.resting_angle(design.mark)
  parts = cover(at_rest(design.outline, design.mark, angle))
  bounds = bounds_of(parts)
  to_clear = if design.hook == :ring { max(bounds.bottom, 0) } else { Int(design.hook.lip) }

  Tool {
    design,
    angle,
    balance_depth: mass.balance_point().distance_to(design.mark),
    swing_seconds: mass.swing_period(design.mark),
    cover: parts,
    bounds,
    footprint: bounds.joined(design.hook.body()),
    lift: to_clear + spare_lift,
    is_held: has_metal_to_rest_on(design, angle),
  }
}

// Going up from the seat, metal either is there from the start, or begins at a border.
fn has_metal_to_rest_on(design: Design, angle: F64) -> Bool {
  claim result == mark_holds(design, angle)

  outline = at_rest(design.outline, design.mark, angle)
  cutouts = design.cutouts.map(ring => at_rest(ring, design.mark, angle))
  top = -most_settling - hair
  prove every i, ring in design.cutouts {
    identical(cutouts[i][..], hanging(ring, design.mark, angle))
  }

  if plumb.meets_border(outline, top, hair) { return true }
  if cutouts.any(ring => plumb.meets_border(ring, top, hair)) { return true }
  is_on_metal = polygon.contains(outline, Point {})
    and not cutouts.any(ring => polygon.contains(ring, Point {}))
  prove is_on_metal == is_metal(design, angle, 0.0)
  prove every y: F64 {
    if top <= y <= hair { is_on_metal == is_metal(design, angle, y) }
  }

  is_on_metal
}

fn bounds_of(parts: [Rect]) -> Rect {
  claim every part in parts { result.encloses(part) }

  var bounds = parts.first() else panic("a checked outline has an area")
  for part in parts { bounds = bounds.joined(part) }
  bounds
}

fn at_rest(corners: [Point], mark: Point, angle: F64) -> List<Point> {
  claim identical(result[..], hanging(corners, mark, angle))

  corners.map(corner => (corner - mark).rotated(angle))
}

// The outline at rest, followed by the cut-outs.
pub fn Tool.silhouette(self) -> List<List<Point>> {
  // What's drawn is the very outline that the rules are about.
  claim result.size == 1 + @design.cutouts.size and identical(result[0][..], @outline())
  claim every i, cutout in @design.cutouts {
    identical(result[i + 1][..], hanging(cutout, @design.mark, @angle))
  }

  ([copy @design.outline] + @design.cutouts).map(ring => at_rest(ring, @design.mark, @angle))
}

pub spec fn Tool.outline(self) -> [Point] { hanging(@design.outline, @design.mark, @angle) }

// The corners as they are once the mark is on the seat, and they've swung about it.
pub spec fn hanging(corners: [Point], mark: Point, angle: F64) -> [Point] {
  corners.map(corner => (corner - mark).rotated(angle))
}

// There's metal at the seat, or up to 8 mm straight above it. A hair is allowed for rounding.
spec fn mark_holds(design: Design, angle: F64) -> Bool {
  opaque
  any y: F64 { -8.0 - hair <= y <= hair and is_metal(design, angle, y) }
}

// Whether the hanging tool has metal, its border included, on the seat's plumb line at this y.
spec fn is_metal(design: Design, angle: F64, y: F64) -> Bool {
  outline = hanging(design.outline, design.mark, angle)
  is_on_border(outline, point(0.0, y))
    or design.cutouts.any(ring => is_on_border(hanging(ring, design.mark, angle), point(0.0, y)))
    or (is_inside(border(outline), 0.0, y)
      and design.cutouts.all(
        ring => not is_inside(border(hanging(ring, design.mark, angle)), 0.0, y)
      ))
}
