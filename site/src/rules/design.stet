// What a mechanic says about a tool, before it has been checked or hung.
import json { Json }
import ../geometry/balance { Mass }
import ../geometry/point { Point }
import ../geometry/polygon
import ./hook { Hook }

pub table Job | label: Str {
  flats       | "Flats"
  wheels      | "Wheels"
  drivetrain  | "Drivetrain"
  brakes      | "Brakes"
  general     | "General"
}

pub Job is Json

// The part that's drawn in the job's color, in percent of the way down the outline.
pub data Grip is Json { from: u8 = 0, to: u8 = 100 }

// The outline may be drawn at any angle. `mark` is where the hook holds it.
pub data Design is Json {
  name: Text,
  job: Job,
  hook: Hook,
  outline: List<Point>,
  cutouts: List<List<Point>> = [],
  mark: Point,
  grip: Grip = Grip {},
}

// Lengths are in millimeters.
const shortest = 20
const longest = 800
pub const length_range = "{shortest} to {longest} mm"

// A `where` can't take its message from a constant, so a test compares this one with the range.
pub type Length = Int where shortest <= it <= longest, "A tool has to be 20 to 800 mm long."

const most_corners = 500
const least_area = 50.0
const least_arm = 3.0

// A saved plan's mark may be anywhere inside its outline, or this far outside, even if it doesn't
// hold.
const furthest_mark = 15.0

// Why a design can't be hung.
pub table Flaw     | advice: Str {
  too_few_corners  | "An outline or a cut-out needs at least three corners."
  too_many_corners | "A tool can have up to {most_corners} corners."
  wrong_size       | "A tool has to be {length_range} long."
  tangled          | "The lines cross each other. Move or remove a corner to untangle them."
  stray_cutout     | "Each cut-out has to be inside the outline, and apart from the others."
  too_thin         | "This outline is too thin to have a balance point."
  mark_in_the_air  | "The tool would drop. Put the mark just under the edge that rests on the hook."
  mark_at_balance  | "That's the balance point, where the tool would spin. Mark a spot further off."
}

// Checks a shape that may not have a mark yet, and weighs it.
pub fn weigh(outline: [Point], cutouts: [List<Point>]) -> Mass fails Flaw {
  if outline.size < 3 or cutouts.any(cutout => cutout.size < 3) { fail Flaw.too_few_corners }
  if outline.size + cutouts.sum(cutout => cutout.size) > most_corners { fail Flaw.too_many_corners }
  if not outline.all(is_on_paper) or length_of(polygon.span(outline)) is none {
    fail Flaw.wrong_size
  }

  if not polygon.is_simple(outline) or not cutouts.all(cutout => polygon.is_simple(cutout)) {
    fail Flaw.tangled
  }

  for i, cutout in cutouts {
    is_clear = cutouts[..i].all(other => are_apart(cutout, other))
    if not is_clear or not is_inside(cutout, outline) { fail Flaw.stray_cutout }
  }

  mass = balance.mass(outline, cutouts)
  if mass.area < least_area { fail Flaw.too_thin }
  mass
}

// A measurement to the nearest millimeter, if a tool may be that long.
pub fn length_of(measured: F64) -> Length? { Length.of(try measured.round().to_int()) }

// Checks the whole design, and weighs it.
pub fn Design.checked_mass(self) -> Mass fails Flaw {
  mass = weigh(@outline, @cutouts)
  if not is_near(@mark, @outline) { fail Flaw.mark_in_the_air }
  if mass.balance_point().distance_to(@mark) < least_arm { fail Flaw.mark_at_balance }
  mass
}

fn is_near(mark: Point, outline: [Point]) -> Bool {
  polygon.contains(outline, mark)
    or polygon.edges(outline).any(side => side.distance_to(mark) <= furthest_mark)
}

// Far from the origin, rounding would spoil the balance point.
fn is_on_paper(corner: Point) -> Bool { corner.length() <= 100_000.0 }

fn is_inside(inner: [Point], outer: [Point]) -> Bool {
  inner.all(corner => polygon.contains(outer, corner)) and not polygon.borders_meet(inner, outer)
}

fn are_apart(a: [Point], b: [Point]) -> Bool {
  not polygon.borders_meet(a, b) and not polygon.contains(a, b[0]) and not polygon.contains(b, a[0])
}
