// Compares the rule, which sees rectangles, with a slow model that lifts the true outlines.
import random
import ../geometry/polygon
import ../testing/models { winds_around }
import ../testing/samples { at, hung }
import ../testing/shapes { box }
import ./catalog
import ./design { Design }
import ./hook { Hook }

fn outline_on_board(place: Place, rise: F64) -> List<Point> {
  place.tool.silhouette()[0].map(corner => corner + place.seat() - point(0.0, rise))
}

// A box that reaches 4 mm past the middles of the pegs, and past the seat.
fn hook_on_board(place: Place) -> List<Point> {
  extent = polygon.extent(place.pegs().map(peg => peg.center()) + [place.seat()])
  (low, high) = (extent.low - 4.0, extent.high + 4.0)
  [low, point(high.x, low.y), high, point(low.x, high.y)]
}

fn gap(a: [Point], b: [Point]) -> F64 {
  if winds_around(a, b[0]) or winds_around(b, a[0]) or polygon.borders_meet(a, b) { return 0.0 }
  min(corner_gap(a, b), corner_gap(b, a))
}

fn corner_gap(corners: [Point], other: [Point]) -> F64 {
  var least = F64.infinity()
  for side in polygon.edges(other) {
    for corner in corners { least = min(least, side.distance_to(corner)) }
  }

  least
}

// The nearest that the tool comes to the other or its hook, tried every 3 mm or less.
fn closest_approach(lifted: Place, other: Place) -> F64 {
  steps = lifted.tool.lift.ceil_div(30)
  var least = F64.infinity()
  for step in 0..=steps {
    raised = outline_on_board(lifted, millimeters(lifted.tool.lift) * F64(step) / F64(steps))
    least =
      min(least, min(gap(raised, outline_on_board(other, 0.0)), gap(raised, hook_on_board(other))))
  }

  least
}

type Pick = Int where 0 <= it < 20
type Across = Int where -4 <= it <= 4
type Down = Int where -12 <= it <= 12

test "a lift is allowed only with 4 mm to spare, and refused only if it's close" (
  first: Pick,
  second: Pick,
  hook: Hook,
  across: Across,
  down: Down,
) {
  set_time_limit(120s)
  lifted = at(hung(Design { ..catalog.designs[first], hook }), 20 + across, 20 + down)
  other = at(hung(catalog.designs[second]), 20, 20)
  closest = closest_approach(lifted, other)

  // The clearance is square, which makes it 5.7 mm on the slant, and each cover may add 2.2 mm.
  if lifted.is_blocked_by(other) { expect closest < 10.5 } else { expect closest >= 4.0 }
}

// The same for a fixture, which the hook has to keep clear of too.
fn closest_to_fixture(place: Place, fixture: Fixture) -> F64 {
  (left, top) = (Int(fixture.left), Int(fixture.top))
  outline = box(left, top, left + fixture.width, top + fixture.height)
  steps = place.tool.lift.ceil_div(10)
  var least = gap(hook_on_board(place), outline)
  for step in 0..=steps {
    raised = outline_on_board(place, millimeters(place.tool.lift) * F64(step) / F64(steps))
    least = min(least, gap(raised, outline))
  }

  least
}

test "a fixture leaves 4 mm to spare, and is in the way only if it's close" {
  set_time_limit(120s)
  pick = each(0..20)
  var rng = random.new(pick)
  var refused = 0
  for _ in 0..60 {
    place = at(hung(Design { ..catalog.designs[pick], hook: Hook.all[rng.below(4)] }), 20, 20)
    fixture = Fixture {
      name: "Box",
      left: 450 + rng.below(110),
      top: 420 + rng.below(300),
      width: 1 + rng.below(50),
      height: 1 + rng.below(50),
    }

    closest = closest_to_fixture(place, fixture)
    if place.is_clear_of([fixture]) {
      expect closest >= 4.0
    } else {
      expect closest < 8.5
      refused += 1
    }
  }

  expect 0 < refused < 60
}
