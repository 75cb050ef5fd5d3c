import random
import ../geometry/point { point }
import ../testing/models { walk_to_metal }
import ../testing/samples { bar_design, frame_design }
import ../testing/shapes { box, corners }
import ./design
import ./hook { Hook }

fn flaw_of(design: Design) -> Flaw? {
  _ = Tool(design) catch flaw { return flaw }
  none
}

test "a bar that's drawn on its side swings down" {
  tool = Tool(Design { ..bar_design(100, 20), mark: point(10.0, 10.0) })
  expect tool.angle.is_near(90.0, 0.001) and tool.balance_depth.is_near(40.0, 0.001)
  expect tool.silhouette()[0][1].distance_to(point(10.0, 90.0)) < 0.001
  expect tool.bounds.corner().distance_to(point(-10.0, -10.0)) < 0.2
  expect tool.bounds.size().distance_to(point(20.0, 100.0)) < 0.3
}

test "a cut-out on one side tips a tool the other way" {
  // That leaves 6,400 mm², which balances at (45, 40). The mark is 5 mm right of that, and 40
  // above.
  tool = Tool(Design { ..bar_design(100, 80), cutouts: [box(50, 20, 90, 60)] })
  expect tool.angle.is_near(-7.125, 0.001) and tool.balance_depth.is_near(40.311, 0.001)
  expect tool.silhouette()[1][0].distance_to(point(2.481, 19.846)) < 0.001
}

test "the lift is the hook's lip, or all that's below a ring, and 5 mm more" {
  expect Tool(bar_design(20, 100, hook: :peg)).lift == 110
  expect Tool(bar_design(20, 100, hook: :j_hook)).lift == 180
  expect Tool(bar_design(20, 100, hook: :heavy)).lift == 300
  expect 1050 <= Tool(bar_design(20, 100, hook: :ring)).lift <= 1051
}

test "a shape that can't be a tool is refused" {
  bar = bar_design(40, 100)
  expect flaw_of(bar) is none
  expect flaw_of(Design { ..bar, outline: corners([(0, 0), (50, 50)]) }) == :too_few_corners
  expect flaw_of(Design { ..bar, cutouts: [[]] }) == :too_few_corners
  expect flaw_of(Design { ..bar, outline: List.filled(501, Point {}) }) == :too_many_corners
  expect flaw_of(bar_design(10, 10)) == :wrong_size and flaw_of(bar_design(10, 801)) == :wrong_size
  bow_tie = corners([(0, 0), (40, 90), (40, 0), (0, 90)])
  expect flaw_of(Design { ..bar, outline: bow_tie }) == :tangled
  expect flaw_of(Design { ..bar, outline: corners([(0, 0), (0, 40), (0, 90)]) }) == :too_thin
}

test "a cut-out has to be inside the outline, and apart from the others" {
  bar = bar_design(40, 100)
  eye = box(10, 10, 30, 30)
  expect flaw_of(Design { ..bar, cutouts: [eye, box(10, 50, 30, 60)] }) is none
  stray = each(box(30, 50, 50, 60), box(50, 50, 60, 60), box(15, 15, 20, 20), box(5, 5, 35, 35))
  expect flaw_of(Design { ..bar, cutouts: [eye, stray] }) == :stray_cutout
}

test "the mark has to touch the tool, away from its balance point" {
  bar = bar_design(40, 100)
  expect flaw_of(Design { ..bar, mark: point(20.0, -15.0) }) is none
  expect flaw_of(Design { ..bar, mark: point(20.0, -16.0) }) == :mark_in_the_air
  expect flaw_of(Design { ..bar, mark: point(21.0, 51.0) }) == :mark_at_balance
}

// The same tool, drawn at another angle and somewhere else on the sheet.
fn redrawn(design: Design, turn: F64) -> Design {
  shift = point(310.7, -45.3)
  Design {
    ..design,
    outline: design.outline.map(corner => corner.rotated(turn) + shift),
    cutouts: design.cutouts.map(ring => ring.map(corner => corner.rotated(turn) + shift)),
    mark: design.mark.rotated(turn) + shift,
  }
}

// A plate with a crook in its side, a tall opening and a slot under a rim that's 1 mm thick.
const odd_plate = Design {
  ..bar_design(1, 1),
  outline: corners([(0, 0), (90, 0), (90, 20), (60, 25), (60, 50), (90, 45), (90, 90), (0, 90)]),
  cutouts: [box(10, 8, 30, 60), box(40, 77, 80, 89)],
}

test "a mark holds just if a walk straight up meets metal within 8 mm" (turn: u8, hook: Hook) {
  var rng = random.new(turn)
  for _ in 0..20 {
    mark = point(rng.float(), rng.float()) * 110.0 - point(10.0, 10.0)
    design = redrawn(Design { ..odd_plate, hook, mark }, F64(turn) * 1.5)
    tool = Tool(design) catch _ { continue }
    gap = walk_to_metal(design)

    // The walk's last step can't tell which side of 8 mm the metal began.
    if gap != 8.05 { expect tool.is_held == (gap <= 8.0) }
  }
}

test "a mark on the border, or just 8 mm under it, holds however the tool was drawn" {
  for turn in 0..360 by 5 {
    for (x, y) in [(50, 0), (0, 0), (100, 70), (20, 50), (50, 90), (80, 90), (50, 18)] {
      expect Tool(redrawn(frame_design(x, y), F64(turn))).is_held
    }

    for mark in [point(50.0, -0.001), point(50.0, 18.001), point(100.001, 70.0)] {
      expect not Tool(redrawn(Design { ..frame_design(0, 0), mark }, F64(turn))).is_held
    }
  }
}

test "any scribble is either hung or refused" (pairs: List<(i8, i8)>, mark_x: i8) {
  outline = corners([(0, 0), (60, 0)] + pairs.map(((x, y)) => (Int(x), Int(y))))
  design = Design { ..bar_design(1, 1), outline, mark: point(F64(mark_x), 0.0) }
  tool = Tool(design) catch _ { return }
  expect tool.angle.is_finite() and tool.swing_seconds.is_finite()
}

test "a number that's out of all reason is refused" {
  wild = point(each(1.0e300, F64.nan(), F64.infinity()), 5.0)
  bar = bar_design(40, 100)
  expect flaw_of(Design { ..bar, mark: wild }) == :mark_in_the_air
  expect flaw_of(Design { ..bar, outline: bar.outline + [wild] }) == :wrong_size
  expect flaw_of(Design { ..bar, cutouts: [[point(5.0, 5.0), point(9.0, 9.0), wild]] }) is not none
}
