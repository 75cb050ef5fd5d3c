import ../testing/shapes { box, corners }
import ./point { point }

fn is_at(found: Point, x: F64, y: F64) -> Bool { found.distance_to(point(x, y)) < 0.001 }

test "an L balances in its crook, whichever way it was traced" {
  // This is 1,000 mm² centered at (5, 50), and 400 mm² centered at (30, 95).
  letter = corners([(0, 0), (10, 0), (10, 90), (50, 90), (50, 100), (0, 100)])
  for outline in [letter, letter.reversed()] {
    expect mass(outline, []).area == 1400.0
    expect is_at(mass(outline, []).balance_point(), 17000.0 / 1400.0, 88000.0 / 1400.0)
  }
}

test "a cut-out pushes the balance point away" {
  found = mass(box(0, 0, 100, 20), [box(70, 5, 90, 15)])
  expect found.area == 1800.0
  expect is_at(found.balance_point(), (2000.0 * 50.0 - 200.0 * 80.0) / 1800.0, 10.0)
}

test "every cut-out counts, whichever way it was traced" {
  cutouts = [box(70, 5, 90, 15), box(10, 2, 20, 7).reversed(), box(40, 8, 50, 18)]
  found = mass(box(0, 0, 100, 20), cutouts)
  expect found.area == 1650.0
  expect is_at(
    found.balance_point(),
    (2000.0 * 50.0 - 200.0 * 80.0 - 50.0 * 15.0 - 100.0 * 45.0) / 1650.0,
    (2000.0 * 10.0 - 200.0 * 10.0 - 50.0 * 4.5 - 100.0 * 13.0) / 1650.0,
  )
}

test "a square turns until the corner that it hangs by is on top" {
  square = mass(box(0, 0, 40, 40), [])
  expect square.resting_angle(point(20.0, 0.0)).is_near(0.0, 0.001)
  expect square.resting_angle(point(0.0, 0.0)).is_near(45.0, 0.001)
  expect square.resting_angle(point(40.0, 0.0)).is_near(-45.0, 0.001)
  expect square.resting_angle(point(20.0, 40.0)).is_near(180.0, 0.001)
}

test "at rest, the balance point is straight below the pivot" (x: i8, y: i8) {
  shape = mass(corners([(0, 0), (90, 10), (20, 70)]), [])
  pivot = point(F64(x), F64(y))
  arm = shape.balance_point() - pivot
  expect is_at(arm.rotated(shape.resting_angle(pivot)), 0.0, arm.length())
}

// A thin rod that hangs by its end swings like a weight on a string two thirds as long.
expect mass(box(0, 0, 1, 1000), []).swing_period(point(0.5, 0.0)).is_near(1.638, 0.001)
