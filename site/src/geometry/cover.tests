import ../testing/models { winds_around }
import ../testing/shapes { box, corners }
import ./point { point }

fn is_covered(rects: [Rect], spot: Point) -> Bool {
  (x, y) = (spot.x * 10.0, spot.y * 10.0)
  slack = 0.000001
  rects.any(
    rect => F64(rect.left) - slack <= x <= F64(rect.right) + slack
      and F64(rect.top) - slack <= y <= F64(rect.bottom) + slack
  )
}

// A jagged star with one arm for each length, which is never tangled.
fn star(arms: [u8], turn: u8) -> List<Point> {
  lengths = [u8(40), 90, 200] + arms
  List.filled_by(lengths.size, i => {
    degrees = F64(turn) + 360.0 * F64(i) / F64(lengths.size)
    point(2.0 + F64(lengths[i]) / 6.0, 0.0).rotated(degrees) + point(11.0, -7.0)
  })
}

test "a box is cut into strips" {
  expect cover(box(0, 0, 3, 5)) == [
    Rect { left: 0, top: 0, right: 20, bottom: 50 },
    Rect { left: 20, top: 0, right: 30, bottom: 50 },
  ]
}

test "an upright edge is covered, even if rounding puts it just outside the strips" {
  // Ten times this is exactly 9.0, though it's less than 0.9.
  x = 0.8999999999999999
  expect cover([point(x, 0.0), point(x, 5.0), point(x, 9.0)])
    == [Rect { left: 9, top: 0, right: 10, bottom: 90 }]
}

test "the gap in a C stays free" {
  letter = corners([(0, 0), (30, 0), (30, 10), (10, 10), (10, 20), (30, 20), (30, 30), (0, 30)])
  expect is_covered(cover(letter), point(20.0, 5.0))
  expect not is_covered(cover(letter), point(20.0, 15.0))
}

test "every point of the border is covered" (arms: List<u8>, turn: u8) {
  outline = star(arms, turn)
  rects = cover(outline)
  for side in polygon.edges(outline) {
    for step in 0..10 {
      expect is_covered(rects, side.from + (side.to - side.from) * (F64(step) / 10.0))
    }
  }
}

// The claims say what's inside in the way that `contains` does, so this checks that way itself.
test "counting crossings agrees with adding up angles" (arms: List<u8>, turn: u8, x: i8, y: i8) {
  outline = star(arms, turn)
  spot = point(11.0 + F64(x) / 4.0, F64(y) / 4.0 - 7.0)
  if polygon.edges(outline).all(side => side.distance_to(spot) > 0.001) {
    expect polygon.contains(outline, spot) == winds_around(outline, spot)
  }
}

test "the inside is covered, and nothing that's far outside" (arms: List<u8>, turn: u8) {
  outline = star(arms, turn)
  (rects, sides) = (cover(outline), polygon.edges(outline))
  for column in -12..=20 {
    for row in -18..=14 {
      spot = point(F64(column) * 2.9, F64(row) * 2.9)
      if winds_around(outline, spot) {
        expect is_covered(rects, spot)
      } else if is_covered(rects, spot) {
        expect sides.any(side => side.distance_to(spot) <= 2.2)
      }
    }
  }
}
