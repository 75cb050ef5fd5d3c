import ../testing/shapes { box, corners }

test "the gap in a C is outside it" {
  letter = corners([(0, 0), (30, 0), (30, 10), (10, 10), (10, 20), (30, 20), (30, 30), (0, 30)])
  expect crossings(edges(letter), 20.0) == [0.0, 10.0, 20.0, 30.0]
  expect contains(letter, point(20.0, 5.0)) and contains(letter, point(5.0, 15.0))
  expect not contains(letter, point(20.0, 15.0)) and not contains(letter, point(40.0, 5.0))
}

test "a border that crosses or touches itself isn't simple" {
  expect is_simple(box(0, 0, 10, 10))
  expect is_simple(corners([(0, 0), (5, 0), (10, 0), (15, 0), (15, 10)]))
  expect not is_simple(corners([(0, 0), (10, 10), (10, 0), (0, 10)]))
  expect not is_simple(corners([(0, 0), (10, 0), (0, 10), (10, 10)]))
  expect not is_simple(corners([(0, 0), (10, 0), (10, 10), (5, 0), (0, 10)]))
}

test "borders meet when they cross, and not when one is inside the other" {
  expect borders_meet(box(0, 0, 10, 10), box(5, 5, 15, 15))
  expect not borders_meet(box(0, 0, 10, 10), box(2, 2, 8, 8))
}

expect span(box(0, 0, 30, 40)) == 50.0
expect extent(corners([(3, -2), (-1, 8)])).size() == point(4.0, 10.0)
expect edges(box(0, 0, 10, 10))[0].distance_to(point(13.0, -4.0)) == 5.0
