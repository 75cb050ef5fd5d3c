import ../testing/shapes { box, corners }

fn pressed(spots: [(Int, Int)]) -> Tracing {
  var tracing = Tracing {}
  for spot in corners(spots) { _ = tracing.press(spot, 5.0) }
  tracing
}

const square = [(0, 0), (100, 0), (100, 100), (0, 100), (2, 1)]

test "a press on the first corner closes the outline, once there are three" {
  expect pressed(square).rings == [box(0, 0, 100, 100)] and pressed(square).has_outline()
  expect not pressed([(0, 0), (100, 0), (2, 1)]).has_outline()
  expect pressed([(0, 0), (100, 0), (100, 0)]).outline().size == 2
}

test "a press adds a corner on a closed edge, starts a cut-out inside, and does nothing outside" {
  expect pressed(square + [(102, 50)]).outline()
    == corners([(0, 0), (100, 0), (102, 50), (100, 100), (0, 100)])
  expect pressed(square + [(20, 20), (40, 20), (40, 40), (20, 20)]).cutouts()
    == [corners([(20, 20), (40, 20), (40, 40)])]
  expect pressed(square + [(150, 50)]) == pressed(square)
}

test "removing corners takes a cut-out away, but leaves the outline a triangle" {
  var tracing = pressed(square + [(20, 20), (40, 20), (40, 40), (20, 20)])
  tracing.remove_corner(CornerId { ring: 1, index: 0 })
  for _ in 0..3 { tracing.remove_corner(CornerId { ring: 0, index: 0 }) }
  expect tracing.rings == [corners([(100, 0), (100, 100), (0, 100)])]
}

test "a measured length scales the outline, the mark and the sheet alike" {
  var tracing = pressed([(0, 0), (60, 0), (60, 80), (0, 0)])
  tracing.mark = point(50.0, 10.0)
  tracing.set_length(250.0)
  expect tracing.outline() == corners([(0, 0), (150, 0), (150, 200)])
  expect tracing.mark == point(125.0, 25.0) and tracing.sheet_width == 1000.0
}

test "a measured length scales each cut-out, and the sheet's corner" {
  var tracing = Tracing { rings: [box(0, 0, 60, 80), box(10, 10, 20, 30), box(30, 50, 50, 70)] }
  tracing.sheet_corner = point(-20.0, -8.0)
  tracing.set_length(50.0)
  expect tracing.sheet_corner == point(-10.0, -4.0)
  expect tracing.rings == [box(0, 0, 30, 40), box(5, 5, 10, 15), box(15, 25, 25, 35)]
}

type Step = press(u8, u8) | press_and_remove(u8, u8) | close

test "whatever is done, each closed ring has three corners" (steps: List<Step>) {
  var tracing = Tracing {}
  for step in steps {
    match step {
      :press(x, y) => _ = tracing.press(point(F64(x), F64(y)), 20.0)
      :press_and_remove(x, y) => {
        if tracing.press(point(F64(x), F64(y)), 20.0) is some(corner) {
          tracing.remove_corner(corner)
        }
      }
      :close => tracing.close()
    }

    closed = tracing.rings.size - if tracing.is_open { 1 } else { 0 }
    expect tracing.rings[..closed].all(ring => ring.size >= 3)
  }
}
