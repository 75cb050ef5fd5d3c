import ../geometry/point { Point }
import ../geometry/polygon
import ../testing/models { walk_to_metal, winds_around }
import ./tool { Tool }

test "every tool in the catalog can be hung, and none hangs upside down" {
  for design in designs {
    tool = Tool(design) catch flaw { panic("{design.name}: {flaw.advice}") }
    expect tool.angle.abs() < 90.0
  }
}

// Averages the points of a half-millimeter grid that are on the metal, which shares no code with
// the page's way. The grid is turned a little, so that no edge runs along it.
fn counted_balance_point(rings: [List<Point>]) -> Point {
  extent = polygon.extent(rings[0].map(corner => corner.rotated(-7.0)))
  var total = Point {}, count = 0.0
  for column in 0..=(extent.size().x * 2.0).to_int_clamped() {
    for row in 0..=(extent.size().y * 2.0).to_int_clamped() {
      spot = (extent.low + point(F64(column), F64(row)) / 2.0).rotated(7.0)
      if winds_around(rings[0], spot) and not rings[1..].any(ring => winds_around(ring, spot)) {
        total += spot
        count += 1.0
      }
    }
  }

  total / count
}

test "as it's printed, each tool balances straight below its hook, however it was traced" {
  (design, turn) = (each(designs), each(0.0, 160.0, -110.0))
  tool = Tool(Design {
    ..design,
    outline: design.outline.map(corner => corner.rotated(turn)),
    cutouts: design.cutouts.map(ring => ring.map(corner => corner.rotated(turn))),
    mark: design.mark.rotated(turn),
  })

  expect counted_balance_point(tool.silhouette()).distance_to(point(0.0, tool.balance_depth)) < 0.2
}

expect Set.of(designs.map(design => design.name)).size == designs.size

test "every tool in the catalog holds, and the Hacksaw has the largest gap" {
  expect designs.size == 20 and designs.all(design => Tool(design).is_held)
  widest = designs.max_by(walk_to_metal) else panic("there are twenty")
  expect widest.name == "Hacksaw" and walk_to_metal(widest).is_near(5.9, 0.1)
}
