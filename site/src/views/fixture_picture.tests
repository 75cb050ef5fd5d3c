import test_tabs { BrowserTab, css }
import ../geometry/point { point }
import ../geometry/polygon { Extent }
import ../testing/readings { is_drawn_at, listed_fixtures, measured, stored_plan, tools }
import ../testing/samples { at, cabinet, long_bar, socket }
import ../testing/steps { open_with, resize_board }

with test_tabs

const lamp = Fixture { name: "Lamp", left: 1300, top: 100, width: 100, height: 100 }

test "a fixture is drawn to scale with its name, as far as the picture goes" {
  tab = open_with([], columns: 48, fixtures: [socket, cabinet])
  shapes = measured(tab, "#board", ".fixture")
  expect is_drawn_at(shapes[0], 0.0, -48.0, 1220.0, 0.0)
  expect is_drawn_at(shapes[1], 300.0, 200.0, 380.0, 320.0)
  expect tab.count(css(".fixture.cut")) == 1 and tab.count(css(".tool")) == 0

  names = measured(tab, "#board", ".fixture-name")
  expect tab.texts(css(".fixture-name")) == ["Socket", "Cabinet"]
  expect shapes[1].encloses(names[0]) and names[1].middle().distance_to(point(610.0, -36.0)) < 3.0
}

test "a fixture that's far off has a named mark at the nearest edge" {
  set_time_limit(120s)
  (left, top, x, y) = each(
    (1300, 100, 1255.2, 150.0),
    (-1000, 300, -36.0, 350.0),
    (500, -1000, 550.0, -36.0),
    (200, 3000, 250.0, 645.6),
  )

  tab = open_with([], columns: 48, fixtures: [Fixture { ..lamp, left, top }])
  for part in [".fixture", ".fixture-name"] {
    expect measured(tab, "#board", part)[0].middle().distance_to(point(x, y)) < 3.0
  }
}

test "names stay in the picture and clear of each other, though their fixtures overlap" {
  set_time_limit(120s)
  corner = Fixture { name: "W".repeat(40), left: -1000, top: -1000, width: 1, height: 1 }
  pipe = Fixture { name: "Pipe", left: 0, top: 0, width: 10, height: 600 }
  fixtures = [socket, cabinet, lamp, corner, pipe].flat_map(it => [it, it])
  tab = open_with([], columns: 48, fixtures: fixtures)
  boxes = tab.bounding_boxes(css(".fixture-name"))
  expect every i in 0..10 { not boxes[..i].any(other => other.overlaps(boxes[i])) }
  picture = Extent { low: point(-49.0, -49.0), high: point(1268.2, 658.6) }
  expect measured(tab, "#board", ".fixture-name").all(name => picture.encloses(name))
}

test "a drag is exact with or without a band round the frame, and shows what's in the way" {
  fixtures: List<Fixture> = if each(false, true) { [socket, cabinet] } else { [socket] }
  tab = open_with([at(long_bar(), 1, 7)], columns: 48, fixtures: fixtures)
  tab.point_at(css("#board"), 38.1, 300.0)
  tab.pointer_down()
  tab.point_at(css("#board"), 393.7, 300.0)
  expect tab.texts(css(".hint")) == ["Bar would be too close to Socket."]
  expect tab.attribute(css(".fixture.in-the-way"), "x") == "300"
  lit = tab.attribute(css(".open-holes"), "d") else ""
  expect [266.7, 292.1, 393.7, 419.1].map(x => lit.contains("M{x},190.5h0"))
    == [true, false, false, true]

  tab.point_at(css("#board"), 1206.5, 300.0)
  expect tab.count(css(".in-the-way")) == 0
  tab.pointer_up()
  expect tools(tab) == ["Bar at H48, I48"]
}

fn move_to(tab: BrowserTab, hole: Str) {
  tab.click("Bar")
  tab.type("Move to hole", hole)
  tab.click("Move")
}

test "a lamp beside the board is on it once the board is wider, and is never changed" {
  tab = open_with([at(long_bar(), 1, 7)], columns: 48, fixtures: [lamp])
  resize_board(tab, "60")
  expect tab.is_visible("60 × 24 in")
  expect is_drawn_at(measured(tab, "#board", ".fixture")[0], 1300.0, 100.0, 1400.0, 200.0)
  move_to(tab, "E53")
  expect tab.is_visible("Not moved. Bar would be too close to Lamp.")
  tab.click("Deselect")
  move_to(tab, "E50")
  expect tools(tab) == ["Bar at E50, F50"]

  resize_board(tab, "48")
  expect tab.is_visible("The tools were rearranged to fit.") and tools(tab).size == 1
  expect stored_plan(tab).board.panel == Panel { columns: 48, rows: 24, fixtures: [lamp] }
  expect listed_fixtures(tab) == ["Lamp Left 1300, top 100, 100 × 100 mm"]
}
