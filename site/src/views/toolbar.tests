import test_tabs { css, open_tab }
import ../geometry/point { point }
import ../rules/panel { Hole, Panel }
import ../testing/readings { stored_plan, tools }
import ../testing/samples { at, bar, named }
import ../testing/steps { Pointer, download_plan, enter, open_with, resize_board }

with test_tabs

test "every lift path can be shown at once" {
  tab = open_with([named("File", 2, 1), named("Awl", 4, 1)])
  expect tab.count(css(".lift-path")) == 0
  tab.click("Lift paths")
  expect tab.count(css(".lift-path")) == 2
}

test "a lift path is the tool, its lift and 4 mm all round" {
  tab = open_with([named("File", 2, 1, hook: :heavy)])
  tab.click("Lift paths")
  (path, sheet) = (tab.bounding_box(css(".swept")), tab.bounding_box(css("#board .sheet")))
  scale = 609.6 / sheet.width
  expect (path.width * scale).is_near(28.0, 0.3) and (path.height * scale).is_near(138.0, 0.3)
  expect ((path.y - sheet.y) * scale).is_near(73.5 - 34.0, 0.3)
}

test "a blocked hole takes no peg, and a hole with a peg can't be blocked" {
  tab = open_with([named("File", 2, 1)])
  tab.click("Block holes")
  Pointer.mouse.press_at(tab, css("#board"), point(63.5, 63.5))
  expect tab.is_visible("A hook is in C3. Move its tool first.")
  for x in [88.9, 114.3, 114.3, -10.0] {
    Pointer.mouse.press_at(tab, css("#board"), point(x, 63.5))
  }

  expect tab.attribute(css(".screw"), "transform") == "translate(88.9 63.5)"
  tab.press("escape")
  tab.press_in("File at B3, C3", "right")
  expect tools(tab) == ["File at B5, C5"]
}

test "blocking a hole leaves the others as they were" {
  far = Hole { column: 20, row: 21 }
  tab = open_with([], blocked: [far])
  tab.click("Block holes")
  Pointer.mouse.press_at(tab, css("#board"), point(596.9, 12.7))
  expect stored_plan(tab).board.panel.blocked == [far, Hole { column: 23, row: 0 }]
}

test "a hole can be blocked and freed with only a keyboard" {
  tab = open_with([named("File", 2, 1)])
  tab.press_in("Block holes", "enter")
  for typed in ["A24", "C3", " x1 ", "B5", "b5", "Y1", "5B"] {
    enter(tab, "Hole to block or free", typed)
  }

  expect stored_plan(tab).board.panel.blocked
    == [Hole { column: 23, row: 0 }, Hole { column: 0, row: 23 }]
  expect tab.is_visible("This board has no hole 5B. Its holes run from A1 to X24.")
}

test "resizing leaves the tools alone if they fit" {
  tab = open_with([named("File", 2, 1)])
  resize_board(tab, "30", rows: "12")
  expect tools(tab) == ["File at B3, C3"] and tab.is_visible("30 × 12 in")
}

test "resizing rearranges the tools that would fall off" {
  tab = open_with([named("File", 2, 1), named("Awl", 20, 1)])
  resize_board(tab, "12", rows: "12")
  expect tab.is_visible("The tools were rearranged to fit.") and tools(tab).size == 2
}

// Every hole of the 24-inch board but those in columns 16 and 23, in reading order.
fn all_but_two_columns() -> List<Hole> {
  List
    .filled_by(24 * 24, i => Hole { column: i % 24, row: i / 24 })
    .filter(hole => hole.column != 15 and hole.column != 22)
}

test "tidying keeps every blocked hole, and puts no peg in one" {
  set_time_limit(120s)
  blocked = all_but_two_columns()
  tab = open_with([named("File", 15, 0), named("Awl", 22, 18)], blocked: blocked)
  tab.click("Tidy by job")
  expect tab.is_enabled("Undo") and tab.count(css(".screw")) == 22 * 24
  board = stored_plan(tab).board
  expect board.panel == Panel { columns: 24, rows: 24, blocked }
  expect board.places.values().map(place => place.hole.column) == [15, 15]
}

test "resizing keeps the blocked holes that are left, whether or not it has to move a tool" {
  set_time_limit(120s)
  (columns, rows, expected) = each((30, 26, [15, 22]), (20, 16, [15, 15]))
  tab = open_with([named("File", 15, 0), named("Awl", 22, 18)], blocked: all_but_two_columns())
  resize_board(tab, "{columns}", rows: "{rows}")
  expect tab.is_visible("The tools were rearranged to fit.") == (columns == 20)
  board = stored_plan(tab).board
  expect board.panel.blocked
    == all_but_two_columns().filter(hole => hole.column < columns and hole.row < rows)
  expect board.places.values().map(place => place.hole.column) == expected
}

test "a size that's too small for the tools, or out of range, changes nothing" {
  tab = open_with([at(bar(20, 400), 2, 1)])
  resize_board(tab, "24", rows: each("12", "49", ""))
  expect tab.is_visible("24 × 24 in") and tab.is_disabled("Undo")
}

test "a size for which no layout is found says so, and leaves nothing to undo" {
  tab = open_tab("/")
  before = download_plan(tab)
  resize_board(tab, "12", rows: "12")
  expect tab.is_visible("No way was found to fit these tools on 12 × 12 inches.")
  tab.press("escape")
  expect download_plan(tab) == before and tab.is_disabled("Undo")
}

test "when Tidy finds no tidier layout, it says so, moves nothing and adds nothing to undo" {
  set_time_limit(120s)
  tab = open_tab("/")
  resize_board(tab, "28", rows: "24")
  resized = tools(tab)
  tab.click("Add Tire lever")
  tab.click("Tidy by job")
  expect tab.is_visible("No tidier layout was found, so nothing has moved.")
  expect tools(tab) == resized + ["Tire lever at H8, I8"]
  tab.click("Undo")
  expect tools(tab) == resized and resized.size == 20 and tab.is_visible("28 × 24 in")
}
