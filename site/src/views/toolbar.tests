import test_tabs { BrowserTab, css }
import ../rules/board { at, bar }
import ./helpers { named, open_with, tools }

with test_tabs

fn resize(tab: BrowserTab, columns: Str, rows: Str) {
  tab.click("24 × 24 in")
  tab.type("Width in inches", columns)
  tab.type("Height in inches", rows)
  tab.click("Resize")
}

fn click_board(tab: BrowserTab, x: F64, y: F64) {
  tab.point_at(css("#board"), x, y)
  tab.pointer_down()
  tab.pointer_up()
}

test "every lift path can be shown at once" {
  tab = open_with([named("File", 2, 1), named("Awl", 4, 1)])
  expect tab.count(css(".lift-path")) == 0
  tab.click("Lift paths")
  expect tab.count(css(".lift-path")) == 2
}

test "a lift path is the tool, its lift and 4 mm all round" {
  tab = open_with([named("File", 2, 1, hook: :heavy)])
  tab.click("Lift paths")
  (path, sheet) = (tab.bounding_box(css(".swept")), tab.bounding_box(css("#board .sheet")))
  scale = 609.6 / sheet.width
  expect (path.width * scale).is_near(28.0, 0.3) and (path.height * scale).is_near(138.0, 0.3)
  expect ((path.y - sheet.y) * scale).is_near(73.5 - 34.0, 0.3)
}

test "a blocked hole takes no peg, and a hole with a peg can't be blocked" {
  tab = open_with([named("File", 2, 1)])
  tab.click("Block holes")
  click_board(tab, 63.5, 63.5)
  expect tab.is_visible("A hook is in C3. Move its tool first.")
  click_board(tab, 88.9, 63.5)
  click_board(tab, 114.3, 63.5)
  click_board(tab, 114.3, 63.5)
  click_board(tab, -10.0, 63.5)
  expect tab.attribute(css(".screw"), "transform") == "translate(88.9 63.5)"
  tab.press("escape")
  tab.press_in("File at B3, C3", "right")
  expect tools(tab) == ["File at B5, C5"]
}

test "resizing leaves the tools alone if they fit" {
  tab = open_with([named("File", 2, 1)])
  resize(tab, "30", "12")
  expect tools(tab) == ["File at B3, C3"] and tab.is_visible("30 × 12 in")
}

test "resizing rearranges the tools that would fall off" {
  tab = open_with([named("File", 2, 1), named("Awl", 20, 1)])
  resize(tab, "12", "12")
  expect tab.is_visible("The tools were rearranged to fit.") and tools(tab).size == 2
}

test "a size that's too small for the tools, or out of range, changes nothing" {
  tab = open_with([at(bar(20, 400), 2, 1)])
  resize(tab, "24", each("12", "49", ""))
  expect tab.is_visible("24 × 24 in") and tab.is_disabled("Undo")
}

test "Delete removes the selected tool, but not while its name is being typed" {
  tab = open_with([named("File", 2, 1), named("Awl", 4, 1)])
  tab.click("File")
  tab.press_in("Name", "delete")
  expect tools(tab).size == 2
  tab.press_in("Duplicate", "delete")
  expect tools(tab) == ["Awl at B5, C5"]
  tab.press("ctrl+z")
  expect tools(tab) == ["File at B3, C3", "Awl at B5, C5"]
}

test "the arrow keys move a tool that has just been added, unless a field has them" {
  tab = open_with([named("File", 0, 1)])
  tab.click("File")
  tab.click("Duplicate")
  tab.press("right")
  tab.press_in("Job", "up")
  tab.press_in("Name", "left")
  expect tools(tab) == ["File at B1, C1", "File at B3, C3"]
}
