// A length, a name or a number of benches that has been typed, and not yet entered.
import test_tabs { BrowserTab, css, open_tab }
import ../geometry/point { point }
import ../geometry/polygon
import ./helpers {
  Pointer, on_bare_board, on_hacksaw, on_hammer, open_touch_screen, stored_plan, tools,
}

with test_tabs

fn type_hammers_length(pointer: Pointer, typed: Str) -> BrowserTab {
  tab = open_touch_screen()
  pointer.stroke(tab, css("#board"), on_hammer, on_hammer)
  for step in ["Edit outline", "1. Trace the outline"] { pointer.press(tab, step) }
  expect tab.value("Length in mm") == "281"
  tab.type("Length in mm", typed)
  tab
}

fn drag_lowest_corner(tab: BrowserTab, pointer: Pointer) {
  sheet = tab.bounding_box(css(".drop-zone"))
  corner = tab.bounding_boxes(css(".corner")).max_by(it => it.y) else panic("it has corners")
  from = point(corner.x - sheet.x, corner.y - sheet.y) + point(corner.width, corner.height) / 2.0
  pointer.stroke(tab, css(".drop-zone"), from, from + point(0.0, 10.0))
}

test "a typed length counts before a corner is dragged" {
  set_time_limit(120s)
  pointer = each(Pointer.all)
  tab = type_hammers_length(pointer, "330")
  drag_lowest_corner(tab, pointer)
  pointer.press(tab, "Hang it")
  expect polygon.span(stored_plan(tab).board.places[17].tool.design.outline).round() == 337.0
}

test "a length that isn't allowed stops the tool from being hung" {
  set_time_limit(120s)
  pointer = each(Pointer.all)
  tab = type_hammers_length(pointer, "900")
  pointer.press(tab, "Hang it")
  expect tab.stored(:local, "plan") is none and tab.value("Length in mm") == "900"
}

test "a typed name goes to its own tool when another, or the bare board, is tapped" {
  set_time_limit(120s)
  tab = open_touch_screen()
  Pointer.finger.stroke(tab, css("#board"), on_hammer, on_hammer)
  tab.type("Name", "Mallet")
  (spot, heading) = each((on_hacksaw, "Hacksaw"), (on_bare_board, "20 tools on the board"))
  Pointer.finger.stroke(tab, css("#board"), spot, spot)
  expect tools(tab)[16..18] == ["Mallet at B19, B20, C19, C20", "Hacksaw at B24, B25, C24, C25"]
  expect tab.texts(css("aside h2")) == [Text(heading)]
  if spot == on_hacksaw { expect tab.value("Name") == "Hacksaw" }
  tab.tap("Undo")
  expect tools(tab)[16] == "Hammer at B19, B20, C19, C20" and tab.is_disabled("Undo")
}

test "printing keeps a typed length" {
  tab = type_hammers_length(:mouse, "330")
  tab.press("ctrl+p")
  for is_printing in [true, false] { tab.set_printing(is_printing) }
  for step in ["Board", "Finish your tracing"] { tab.click(step) }
  expect tab.value("Length in mm") == "330"
}

test "the hooks are printed for a number of benches that has just been typed" {
  tab = open_tab("/")
  tab.click("Printout")
  tab.type("Benches", "12")
  tab.press("ctrl+p")
  tab.set_printing(true)
  expect tab.texts(css("#purchases tr"))[..2]
    == ["Hook Each board For 12 benches", "Angled peg 10 120"]
}
