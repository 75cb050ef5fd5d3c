import test_tabs { BrowserTab, css, open_tab, wait }
import ../geometry/point { point }
import ../rules/design { Design }
import ../rules/fixture { Fixture }
import ../rules/panel { Hole }
import ../testing/readings { printed_drops, tools, would_drop }
import ../testing/samples { at, bar, bar_design, frame_design, from_catalog, hung, named }
import ../testing/steps { add_fixture, click_sheet, enter, open_with }

with test_tabs

test "the side panel gives the figures for a bar that hangs by a corner" {
  // The balance point is 30 mm across and 40 mm down from the corner.
  plate = Design { ..bar_design(60, 80, hook: :heavy), name: "Plate", mark: point(0.0, 0.0) }
  tab = open_with([at(hung(plate), 4, 2)])
  tab.click("Plate")
  expect tab.texts(css(".facts dd"))
    == ["C5, C6, D5, D6", "37° clockwise", "50 mm below the hook", "Lift 30 mm"]
  expect tab.attribute(css("#board .picture"), "transform") == "rotate(36.87) translate(0,0)"
  expect tab.attribute(css("#board .balance"), "transform") == "translate(0,50) scale(6)"
  expect tab.attribute(css(".raised"), "transform") == "translate(0,-30)"
}

test "the lift is acted out once" {
  tab = open_with([named("File", 2, 1)])
  tab.click("File")
  tab.click("Show the lift")
  expect tab.attribute(css(".lifting"), "style")?.contains("-11px") == true
  wait(3s)
  expect tab.count(css(".lifting")) == 0
}

test "a tool can be renamed, but not to nothing" {
  tab = open_with([named("File", 2, 1)])
  tab.click("File")
  enter(tab, "Name", " Rasp ")
  enter(tab, "Name", "  ")
  expect tools(tab) == ["Rasp at B3, C3"] and tab.value("Name") == "Rasp"
}

test "a hook that needs a longer lift moves its tool out from under a neighbor" {
  // The upper bar ends at 291 mm. A ring in row N is at 353 mm, and the lift from it is 75.
  tab = open_with([at(bar(60, 40), 1, 8), at(bar(20, 70), 1, 13)])
  tab.press_in("Bar at N2, O2", "enter")
  tab.type("Hook", "Ring holder")
  expect tab.is_visible("Bar moved to O2, O3, where it lifts off freely.")
}

test "a hook that fits nowhere leaves the tool as it was" {
  tab = open_with([at(bar(20, 580, hook: :ring), 2, 0)])
  tab.press_in("Bar at A3, A4", "enter")
  tab.type("Hook", "J hook")
  expect tab.is_visible("There's no room for Bar like that, so it wasn't changed.")
  expect tools(tab) == ["Bar at A3, A4"] and tab.value("Hook") == "ring"
}

test "the keyboard can reach a place that's in no straight line, and learn why one is refused" {
  free = [(2, 1), (2, 2), (9, 9), (9, 10)].map(((column, row)) => Hole { column, row })
  grid = List.filled_by(24 * 24, i => Hole { column: i % 24, row: i / 24 })
  tab = open_with([named("File", 2, 1)], blocked: grid.filter(hole => not free.has(hole)))
  tab.press_in("File at B3, C3", "enter")
  enter(tab, "Move to hole", "K10")
  expect tab.is_visible("Not moved. Hole L10 is blocked.")
  enter(tab, "Move to hole", "J10")
  expect tools(tab) == ["File at J10, K10"]
}

test "a duplicate hangs beside its original, and can be removed" {
  tab = open_with([named("File", 0, 1)])
  tab.click("File")
  tab.click("Duplicate")
  expect tools(tab) == ["File at B1, C1", "File at B2, C2"]
  tab.click("Remove")
  expect tools(tab) == ["File at B1, C1"] and tab.is_visible("1 tool on the board")
}

test "a tool that hangs apart from its job is pointed out, and can be moved back" {
  tab = open_with([named("File", 0, 1), named("Awl", 20, 1), named("Lever", 9, 9, job: :flats)])
  expect tab.texts(css(".jobs h3")) == ["Flats together", "General 1 apart"]
  expect tab.count(css("#tool-2 .stray")) == 1 and tab.count(css("#board .stray")) == 1
  tab.click("Awl")
  tab.click("Move it to them")
  expect tools(tab)[1] == "Awl at B2, C2"
  tab.click("Deselect")
  expect tab.texts(css(".jobs h3")) == ["Flats together", "General together"]
}

test "a tool that has no room nearer to its job stays where it is, and the page says so" {
  tab = open_tab("/")
  for step in ["More", "Clear the board", "Add Hammer"] { tab.click(step) }
  enter(tab, "Move to hole", "B3")
  add_fixture(tab, Fixture { name: "Wall", left: 150, top: 0, width: 300, height: 610 })
  tab.click("Add Hacksaw")
  apart: List<Text> = ["Hammer at B3, B4, C3, C4", "Hacksaw at B20, B21, C20, C21"]
  expect tools(tab) == apart and tab.is_visible("It hangs apart from the other General tools.")
  tab.click("Move it to them")
  expect tools(tab) == apart
  expect tab.is_visible("There's no room any nearer to its job. Try Tidy by job.")
}

test "tidying gathers each job, and is one step to undo" {
  tab = open_with([named("File", 0, 1), named("Awl", 20, 1), named("Lever", 9, 9, job: :flats)])
  before = tools(tab)
  tab.click("Tidy by job")
  expect tab.texts(css(".jobs h3")) == ["Flats together", "General together"]
  tab.click("Tidy by job")
  expect tab.is_visible("The board is already tidy.")
  tab.click("Undo")
  expect tools(tab) == before
}

fn open_frame_over_lever(mark_y: Int, lever_row: Int) -> BrowserTab {
  (frame, lever) = (hung(frame_design(50, mark_y)), hung(from_catalog("Tire lever")))
  open_with([at(frame, 9, 4), at(lever, 9, lever_row)], columns: 48)
}

const drop_warning = "It would drop from here. Choose Edit outline, and put the mark just under the edge that rests on the hook."

test "a saved tool that would drop stays where it was, and is pointed out" {
  // With the higher mark the frame hangs lower, where it would cover a hook at N10.
  (mark_y, row, lever) =
    each((85, 13, "Tire lever at N10, O10"), (50, 14, "Tire lever at O10, P10"))
  tab = open_frame_over_lever(mark_y, row)
  expect tools(tab) == ["Frame at E10, F10", Text(lever)]
  expect would_drop(tab) == ["Frame at E10, F10"] and printed_drops(tab) == would_drop(tab)
  tab.click("Frame")
  expect tab.is_visible(drop_warning)
  tab.press_in(lever, "enter")
  expect not tab.is_visible(drop_warning)
}

test "the warning that a tool would drop ends once its mark holds, and Undo brings it back" {
  tab = open_frame_over_lever(85, 13)
  tab.click("Frame")
  tab.click("Edit outline")
  click_sheet(tab, [(50, 17)])
  tab.click("Hang it")
  expect would_drop(tab) == [] and not tab.is_visible(drop_warning) and printed_drops(tab) == []
  tab.click("Undo")
  expect would_drop(tab) == ["Frame at E10, F10"] and printed_drops(tab) == would_drop(tab)
}

test "a tool can have both warnings, and neither hides the other" {
  tab = open_with([named("File", 0, 1), at(hung(frame_design(50, 85)), 18, 6)])
  (drops, stray) = (css("#tool-2 .drops"), css("#tool-2 .stray"))
  expect not tab.bounding_box(drops).overlaps(tab.bounding_box(stray))
  tab.click("Frame")
  expect tab.is_visible(drop_warning)
    and tab.is_visible("It hangs apart from the other General tools.")
}

test "the example has no tool that would drop" {
  tab = open_tab("/")
  expect would_drop(tab) == [] and printed_drops(tab) == []
}
