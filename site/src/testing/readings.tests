// Reading back what the page shows, and what it has saved.
import test_tabs { BoundingBox, BrowserTab, css }
import ../geometry/point { Point, point }
import ../geometry/polygon { Extent }
import ../rules/plan { Plan }
import ../rules/saving

pub fn shown(tab: BrowserTab, selector: Str, name: Str) -> Text {
  tab.attribute(css(selector), name) else panic("{selector} has no {name}")
}

pub fn stored_plan(tab: BrowserTab) -> Plan {
  saving.from_text(tab.stored(:local, "plan") else "") catch problem { panic("{problem.why}") }
}

// The selector of a tool on the board, by its position in the saved plan.
pub fn nth_tool(index: Int) -> Text { "#board > :nth-child({index + 1} of .tool)" }

// The name and holes of each tool that's drawn on the board.
pub fn tools(tab: BrowserTab) -> List<Text> {
  List.filled_by(tab.count(css("#board .tool")), i => tab.name_of(css(nth_tool(i))))
}

// Those of them that have the warning that they would drop.
pub fn would_drop(tab: BrowserTab) -> List<Text> {
  var found = List<Text>()
  for i, label in tools(tab) {
    if tab.is_visible(css("{nth_tool(i)} .drops")) { found.push(label) }
  }

  found
}

// Those of them that a screen reader is told are pinned. As many pins have to be drawn.
pub fn pinned(tab: BrowserTab) -> List<Text> {
  var found = List<Text>()
  for i, label in tools(tab) {
    told = tab.attribute(css(nth_tool(i)), "aria-description")
    if told?.contains("pinned") == true { found.push(label) }
  }

  if tab.count(css("#board .pin")) != found.size { panic("the pins that are drawn don't match") }
  found
}

// The tools that the printout warns of. It then goes back to the board.
pub fn printed_drops(tab: BrowserTab) -> List<Text> {
  tab.click("Printout")
  found = tab.texts(css(".dropping li"))
  tab.click("Board")
  found
}

pub fn listed_fixtures(tab: BrowserTab) -> List<Text> { tab.texts(css(".fixtures li")) }
pub fn told_moves(tab: BrowserTab) -> List<Text> { tab.texts(css(".moves li")) }

// Where each of these is on the screen, in millimeters from the board's corner.
pub fn measured(tab: BrowserTab, picture: Str, selector: Str) -> List<Extent> {
  sheet = tab.bounding_box(css("{picture} .sheet"))
  scale = stored_plan(tab).board.panel.size().x / sheet.width
  tab.bounding_boxes(css("{picture} {selector}")).map(box => {
    low = point(box.x - sheet.x, box.y - sheet.y) * scale
    Extent { low, high: low + point(box.width, box.height) * scale }
  })
}

// The width of the outline is allowed for.
pub fn is_drawn_at(drawn: Extent, left: F64, top: F64, right: F64, bottom: F64) -> Bool {
  drawn.low.distance_to(point(left, top)) < 3.0
    and drawn.high.distance_to(point(right, bottom)) < 3.0
}

// The reason that's given by the notice about a plan that couldn't be read.
pub fn unread_reasons(tab: BrowserTab) -> List<Text> { tab.texts(css(".unread .reason")) }

pub fn download_unread(tab: BrowserTab) -> List<u8> {
  earlier = tab.downloads().size
  tab.click("Download it")
  tab.downloads()[earlier].body
}

// The middle of one box, from the corner of another.
pub fn middle_of(box: BoundingBox, around: BoundingBox) -> Point {
  point(box.x - around.x, box.y - around.y) + point(box.width, box.height) / 2.0
}

// The tracing's lowest corner, in pixels from the corner of the ".drop-zone" that it's drawn in.
pub fn lowest_corner(tab: BrowserTab) -> Point {
  corner = tab.bounding_boxes(css(".corner")).max_by(it => it.y) else panic("it has corners")
  middle_of(corner, tab.bounding_box(css(".drop-zone")))
}
