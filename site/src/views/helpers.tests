import test_tabs { BrowserTab, css, open_blank_tab }
import ../geometry/point { Point, point }
import ../rules/fixture { Fixture }
import ../rules/panel { Hole, Panel }
import ../rules/place { Place }
import ../rules/plan { Plan }
import ../rules/saving
import ../testing/samples { board_of }

// A board that's 24 inches square, for two benches.
pub fn plan_text(places: [Place], blocked: [Hole] = []) -> Text {
  var board = board_of(places)
  if not board.change_panel(Panel { ..board.panel, blocked }) { panic("a blocked hole has a peg") }
  saving.to_text(Plan { board, benches: 2 })
}

pub fn open_with(places: [Place], blocked: [Hole] = []) -> BrowserTab {
  tab = open_blank_tab()
  tab.store(:local, "plan", plan_text(places, blocked: blocked))
  tab.visit("/")
  tab
}

// The same, but 48 by 24 inches, with these fixtures.
pub fn open_with_fixtures(fixtures: [Fixture], places: [Place] = []) -> BrowserTab {
  var board = board_of(places, columns: 48)
  if not board.change_panel(Panel { ..board.panel, fixtures }) { panic("a fixture is in the way") }
  tab = open_blank_tab()
  tab.store(:local, "plan", saving.to_text(Plan { board, benches: 2 }))
  tab.visit("/")
  tab
}

// The example, on a laptop that has a touch screen.
pub fn open_touch_screen() -> BrowserTab {
  tab = open_blank_tab()
  tab.add_touch_screen()
  tab.resize(1180, 820)
  tab.visit("/")
  tab
}

pub type Pointer = mouse | finger

// Presses a spot, takes the pointer to another and lets go. They're as for `point_at`.
pub fn Pointer.stroke(self, tab: BrowserTab, target: Str, from: Point, to: Point) {
  match self {
    :mouse => {
      tab.point_at(target, from.x, from.y)
      tab.pointer_down()
      tab.point_at(target, to.x, to.y)
      tab.pointer_up()
    }
    :finger => {
      tab.finger_down(target, from.x, from.y)
      if to != from { tab.finger_move(target, to.x, to.y) }
      tab.finger_up()
    }
  }
}

pub fn Pointer.press(self, tab: BrowserTab, target: Str) {
  if self == :mouse { tab.click(target) } else { tab.tap(target) }
}

pub fn shown(tab: BrowserTab, selector: Str, name: Str) -> Text {
  tab.attribute(css(selector), name) else panic("{selector} has no {name}")
}

pub fn stored_plan(tab: BrowserTab) -> Plan {
  saving.from_text(tab.stored(:local, "plan") else "") catch problem { panic("{problem.why}") }
}

// The name and holes of each tool that's drawn on the board.
pub fn tools(tab: BrowserTab) -> List<Text> {
  List.filled_by(tab.count(css("#board .tool")), i => {
    tab.name_of(css("#board > :nth-child({i + 1} of .tool)"))
  })
}

// Those of them that have the warning that they would drop.
pub fn would_drop(tab: BrowserTab) -> List<Text> {
  var found = List<Text>()
  for i, label in tools(tab) {
    if tab.is_visible(css("#board > :nth-child({i + 1} of .tool) .drops")) { found.push(label) }
  }

  found
}

// Those of them that a screen reader is told are pinned. As many pins have to be drawn.
pub fn pinned(tab: BrowserTab) -> List<Text> {
  var found = List<Text>()
  for i, label in tools(tab) {
    told = tab.attribute(css("#board > :nth-child({i + 1} of .tool)"), "aria-description")
    if told?.contains("pinned") == true { found.push(label) }
  }

  if tab.count(css("#board .pin")) != found.size { panic("the pins that are drawn don't match") }
  found
}

// Each tool is given by its name and holes. The last one is left selected.
pub fn pin(tab: BrowserTab, labels: [Text]) {
  for label in labels {
    tab.press_in(label, "enter")
    tab.click("Pin")
  }
}

// The tools that the printout warns of. It then goes back to the board.
pub fn printed_drops(tab: BrowserTab) -> List<Text> {
  tab.click("Printout")
  found = tab.texts(css(".dropping li"))
  tab.click("Board")
  found
}

const fixture_fields: List<Text> = ["title", "left", "top", "width", "height"]

pub fn fill_fixture_form(tab: BrowserTab, entries: [Text]) {
  for i, field in fixture_fields { tab.type(css("#fixture-{field}"), entries[i]) }
}

pub fn fixture_form_entries(tab: BrowserTab) -> List<Text> {
  fixture_fields.map(field => tab.value(css("#fixture-{field}")))
}

pub fn entries_of(it: Fixture) -> List<Text> {
  [copy it.name, "{it.left}", "{it.top}", "{it.width}", "{it.height}"]
}

pub fn add_fixture(tab: BrowserTab, fixture: Fixture) {
  tab.click("Add a fixture")
  fill_fixture_form(tab, entries_of(fixture))
  tab.click("Add")
}

pub fn listed_fixtures(tab: BrowserTab) -> List<Text> { tab.texts(css(".fixtures li")) }
pub fn told_moves(tab: BrowserTab) -> List<Text> { tab.texts(css(".moves li")) }
