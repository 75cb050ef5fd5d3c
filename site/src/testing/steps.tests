// Opening the page, and doing things on it that take more than one press.
import test_tabs { BrowserTab, css, open_blank_tab }
import ../geometry/point { Point }
import ../rules/board { Board }
import ../rules/fixture { Fixture }
import ../rules/panel { Hole, Panel }
import ../rules/place { Place }
import ../rules/plan { Plan }
import ../rules/saving
import ./samples { board_of }
import ./shapes { corners }

fn text_of(board: Board) -> Text { saving.to_text(Plan { board, benches: 2 }) }

// What's saved for a board that's 24 inches square, and two benches.
pub fn plan_text(places: [Place]) -> Text { text_of(board_of(places)) }

// Opens the page in a browser whose copy of the plan is this text.
pub fn open_stored(text: Str, browser: Str = "tab") -> BrowserTab {
  tab = open_blank_tab(browser: browser)
  tab.store(:local, "plan", text)
  tab.visit("/")
  tab
}

pub fn open_with(
  places: [Place],
  columns: Int = 24,
  rows: Int = 24,
  blocked: [Hole] = [],
  fixtures: [Fixture] = [],
) -> BrowserTab {
  var board = board_of(places, columns: columns, rows: rows)
  if not board.change_panel(Panel { columns, rows, blocked, fixtures }) {
    panic("a blocked hole or a fixture is in a tool's way")
  }

  open_stored(text_of(board))
}

// The example, on a laptop that has a touch screen.
pub fn open_touch_screen() -> BrowserTab {
  tab = open_blank_tab()
  tab.add_touch_screen()
  tab.resize(1180, 820)
  tab.visit("/")
  tab
}

pub type Pointer = mouse | finger

// Presses a spot, takes the pointer to another and lets go. They're as for `point_at`.
pub fn Pointer.stroke(self, tab: BrowserTab, target: Str, from: Point, to: Point) {
  match self {
    :mouse => {
      tab.point_at(target, from.x, from.y)
      tab.pointer_down()
      if to != from { tab.point_at(target, to.x, to.y) }
      tab.pointer_up()
    }
    :finger => {
      tab.finger_down(target, from.x, from.y)
      if to != from { tab.finger_move(target, to.x, to.y) }
      tab.finger_up()
    }
  }
}

pub fn Pointer.press_at(self, tab: BrowserTab, target: Str, spot: Point) {
  @stroke(tab, target, spot, spot)
}

pub fn Pointer.press(self, tab: BrowserTab, target: Str) {
  if self == :mouse { tab.click(target) } else { tab.tap(target) }
}

pub fn enter(tab: BrowserTab, field: Str, typed: Str) {
  tab.type(field, typed)
  tab.press("enter")
}

// Clicks each of these spots on the tracing sheet.
pub fn click_sheet(tab: BrowserTab, spots: [(Int, Int)]) {
  for spot in corners(spots) { Pointer.mouse.press_at(tab, css("#tracing"), spot) }
}

// The side panel behind the tracer has a field with the same label.
pub fn tracer_name_field() -> Text { css("dialog input[maxlength]") }

// Each tool is given by its name and holes. The last one is left selected.
pub fn pin(tab: BrowserTab, labels: [Text]) {
  for label in labels {
    tab.press_in(label, "enter")
    tab.click("Pin")
  }
}

// With no `rows`, the height is left as the form has it.
pub fn resize_board(tab: BrowserTab, columns: Str, rows: Str? = none) {
  tab.click(css(".toolbar button", showing: " × "))
  tab.type("Width in inches", columns)
  if rows is some(typed) { tab.type("Height in inches", typed) }
  tab.click("Resize")
}

pub fn download_plan(tab: BrowserTab) -> List<u8> {
  earlier = tab.downloads().size
  for step in ["More", "Download this plan"] { tab.click(step) }
  tab.downloads()[earlier].body
}

pub fn open_plan_file(tab: BrowserTab, contents: [u8], name: Str = "plan.json") {
  tab.add_file(name, "application/json", contents)
  tab.type(css("header input[type=file]"), name)
}

const fixture_fields: List<Text> = ["title", "left", "top", "width", "height"]

pub fn fill_fixture_form(tab: BrowserTab, entries: [Text]) {
  for i, field in fixture_fields { tab.type(css("#fixture-{field}"), entries[i]) }
}

pub fn fixture_form_entries(tab: BrowserTab) -> List<Text> {
  fixture_fields.map(field => tab.value(css("#fixture-{field}")))
}

pub fn entries_of(it: Fixture) -> List<Text> {
  [copy it.name, "{it.left}", "{it.top}", "{it.width}", "{it.height}"]
}

pub fn add_fixture(tab: BrowserTab, fixture: Fixture) {
  tab.click("Add a fixture")
  fill_fixture_form(tab, entries_of(fixture))
  tab.click("Add")
}
