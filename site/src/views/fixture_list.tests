import test_tabs { BrowserTab, css, open_tab, wait }
import ../rules/fixture { Fixture }
import ../testing/readings { listed_fixtures, stored_plan, told_moves, tools }
import ../testing/samples { bin, cabinet, named, rack, socket }
import ../testing/steps {
  add_fixture, download_plan, enter, entries_of, fill_fixture_form, fixture_form_entries,
  open_plan_file, open_with, plan_text,
}

with test_tabs

const pliers_moved = "Needle-nose pliers moved from C44, D44 to D44, E44."

fn stored_fixtures(tab: BrowserTab) -> List<Fixture> { stored_plan(tab).board.panel.fixtures }

fn with_pliers_lower(labels: [Text]) -> List<Text> {
  labels.map(it => it.replace("pliers at C44, D44", "pliers at D44, E44"))
}

test "a cabinet moves only the pliers, says so, and is one step of Undo" {
  tab = open_tab("/")
  before = tools(tab)
  expect listed_fixtures(tab) == [] and with_pliers_lower(before) != before
  add_fixture(tab, cabinet)
  expect listed_fixtures(tab) == ["Cabinet Left 0, top -300, 1220 × 300 mm"]
  expect tools(tab) == with_pliers_lower(before) and told_moves(tab) == [Text(pliers_moved)]

  tab.click("Undo")
  expect tools(tab) == before and listed_fixtures(tab) == [] and tab.is_disabled("Undo")
  tab.click("Redo")
  expect tools(tab) == with_pliers_lower(before) and stored_fixtures(tab) == [cabinet]
  tab.click("Remove Cabinet")
  expect tools(tab) == with_pliers_lower(before) and stored_fixtures(tab) == []
}

test "a higher cabinet moves nothing, until it's lowered" {
  tab = open_tab("/")
  before = tools(tab)
  add_fixture(tab, Fixture { ..cabinet, top: -320 })
  expect tools(tab) == before and not tab.is_visible(css(".moves"))
  tab.click("Change Cabinet")
  expect fixture_form_entries(tab) == ["Cabinet", "0", "-320", "1220", "300"]
  tab.type("Top in mm", "-300")
  tab.click("Save")
  expect stored_fixtures(tab) == [cabinet] and told_moves(tab) == [Text(pliers_moved)]
}

test "a bin moves two tools, and names both" {
  tab = open_tab("/")
  before = tools(tab)
  add_fixture(tab, bin)
  expect told_moves(tab) == [
    "Hammer moved from B19, B20, C19, C20 to B17, B18, C17, C18.",
    "Hacksaw moved from B24, B25, C24, C25 to K26, K27, L26, L27.",
  ]
  expect tools(tab).filter(label => not before.has(label))
    == ["Hammer at B17, B18, C17, C18", "Hacksaw at K26, K27, L26, L27"]
  expect tools(tab).size == 20
}

test "a rack that leaves too little room changes nothing, and stays in the form" {
  tab = open_tab("/")
  (before, saved) = (tools(tab), tab.stored(:local, "plan"))
  add_fixture(tab, rack)
  expect tab.texts(css("dialog .alert"))
    == ["No room was found for Hammer, which is at B19, B20, C19, C20, so nothing has changed."]
  expect fixture_form_entries(tab) == entries_of(rack)
  tab.click("Cancel")
  expect tools(tab) == before and listed_fixtures(tab) == [] and tab.is_disabled("Undo")
  expect tab.stored(:local, "plan") == saved
}

test "the message about moved tools outlasts time, and all that leaves the plan as it is" {
  tab = open_tab("/")
  add_fixture(tab, cabinet)
  wait(10m)
  for step in ["Printout", "Board", "Hammer", "Change Cabinet", "Save"] { tab.click(step) }
  tab.press_in("Pedal wrench at A3, B3", "up")
  add_fixture(tab, rack)
  tab.click("Cancel")
  expect told_moves(tab) == [Text(pliers_moved)]
}

test "the message about moved tools goes once it's dismissed, or the plan changes in any tab" {
  set_time_limit(120s)
  tab = open_tab("/")
  add_fixture(tab, cabinet)
  step = each("Dismiss this message", "Undo", "Add Tire lever", "Remove Cabinet", "another tab")
  if step == "another tab" { open_tab("/").click("Add Tire lever") } else { tab.click(step) }
  expect not tab.is_visible(css(".moves"))
}

test "the message about moved tools is in sight from the list, far down a phone's page" {
  tab = open_tab("/")
  tab.resize(390, 800)
  add_fixture(tab, bin)
  tab.scroll_by(css("html"), 0.0, 2000.0)
  expect tab.bounding_box(css("#board")).y < 0.0
  expect 0.0 <= tab.bounding_box(css(".moves")).y < 100.0
}

test "an entry that's out of range is refused, with what's wrong" {
  set_time_limit(120s)
  tab = open_with([])
  tab.click("Add a fixture")
  name = "The name must have 1 to 40 characters."
  left = "Left must be a whole number from -1000 to 3000."
  top = "Top must be a whole number from -1000 to 3000."
  width = "Width must be a whole number from 1 to 4000."
  height = "Height must be a whole number from 1 to 4000."
  cases = [
    (0, "", name), (0, "  ", name), (0, "é".repeat(41), name),
    (1, "-1001", left), (1, "3001", left), (1, "", left),
    (2, "-1001", top), (2, "3001", top), (2, "ten", top),
    (3, "0", width), (3, "4001", width), (3, "99999999999999999999", width),
    (4, "12.5", height), (4, "0", height), (4, "4001", height),
  ]

  for (field, typed, advice) in cases {
    var entries = entries_of(socket)
    entries[field] = typed
    fill_fixture_form(tab, entries)
    tab.click("Add")
    expect tab.texts(css("dialog small:not(:empty)")) == [advice]
    expect tab.is_focused(css("[aria-invalid=true]")) and fixture_form_entries(tab) == entries
  }

  tab.click("Cancel")
  expect stored_fixtures(tab) == [] and tab.is_disabled("Undo")
}

test "a fixture is accepted at the ends of each range" {
  tab = open_with([])
  least = Fixture { name: "x", left: -1000, top: -1000, width: 1, height: 1 }
  most = Fixture { name: "🔌".repeat(40), left: 3000, top: 3000, width: 4000, height: 4000 }
  for fixture in [least, most] { add_fixture(tab, fixture) }
  expect stored_fixtures(tab) == [least, most]
}

test "fixtures that are alike are changed and removed one at a time, and no tool moves" {
  tab = open_with([named("File", 2, 1)])
  for fixture in [socket, cabinet, socket] { add_fixture(tab, fixture) }
  tab.click(css(".fixtures li:last-child [aria-label^=Change]"))
  tab.type("Name", " Plug ")
  tab.click("Save")
  plug = Fixture { ..socket, name: "Plug" }
  expect stored_fixtures(tab) == [socket, cabinet, plug]
  tab.click("Remove Cabinet")
  expect stored_fixtures(tab) == [socket, plug] and tools(tab) == ["File at B3, C3"]
}

test "a keyboard is enough for fixtures, and the form's keys don't reach the selected tool" {
  tab = open_with([named("File", 2, 1)])
  tab.click("File")
  tab.press_in("Add a fixture", "enter")
  for typed in entries_of(socket) {
    tab.type(css("dialog input:focus"), typed)
    tab.press("tab")
  }

  for key in ["delete", "right", "tab", "enter"] { tab.press(key) }
  expect stored_fixtures(tab) == [socket] and tab.is_focused("Add a fixture")

  for key in ["tab", "enter"] { tab.press(key) }
  enter(tab, "Width in mm", "72")
  expect stored_fixtures(tab) == [Fixture { ..socket, width: 72 }]
  for key in ["enter", "escape", "tab", "enter"] { tab.press(key) }
  expect stored_fixtures(tab) == [] and tab.is_focused("Add a fixture")
  expect tools(tab) == ["File at B3, C3"]
}

test "an open form follows its fixture as another tab changes the list" {
  first = open_with([])
  for fixture in [cabinet, socket, bin] { add_fixture(first, fixture) }
  second = open_tab("/")
  first.click("Change Socket")
  first.type("Width in mm", "72")
  second.click("Remove Cabinet")
  first.click("Save")
  narrow = Fixture { ..socket, width: 72 }
  expect stored_fixtures(first) == [narrow, bin]

  first.click("Change Socket")
  second.click("Remove Socket")
  expect first.is_visible(
    "Another tab has changed or removed Socket, so this would be a new fixture."
  )
  first.click("Add")
  expect stored_fixtures(first) == [bin, narrow]
    and listed_fixtures(second) == listed_fixtures(first)
}

test "a tab that missed a save keeps the typed fixture, and tells of no move that wasn't made" {
  tab = open_with([named("File", 12, 7)])
  newer = plan_text([named("File", 12, 7), named("Awl", 2, 1)])
  tab.store(:local, "plan", newer, is_heard: false)
  add_fixture(tab, socket)
  expect tab.stored(:local, "plan") == newer and told_moves(tab) == []
  tab.click("Add")
  expect tools(tab) == ["File at H11, I11", "Awl at B3, C3"] and stored_fixtures(tab) == [socket]
}

test "a reload, a second tab and a downloaded plan have the same fixtures and holes" {
  set_time_limit(120s)
  tab = open_tab("/")
  for fixture in [cabinet, bin] { add_fixture(tab, fixture) }
  shown = (tools(tab), listed_fixtures(tab))
  tab.reload()
  other = open_tab("/", browser: "bench")
  open_plan_file(other, download_plan(tab))
  for each_tab in [tab, open_tab("/"), other] {
    expect (tools(each_tab), listed_fixtures(each_tab)) == shown
    expect stored_fixtures(each_tab) == [cabinet, bin]
  }
}
