// What Delete and the arrow keys do, and to which tool.
import test_tabs { BrowserTab, css, open_tab }
import ../geometry/point { point }
import ../testing/readings { tools }
import ../testing/samples { example_hammer, example_torx, named, on_hammer }
import ../testing/steps { Pointer, open_plan_file, open_touch_screen, open_with, plan_text }

with test_tabs

test "the arrow keys move a tool, and say when it can go no further" {
  tab = open_tab("/")
  tab.press_in(example_torx, "down")
  expect tab.is_focused("Torx driver at G36, G37")
  tab.press_in("Pedal wrench at A3, B3", "up")
  expect tab.is_visible("There's no free place further up.")
}

test "an arrow with Alt, Ctrl or Command is the browser's, and moves nothing" {
  tab = open_tab("/")
  tab.press_in(example_torx, "{each("alt", "ctrl", "meta")}+{each("left", "down")}")
  expect tab.is_disabled("Undo")
}

test "a tool that has the focus takes its keys with Shift, and the page takes them only alone" {
  (key, expected) = each(("shift+down", "File at C3, D3"), ("shift+delete", ""))
  tab = open_with([named("File", 2, 1)])
  tab.press_in("File at B3, C3", "enter")
  tab.press_in("Duplicate", key)
  expect tools(tab) == ["File at B3, C3"]
  tab.press_in("File at B3, C3", key)
  expect tools(tab).join("") == expected
}

test "the arrow keys move a tool that has just been added, unless a field has them" {
  tab = open_with([named("File", 0, 1)])
  tab.click("File")
  tab.click("Duplicate")
  tab.press("right")
  tab.press_in("Job", "up")
  tab.press_in("Name", "left")
  expect tools(tab) == ["File at B1, C1", "File at B3, C3"]
}

test "Delete removes the selected tool, but not while its name is being typed" {
  tab = open_with([named("File", 2, 1), named("Awl", 4, 1)])
  tab.click("File")
  tab.press_in("Name", "delete")
  expect tools(tab).size == 2
  tab.press_in("Duplicate", "delete")
  expect tools(tab) == ["Awl at B5, C5"]
  tab.press("ctrl+z")
  expect tools(tab) == ["File at B3, C3", "Awl at B5, C5"]
}

test "Backspace removes a clicked tool, Ctrl+Z undoes that, and Ctrl+Y or Ctrl+Shift+Z redoes it" {
  set_time_limit(120s)
  tab = open_tab("/")
  all = tools(tab)
  others = all.filter(label => label != example_hammer)
  expect all.size == 20 and others.size == 19
  Pointer.mouse.press_at(tab, css("#board"), on_hammer)
  for key in ["backspace", "ctrl+z", "ctrl+y", "ctrl+z", "ctrl+shift+z"] {
    tab.press(key)
    expect tools(tab) == if key == "ctrl+z" { all } else { others }
  }
}

test "Backspace removes the selected tool while a button has the focus" {
  tab = open_tab("/")
  tab.click("Hammer")
  tab.press_in("Duplicate", "backspace")
  expect tools(tab).size == 19 and not tools(tab).has(example_hammer)
}

test "after a drag by touch, a key acts on the dragged tool and not on the one tapped before" {
  set_time_limit(120s)
  tab = open_touch_screen()
  Pointer.finger.press_at(tab, css("#board"), on_hammer)
  Pointer.finger.stroke(tab, css("#board"), point(775.0, 480.0), point(698.8, 480.0))
  var expected = tools(tab)
  expect expected[0] == "Mini pump at O28, P28" and expected[16] == "Hammer at B19, B20, C19, C20"
  key = each("delete", "down")
  tab.press(key)
  if key == "delete" { _ = expected.remove(0) }
  expect tools(tab) == expected
  expect tab.is_visible("There's no free place further down.") == (key == "down")
}

const on_file = point(63.5, 130.0)
const on_awl = point(215.9, 130.0)
const on_nothing = point(400.0, 400.0)
const aside = point(50.8, 0.0)

fn open_three() -> BrowserTab {
  open_with([named("File", 2, 1), named("Awl", 8, 1), named("Punch", 14, 1)])
}

// Where the focus is to begin with. The File is selected.
type Focus = pressed_tool | tabbed_tool | name_field | job_field

type Gesture = tap | drag | tap_bare | drag_bare | drag_selected | drag_page | block | zoom | escape

fn Gesture.make(self, tab: BrowserTab, pointer: Pointer) {
  board = css("#board")
  match self {
    :tap => pointer.press_at(tab, board, on_awl)
    :drag => pointer.stroke(tab, board, on_awl, on_awl + aside)
    :tap_bare => pointer.press_at(tab, board, on_nothing)
    :drag_bare => pointer.stroke(tab, board, on_nothing, on_nothing + aside)
    :drag_selected => pointer.stroke(tab, board, on_file, on_file + aside)
    :drag_page => pointer.stroke(tab, css(".hint"), point(5.0, 5.0), point(60.0, 5.0))
    :block => {
      pointer.press(tab, "Block holes")
      pointer.press_at(tab, board, on_awl)
    }
    :zoom => pointer.press(tab, "Zoom in")
    :escape => {
      pointer.press_at(tab, board, on_awl)
      tab.press("escape")
    }
  }
}

test "after any tap or drag, the keys change the tool that the side panel shows, and no other" {
  set_time_limit(120s)
  (pointer, gesture) = (each(Pointer.all), each(Gesture.all))
  tab = open_three()
  for focus in Focus.all {
    // Scrolling the page leaves a field its keys.
    if gesture == :drag_page and focus is :name_field | :job_field { continue }
    pointer.press_at(tab, css("#board"), on_file)
    match focus {
      :pressed_tool => {}
      :tabbed_tool => for _ in 0..2 { tab.press("tab") }
      :name_field => tab.focus("Name")
      :job_field => tab.focus("Job")
    }

    before = tools(tab)
    gesture.make(tab, pointer)
    (shown, dropped) = (tab.texts(css("aside h2"))[0], tools(tab))
    others = dropped.filter(label => not label.starts_with(shown))
    tab.press("down")
    expect tools(tab).filter(label => dropped.has(label)) == others
    tab.press("delete")
    expect tools(tab) == others

    while tab.is_enabled("Undo") { tab.click("Undo") }
    tab.reload()
    expect tools(tab) == before
  }
}

test "a tool that's reached with Tab takes the keys, though another is selected" {
  tab = open_three()
  each(Pointer.all).press_at(tab, css("#board"), on_file)
  for key in ["tab", "down", "shift+tab", "delete"] { tab.press(key) }
  expect tools(tab) == ["Awl at C9, D9", "Punch at B15, C15"]
}

test "a tool that was clicked, removed and brought back takes the keys when it's next focused" {
  tab = open_three()
  Pointer.mouse.press_at(tab, css("#board"), on_file)
  for key in ["delete", "ctrl+z"] { tab.press(key) }
  tab.press_in("File at B3, C3", "down")
  expect tools(tab)[0] == "File at C3, D3"
}

test "the focus stays with its tool when another tab removes an earlier one" {
  tab = open_three()
  tab.focus("Awl at B9, C9")
  open_tab("/").press_in("File at B3, C3", "delete")
  tab.press("delete")
  expect tools(tab) == ["Punch at B15, C15"]
}

test "the selection doesn't pass to another tool when opening a plan is undone" {
  tab = open_three()
  open_plan_file(tab, plan_text([named("Gauge", 2, 1)]))
  for step in ["Gauge", "Undo"] { tab.click(step) }
  tab.press("delete")
  expect tools(tab).size == 3
}
