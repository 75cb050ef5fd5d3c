// A length, a name or a number of benches that has been typed, and not yet entered.
import test_tabs { BrowserTab, css, open_tab }
import ../geometry/point { Point, point }
import ../geometry/polygon
import ../testing/readings { lowest_corner, middle_of, shown, stored_plan, tools }
import ../testing/samples { named, on_bare_board, on_hacksaw, on_hammer }
import ../testing/steps { Pointer, open_stored, open_touch_screen, plan_text }

with test_tabs

fn type_hammers_length(pointer: Pointer, typed: Str) -> BrowserTab {
  tab = open_touch_screen()
  pointer.press_at(tab, css("#board"), on_hammer)
  for step in ["Edit outline", "1. Trace the outline"] { pointer.press(tab, step) }
  expect tab.value("Length in mm") == "281"
  tab.type("Length in mm", typed)
  tab
}

test "a typed length counts before a corner is dragged" {
  set_time_limit(120s)
  pointer = each(Pointer.all)
  tab = type_hammers_length(pointer, "330")
  from = lowest_corner(tab)
  pointer.stroke(tab, css(".drop-zone"), from, from + point(0.0, 10.0))
  pointer.press(tab, "Hang it")
  expect polygon.span(stored_plan(tab).board.places[17].tool.design.outline).round() == 337.0
}

test "a length that isn't allowed stops the tool from being hung" {
  set_time_limit(120s)
  pointer = each(Pointer.all)
  tab = type_hammers_length(pointer, "900")
  pointer.press(tab, "Hang it")
  expect tab.stored(:local, "plan") is none and tab.value("Length in mm") == "900"
}

test "a typed name goes to its own tool when another, or the bare board, is tapped" {
  set_time_limit(120s)
  tab = open_touch_screen()
  Pointer.finger.press_at(tab, css("#board"), on_hammer)
  tab.type("Name", "Mallet")
  (spot, heading) = each((on_hacksaw, "Hacksaw"), (on_bare_board, "20 tools on the board"))
  Pointer.finger.press_at(tab, css("#board"), spot)
  expect tools(tab)[16..18] == ["Mallet at B19, B20, C19, C20", "Hacksaw at B24, B25, C24, C25"]
  expect tab.texts(css("aside h2")) == [Text(heading)]
  if spot == on_hacksaw { expect tab.value("Name") == "Hacksaw" }
  tab.tap("Undo")
  expect tools(tab)[16] == "Hammer at B19, B20, C19, C20" and tab.is_disabled("Undo")
}

test "printing keeps a typed length" {
  tab = type_hammers_length(:mouse, "330")
  tab.press("ctrl+p")
  for is_printing in [true, false] { tab.set_printing(is_printing) }
  for step in ["Board", "Finish your tracing"] { tab.click(step) }
  expect tab.value("Length in mm") == "330"
}

test "the hooks are printed for a number of benches that has just been typed" {
  tab = open_tab("/")
  tab.click("Printout")
  tab.type("Benches", "12")
  tab.press("ctrl+p")
  tab.set_printing(true)
  expect tab.texts(css("#purchases tr"))[..2]
    == ["Hook Each board For 12 benches", "Angled peg 10 120"]
}

table Field | label: Str     | allowed: Str | refused: Str {
  title     | "Name"         | "Mallet"     | " "
  length    | "Length in mm" | "150"        | "900"
  benches   | "Benches"      | "12"         | "0"
}

// What can be done next: a press that's still down, a press, a drag on the picture, or printing.
type Move = keep_down(Literal) | press(Literal) | drag(Literal, Point, Point) | print

fn moves_from(field: Field) -> List<Move> {
  (on_file, on_awl, lower) = (point(63.5, 130.0), point(215.9, 130.0), point(0.0, 50.8))
  match field {
    :title => [
      :keep_down("h1"),
      :press("button[aria-label=Deselect]"),
      :press("button[aria-label=Undo]"),
      :drag("#board", on_file, on_file + lower),
      :drag("#board", on_awl, on_awl + lower),
      :drag("#board", point(400.0, 400.0), point(300.0, 400.0)),
      :print,
    ]
    :length => [
      :keep_down("dialog h2"),
      :press("dialog .primary"),
      :press("dialog .tools > :last-child"),
      :drag("#tracing", point(5.0, 20.0), point(15.0, 25.0)),
      :print,
    ]
    :benches => [:keep_down("h1"), :press("button[aria-label=Undo]"), :print]
  }
}

fn type_in(field: Field, text: Str?, browser: Str) -> BrowserTab {
  tab = open_stored(plan_text([named("File", 2, 1), named("Awl", 8, 1)]), browser: browser)
  tab.click(if field == :benches { "Printout" } else { "File" })
  if field == :length { tab.click("Edit outline") }
  if text is some(typed) { tab.type(field.label, typed) }
  tab
}

fn Move.make(self, tab: BrowserTab, pointer: Pointer) {
  match self {
    :keep_down(selector) if pointer == :finger => tab.finger_down(css(selector), 5.0, 5.0)
    :keep_down(selector) => {
      tab.hover(css(selector))
      tab.pointer_down()
    }
    :press(selector) => {
      // It may be disabled until the entry counts, so it can't be the step's target.
      around = css(if selector.starts_with("dialog") { "dialog.tracer" } else { "html" })
      middle = middle_of(tab.bounding_box(css(selector)), tab.bounding_box(around))
      pointer.press_at(tab, around, middle)
    }
    :drag(selector, from, to) => pointer.stroke(tab, css(selector), from, to)
    :print => {
      for is_printing in [true, false] { tab.set_printing(is_printing) }
      tab.click("Board")
      if tab.is_visible("Finish your tracing") { tab.click("Finish your tracing") }
    }
  }
}

// The saved plan, and the outline and mark of any tracing.
fn work(tab: BrowserTab) -> (Text?, List<Text>) {
  parts = ["#tracing .shape", "#tracing .arm"].filter(part => tab.count(css(part)) > 0)
  (tab.stored(:local, "plan"), parts.map(part => shown(tab, part, "d")))
}

test "a typed entry counts before any press, drag or printing, as if Enter had been pressed" {
  set_time_limit(120s)
  field = each(Field.all)
  move = each(moves_from(field))
  entered = type_in(field, field.allowed, "entered")
  entered.press("enter")
  move.make(entered, :mouse)
  for pointer in Pointer.all {
    typed = type_in(field, field.allowed, pointer.name)
    move.make(typed, pointer)
    expect work(typed) == work(entered)
  }
}

test "an entry that isn't allowed changes nothing, and a number's refusal gives its reason once" {
  set_time_limit(120s)
  (field, reason) =
    each((Field.length, some("20 to 800 mm")), (:benches, some("or equal to 1")), (:title, none))
  move = match each(moves_from(field).filter(it => it is not :press(_))) {
    // The reason may wait until the press is over.
    :keep_down(selector) => Move.press(selector)
    other => other
  }

  untouched = type_in(field, none, "untouched")
  move.make(untouched, :mouse)
  for pointer in Pointer.all {
    typed = type_in(field, field.refused, pointer.name)
    move.make(typed, pointer)
    expect work(typed) == work(untouched)
    if reason is some(words) { expect typed.screen().split_text(words).list().size == 2 }
  }
}
