import test_tabs { BrowserTab, css, open_tab }
import ../geometry/point { point }
import ../geometry/polygon
import ../rules/design { Design }
import ../testing/models { walk_to_metal }
import ../testing/readings { lowest_corner, stored_plan, tools }
import ../testing/samples {
  at, bar, bar_design, example_hammer, frame_design, from_catalog, hung, named,
}
import ../testing/shapes { box, corners }
import ../testing/steps { Pointer, click_sheet, enter, open_with, resize_board, tracer_name_field }

with test_tabs

// A plate that's 160 by 120 mm, and so 200 from corner to corner. It balances at (180, 160).
const plate = [(100, 100), (260, 100), (260, 220), (100, 220), (100, 100)]

fn open_tracer() -> BrowserTab {
  tab = open_with([])
  tab.click("Trace your own")
  tab
}

fn shown_advice(tab: BrowserTab) -> Text { tab.texts(css(".advice")).join("") }

test "a traced tool is measured, swings to rest, and goes on the board" {
  tab = open_tracer()
  click_sheet(tab, plate)
  expect tab.value("Length in mm") == "200" and tab.is_disabled("Hang it")
  expect shown_advice(tab) == "Click the spot that the hook holds."
  expect ["width", "height"].all(name => tab.attribute(css("#squares"), name) == "10")

  // The balance point is then 60 mm across and 45 mm down.
  click_sheet(tab, [(120, 115)])
  expect tab.is_visible("Swing to rest: 53° clockwise")
  tab.type("Name", "Chainring gauge")
  tab.type("Job", "Drivetrain")
  tab.type("Hook", "J hook")
  tab.click("Hang it")
  expect tools(tab).size == 1 and tools(tab)[0].starts_with("Chainring gauge at")
  expect tab.texts(css(".facts dd"))[1..] == ["53° clockwise", "75 mm below the hook", "Lift 18 mm"]
  expect tab.value("Job") == "drivetrain"
}

test "a cut-out shifts the balance, and keeps its place when the tool is measured" {
  tab = open_tracer()
  click_sheet(tab, plate + [(180, 115)])
  expect tab.is_visible("Swing to rest: None")

  // This takes 2,400 of the 19,200 mm², 40 mm right of the middle, so the balance goes 5.7 mm left.
  tab.click("1. Trace the outline")
  click_sheet(tab, [(200, 130), (240, 130), (240, 190), (200, 190), (200, 130)])
  expect tab.is_visible("Swing to rest: 7° counterclockwise")
  expect tab.attribute(css("#tracing .arm"), "d") == "M180,115 174.3,160"

  enter(tab, "Length in mm", "300")
  tab.click("Hang it")
  expect tab.texts(css(".facts dd"))[1..3] == ["7° counterclockwise", "68 mm below the hook"]
  expect tab.attribute(css("#board .steel"), "d")
    == "M150,150 390,150 390,330 150,330ZM300,195 360,195 360,285 300,285Z"
}

test "a tool that's opened in the tracer and only renamed keeps all the rest" {
  scissors = from_catalog("Scissors")
  expect scissors.cutouts.size == 2
  tab = open_with([at(hung(scissors), 6, 3)])
  tab.click("Scissors")
  tab.click("Edit outline")
  tab.type(tracer_name_field(), "Shears")
  tab.click("Hang it")
  expect stored_plan(tab).board.places.values()
    == [at(hung(Design { ..scissors, name: "Shears" }), 6, 3)]
}

test "a tangled outline and a bad mark are explained, and can be taken back" {
  tab = open_tracer()
  click_sheet(tab, [(100, 100), (260, 220), (260, 100), (100, 220), (100, 100)])
  expect shown_advice(tab).starts_with("The lines cross each other.")
  for _ in 0..4 { tab.click("Step back") }
  click_sheet(tab, plate[1..] + [(20, 20)])
  expect shown_advice(tab) == drop_advice
  click_sheet(tab, [(180, 160)])
  expect shown_advice(tab).starts_with("That's the balance point") and tab.is_disabled("Hang it")
}

// A frame that's 160 by 260 mm, with an opening of 130 by 165 near its top.
fn trace_frame() -> BrowserTab {
  tab = open_tracer()
  click_sheet(tab, [(100, 20), (260, 20), (260, 280), (100, 280), (100, 20)])
  tab.click("1. Trace the outline")
  click_sheet(tab, [(115, 35), (245, 35), (245, 200), (115, 200), (115, 35)])
  tab.click("2. Mark where it hangs")
  tab
}

test "a hook can't hold a frame by the middle of its opening" {
  tab = trace_frame()
  click_sheet(tab, [(180, 110)])
  expect shown_advice(tab) == drop_advice
  expect tab.is_disabled("Hang it")
}

const drop_advice = "The tool would drop. Put the mark just under the edge that rests on the hook."

fn open_in_tracer(drawn: Design) -> BrowserTab {
  tab = open_with([at(hung(drawn), 10, 10)])
  tab.click(drawn.name)
  tab.click("Edit outline")
  tab
}

fn bar_marked(x: Int, y: Int) -> Design {
  Design { ..bar_design(20, 200), mark: point(F64(x), F64(y)) }
}

test "a tool is hung only if its mark is on the metal, or up to 8 mm under it" {
  set_time_limit(120s)
  (drawn, holds) = each(
    (frame_design(50, 17), true),
    (frame_design(50, 19), false),
    (frame_design(50, 85), false),
    (frame_design(23, 14), true),
    (frame_design(23, 50), false),
    (bar_marked(10, 10), true),
    (bar_marked(10, 0), true),
    (bar_marked(10, -1), false),
    (bar_marked(10, -10), false),
    (bar_marked(23, 20), false),
    (frame_design(50, 235, opening_top: 160), true),
    (frame_design(50, 165, opening_top: 160), false),
  )

  tab = open_in_tracer(drawn)
  expect tab.is_enabled("Hang it") == holds and (shown_advice(tab) == drop_advice) == not holds

  // Enter in a field is another way to hang it. Either way, the mark stays where it was put.
  enter(tab, tracer_name_field(), "Edited")
  expect stored_plan(tab).board.places[1].tool.design
    == if holds { Design { ..drawn, name: "Edited" } } else { drawn }
}

test "a longer length widens the gap above the mark, which then has to be moved" {
  tab = open_tracer()
  click_sheet(tab, [(100, 20), (200, 20), (200, 270), (100, 270), (100, 20)])
  tab.click("1. Trace the outline")
  click_sheet(tab, [(120, 30), (180, 30), (180, 110), (120, 110), (120, 30)])
  tab.click("2. Mark where it hangs")
  click_sheet(tab, [(150, 37)])
  expect tab.is_enabled("Hang it")

  // That's twice the size, so the gap goes from 7 mm to 14.
  enter(tab, "Length in mm", "538")
  expect tab.is_disabled("Hang it") and shown_advice(tab) == drop_advice
  click_sheet(tab, [(300, 65)])
  tab.click("Hang it")
  expect tools(tab).size == 1
}

test "as the mark is dragged about, it's accepted just when it holds" {
  set_time_limit(120s)
  frame = Design {
    ..bar_design(1, 1),
    outline: box(100, 20, 260, 280),
    cutouts: [box(115, 35, 245, 200)],
  }

  tab = trace_frame()
  tab.point_at(css("#tracing"), 180.0, 280.0)
  tab.pointer_down()
  for x in [83, 87, 108, 117, 128, 132, 200, 232, 277] {
    for y in [3, 7, 41, 48, 52, 183, 187, 240] {
      tab.point_at(css("#tracing"), F64(x), F64(y))
      gap = walk_to_metal(Design { ..frame, mark: point(F64(x), F64(y)) })
      expect tab.is_enabled("Hang it") == (gap <= 8.0)
    }
  }
}

test "a tool that's traced from a photo has to be measured" {
  tab = open_tracer()
  tab.add_file("notes.txt", "text/plain", "hello".bytes)
  tab.add_file("tool.svg", "image/svg+xml", `<svg xmlns="http://www.w3.org/2000/svg"/>`.bytes)
  tab.drop_files(css(".drop-zone"), ["notes.txt"])
  expect tab.is_visible("notes.txt isn't a picture.")
  tab.drop_files(css(".drop-zone"), ["tool.svg"])
  click_sheet(tab, plate + [(120, 115)])
  expect tab.is_disabled("Hang it") and tab.value("Length in mm") == ""
  enter(tab, "Length in mm", "80")
  tab.click("Hang it")
  expect tab.texts(css(".facts dd"))[2] == "30 mm below the hook"
}

fn add_photo(tab: BrowserTab, name: Str) {
  tab.add_file(name, "image/svg+xml", `<svg xmlns="http://www.w3.org/2000/svg"/>`.bytes)
  tab.type(css("dialog input[type=file]"), name)
}

test "a second photo doesn't take on the scale of the first" {
  tab = open_tracer()
  add_photo(tab, "blurred.svg")
  click_sheet(tab, plate + [(120, 115)])
  enter(tab, "Length in mm", "80")
  add_photo(tab, "closer.svg")
  expect tab.is_disabled("Hang it") and tab.value("Length in mm") == ""
}

type Scaling = photo | measure | step_back

test "in any order, a tool over a photo can be hung only if it was measured over that photo" {
  set_time_limit(120s)
  tab = open_with([named("File", 6, 3)])
  tab.click("File")
  tab.click("Edit outline")

  // The steps that haven't been taken back.
  var done = List<Scaling>()
  for i in 0..3 {
    step = each(Scaling.all)
    match step {
      :photo => add_photo(tab, "{i}.svg")
      :measure => { enter(tab, "Length in mm", "{150 + i}") }
      :step_back => if not done.is_empty() { tab.click("Step back") }
    }

    if step == :step_back { _ = done.pop() } else { done.push(step) }
    expect tab.is_disabled("Hang it") == (done.last() == :photo)
    expect tab.is_visible(css(".drop-zone img")) == done.has(:photo)
  }
}

test "a tool isn't hung at its old size when its length couldn't be read" {
  tab = open_tracer()
  click_sheet(tab, plate + [(120, 115)])
  tab.type("Length in mm", "152.5")
  tab.click("Hang it")
  expect stored_plan(tab).board.places.is_empty() and tab.value("Length in mm") == "152.5"
}

test "whatever is typed, a tool is hung at that length or not at all" {
  set_time_limit(120s)
  (typed, expected) = each(
    ("20", some(20.0)),
    (" 350 ", some(350.0)),
    ("19", none),
    ("900", none),
    ("-100", none),
    ("100 mm", none),
    ("6in", none),
  )

  tab = open_with([at(bar(60, 80), 6, 3)])
  tab.click("Bar")
  tab.click("Edit outline")
  tab.type("Length in mm", typed)
  if each(false, true) { tab.press("enter") }
  tab.click("Hang it")

  outline = stored_plan(tab).board.places[1].tool.design.outline
  expect polygon.span(outline).is_near(expected else 100.0, 0.001)
  expect tab.is_visible(css("dialog.tracer")) == (expected is none)
}

test "a length that's entered is one step to take back" {
  tab = open_tracer()
  click_sheet(tab, [(100, 100), (261, 103), (250, 217), (100, 100), (120, 110)])

  // Rounding makes some of these come out a hair off, so applying one twice would be a second step.
  for length in 70..80 {
    enter(tab, "Length in mm", "{length}")
    tab.click("Step back")
    expect tab.value("Length in mm") == "190" and stored_plan(tab).board.places.is_empty()
  }
}

test "a corner can be dragged or removed, and an interrupted drag is forgotten" {
  tab = open_tracer()
  click_sheet(tab, plate)
  tab.click("1. Trace the outline")
  tab.finger_down(css("#tracing"), 260.0, 220.0)
  tab.finger_move(css("#tracing"), 340.0, 280.0)
  expect tab.value("Length in mm") == "300"
  tab.cancel_touch()
  expect tab.value("Length in mm") == "200"
  tab.point_at(css("#tracing"), 262.0, 222.0)
  tab.pointer_down()
  tab.point_at(css("#tracing"), 263.0, 222.0)
  tab.pointer_up()
  expect tab.value("Length in mm") == "200"
  tab.click("Remove corner")
  expect tab.count(css(".corner")) == 3
}

test "in the tracer, Delete and Ctrl+Z act on the corners, and never on the board" {
  set_time_limit(120s)
  tab = open_tab("/")
  tab.click("Add Hex key")
  before = tools(tab)
  tab.press_in(example_hammer, "enter")
  for step in ["Edit outline", "1. Trace the outline"] { tab.click(step) }
  expect tab.count(css(".corner")) == 54 and before.size == 21
  Pointer.mouse.press_at(tab, css(".drop-zone"), lowest_corner(tab))
  for (key, count) in [("delete", 53), ("ctrl+z", 54), ("ctrl+z", 54), ("delete", 54)] {
    tab.press(key)
    expect tab.count(css(".corner")) == count and tools(tab) == before
  }
}

// Takes the keyboard's pen across and down by whole squares.
fn move_pen(tab: BrowserTab, across: Int, down: Int) {
  for _ in 0..across.abs() {
    tab.press(if across > 0 { "right" } else { "left" })
  }

  for _ in 0..down.abs() {
    tab.press(if down > 0 { "down" } else { "up" })
  }
}

test "a tool can be traced and marked with only a keyboard" {
  tab = open_tracer()
  tab.focus(css("#tracing"))
  for (across, down) in [(0, 0), (6, 0), (0, 8), (-6, 0), (0, -8), (0, 0)] {
    move_pen(tab, across, down)
    tab.press("enter")
  }

  tab.press_in("Hang it", "enter")
  expect tab.texts(css(".facts dd"))[1..3] == ["37° clockwise", "50 mm below the hook"]
}

// Presses at one spot and lets go at another. The pen starts in the middle of the sheet.
fn stroke_with_keys(tab: BrowserTab, edit pen: (Int, Int), from: (Int, Int), to: (Int, Int)) {
  tab.focus(css("#tracing"))
  move_pen(tab, (from.0 - pen.0) / 10, (from.1 - pen.1) / 10)
  tab.key_down("space")
  tab.key_repeat("space")
  move_pen(tab, (to.0 - from.0) / 10, (to.1 - from.1) / 10)
  tab.key_up("space")
  pen = to
}

test "each kind of press and drag does the same by keyboard as by mouse" {
  set_time_limit(120s)

  // These trace an outline, drag its mark, add a corner, drag another and trace a cut-out.
  clicks = [(200, 150), (260, 150), (260, 210), (200, 210), (200, 150)].map(spot => (spot, spot))
  mark = ((200, 150), (210, 160))
  reshaping = [((230, 150), (230, 140)), ((260, 210), (270, 220))]
  cutout = [(220, 170), (240, 170), (240, 190), (220, 170)].map(spot => (spot, spot))

  by_keys = each(false, true)
  tab = open_tracer()
  var pen = (200, 150)
  for i, (from, to) in clicks + [mark] + reshaping + cutout {
    if i == clicks.size + 1 { tab.press_in("1. Trace the outline", "enter") }
    if by_keys {
      stroke_with_keys(tab, edit pen, from, to)
    } else {
      ends = corners([from, to])
      Pointer.mouse.stroke(tab, css("#tracing"), ends[0], ends[1])
    }
  }

  expect tab.attribute(css("#tracing .shape"), "d")
    == "M200,150 230,140 260,150 270,220 200,210ZM220,170 240,170 240,190Z"
  expect tab.attribute(css("#tracing .arm"), "d")?.starts_with("M210,160 ") == true
}

test "the pen takes small steps with Shift, stays on the sheet and lets go when the focus leaves" {
  tab = open_tracer()
  tab.focus(css("#tracing"))
  move_pen(tab, -22, 17)
  tab.press("shift+right")
  tab.key_down("space")
  tab.focus("Cancel")
  expect tab.attribute(css("#tracing .line"), "points") == "1,300" and tab.is_enabled("Step back")
}

test "leaving the tracer asks first, and the next tracing starts afresh" {
  tab = open_tracer()
  click_sheet(tab, plate[..2])
  tab.press("escape")
  tab.click("Keep it")
  expect tab.count(css(".corner")) == 2
  tab.click("Cancel")
  tab.click("Discard")
  tab.click("Trace your own")
  expect tab.count(css(".corner")) == 0 and tab.is_disabled("Step back")
}

test "the browser asks before a reload takes a tracing" {
  tab = open_tracer()
  click_sheet(tab, plate)
  tab.reload()
  expect tab.browser_messages() == ["Leave site?"]
}

type Work = nothing | name | job | hook | length | photo
type WayOut = cancel | escape | reload | reload_later

test "every way out of the tracer asks first, just when something would be lost" {
  set_time_limit(120s)
  (work, way_out) = (each(Work.all), each(WayOut.all))
  tab = open_with([named("File", 6, 3)])
  tab.click("File")
  tab.click("Edit outline")
  match work {
    :nothing => {}
    :name => tab.type(tracer_name_field(), "Rasp")
    :job => tab.type(css("dialog .pair > :first-child select"), "Brakes")
    :hook => tab.type(css("dialog .pair > :last-child select"), "J hook")
    :length => { enter(tab, "Length in mm", "300") }
    :photo => add_photo(tab, "file.svg")
  }

  if way_out == :reload_later { tab.click("Put aside") }
  match way_out {
    :cancel => tab.click("Cancel")
    :escape => tab.press("escape")
    :reload | :reload_later => tab.reload()
  }

  has_asked = tab.is_visible("Discard this tracing?") or tab.browser_messages() == ["Leave site?"]
  expect has_asked == (work != :nothing)
}

test "a reload asks nothing once the tracing has been hung or discarded" {
  tab = open_with([named("File", 6, 3)])
  tab.click("File")
  tab.click("Edit outline")
  tab.type("Length in mm", "300")
  for step in each(["Hang it"], ["Cancel", "Discard"]) { tab.click(step) }
  tab.reload()
  expect tab.browser_messages() == []
}

test "moving a tool's mark changes that tool, as one step to undo" {
  tab = open_with([named("File", 6, 3)])
  tab.click("File")
  tab.click("Edit outline")
  expect tab.value(tracer_name_field()) == "File"
  click_sheet(tab, [(0, 40)])
  tab.click("Hang it")
  expect tools(tab) == ["File at D7, E7"] and tab.texts(css(".facts dd"))[1] == "45° clockwise"
  tab.click("Undo")
  expect tab.texts(css(".facts dd"))[1] == "None"
}

test "a tool that's too large for the board isn't lost" {
  tab = open_tracer()
  click_sheet(tab, plate + [(120, 115)])
  enter(tab, "Length in mm", "800")
  tab.click("Hang it")
  expect tab.is_visible("There's no room for Traced tool. Tidy the board, or make it larger.")
  expect tab.is_enabled("Hang it")
}

test "a tracing can be put aside while the board is made larger, and then hung" {
  tab = open_tracer()
  click_sheet(tab, plate + [(120, 115)])
  tab.type("Length in mm", "800")
  tab.type("Name", "Stand")
  tab.click("Hang it")
  tab.click("Put aside")
  resize_board(tab, "48", rows: "48")
  tab.click("Finish your tracing")
  tab.click("Hang it")
  expect tools(tab).size == 1 and tools(tab)[0].starts_with("Stand at")
  expect tab.texts(css(".facts dd"))[2] == "300 mm below the hook"
  expect tab.is_visible("Trace your own")
}

test "nothing that's done on the board loses an edit that's put aside" {
  set_time_limit(120s)
  tab = open_with([named("File", 6, 3), named("Awl", 20, 3)])
  tab.click("File")
  tab.click("Edit outline")
  tab.type(tracer_name_field(), "Rasp")
  tab.type("Length in mm", "300")
  tab.click("Put aside")

  (steps, expected) = each(
    (["Tidy by job"], ["Rasp", "Awl"]),
    (["Add Hammer", "Undo"], ["Rasp", "Awl"]),
    (["Printout", "Board"], ["Rasp", "Awl"]),
    (["Remove"], ["Awl", "Rasp"]),
    (["More", "Clear the board", "Add Hammer"], ["Hammer", "Rasp"]),
    (["Deselect", "Awl", "Edit outline", "Put aside"], ["Rasp", "Awl"]),
  )

  for step in steps { tab.click(step) }
  tab.click("Finish your tracing")
  expect tab.value("Length in mm") == "300"
  tab.click(if expected[0] == "Rasp" { "Hang it" } else { "Add it as a new tool" })
  names = stored_plan(tab).board.places.values().map(place => place.tool.design.name)
  expect names.join(" ") == expected.join(" ")
}

test "an edit never lands on another tool, though another tab has removed the first" {
  tab = open_with([named("File", 6, 3), at(bar(30, 60), 12, 3)])
  tab.click("File")
  tab.click("Edit outline")
  other = open_tab("/")
  other.press_in("File at D7, E7", "delete")
  tab.click("Add it as a new tool")
  expect tools(tab).size == 2 and tools(tab)[0] == "Bar at D13, E13"
}
