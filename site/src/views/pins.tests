// Pinning, from the button to each thing that might move a pinned tool.
import test_tabs { BrowserTab, css, open_tab }
import ../rules/design { Design }
import ../rules/hook { Hook }
import ../rules/place { Place }
import ../testing/readings { listed_fixtures, pinned, shown, tools, would_drop }
import ../testing/samples {
  at, bar, cabinet, example_hammer, frame_design, from_catalog, hung, named,
}
import ../testing/steps {
  add_fixture, click_sheet, download_plan, enter, open_plan_file, open_with, pin, plan_text,
  resize_board,
}

with test_tabs

// All that's on the printout, and the CSV.
fn printed(tab: BrowserTab) -> (Text, Text) {
  tab.click("Printout")
  tab.click("Hook list as CSV")
  found = (
    tab.texts(css(".printout")).join(""),
    (tab.downloads().last() else panic("it was downloaded")).text(),
  )
  tab.click("Board")
  found
}

// Whether the last step that Undo has is the pinning of the Hammer, and there's none before it.
fn has_only_the_pin_to_undo(tab: BrowserTab) -> Bool {
  tab.click("Undo")
  is_only = pinned(tab) == [] and tab.is_disabled("Undo")
  tab.click("Redo")
  is_only
}

test "pinning moves nothing, is one step of Undo, and isn't printed" {
  set_time_limit(120s)
  tab = open_tab("/")
  (before, printout) = (tools(tab), printed(tab))
  expect pinned(tab) == []
  pin(tab, [example_hammer])
  expect tools(tab) == before and pinned(tab) == [example_hammer] and has_only_the_pin_to_undo(tab)
  expect pinned(tab) == [example_hammer] and printed(tab) == printout
  tab.click("Hammer")
  tab.click("Unpin")
  expect tools(tab) == before and pinned(tab) == []
  tab.click("Undo")
  expect pinned(tab) == [example_hammer]
}

test "a reload, a second tab and a downloaded plan have the pin, and another plan has its own" {
  set_time_limit(120s)
  (tab, second) = (open_tab("/"), open_tab("/"))
  pin(tab, [example_hammer])
  tab.reload()
  other = open_tab("/", browser: "bench")
  pin(other, ["Tire lever at O42, P42"])
  open_plan_file(other, download_plan(tab))
  for each_tab in [tab, second, other] { expect pinned(each_tab) == [example_hammer] }

  tab.click("More")
  tab.click(each("Go back to the example", "Clear the board"))
  tab.click("Add Hammer")
  expect pinned(tab) == [] and pinned(second) == []
}

test "a drag, an arrow key and a typed hole each say that it's pinned, and add nothing to undo" {
  set_time_limit(120s)
  tab = open_tab("/")
  before = tools(tab)
  pin(tab, [example_hammer])
  match each("drag", "arrow on the tool", "arrow on the button", "typed hole") {
    "drag" => {
      tab.point_at(css("#board"), 482.6, 200.0)
      tab.pointer_down()
      tab.point_at(css("#board"), 482.6, 225.4)
      expect tools(tab) == before
      tab.pointer_up()
    }
    "arrow on the tool" => tab.press_in(example_hammer, "down")
    "arrow on the button" => tab.press_in("Unpin", "down")
    else => { enter(tab, "Move to hole", "C19") }
  }

  expect tab.is_visible("Not moved. Hammer is pinned.")
  expect tools(tab) == before and has_only_the_pin_to_undo(tab)
  tab.click("Unpin")
  tab.press("down")
  expect tools(tab)[16] == "Hammer at C19, C20, D19, D20"
}

test "a keyboard is enough to pin and unpin, and the button keeps the focus" {
  tab = open_with([named("File", 2, 1)])
  tab.press_in("File at B3, C3", "enter")
  tab.press_in("Pin", "enter")
  expect pinned(tab) == ["File at B3, C3"] and tab.is_focused("Unpin")
  tab.press("space")
  expect pinned(tab) == [] and tab.is_focused("Pin")
}

test "a tab that missed a pin doesn't move that tool" {
  tab = open_with([named("File", 2, 1)])
  newer = plan_text([named("File", 2, 1)]).replace(`"is_pinned":false`, `"is_pinned":true`)
  tab.store(:local, "plan", newer, is_heard: false)
  tab.press_in("File at B3, C3", "down")
  expect tab.stored(:local, "plan") == newer and pinned(tab) == ["File at B3, C3"]
}

test "a hook that would move a pinned tool is refused, with the reason" {
  tab = open_with([at(bar(60, 40), 1, 8), named("File", 1, 13)])
  pin(tab, ["File at N2, O2"])
  tab.type("Hook", "Ring holder")
  expect tab.is_visible(
    "File is pinned where that wouldn't fit, so it wasn't changed. Lifting File off would knock Bar."
  )
  expect pinned(tab) == ["File at N2, O2"] and tab.value("Hook") == "peg"
}

test "on any hook, a pin is on the top left peg, and clear of both of its tool's warnings" {
  set_time_limit(120s)
  frame = hung(Design { ..frame_design(50, 85), hook: each(Hook.all) })
  tab = open_with([named("File", 0, 1), at(frame, 18, 6)])
  pin(tab, [tools(tab)[1]])
  expect shown(tab, "#tool-2", "aria-description") == "It's pinned. It would drop."
  expect shown(tab, "#pin-2", "transform") == "translate(469.9,165.1)"
  for warning in ["#tool-2 .drops", "#tool-2 .stray"] {
    expect not tab.bounding_box(css("#pin-2")).overlaps(tab.bounding_box(css(warning)))
  }
}

test "every warning is cut out of the pins, since a neighbor's can reach one" {
  tab = open_with([named("File", 0, 1), at(hung(frame_design(50, 85)), 18, 6)])
  pin(tab, ["File at B1, C1"])
  expect shown(tab, ".pins", "mask") == "url(#{shown(tab, "#board mask", "id")})"
  expect tab.count(css("#board mask path")) == 2
  for i, warning in [".drops", ".stray"] {
    cut = "#board mask path:nth-of-type({i + 1})"
    expect shown(tab, cut, "d") == shown(tab, "#tool-2 {warning} .sign", "d")
    expect shown(tab, cut, "transform") == shown(tab, "#tool-2", "transform")
  }
}

test "Tidy leaves the pinned tools where they are, and with all of them pinned does nothing" {
  set_time_limit(120s)
  tab = open_tab("/")
  settled: List<Text> = [
    "Mini pump at O31, P31",
    "Tire lever at O42, P42",
    "Axle wrench at O7, P7",
    "Cone wrench at O14, P14",
    "Lockring spanner at O10, P10",
    "Spoke wrench at O17, P17",
  ]

  pin(tab, settled)
  tab.click("Add Cone wrench")
  expect tools(tab)[20] == "Cone wrench at K12, L12" and pinned(tab) == settled
  tab.click("Tidy by job")
  tidied = tools(tab)
  expect pinned(tab) == settled and tidied.size == 21

  pin(tab, tidied.filter(label => not settled.has(label)))
  tab.click("Tidy by job")
  expect pinned(tab) == tidied and tab.is_visible("The board is already tidy.")
  tab.click("Undo")
  expect tools(tab) == tidied and pinned(tab) == tidied[..20]
}

const far_hammer: Text = "Hammer at H42, H43, I42, I43"

test "Tidy brings a job to its pinned tool" {
  places: List<Place> = [
    at(hung(from_catalog("Hammer")), 41, 7),
    at(hung(from_catalog("Screwdriver")), 2, 1),
  ]
  tab = open_with(each(places, places.reversed()), columns: 48)
  tab.click("Tidy by job")
  expect tools(tab).sorted() == ["Hammer at G23, G24, H23, H24", "Screwdriver at G27, H27"]
  tab.click("Undo")
  pin(tab, [far_hammer])
  tab.click("Deselect")
  tab.click("Tidy by job")
  expect pinned(tab) == [far_hammer] and tab.texts(css(".jobs h3")) == ["General together"]
}

test "a pinned tool that's apart from its job keeps its warning, and its place" {
  places: List<Place> = [
    at(hung(from_catalog("Hammer")), 41, 7),
    at(hung(from_catalog("Hex key")), 2, 1),
    at(hung(from_catalog("Screwdriver")), 21, 13),
  ]

  tab = open_with(each(places, places.reversed()), columns: 48)
  both: List<Text> = [far_hammer, "Hex key at B3, C3"]
  pin(tab, both)
  tab.click("Deselect")
  expect tab.texts(css(".jobs h3")) == ["General 2 apart"]
  tab.click("Tidy by job")
  expect pinned(tab).sorted() == both and tab.texts(css(".jobs h3")) == ["General 1 apart"]
  expect tab.count(css("#board .pinned .stray")) == 1

  (before, name) = (tools(tab), tab.texts(css(".names .stray"))[0])
  tab.click(name)
  tab.click("Move it to them")
  expect tools(tab) == before and tab.is_visible("Not moved. {name} is pinned.")
}

test "resizing keeps the pinned tools, which would otherwise move" {
  set_time_limit(120s)
  tab = open_tab("/")
  resize_board(tab, "36", rows: "36")
  expect [4, 16].map(i => tools(tab)[i])
    == ["Axle wrench at P23, Q23", "Hammer at B22, B23, C22, C23"]
  tab.click("Undo")
  both: List<Text> = ["Axle wrench at O7, P7", example_hammer]
  pin(tab, both)
  resize_board(tab, "36", rows: "36")
  expect pinned(tab) == both and tools(tab).size == 20 and tab.is_visible("36 × 36 in")
}

test "a size or a fixture that would move a pinned tool is refused, and names it" {
  set_time_limit(120s)
  tab = open_tab("/")
  before = tools(tab)
  pin(tab, ["Needle-nose pliers at C44, D44"])
  add_fixture(tab, cabinet)
  expect tab.texts(css("dialog .alert"))
    == ["Needle-nose pliers is pinned at C44, D44, and would have to move, so nothing has changed."]
  tab.click("Cancel")
  resize_board(tab, "36", rows: "36")
  expect tab.is_visible(
    "Needle-nose pliers is pinned at C44, D44, where it wouldn't fit on 36 × 36 inches."
  )
  expect tools(tab) == before and listed_fixtures(tab) == [] and has_only_the_pin_to_undo(tab)
}

test "a pinned tool keeps its pin with a new hook, passes none on, and has it back after Undo" {
  set_time_limit(120s)
  tab = open_tab("/")
  lever: Text = "Tire lever at O42, P42"
  pin(tab, [lever])
  tab.type("Hook", "J hook")
  tab.click("Printout")
  expect tab.texts(css("#purchases tbody tr"))[..2] == ["Angled peg 9 36", "J hook 8 32"]
  tab.click("Board")
  tab.press_in(lever, "enter")
  tab.click("Duplicate")
  expect tools(tab)[20] == "Tire lever at O38, P38" and pinned(tab) == [lever]
  tab.press_in(lever, "delete")
  expect pinned(tab) == [] and not tools(tab).has(lever)
  tab.click("Undo")
  expect pinned(tab) == [lever]
}

// The higher mark makes the frame hang 68 mm lower.
fn raise_the_frames_mark(tab: BrowserTab) {
  tab.click("Edit outline")
  click_sheet(tab, [(50, 17)])
  tab.click("Hang it")
}

test "a pinned tool's outline can be edited, and it's still pinned" {
  tab = open_with([at(hung(frame_design(50, 85)), 9, 4)])
  pin(tab, ["Frame at E10, F10"])
  raise_the_frames_mark(tab)
  expect pinned(tab) == ["Frame at E10, F10"] and would_drop(tab) == []
}

test "an outline that would move a pinned tool is refused, and can be put aside to unpin it" {
  tab = open_with([at(hung(frame_design(50, 85)), 9, 13)])
  pin(tab, ["Frame at N10, O10"])
  raise_the_frames_mark(tab)
  expect tab.is_visible(
    "Frame is pinned where that wouldn't fit, so it wasn't changed. Frame would hang over the edge."
  )
  tab.click("Put aside")
  expect pinned(tab) == ["Frame at N10, O10"] and would_drop(tab) == pinned(tab)
  for step in ["Unpin", "Finish your tracing", "Hang it"] { tab.click(step) }
  expect tools(tab) == ["Frame at M10, N10"] and would_drop(tab) == []
}
