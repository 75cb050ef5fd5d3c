// Pinning, from the button to each thing that might move a pinned tool.
import test_tabs { BrowserTab, css, open_tab }
import ../rules/board { at, bar, hung }
import ../rules/design { Design }
import ../rules/hook { Hook }
import ../rules/tool { frame_design }
import ./helpers { named, open_with, pin, pinned, plan_text, shown, tools }

with test_tabs

const hammer: Text = "Hammer at B19, B20, C19, C20"

// All that's on the printout, and the CSV.
fn printed(tab: BrowserTab) -> (Text, Text) {
  tab.click("Printout")
  tab.click("Hook list as CSV")
  found = (
    tab.texts(css(".printout")).join(""),
    (tab.downloads().last() else panic("it was downloaded")).text(),
  )
  tab.click("Board")
  found
}

// Whether the last step that Undo has is the pinning of the Hammer, and there's none before it.
fn has_only_the_pin_to_undo(tab: BrowserTab) -> Bool {
  tab.click("Undo")
  is_only = pinned(tab) == [] and tab.is_disabled("Undo")
  tab.click("Redo")
  is_only
}

test "pinning moves nothing, is one step of Undo, and isn't printed" {
  set_time_limit(120s)
  tab = open_tab("/")
  (before, printout) = (tools(tab), printed(tab))
  expect pinned(tab) == []
  pin(tab, [hammer])
  expect tools(tab) == before and pinned(tab) == [hammer] and has_only_the_pin_to_undo(tab)
  expect pinned(tab) == [hammer] and printed(tab) == printout
  tab.click("Hammer")
  tab.click("Unpin")
  expect tools(tab) == before and pinned(tab) == []
  tab.click("Undo")
  expect pinned(tab) == [hammer]
}

test "a reload, a second tab and a downloaded plan have the pin, and another plan has its own" {
  set_time_limit(120s)
  (tab, second) = (open_tab("/"), open_tab("/"))
  pin(tab, [hammer])
  tab.reload()
  tab.click("More")
  tab.click("Download this plan")
  other = open_tab("/", browser: "bench")
  pin(other, ["Tire lever at O42, P42"])
  other.add_file("plan.json", "application/json", tab.downloads()[0].body)
  other.type(css("header input[type=file]"), "plan.json")
  for each_tab in [tab, second, other] { expect pinned(each_tab) == [hammer] }

  tab.click("More")
  tab.click(each("Go back to the example", "Clear the board"))
  tab.click("Add Hammer")
  expect pinned(tab) == [] and pinned(second) == []
}

test "a drag, an arrow key and a typed hole each say that it's pinned, and add nothing to undo" {
  set_time_limit(120s)
  tab = open_tab("/")
  before = tools(tab)
  pin(tab, [hammer])
  match each("drag", "arrow on the tool", "arrow on the button", "typed hole") {
    "drag" => {
      tab.point_at(css("#board"), 482.6, 200.0)
      tab.pointer_down()
      tab.point_at(css("#board"), 482.6, 225.4)
      expect tools(tab) == before
      tab.pointer_up()
    }
    "arrow on the tool" => tab.press_in(hammer, "down")
    "arrow on the button" => tab.press_in("Unpin", "down")
    else => {
      tab.type("Move to hole", "C19")
      tab.press("enter")
    }
  }

  expect tab.is_visible("Not moved. Hammer is pinned.")
  expect tools(tab) == before and has_only_the_pin_to_undo(tab)
  tab.click("Unpin")
  tab.press("down")
  expect tools(tab)[16] == "Hammer at C19, C20, D19, D20"
}

test "a keyboard is enough, and the button keeps the focus" {
  tab = open_with([named("File", 2, 1)])
  tab.press_in("File at B3, C3", "enter")
  tab.press_in("Pin", "enter")
  expect pinned(tab) == ["File at B3, C3"] and tab.is_focused("Unpin")
  tab.press("space")
  expect pinned(tab) == [] and tab.is_focused("Pin")
}

test "a tab that missed a pin doesn't move that tool" {
  tab = open_with([named("File", 2, 1)])
  newer = plan_text([named("File", 2, 1)]).replace(`"is_pinned":false`, `"is_pinned":true`)
  tab.store(:local, "plan", newer, is_heard: false)
  tab.press_in("File at B3, C3", "down")
  expect tab.stored(:local, "plan") == newer and pinned(tab) == ["File at B3, C3"]
}

test "a hook that would move a pinned tool is refused, with the reason" {
  tab = open_with([at(bar(60, 40), 1, 8), named("File", 1, 13)])
  pin(tab, ["File at N2, O2"])
  tab.type("Hook", "Ring holder")
  expect tab.is_visible(
    "File is pinned where that wouldn't fit, so it wasn't changed. Lifting File off would knock Bar."
  )
  expect pinned(tab) == ["File at N2, O2"] and tab.value("Hook") == "peg"
}

test "on any hook, a pin is on the top left peg, and clear of both of its tool's warnings" {
  set_time_limit(120s)
  frame = hung(Design { ..frame_design(50, 85), hook: each(Hook.all) })
  tab = open_with([named("File", 0, 1), at(frame, 18, 6)])
  pin(tab, [tools(tab)[1]])
  expect shown(tab, "#tool-2", "aria-description") == "It's pinned. It would drop."
  expect shown(tab, "#pin-2", "transform") == "translate(469.9,165.1)"
  for warning in ["#tool-2 .drops", "#tool-2 .stray"] {
    expect not tab.bounding_box(css("#pin-2")).overlaps(tab.bounding_box(css(warning)))
  }
}

test "every warning is cut out of the pins, since a neighbor's can reach one" {
  tab = open_with([named("File", 0, 1), at(hung(frame_design(50, 85)), 18, 6)])
  pin(tab, ["File at B1, C1"])
  expect shown(tab, ".pins", "mask") == "url(#{shown(tab, "#board mask", "id")})"
  expect tab.count(css("#board mask path")) == 2
  for i, warning in [".drops", ".stray"] {
    cut = "#board mask path:nth-of-type({i + 1})"
    expect shown(tab, cut, "d") == shown(tab, "#tool-2 {warning} .sign", "d")
    expect shown(tab, cut, "transform") == shown(tab, "#tool-2", "transform")
  }
}
