import test_tabs { BrowserTab, css, open_tab, wait }
import ../geometry/point { point }
import ../rules/hook { Hook }
import ../testing/readings { tools }
import ../testing/samples { example_torx, named }
import ../testing/steps { open_with }

with test_tabs

// Moves the pointer to the Torx driver's handle, as it would be with its left peg in this hole.
fn reach(tab: BrowserTab, row: Char, column: Int) {
  down = F64(Int(u32(row)) - 65)
  tab.point_at(css("#board"), F64(column) * 25.4, down * 25.4 + 12.7)
}

fn pick_up_torx() -> BrowserTab {
  tab = open_tab("/")
  reach(tab, 'F', 36)
  tab.pointer_down()
  tab
}

fn hint(tab: BrowserTab) -> Text { tab.texts(css(".hint")).join("") }

test "a dragged tool snaps to holes, and stays where it's dropped" {
  tab = pick_up_torx()
  reach(tab, 'S', 26)
  expect hint(tab) == "Torx driver lifts off freely at S26, S27."
  tab.pointer_up()
  expect tab.attribute("Torx driver at S26, S27", "transform") == "translate(660.4,479.9)"
  expect not tab.is_visible(css(".tool[aria-label='{example_torx}']"))
}

test "a place that fits at rest is refused if the lift would knock a neighbor" {
  tab = pick_up_torx()
  reach(tab, 'P', 24)
  expect hint(tab) == "Lifting Torx driver off would knock Hacksaw."
  expect tab.name_of(css(".in-the-way")).starts_with("Hacksaw")
  expect tab.count(css(".lift-path.refused")) == 1
  tab.pointer_up()
  expect tab.is_visible(example_torx)
  expect tab.is_visible("Not moved. Lifting Torx driver off would knock Hacksaw.")
}

test "a tool can't be put in the path of another, and that path is shown" {
  tab = open_tab("/")
  tab.point_at(css("#board"), 419.1, 403.0)
  tab.pointer_down()
  tab.point_at(css("#board"), 901.7, 47.4)
  expect hint(tab) == "Torx driver could no longer be lifted off."
  expect tab.name_of(css(".in-the-way")) == example_torx
    and tab.count(css(".lift-path.refused")) == 2
}

test "a drag over the edge, or onto another hook's hole, is refused with a reason" {
  tab = pick_up_torx()
  reach(tab, 'W', 26)
  expect hint(tab) == "Torx driver would hang over the edge."
  reach(tab, 'B', 29)
  expect hint(tab) == "The hook for Screwdriver is in one of those holes."
}

test "a tool that's dragged above row A follows the pointer, and is refused with a reason" {
  (id, x, rows, transform, reason) = each(
    (20, 723.9, 1.0, "translate(723.9,22.7)", "A peg would miss the board."),
    (17, 482.6, 4.0, "translate(482.6,-28.1)", "Hammer would hang over the edge."),
  )

  tab = open_tab("/")
  tab.point_at(css("#board"), x, 200.0)
  tab.pointer_down()
  tab.point_at(css("#board"), x, 200.0 - rows * 25.4)
  expect tab.attribute(css("#tool-{id}"), "transform") == transform and hint(tab) == reason
  tab.pointer_up()
  expect tab.is_visible("Not moved. {reason}") and tab.is_disabled("Undo")
}

test "on any hook, a tool can be dragged past each edge and corner, and is refused" {
  set_time_limit(120s)
  tab = open_with([named("File", 11, 9, hook: each(Hook.all))])
  (before, grip) = (tools(tab), point(295.0, 320.0))
  for distance in [330.0, 400.0] {
    for (across, down) in [(0, -1), (1, -1), (1, 0), (1, 1), (0, 1), (-1, 1), (-1, 0), (-1, -1)] {
      spot = grip + point(F64(across), F64(down)) * distance
      tab.point_at(css("#board"), grip.x, grip.y)
      tab.pointer_down()
      tab.point_at(css("#board"), spot.x, spot.y)
      expect tab.count(css(".tool.dragged")) == 1 and hint(tab) == "File would hang over the edge."
      tab.pointer_up()
      expect tools(tab) == before
      wait(1s)
    }
  }
}

test "the lit holes are those where a drop is accepted" {
  tab = pick_up_torx()
  reach(tab, 'S', 26)
  lit = tab.attribute(css(".open-holes"), "d") else ""
  expect lit.contains("M647.7,469.9h0") and not lit.contains("M596.9,393.7h0")
}

test "an interrupted touch puts the tool back, and a second finger takes nothing" {
  tab = open_tab("/")
  tab.finger_down(css("#board"), 914.4, 139.7)
  tab.finger_move(css("#board"), 660.4, 469.9)
  tab.finger_down(css("#board"), 63.5, 150.0, finger: 2)
  tab.finger_move(css("#board"), 63.5, 400.0, finger: 2)
  tab.finger_up(finger: 2)
  expect hint(tab) == "Torx driver lifts off freely at S26, S27."
  tab.cancel_touch()
  expect tab.is_visible(example_torx) and tab.is_visible("Pedal wrench at A3, B3")
}

test "a key pressed during a drag ends the drag" {
  tab = pick_up_torx()
  reach(tab, 'S', 26)
  tab.press("down")
  tab.pointer_up()
  expect tab.is_visible("Torx driver at G36, G37")
}

test "Escape puts a dragged tool back" {
  tab = pick_up_torx()
  reach(tab, 'S', 26)
  tab.press("escape")
  tab.pointer_up()
  expect tab.is_visible(example_torx) and tab.is_disabled("Undo")
}

test "dragging is as exact when the board is zoomed in" {
  tab = open_tab("/")
  tab.click("Zoom in")
  wait(1s)
  tab.point_at(css("#board"), 723.9, 200.0)
  tab.pointer_down()
  tab.point_at(css("#board"), 723.9, 250.8)
  tab.pointer_up()
  expect tab.is_visible("Screwdriver at C29, D29")
}
