import json
import test_tabs { css, open_tab }
import ../rules/panel { Hole }
import ../rules/saving
import ../testing/readings { stored_plan, tools, unread_reasons }
import ../testing/samples { cabinet, named, socket }
import ../testing/steps { download_plan, enter, open_plan_file, open_with }

with test_tabs

test "a downloaded plan opens in another browser" {
  tab = open_with([named("File", 2, 1)], blocked: [Hole { column: 20, row: 21 }])
  other = open_tab("/", browser: "bench")
  open_plan_file(other, download_plan(tab))
  expect tools(other) == ["File at B3, C3"] and stored_plan(other) == stored_plan(tab)
  other.click("Undo")
  expect other.count(css(".tool")) == 20
}

test "a file that isn't a plan changes nothing" {
  tab = open_with([named("File", 2, 1)])
  open_plan_file(tab, "hello", name: "notes.json")
  expect tab.is_visible("notes.json wasn't opened. It isn't a tool board plan.")
  expect tools(tab) == ["File at B3, C3"]
}

test "the board can be cleared, and the example brought back" {
  tab = open_with([named("File", 2, 1)])
  tab.click("More")
  tab.click("Clear the board")
  expect tab.is_visible("The board is empty. Add a tool from below.")
  tab.click("More")
  tab.click("Go back to the example")
  expect tab.count(css(".tool")) == 20
}

test "adding, removing and clearing keep the blocked holes and the number of benches" {
  blocked = [Hole { column: 23, row: 0 }, Hole { column: 1, row: 20 }]
  tab = open_with([named("File", 2, 1)], blocked: blocked)
  steps = each(["Add Tire lever"], ["File", "Remove"], ["More", "Clear the board"])
  for step in steps { tab.click(step) }
  expect tab.is_enabled("Undo")
  expect stored_plan(tab).board.panel.blocked == blocked and stored_plan(tab).benches == 2
}

test "clearing the board and blocking a hole keep the fixtures, and the example has none" {
  tab = open_with([named("File", 2, 1)], columns: 48, fixtures: [socket, cabinet])
  for step in ["More", "Clear the board", "Block holes"] { tab.click(step) }
  enter(tab, "Hole to block or free", "J14")
  panel = stored_plan(tab).board.panel
  expect tools(tab) == [] and panel.blocked.size == 1 and panel.fixtures == [socket, cabinet]
  for step in ["More", "Go back to the example"] { tab.click(step) }
  expect stored_plan(tab).board.panel.fixtures == []
}

test "a plan with a cabinet in a tool's way is refused, as a file and as the browser's copy" {
  var saved = saving.save(plan.example())
  saved.panel.fixtures = [cabinet]
  reason = "Needle-nose pliers couldn't be hung at C44, D44. Lifting Needle-nose pliers off would hit Cabinet."

  tab = open_with([named("File", 2, 1)])
  open_plan_file(tab, json.encode(saved))
  expect tab.is_visible("plan.json wasn't opened. {reason}") and tools(tab) == ["File at B3, C3"]
  tab.store(:local, "plan", json.encode(saved))
  tab.reload()
  expect unread_reasons(tab) == [Text(reason)] and tab.count(css(".fixture")) == 0
}
