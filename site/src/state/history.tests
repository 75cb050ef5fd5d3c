// Undo and Redo.
import test_tabs { open_tab }
import ../testing/readings { tools }
import ../testing/steps { enter }

with test_tabs

test "Undo goes back exactly 200 steps" {
  set_time_limit(300s)
  tab = open_tab("/")
  tab.click("Hammer")
  for number in 1..=201 { enter(tab, "Name", "Hammer {number}") }

  for _ in 0..200 { tab.click("Undo") }
  expect tab.is_disabled("Undo") and tools(tab)[16] == "Hammer 1 at B19, B20, C19, C20"
}
