import test_tabs { css, open_tab }

with test_tabs

test "a first visit shows the whole catalog on a board, by job" {
  tab = open_tab("/")
  expect tab.count(css(".tool")) == 20
  expect tab.texts(css(".area")) == ["Flats", "Wheels", "Drivetrain", "Brakes", "General"]
}

test "a click on the shelf hangs another tool" {
  tab = open_tab("/")
  tab.click("Add Tire lever")
  expect tab.count(css(".tool[aria-label^='Tire lever at']")) == 2
}
