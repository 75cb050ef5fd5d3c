import test_tabs { css, open_tab }
import ./testing/readings { tools }
import ./testing/steps { enter, tracer_name_field }

with test_tabs

test "a first visit shows the whole catalog on a board, by job" {
  tab = open_tab("/")
  expect tab.count(css(".tool")) == 20
  expect tab.texts(css(".area")) == ["Flats", "Wheels", "Drivetrain", "Brakes", "General"]
}

test "README.md's first board goes from empty to the printed hook list, just as it's shown there" {
  set_time_limit(120s)
  tab = open_tab("/")
  for step in ["More", "Clear the board"] { tab.click(step) }
  for name in ["Hammer", "Screwdriver", "Tire lever", "Torx driver"] { tab.click("Add {name}") }
  tab.click("Tidy by job")
  expect tools(tab) == [
    "Hammer at G8, G9, H8, H9",
    "Screwdriver at G12, H12",
    "Tire lever at G42, H42",
    "Torx driver at L26, L27",
  ]

  enter(tab, "Move to hole", "R12")
  expect tab.is_visible("Not moved. Lifting Torx driver off would knock Screwdriver.")
  enter(tab, "Move to hole", "R14")
  tab.click("Printout")
  enter(tab, "Benches", "3")
  expect tab.is_visible("Full-size silhouettes, on 3 sheets")
  tab.set_printing(true)
  expect tab.texts(css("#purchases tr"))
    == ["Hook Each board For 3 benches", "Angled peg 2 6", "Heavy hook 1 3", "Ring holder 1 3"]
  expect tab.texts(css("#fittings tr")) == [
    "Holes Tool Job Hook",
    "G8, G9, H8, H9 Hammer General Heavy hook",
    "G12, H12 Screwdriver General Angled peg",
    "G42, H42 Tire lever Flats Angled peg",
    "R14, R15 Torx driver Brakes Ring holder",
  ]
}

test "a click on the shelf hangs another tool" {
  tab = open_tab("/")
  tab.click("Add Tire lever")
  expect tab.count(css(".tool[aria-label^='Tire lever at']")) == 2
}

test "both screens and the tracer fit a phone" {
  tab = open_tab("/")
  tab.resize(390, 800)
  expect not tab.overflows_horizontally(css("html"))
  tab.click("Trace your own")
  expect not tab.overflows_horizontally(css("dialog.tracer"))
  tab.click("Cancel")
  tab.click("Printout")
  expect not tab.overflows_horizontally(css("html"))
}

test "the page survives random use" {
  set_time_limit(120s)
  open_tab("/").run_random_steps(80)
}

test "the browser's Print command prints the plan and not the tracer, which is kept" {
  tab = open_tab("/")
  tab.click("Trace your own")
  tab.type(tracer_name_field(), "Gauge")
  tab.set_printing(true)
  expect tab.is_visible(css(".paper")) and not tab.is_visible(css("dialog.tracer"))
  tab.set_printing(false)
  tab.click("Board")
  tab.click("Finish your tracing")
  expect tab.value(tracer_name_field()) == "Gauge"
}

test "Ctrl+P prints a name that has just been typed" {
  tab = open_tab("/")
  tab.click("Hammer")
  tab.type("Name", "Mallet")
  tab.press(each("ctrl+p", "meta+p"))
  tab.set_printing(true)
  expect tab.has_text(css("#fittings"), "Mallet")
}

test "the browser's Print command prints the printout, from either screen" {
  tab = open_tab("/")
  tab.set_printing(true)
  expect tab.count(css(".paper")) == 10 and tab.count(css("#board")) == 0
}
