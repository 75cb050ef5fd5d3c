import test_tabs { BrowserTab, css, open_tab }
import ../geometry/point { point }
import ../rules/design { Design }
import ../rules/fixture { Fixture }
import ../testing/readings { is_drawn_at, measured, shown, tools }
import ../testing/samples { at, bar, bar_design, bin, cabinet, frame_design, hung, named, socket }
import ../testing/steps { add_fixture, enter, open_with }

with test_tabs

fn open_printout() -> BrowserTab {
  tab = open_with([
    named("Mallet", 10, 8, hook: :heavy),
    named("File", 11, 1),
    named("=Lever", 2, 1, job: :flats),
    named("Awl", 20, 12, hook: :ring),
  ])

  tab.click("Printout")
  tab
}

test "the hook list has each hook, in reading order" {
  tab = open_printout()
  expect tab.texts(css("#fittings tbody tr")) == [
    "B3, C3 =Lever Flats Angled peg",
    "B12, C12 File General Angled peg",
    "I11, I12, J11, J12 Mallet General Heavy hook",
    "M21, M22 Awl General Ring holder",
  ]
  expect tab.texts(css(".map text")) == ["I11", "B12", "B3", "M21"]
}

test "the hooks to buy are counted for every bench" {
  tab = open_printout()
  enter(tab, "Benches", "7")
  enter(tab, "Benches", "0")
  expect tab.texts(css("#purchases tr"))
    == ["Hook Each board For 7 benches", "Angled peg 2 14", "Heavy hook 1 7", "Ring holder 1 7"]
}

test "the hook list follows the board" {
  tab = open_printout()
  tab.click("Board")
  tab.click("Mallet")
  tab.click("Remove")
  tab.press_in("File at B12, C12", "down")
  tab.type("Hook", "J hook")
  tab.click("Printout")
  expect tab.texts(css("#fittings tbody tr"))[1] == "C12, D12 File General J hook"
  expect tab.texts(css("#purchases tbody tr"))
    == ["Angled peg 1 2", "J hook 1 2", "Ring holder 1 2"]
}

test "a long list isn't cut off, even once it's sorted" {
  tab = open_with(List.filled_by(72, i => named("Key {i}", i % 24, i / 24 * 7)))
  tab.click("Printout")
  tab.click("Tool")
  expect tab.count(css("#fittings tbody tr")) == 72
  expect tab.texts(css("#purchases tbody tr")) == ["Angled peg 72 144"]
  expect tab.count(css(".piece")) == 72
  tab.click("Hook list as CSV")
  expect tab.downloads()[0].text().lines().size == 73
}

test "the far corner of the largest board has one name, on the board, the map and the list" {
  tab = open_with([at(bar(20, 20, hook: :ring), 94, 46)], columns: 96, rows: 48)

  // That's 94.5 inches across and 46.5 down. The rulers start with the 96 columns.
  (column, row) = ("#board text.ruler:nth-of-type(95)", "#board text.ruler:nth-of-type({96 + 47})")
  expect tab.texts(css(column)) == ["95"] and shown(tab, column, "x") == "2400.3"
  expect tab.texts(css(row)) == ["AU"] and shown(tab, row, "y") == "1181.1"

  tab.click("Printout")
  expect tab.is_visible("96 × 48 inches, with 1 tool.")
  expect tab.texts(css("#fittings tbody tr")) == ["AU95, AU96 Bar General Ring holder"]
  expect tab.texts(css(".map text")) == ["AU95"]
  expect shown(tab, ".map text", "x") == "2400.3" and shown(tab, ".map text", "y") == "1172.1"
  expect ["width", "height"].map(name => shown(tab, ".map .sheet", name)) == ["2438.4", "1219.2"]
}

fn has_clear_map_labels(tab: BrowserTab) -> Bool {
  boxes = tab.bounding_boxes(css(".map text"))
  every i in 0..boxes.size { not boxes[..i].any(other => other.overlaps(boxes[i])) }
}

test "on the map, hooks that are side by side don't hide each other's labels" {
  tab = open_with([named("File", 11, 1), named("Awl", 12, 1)])
  tab.click("Printout")
  expect has_clear_map_labels(tab)
}

test "on the map, hooks' labels of any length keep clear of each other at any spacing" {
  set_time_limit(120s)
  (first, row) = each((0, 0), (10, 22), (10, 44))
  places = [0, 1, 2, 4, 6, 9, 13].map(column => at(bar(10, 20), first + column, row))
  tab = open_with(places, rows: 48)
  tab.click("Printout")
  expect tab.count(css(".map text")) == 7 and has_clear_map_labels(tab)
}

test "every sheet is printed, however many there are" {
  // A plate has four parts that each fill a sheet's width and most of its height.
  tab = open_with(List.filled_by(6, i => at(bar(350, 390), 7 + 15 * i, 0)), columns: 96)
  tab.click("Printout")
  expect tab.count(css(".paper")) == 24 and tab.count(css(".piece")) == 24
}

test "the hook list downloads, with no cell that a spreadsheet would run" {
  tab = open_printout()
  tab.click("Hook list as CSV")
  text = tab.downloads()[0].text()
  expect text.lines().size == 5 and text.contains("'=Lever")
  expect text.lines()[4].replace(`"`, "") == "M21, M22,Awl,General,Ring holder"
}

test "the download has every line of the list, each with its own job and hook" {
  tab = open_with([
    named("Mallet", 10, 8, hook: :heavy, job: :brakes),
    named(`Whip, 1/8"`, 11, 1, hook: :j_hook, job: :drivetrain),
    named("Démonte-pneu", 2, 1, job: :flats),
    named("Awl", 20, 12, hook: :ring),
    named("Key", 3, 16, job: :wheels),
  ])

  tab.click("Printout")
  tab.click("Hook list as CSV")
  expect tab.downloads()[0].body.starts_with("\u{feff}")
  expect tab.downloads()[0].text().lines() == [
    "Holes,Tool,Job,Hook",
    `"B3, C3",Démonte-pneu,Flats,Angled peg`,
    `"B12, C12","Whip, 1/8""",Drivetrain,J hook`,
    `"I11, I12, J11, J12",Mallet,Brakes,Heavy hook`,
    `"M21, M22",Awl,General,Ring holder`,
    `"Q4, R4",Key,Wheels,Angled peg`,
  ]
}

test "the list, the download and the board agree, down to tools that are alike" {
  tab = open_tab("/")
  for _ in 0..2 { tab.click("Add Tire lever") }
  on_board = tools(tab)
  tab.click("Printout")
  tab.click("Hook list as CSV")

  cells = [1, 2, 3, 4].map(n => tab.texts(css("#fittings tbody tr > :nth-child({n})")))
  (holes, names, jobs, hooks) = (cells[0], cells[1], cells[2], cells[3])
  expect List.filled_by(holes.size, i => "{names[i]} at {holes[i]}").sorted() == on_board.sorted()
  expect tab.downloads()[0].text().lines()[1..].map(line => Text(line))
    == List.filled_by(22, i => "\"{holes[i]}\",{names[i]},{jobs[i]},{hooks[i]}")
}

test "an empty board has nothing to print" {
  tab = open_with([])
  tab.click("Printout")
  expect tab.is_visible("There's nothing to print until the board has a tool on it.")
}

test "on paper, the tools that would drop are named before anything else" {
  frame = hung(frame_design(50, 85))
  tab = open_with([at(frame, 15, 9), named("File", 2, 1), at(frame, 9, 4)])
  tab.set_printing(true)
  expect tab.texts(css(".dropping li")) == ["Frame at E10, F10", "Frame at J16, K16"]
  expect tab.bounding_box(css(".dropping")).y < tab.bounding_box(css(".map")).y
}

test "two hundred tools that would drop are named on the first page" {
  set_time_limit(120s)
  key = hung(Design { ..bar_design(10, 30), name: "Spoke wrench", mark: point(5.0, -2.0) })
  tab = open_with(List.filled_by(200, i => at(key, i % 50, i / 50 * 5)), columns: 96)

  // Inside the margins, that's as wide as A4 and as high as Letter.
  tab.resize(718, 980)
  tab.set_printing(true)
  list = tab.bounding_box(css(".dropping"))
  expect tab.count(css(".dropping li")) == 200 and list.y + list.height <= 980.0
}

test "fixtures are on the map and in their own table, on paper too, and nowhere else" {
  set_time_limit(120s)
  tab = open_tab("/")
  for fixture in [cabinet, bin] { add_fixture(tab, fixture) }
  on_board = tools(tab)
  tab.click("Printout")
  tab.click("Hook list as CSV")
  csv = tab.downloads()[0].text()
  tab.set_printing(true)

  expect tab.texts(css(".map .fixture-name")) == ["Cabinet", "Bin"]
  shapes = measured(tab, ".map", ".fixture")
  expect is_drawn_at(shapes[0], 0.0, -48.0, 1220.0, 0.0)
  expect is_drawn_at(shapes[1], 480.0, 200.0, 620.0, 320.0)
  expect tab.is_visible(css("#fixture-table")) and not tab.is_visible(css(".moves"))
  expect tab.texts(css("#fixture-table tr"))
    == ["Fixture Left Top Width Height", "Cabinet 0 -300 1220 300", "Bin 480 200 140 120"]

  cells = [1, 2].map(n => tab.texts(css("#fittings tbody tr > :nth-child({n})")))
  lines = List.filled_by(cells[0].size, i => "{cells[1][i]} at {cells[0][i]}")
  expect lines.sorted() == on_board.sorted() and lines.has("Needle-nose pliers at D44, E44")
  expect lines.size == 20 and csv.lines().size == 21 and tab.count(css(".paper")) == 10
  expect tab.texts(css("#purchases tbody tr"))
    == ["Angled peg 10 40", "J hook 7 28", "Heavy hook 2 8", "Ring holder 1 4"]
  for text in tab.texts(css(".paper")) + [csv] {
    expect not text.contains("Cabinet") and not text.contains("Bin")
  }
}

test "the printed table has every fixture, however many are alike, and isn't there without any" {
  count = each(0, 120)
  tab = open_with([named("File", 2, 1)], columns: 48, fixtures: List.filled(count, socket))
  tab.click("Printout")
  expect tab.count(css("#fixture-table tbody tr")) == count
  expect tab.is_visible(css("#fixture-table")) == (count > 0)
}

test "a fixture's longest name fits a phone's screen and the paper's width" {
  long = Fixture { name: "W".repeat(40), left: -1000, top: -1000, width: 4000, height: 900 }
  tab = open_with([named("File", 2, 1)], columns: 48, fixtures: [long])
  tab.resize(390, 800)
  expect not tab.overflows_horizontally(css("html"))
  tab.click("Printout")
  expect not tab.overflows_horizontally(css("html"))
  tab.resize(718, 980)
  tab.set_printing(true)
  last = tab.bounding_box(css("#fixture-table td:last-child"))
  expect last.x + last.width <= 718.5
}

test "the browser's Print command prints the plan, and not a fixture's form" {
  tab = open_tab("/")
  tab.click("Add a fixture")
  expect tab.is_visible(css(".fixture-form"))
  tab.set_printing(true)
  expect tab.is_visible(css(".paper")) and not tab.is_visible(css(".fixture-form"))
}
