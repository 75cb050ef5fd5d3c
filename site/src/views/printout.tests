import test_tabs { BrowserTab, css }
import ./helpers { named, open_with }

with test_tabs

fn open_printout() -> BrowserTab {
  tab = open_with([
    named("Mallet", 10, 8, hook: :heavy),
    named("File", 11, 1),
    named("=Lever", 2, 1, job: :flats),
    named("Awl", 20, 12, hook: :ring),
  ])

  tab.click("Printout")
  tab
}

test "the hook list has each hook, in reading order" {
  tab = open_printout()
  expect tab.texts(css("#fittings tbody tr")) == [
    "B3, C3 =Lever Flats Angled peg",
    "B12, C12 File General Angled peg",
    "I11, I12, J11, J12 Mallet General Heavy hook",
    "M21, M22 Awl General Ring holder",
  ]
  expect tab.texts(css(".map text")) == ["I11", "B12", "B3", "M21"]
}

test "the hooks to buy are counted for every bench" {
  tab = open_printout()
  tab.type("Benches", "7")
  tab.press("enter")
  tab.type("Benches", "0")
  tab.press("enter")
  expect tab.texts(css("#purchases tr"))
    == ["Hook Each board For 7 benches", "Angled peg 2 14", "Heavy hook 1 7", "Ring holder 1 7"]
}

test "the list follows the board" {
  tab = open_printout()
  tab.click("Board")
  tab.click("Mallet")
  tab.click("Remove")
  tab.press_in("File at B12, C12", "down")
  tab.type("Hook", "J hook")
  tab.click("Printout")
  expect tab.texts(css("#fittings tbody tr"))[1] == "C12, D12 File General J hook"
  expect tab.texts(css("#purchases tbody tr"))
    == ["Angled peg 1 2", "J hook 1 2", "Ring holder 1 2"]
}

test "a long list isn't cut off, even once it's sorted" {
  tab = open_with(List.filled_by(72, i => named("Key {i}", i % 24, i / 24 * 7)))
  tab.click("Printout")
  tab.click("Tool")
  expect tab.count(css("#fittings tbody tr")) == 72
}

test "the list downloads, with no cell that a spreadsheet would run" {
  tab = open_printout()
  tab.click("Hook list as CSV")
  text = tab.downloads()[0].text()
  expect text.lines().size == 5 and text.contains("'=Lever")
  expect text.lines()[4].replace(`"`, "") == "M21, M22,Awl,General,Ring holder"
}

test "an empty board has nothing to print" {
  tab = open_with([])
  tab.click("Printout")
  expect tab.is_visible("There's nothing to print until the board has a tool on it.")
}
