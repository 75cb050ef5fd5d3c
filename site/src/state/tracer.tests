// Which tool an edit changes, when the board has changed since it began.
import test_tabs { BrowserTab, css, open_tab }
import ../views/helpers { stored_plan, tools }

with test_tabs

const hammer: Text = "Hammer at B19, B20, C19, C20"
const pump: Text = "Mini pump at O31, P31"
const add_it = "Add it as a new tool"

fn begin_edit(tab: BrowserTab, label: Str, name: Str) {
  tab.press_in(label, "enter")
  tab.click("Edit outline")
  tab.type(css("dialog input[maxlength]"), name)
}

fn set_benches(tab: BrowserTab, benches: Int) {
  tab.click("Printout")
  tab.type("Benches", "{benches}")
  tab.press("enter")
  tab.click("Board")
}

fn warning(tab: BrowserTab) -> Text { tab.texts(css("dialog .alert p")).join("") }

test "an edit doesn't land on a duplicate when another tab removes some other tool" {
  set_time_limit(120s)
  tab = open_tab("/")
  for step in ["Add Cone wrench", "Duplicate"] { tab.click(step) }
  begin_edit(tab, "Cone wrench at K12, L12", "Cone wrench 15")
  open_tab("/").press_in(pump, "delete")
  tab.click("Hang it")
  expect tools(tab)[19..] == ["Cone wrench 15 at K12, L12", "Cone wrench at N5, O5"]
}

test "nor does it add a tool, whichever tab removed the other" {
  set_time_limit(120s)
  (tab, other) = (open_tab("/"), open_tab("/"))
  is_removed_here = each(false, true)
  if is_removed_here { tab.press_in(pump, "delete") }
  begin_edit(tab, hammer, "Mallet")
  if is_removed_here { set_benches(other, 6) } else { other.press_in(pump, "delete") }
  tab.click("Hang it")
  expect tools(tab).size == 19 and tools(tab)[15] == "Mallet at B19, B20, C19, C20"
  tab.click("Printout")
  expect tab.texts(css("#purchases tbody tr"))[2]
    == if is_removed_here { "Heavy hook 2 12" } else { "Heavy hook 2 8" }
}

fn put_mallet_aside() -> BrowserTab {
  tab = open_tab("/")
  begin_edit(tab, hammer, "Mallet")
  tab.click("Put aside")
  tab
}

test "an edit that's put aside follows its tool" {
  tab = put_mallet_aside()
  tab.press_in(hammer, "down")
  for step in ["Finish your tracing", "Hang it"] { tab.click(step) }
  expect tools(tab).size == 20 and tools(tab)[16] == "Mallet at C19, C20, D19, D20"
}

// Enter in a field is the way to hang it that's left when the button is disabled.
fn expect_to_add_only_when_asked(tab: BrowserTab, name: Str) {
  before = stored_plan(tab).board.places.values()
  tab.press_in(css("dialog input[maxlength]"), "enter")
  expect stored_plan(tab).board.places.values() == before and tab.is_disabled("Hang it")
  tab.click(add_it)
  after = stored_plan(tab).board.places.values()
  expect after[..after.size - 1] == before and after[before.size].tool.design.name == name
}

test "if its tool has been renamed, the tracer says so, and offers to add a new one" {
  tab = put_mallet_aside()
  tab.type("Name", "Big hammer")
  tab.click("Finish your tracing")
  expect warning(tab).starts_with("Hammer has been changed or removed")
  expect_to_add_only_when_asked(tab, "Mallet")
  expect tools(tab).size == 21 and tools(tab)[16] == "Big hammer at B19, B20, C19, C20"
}

test "and so it does if another tab has removed it" {
  set_time_limit(120s)
  tab = put_mallet_aside()
  open_tab("/").press_in(hammer, "delete")
  tab.click("Finish your tracing")
  expect tools(tab).size == 19 and warning(tab).starts_with("Hammer has been changed or removed")
  expect_to_add_only_when_asked(tab, "Mallet")
}
