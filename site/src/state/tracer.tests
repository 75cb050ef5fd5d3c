// Which tool an edit changes, when the board has changed since it began.
import random
import test_tabs { BrowserTab, css, open_tab }
import ../rules/plan
import ../rules/saving
import ../testing/readings { nth_tool, stored_plan, tools }
import ../testing/samples { example_hammer, example_pump, named }
import ../testing/steps { enter, open_plan_file, open_with, tracer_name_field }

with test_tabs

const add_it = "Add it as a new tool"

fn begin_edit(tab: BrowserTab, label: Str, name: Str) {
  tab.press_in(label, "enter")
  tab.click("Edit outline")
  tab.type(tracer_name_field(), name)
}

fn set_benches(tab: BrowserTab, benches: Int) {
  tab.click("Printout")
  enter(tab, "Benches", "{benches}")
  tab.click("Board")
}

fn warning(tab: BrowserTab) -> Text { tab.texts(css("dialog .alert p")).join("") }

test "an edit doesn't land on a duplicate when another tab removes some other tool" {
  set_time_limit(120s)
  tab = open_tab("/")
  for step in ["Add Cone wrench", "Duplicate"] { tab.click(step) }
  begin_edit(tab, "Cone wrench at K12, L12", "Cone wrench 15")
  open_tab("/").press_in(example_pump, "delete")
  tab.click("Hang it")
  expect tools(tab)[19..] == ["Cone wrench 15 at K12, L12", "Cone wrench at N5, O5"]
}

test "an edit adds no tool when some other tool is removed, in either tab" {
  set_time_limit(120s)
  (tab, other) = (open_tab("/"), open_tab("/"))
  is_removed_here = each(false, true)
  if is_removed_here { tab.press_in(example_pump, "delete") }
  begin_edit(tab, example_hammer, "Mallet")
  if is_removed_here { set_benches(other, 6) } else { other.press_in(example_pump, "delete") }
  tab.click("Hang it")
  expect tools(tab).size == 19 and tools(tab)[15] == "Mallet at B19, B20, C19, C20"
  tab.click("Printout")
  expect tab.texts(css("#purchases tbody tr"))[2]
    == if is_removed_here { "Heavy hook 2 12" } else { "Heavy hook 2 8" }
}

fn put_mallet_aside() -> BrowserTab {
  tab = open_tab("/")
  begin_edit(tab, example_hammer, "Mallet")
  tab.click("Put aside")
  tab
}

test "an edit that's put aside follows its tool" {
  tab = put_mallet_aside()
  tab.press_in(example_hammer, "down")
  for step in ["Finish your tracing", "Hang it"] { tab.click(step) }
  expect tools(tab).size == 20 and tools(tab)[16] == "Mallet at C19, C20, D19, D20"
}

test "editing another tool brings back the edit that was put aside, for its own tool" {
  tab = put_mallet_aside()
  before = tools(tab)
  for step in ["Deselect", "Hacksaw", "Edit outline"] { tab.click(step) }
  expect tab.is_visible("This is the tracing that you put aside. Hang it or discard it first.")
  expect tab.value(tracer_name_field()) == "Mallet"
  tab.click("Hang it")
  expect tools(tab) == before.map(label => label.replace("Hammer", "Mallet"))
  expect before.size == 20 and tools(tab)[16] == "Mallet at B19, B20, C19, C20"
  expect stored_plan(tab).board.places[18] == plan.example().board.places[18]
}

// Enter in a field is the way to hang it that's left when the button is disabled.
fn expect_to_add_only_when_asked(tab: BrowserTab, name: Str) {
  before = stored_plan(tab).board.places.values()
  tab.press_in(tracer_name_field(), "enter")
  expect stored_plan(tab).board.places.values() == before and tab.is_disabled("Hang it")
  tab.click(add_it)
  after = stored_plan(tab).board.places.values()
  expect after[..after.size - 1] == before and after[before.size].tool.design.name == name
}

test "if an edit's tool has been renamed, the tracer says so, and offers to add a new one" {
  tab = put_mallet_aside()
  tab.type("Name", "Big hammer")
  tab.click("Finish your tracing")
  expect warning(tab).starts_with("Hammer has been changed or removed")
  expect_to_add_only_when_asked(tab, "Mallet")
  expect tools(tab).size == 21 and tools(tab)[16] == "Big hammer at B19, B20, C19, C20"
}

test "if another tab has removed an edit's tool, the tracer says so, and offers to add a new one" {
  set_time_limit(120s)
  tab = put_mallet_aside()
  open_tab("/").press_in(example_hammer, "delete")
  tab.click("Finish your tracing")
  expect tools(tab).size == 19 and warning(tab).starts_with("Hammer has been changed or removed")
  expect_to_add_only_when_asked(tab, "Mallet")
}

type Kind = duplicate | remove | rename | move_down | tidy | open_again

// `choice` picks a tool by its position in the saved plan, which keeps the tools in order.
data Change { kind: Kind, choice: Int = 0, is_here: Bool = true, is_undone: Bool = false }

fn Change.make(self, tab: BrowserTab, index: Int) {
  tab.press_in(css(nth_tool(index)), "enter")
  match @kind {
    :duplicate => tab.click("Duplicate")
    :remove => tab.click("Remove")
    :rename => { enter(tab, "Name", "{tab.value("Name")}s") }
    :move_down => tab.press("down")
    :tidy => tab.click("Tidy by job")
    :open_again => { open_plan_file(tab, saving.to_text(stored_plan(tab))) }
  }
}

// The board starts with an awl and three files that are alike, and one of those is edited.
fn expect_edit_to_find_its_tool(edited: Int, changes: [Change]) {
  tab = open_with([named("Awl", 2, 1)] + [6, 8, 7].map(column => named("File", column, 1)))
  other = open_tab("/")
  begin_edit(tab, tools(tab)[edited], "Rasp")
  tab.click("Put aside")

  // The edited tool's position, for as long as it's there and unchanged.
  var position = some(edited)
  var may_be_unsure = false
  for change in changes {
    (changer, before) = (if change.is_here { tab } else { other }, stored_plan(tab))
    index = change.choice % before.board.places.size
    change.make(changer, index)
    if change.is_undone and stored_plan(tab) != before {
      changer.click("Undo")
      if not change.is_here and change.kind is :remove | :rename and position == index {
        position = none
      }
    } else if change.kind is :remove | :rename and position == index {
      position = none
    } else if change.kind == :remove {
      position = position.map(at => if index < at { at - 1 } else { at })
    }

    if change.kind == :tidy and not change.is_here { may_be_unsure = true }
  }

  tab.click("Finish your tracing")
  is_warned = warning(tab) != ""
  expect is_warned == (position is none) or (is_warned and may_be_unsure)
  if position is some(at) and not is_warned {
    var expected = saving.save(stored_plan(tab))
    expected.tools[at].design.name = "Rasp"
    tab.click("Hang it")
    expect saving.save(stored_plan(tab)) == expected
  } else {
    expect_to_add_only_when_asked(tab, "Rasp")
  }
}

test "after any changes in either tab, an edit lands on its own tool or the tracer says why not" {
  set_time_limit(120s)
  var rng = random.new(each(0..40))
  var changes = List<Change>()
  while changes.size < 5 {
    kind = Kind.all[rng.below(Kind.all.size)]
    (is_here, is_undone) = (rng.below(2) == 0, rng.below(4) == 0)
    if kind != :remove or changes.count(it => it.kind == :remove) < 3 {
      changes.push(Change { kind, choice: rng.below(60), is_here, is_undone })
    }
  }

  expect_edit_to_find_its_tool(1 + rng.below(3), changes)
}

test "an edit doesn't land on a twin that has taken its tool's id and hole" {
  is_here = each(false, true)
  (remove, duplicate) =
    (Change { kind: :remove, choice: 3 }, Change { kind: :duplicate, choice: 1 })
  expect_edit_to_find_its_tool(3, [Change { ..remove, is_here }, Change { ..duplicate, is_here }])
}
