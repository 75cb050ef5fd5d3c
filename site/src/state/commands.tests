// Makes changes through the page, and compares the saved plan with a plain list of designs. The
// board's claims would still hold if a change lost a tool, a cut-out, a blocked hole, a fixture or
// a pin.
import random
import test_tabs { BrowserTab, css }
import ../rules/design { Job }
import ../rules/hook { Hook }
import ../rules/saving
import ../testing/models { walk_to_metal }
import ../testing/readings { nth_tool, printed_drops, stored_plan, tools, would_drop }
import ../testing/samples { at, cabinet, frame_design, from_catalog, hung, socket }
import ../testing/steps { add_fixture, enter, open_with }

with test_tabs

// A step's u8 picks one of the tools on the board.
type Step =
  | add
  | duplicate(u8)
  | remove(u8)
  | move_down(u8)
  | rename(u8)
  | set_job(u8, Job)
  | set_hook(u8, Hook)
  | toggle_pin(u8)
  | set_benches(Benches)
  | add_fixtures
  | remove_fixture
  | tidy
  | reload

// `pins` has an entry for each design, which is the hole that it was pinned in, if it's pinned.
data Model {
  designs: List<Design>,
  pins: List<Hole?>,
  benches: Benches,
  fixtures: List<Fixture> = [],
}

const screws = [Hole { column: 23, row: 0 }, Hole { column: 1, row: 20 }]

fn keeps_the_rules(saved: saving.SavedPlan) -> Bool {
  _ = saving.restore(saved) catch _ { return false }
  true
}

// Selects a tool, and returns its position in the model. With no tool left, it adds one first.
fn pick(tab: BrowserTab, edit model: Model, choice: u8) -> Size {
  if model.designs.is_empty() { take_step(tab, edit model, :add) }
  index = Int(choice) % model.designs.size
  tab.press_in(css(nth_tool(index)), "enter")
  index
}

fn take_step(tab: BrowserTab, edit model: Model, step: Step) {
  match step {
    :add => {
      tab.click("Add Tire lever")
      model.designs.push(from_catalog("Tire lever"))
      model.pins.push(none)
    }
    :duplicate(choice) => {
      index = pick(tab, edit model, choice)
      tab.click("Duplicate")
      model.designs.push(model.designs[index])
      model.pins.push(none)
    }
    :remove(choice) => {
      index = pick(tab, edit model, choice)
      tab.click("Remove")
      _ = model.designs.remove(index)
      _ = model.pins.remove(index)
    }
    :move_down(choice) => {
      _ = pick(tab, edit model, choice)
      tab.press("down")
    }
    :rename(choice) => {
      index = pick(tab, edit model, choice)
      enter(tab, "Name", "Tool {choice}")
      model.designs[index].name = "Tool {choice}"
    }
    :set_job(choice, job) => {
      index = pick(tab, edit model, choice)
      tab.type("Job", job.label)
      model.designs[index].job = job
    }
    :set_hook(choice, hook) => {
      index = pick(tab, edit model, choice)
      var wanted = saving.save(stored_plan(tab))
      wanted.tools[index].design.hook = hook
      tab.type("Hook", hook.label)
      if model.pins[index] is none or keeps_the_rules(wanted) { model.designs[index].hook = hook }
    }
    :toggle_pin(choice) => {
      index = pick(tab, edit model, choice)
      hole = saving.save(stored_plan(tab)).tools[index].hole
      tab.click(if model.pins[index] is none { "Pin" } else { "Unpin" })
      model.pins[index] = if model.pins[index] is none { hole } else { none }
    }
    :set_benches(benches) => {
      tab.click("Printout")
      if not model.designs.is_empty() {
        enter(tab, "Benches", "{benches}")
        model.benches = benches
      }

      tab.click("Board")
    }
    :add_fixtures => for fixture in [cabinet, Fixture { ..socket, left: 90, top: 100 }] {
      var wanted = saving.save(stored_plan(tab))
      wanted.tools.retain(entry => entry.is_pinned)
      wanted.panel.fixtures.push(fixture)
      add_fixture(tab, fixture)
      if keeps_the_rules(wanted) { model.fixtures.push(fixture) } else { tab.click("Cancel") }
    }
    :remove_fixture => if not model.fixtures.is_empty() {
      tab.click("Remove {model.fixtures.remove(0).name}")
    }
    :tidy => if not model.designs.is_empty() { tab.click("Tidy by job") }
    :reload => tab.reload()
  }
}

fn expect_to_follow_the_model(first: Design, steps: [Step]) {
  wrench = from_catalog("Spoke wrench")
  tab = open_with([at(hung(first), 4, 3), at(hung(wrench), 18, 1)], blocked: screws)
  var model = Model { designs: [first, wrench], pins: [none, none], benches: 2 }
  for step in steps {
    take_step(tab, edit model, step)
    saved = saving.save(stored_plan(tab))
    expect saved.tools.map(entry => entry.design) == model.designs
    expect saved.tools.map(entry => if entry.is_pinned { some(entry.hole) } else { none })
      == model.pins
    expect saved.benches == model.benches and saved.panel.blocked == screws
    expect saved.panel.fixtures == model.fixtures
    expect tab.count(css("#board .tool")) == model.designs.size

    // The warning is on just the tools that have no metal to rest on.
    labels = tools(tab)
    var dropping = List<Text>()
    for i, drawn in model.designs {
      if walk_to_metal(drawn) > 8.0 { dropping.push(labels[i]) }
    }

    expect would_drop(tab) == dropping
    if not dropping.is_empty() { expect printed_drops(tab).sorted() == dropping.sorted() }
  }
}

const every_kind: List<Step> = [
  :set_benches(99),
  :duplicate(0),
  :add_fixtures,
  :remove(0),
  :add,
  :rename(1),
  :set_job(1, :brakes),
  :set_hook(1, :heavy),
  :move_down(0),
  :tidy,
  :reload,
  :remove_fixture,
  :remove(1),
  :duplicate(0),
]

test "each kind of change alters only what it's meant to" {
  set_time_limit(120s)
  expect_to_follow_the_model(each(from_catalog("Scissors"), frame_design(50, 85)), every_kind)
}

test "in any order, each kind of change alters only what it's meant to" {
  set_time_limit(120s)
  var rng = random.new(each(1, 2, 3, 4, 5, 6))
  var steps = copy every_kind
  rng.shuffle(edit steps)
  expect_to_follow_the_model(from_catalog("Scissors"), steps)
}

test "in any order, a tool that would drop keeps its warning, and so do its copies" {
  set_time_limit(120s)
  var rng = random.new(each(1, 2, 3))
  var steps = copy every_kind
  rng.shuffle(edit steps)
  copies: List<Step> = [:duplicate(0), :remove(1), :duplicate(0)]
  expect_to_follow_the_model(frame_design(50, 50), copies + steps)
}

test "in any order, a pinned tool stays put until it's unpinned or removed" {
  set_time_limit(120s)
  var rng = random.new(each(1, 2, 3, 4))
  var steps = every_kind + [:toggle_pin(0), :toggle_pin(2), :set_hook(0, :ring), :tidy]
  rng.shuffle(edit steps)
  first: List<Step> = [:duplicate(0), :toggle_pin(0), :toggle_pin(1), :toggle_pin(2), :add]
  expect_to_follow_the_model(from_catalog("Scissors"), first + steps)
}
