import json
import random
import test_tabs { BrowserTab, css, open_blank_tab, open_tab, wait }
import ../rules/panel { Hole }
import ../rules/saving
import ../testing/readings { stored_plan, tools }
import ../testing/samples { cabinet, named, socket }
import ../testing/steps {
  download_plan, open_plan_file, open_stored, open_with, plan_text, tracer_name_field,
}

with test_tabs

test "a change is kept after a reload, and so is its undoing" {
  tab = open_with([named("File", 2, 1)])
  expect tab.is_disabled("Undo")
  tab.press_in("File at B3, C3", "right")
  tab.press("right")
  tab.click("Undo")
  tab.click("Undo")
  expect tab.is_disabled("Undo")
  tab.click("Redo")
  tab.reload()
  expect tools(tab) == ["File at B4, C4"]
}

test "two tabs work on one board, and neither can undo the other's change" {
  first = open_with([named("File", 2, 1), named("Awl", 8, 1)])
  second = open_tab("/")
  first.press_in("File at B3, C3", "right")
  second.press_in("Awl at B9, C9", "down")
  expect tools(first) == ["File at B4, C4", "Awl at C9, D9"] and tools(second) == tools(first)
  expect first.is_disabled("Undo") and second.is_enabled("Undo")
}

// A tab that's frozen, or in the back/forward cache, doesn't hear another tab's save.
fn miss_a_save(tab: BrowserTab) -> Text {
  newer = plan_text([named("File", 2, 1), named("Traced gauge", 8, 1)])
  tab.store(:local, "plan", newer, is_heard: false)
  newer
}

test "a tab that was asleep doesn't erase what another tab has added" {
  tab = open_with([named("File", 2, 1)])
  newer = miss_a_save(tab)
  tab.press_in("File at B3, C3", "down")
  expect tab.stored(:local, "plan") == newer
}

test "whatever that tab does, it keeps the newer plan, shows it and says so" {
  set_time_limit(120s)
  tab = open_with([named("File", 2, 1)])
  for step in ["Add Tire lever", "Add Hammer", "Undo", "File"] { tab.click(step) }
  newer = miss_a_save(tab)

  steps = each(
    ["Undo"],
    ["Redo"],
    ["Remove"],
    ["Duplicate"],
    ["Add Hammer"],
    ["Tidy by job"],
    ["More", "Clear the board"],
    ["More", "Go back to the example"],
  )

  for step in steps { tab.click(step) }
  expect tab.stored(:local, "plan") == newer
  expect tools(tab) == ["File at B3, C3", "Traced gauge at B9, C9"]
  expect tab.is_visible("Another tab had changed the plan, so that wasn't done. Here it is now.")
  expect not tab.screen().contains("Undo brings back")
  expect tab.is_disabled("Undo") and tab.is_disabled("Redo")
}

test "a tracing that meets the newer plan stays open, and can then be hung" {
  tab = open_with([named("File", 2, 1)])
  tab.click("File")
  tab.click("Edit outline")
  tab.type(tracer_name_field(), "Rasp")
  _ = miss_a_save(tab)
  for _ in 0..2 { tab.click("Hang it") }
  expect tools(tab) == ["Rasp at B3, C3", "Traced gauge at B9, C9"]
}

test "changes add up while the storage is full, and are all saved once it isn't" {
  tab = open_with([named("File", 2, 1)])
  tab.set_storage_full(true)
  for _ in 0..2 { tab.click("Add Tire lever") }
  tab.set_storage_full(false)
  tab.click("Add Tire lever")
  tab.reload()
  expect tools(tab).size == 4 and tab.browser_messages() == []
}

const lost_notice = "Another tab has saved the plan, so this tab's unsaved changes were lost."

test "a tab that couldn't save takes another's newer plan, says what was lost, and saves again" {
  set_time_limit(120s)
  tab = open_tab("/")
  tab.click("Add Hammer")
  tab.set_storage_full(true)
  for step in ["Add Cone wrench", "Dismiss"] { tab.click(step) }
  tab.set_storage_full(false)
  other = open_tab("/")
  other.click("Add Scissors")
  newer = tools(other)
  expect newer.size == 22

  // The person may be in the other tab for a while.
  wait(1m)
  tab.click("Add Hex key")
  expect tools(tab)[..22] == newer and tab.is_visible(lost_notice)
  tab.click("Add Hex key")
  last_shown = tools(tab)
  for each_tab in [tab, other] {
    each_tab.reload()
    expect tools(each_tab) == last_shown and each_tab.browser_messages() == []
  }
}

// What happens to the browser's copy between one change and the next.
type Mishap = nothing | heard_save | missed_save | damage | erasure

fn dismiss_messages(tab: BrowserTab) {
  wait(10s)
  for target in [Text("Dismiss this notice"), css("[data-kind=warning] button"), Text("Dismiss")] {
    if tab.is_visible(target) { tab.click(target) }
  }
}

fn saved_count(tab: BrowserTab) -> Int? {
  (saving.from_text(try tab.stored(:local, "plan")) catch _ { return none }).board.places.size
}

test "however storage fills up and other tabs save, a change is saved or the page says otherwise" {
  set_time_limit(120s)
  var rng = random.new(each(0..24))
  tab = open_with([named("File", 2, 1)])
  var shown = 1, has_unsaved = false
  for round in 0..6 {
    (mishap, is_full) = (Mishap.all[rng.below(Mishap.all.size)], rng.below(2) == 0)
    is_newer = mishap is :heard_save | :missed_save
    if is_newer {
      newer = plan_text([named("File", 2, 1), named("Awl {round}", 8, 1)])
      tab.store(:local, "plan", newer, is_heard: mishap == :heard_save)
      shown = 2
    } else if mishap == :damage {
      tab.store(:local, "plan", "damaged {round}", is_heard: rng.below(2) == 0)
    } else if mishap == :erasure and has_unsaved {
      tab.store(:local, "plan", none)
    }

    tab.set_storage_full(is_full)
    tab.click("Add Tire lever")
    if mishap != :missed_save { shown += 1 }
    expect tools(tab).size == shown
    if is_newer { expect tools(tab)[1] == "Awl {round} at B9, C9" }
    if mishap == :damage { expect download_unread(tab) == "damaged {round}".bytes }
    expect tab.is_visible(lost_notice) == (is_newer and has_unsaved)

    has_unsaved = is_full and mishap != :missed_save
    if has_unsaved {
      expect tab.screen().contains("couldn't be saved on this device")
    } else {
      expect saved_count(tab) == shown
    }

    dismiss_messages(tab)
  }
}

test "a stored plan that's damaged is set aside, and not overwritten" {
  damaged = plan_text([named("File", 2, 1), named("Awl", 8, 1)]).replace(`"column":8`, `"column":2`)
  tab = open_stored(damaged)
  expect tab.count(css(".tool")) == 20
  expect tab.is_visible("A plan that was saved in this browser couldn't be read.")
  tab.click("Add Tire lever")
  expect tab.stored(:local, "plan.unread") == damaged
}

fn download_unread(tab: BrowserTab) -> List<u8> {
  earlier = tab.downloads().size
  tab.click("Download it")
  tab.downloads()[earlier].body
}

fn shown_reasons(tab: BrowserTab) -> List<Text> { tab.texts(css(".unread .reason")) }

test "a plan that can't be read stays within reach, with the reason, until it's dismissed" {
  var saved = saving.save(plan.example())
  saved.tools[2].hole = saved.tools[1].hole
  damaged = json.encode(saved)
  reason =
    "Tire lever couldn't be hung at O40, P40. The hook for Pressure gauge is in one of those holes."

  tab = open_stored(damaged)
  expect tab.count(css(".tool")) == 20 and shown_reasons(tab) == [Text(reason)]
  tab.click("Add Tire lever")
  tab.reload()
  expect tab.count(css(".tool")) == 21 and shown_reasons(tab) == [Text(reason)]
  expect download_unread(tab) == damaged.bytes
  tab.click("Dismiss this notice")
  tab.reload()
  expect shown_reasons(tab) == []

  (file, before) = (tab.downloads()[0], stored_plan(tab))
  open_plan_file(tab, file.body, name: file.name)
  expect tab.is_visible("{file.name} wasn't opened. {reason}")
  expect stored_plan(tab) == before and shown_reasons(tab) == []

  tab.store(:local, "plan", `{"panel":`)
  tab.reload()
  expect shown_reasons(tab) == ["It isn't a tool board plan."]
  expect download_unread(tab) == `{"panel":`.bytes
}

// Damage comes while a tab is closed, while it's listening, or while it's asleep before a change.
type Event = damage_and_reload | damage | damage_and_change | change | reload | dismiss

const damaged_texts: List<Text> = [`{"panel":`, "", "\u{feff} Démonte-pneu\r\n🔧\n"]

test "whatever happens in either tab, both offer the newest unread text until it's dismissed" {
  set_time_limit(300s)
  var rng = random.new(each(0..16))
  tabs = [open_with([named("File", 2, 1)]), open_tab("/")]
  var offered: Text? = none

  // A test's browser keeps only twenty downloads.
  for _ in 0..10 {
    (event, tab) = (Event.all[rng.below(6)], tabs[rng.below(2)])
    text = damaged_texts[rng.below(3)]
    if event is :damage_and_reload | :damage | :damage_and_change {
      if tab.stored(:local, "plan") != text { offered = text }
      tab.store(:local, "plan", text, is_heard: event == :damage)
    }

    match event {
      :damage => {}
      :reload | :damage_and_reload => tab.reload()
      :change | :damage_and_change => tab.click("Add Tire lever")
      :dismiss => if offered.take() is not none { tab.click("Dismiss this notice") }
    }

    for shown in tabs {
      expect shown.is_visible(css(".unread")) == (offered is not none)
      if offered is some(newest) { expect download_unread(shown) == newest.bytes }
    }
  }
}

test "a text that comes back is the newest again, whether or not it had been dismissed" {
  tab = open_with([])
  for text in ["first", "second", "first"] {
    if tab.is_visible(css(".unread")) and each(false, true) { tab.click("Dismiss this notice") }
    tab.store(:local, "plan", text)
    tab.click("Add Tire lever")
    tab.reload()
    expect download_unread(tab) == text.bytes
  }
}

test "a tab that was asleep doesn't dismiss a newer text than it showed" {
  tab = open_with([])
  tab.store(:local, "plan", "older")
  tab.store(:local, "plan", "newer", is_heard: false)
  tab.click("Dismiss this notice")
  tab.reload()
  expect download_unread(tab) == "newer".bytes
}

test "an unread text is offered while the storage is full, and kept once it isn't" {
  tab = open_blank_tab()
  tab.store(:local, "plan", "damaged")
  tab.set_storage_full(true)
  tab.visit("/")
  tab.click("Add Tire lever")
  expect download_unread(tab) == "damaged".bytes
  tab.set_storage_full(false)
  tab.click("Add Tire lever")
  tab.reload()
  expect tools(tab).size == 22 and download_unread(tab) == "damaged".bytes
}

test "the newest text that was set aside before there were notices is offered too" {
  tab = open_with([named("File", 2, 1)])
  tab.store(:local, "plan.unread", "first")
  for n in 2..=10 { tab.store(:local, "plan.unread.{n}", "text {n}") }
  tab.reload()
  expect tools(tab) == ["File at B3, C3"] and download_unread(tab) == "text 10".bytes
  tab.click("Dismiss this notice")
  for _ in 0..2 { tab.reload() }
  expect not tab.is_visible(css(".unread")) and tab.stored(:local, "plan.unread.10") == "text 10"
}

test "the notice fits a phone, and isn't printed" {
  tab = open_stored("damaged")
  tab.resize(390, 800)
  tab.click("Printout")
  expect tab.is_visible(css(".unread")) and not tab.overflows_horizontally(css("html"))
  tab.set_printing(true)
  expect not tab.is_visible(css(".unread"))
}

test "the browser asks before a reload takes a change that couldn't be saved" {
  tab = open_with([named("File", 2, 1)])
  tab.set_storage_full(true)
  tab.click("Add Hammer")
  tab.reload()
  expect tab.browser_messages() == ["Leave site?"]
}

test "a downloaded plan opens in another browser" {
  tab = open_with([named("File", 2, 1)], blocked: [Hole { column: 20, row: 21 }])
  other = open_tab("/", browser: "bench")
  open_plan_file(other, download_plan(tab))
  expect tools(other) == ["File at B3, C3"] and stored_plan(other) == stored_plan(tab)
  other.click("Undo")
  expect other.count(css(".tool")) == 20
}

test "a file that isn't a plan changes nothing" {
  tab = open_with([named("File", 2, 1)])
  open_plan_file(tab, "hello", name: "notes.json")
  expect tab.is_visible("notes.json wasn't opened. It isn't a tool board plan.")
  expect tools(tab) == ["File at B3, C3"]
}

test "the board can be cleared, and the example brought back" {
  tab = open_with([named("File", 2, 1)])
  tab.click("More")
  tab.click("Clear the board")
  expect tab.is_visible("The board is empty. Add a tool from below.")
  tab.click("More")
  tab.click("Go back to the example")
  expect tab.count(css(".tool")) == 20
}

test "no other change frees a blocked hole, or forgets how many benches there are" {
  blocked = [Hole { column: 23, row: 0 }, Hole { column: 1, row: 20 }]
  tab = open_with([named("File", 2, 1)], blocked: blocked)
  steps = each(["Add Tire lever"], ["File", "Remove"], ["More", "Clear the board"])
  for step in steps { tab.click(step) }
  expect tab.is_enabled("Undo")
  expect stored_plan(tab).board.panel.blocked == blocked and stored_plan(tab).benches == 2
}

test "clearing the board and blocking a hole keep the fixtures, and the example has none" {
  tab = open_with([named("File", 2, 1)], columns: 48, fixtures: [socket, cabinet])
  for step in ["More", "Clear the board", "Block holes"] { tab.click(step) }
  tab.type("Hole to block or free", "J14")
  tab.press("enter")
  panel = stored_plan(tab).board.panel
  expect tools(tab) == [] and panel.blocked.size == 1 and panel.fixtures == [socket, cabinet]
  for step in ["More", "Go back to the example"] { tab.click(step) }
  expect stored_plan(tab).board.panel.fixtures == []
}

test "a plan with a cabinet in a tool's way is refused, as a file and as the browser's copy" {
  var saved = saving.save(plan.example())
  saved.panel.fixtures = [cabinet]
  reason = "Needle-nose pliers couldn't be hung at C44, D44. Lifting Needle-nose pliers off would hit Cabinet."

  tab = open_with([named("File", 2, 1)])
  open_plan_file(tab, json.encode(saved))
  expect tab.is_visible("plan.json wasn't opened. {reason}") and tools(tab) == ["File at B3, C3"]
  tab.store(:local, "plan", json.encode(saved))
  tab.reload()
  expect shown_reasons(tab) == [Text(reason)] and tab.count(css(".fixture")) == 0
}
