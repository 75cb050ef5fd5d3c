// Keeping the plan in the browser, as other tabs save over it and the storage fills up.
import random
import test_tabs { BrowserTab, css, open_tab, wait }
import ../rules/saving
import ../testing/readings { download_unread, tools }
import ../testing/samples { named }
import ../testing/steps { open_with, plan_text, tracer_name_field }

with test_tabs

test "a change is kept after a reload, and so is its undoing" {
  tab = open_with([named("File", 2, 1)])
  expect tab.is_disabled("Undo")
  tab.press_in("File at B3, C3", "right")
  tab.press("right")
  tab.click("Undo")
  tab.click("Undo")
  expect tab.is_disabled("Undo")
  tab.click("Redo")
  tab.reload()
  expect tools(tab) == ["File at B4, C4"]
}

test "two tabs work on one board, and neither can undo the other's change" {
  first = open_with([named("File", 2, 1), named("Awl", 8, 1)])
  second = open_tab("/")
  first.press_in("File at B3, C3", "right")
  second.press_in("Awl at B9, C9", "down")
  expect tools(first) == ["File at B4, C4", "Awl at C9, D9"] and tools(second) == tools(first)
  expect first.is_disabled("Undo") and second.is_enabled("Undo")
}

// A tab that's frozen, or in the back/forward cache, doesn't hear another tab's save.
fn miss_a_save(tab: BrowserTab) -> Text {
  newer = plan_text([named("File", 2, 1), named("Traced gauge", 8, 1)])
  tab.store(:local, "plan", newer, is_heard: false)
  newer
}

test "a tab that was asleep doesn't erase what another tab has added" {
  tab = open_with([named("File", 2, 1)])
  newer = miss_a_save(tab)
  tab.press_in("File at B3, C3", "down")
  expect tab.stored(:local, "plan") == newer
}

test "whatever a tab that was asleep does, it keeps the newer plan, shows it and says so" {
  set_time_limit(120s)
  tab = open_with([named("File", 2, 1)])
  for step in ["Add Tire lever", "Add Hammer", "Undo", "File"] { tab.click(step) }
  newer = miss_a_save(tab)

  steps = each(
    ["Undo"],
    ["Redo"],
    ["Remove"],
    ["Duplicate"],
    ["Add Hammer"],
    ["Tidy by job"],
    ["More", "Clear the board"],
    ["More", "Go back to the example"],
  )

  for step in steps { tab.click(step) }
  expect tab.stored(:local, "plan") == newer
  expect tools(tab) == ["File at B3, C3", "Traced gauge at B9, C9"]
  expect tab.is_visible("Another tab had changed the plan, so that wasn't done. Here it is now.")
  expect not tab.screen().contains("Undo brings back")
  expect tab.is_disabled("Undo") and tab.is_disabled("Redo")
}

test "a tracing stays open when its tab finds that it missed a save, and can then be hung" {
  tab = open_with([named("File", 2, 1)])
  tab.click("File")
  tab.click("Edit outline")
  tab.type(tracer_name_field(), "Rasp")
  _ = miss_a_save(tab)
  for _ in 0..2 { tab.click("Hang it") }
  expect tools(tab) == ["Rasp at B3, C3", "Traced gauge at B9, C9"]
}

test "changes add up while the storage is full, and are all saved once it isn't" {
  tab = open_with([named("File", 2, 1)])
  tab.set_storage_full(true)
  for _ in 0..2 { tab.click("Add Tire lever") }
  tab.set_storage_full(false)
  tab.click("Add Tire lever")
  tab.reload()
  expect tools(tab).size == 4 and tab.browser_messages() == []
}

const lost_notice = "Another tab has saved the plan, so this tab's unsaved changes were lost."

test "a tab that couldn't save takes another's newer plan, says what was lost, and saves again" {
  set_time_limit(120s)
  tab = open_tab("/")
  tab.click("Add Hammer")
  tab.set_storage_full(true)
  for step in ["Add Cone wrench", "Dismiss"] { tab.click(step) }
  tab.set_storage_full(false)
  other = open_tab("/")
  other.click("Add Scissors")
  newer = tools(other)
  expect newer.size == 22

  // The person may be in the other tab for a while.
  wait(1m)
  tab.click("Add Hex key")
  expect tools(tab)[..22] == newer and tab.is_visible(lost_notice)
  tab.click("Add Hex key")
  last_shown = tools(tab)
  for each_tab in [tab, other] {
    each_tab.reload()
    expect tools(each_tab) == last_shown and each_tab.browser_messages() == []
  }
}

// What happens to the browser's copy between one change and the next.
type Mishap = nothing | heard_save | missed_save | damage | erasure

fn dismiss_messages(tab: BrowserTab) {
  wait(10s)
  for target in [Text("Dismiss this notice"), css("[data-kind=warning] button"), Text("Dismiss")] {
    if tab.is_visible(target) { tab.click(target) }
  }
}

fn saved_count(tab: BrowserTab) -> Int? {
  (saving.from_text(try tab.stored(:local, "plan")) catch _ { return none }).board.places.size
}

test "however storage fills up and other tabs save, a change is saved or the page says otherwise" {
  set_time_limit(120s)
  var rng = random.new(each(0..24))
  tab = open_with([named("File", 2, 1)])
  var shown = 1, has_unsaved = false
  for round in 0..6 {
    (mishap, is_full) = (Mishap.all[rng.below(Mishap.all.size)], rng.below(2) == 0)
    is_newer = mishap is :heard_save | :missed_save
    if is_newer {
      newer = plan_text([named("File", 2, 1), named("Awl {round}", 8, 1)])
      tab.store(:local, "plan", newer, is_heard: mishap == :heard_save)
      shown = 2
    } else if mishap == :damage {
      tab.store(:local, "plan", "damaged {round}", is_heard: rng.below(2) == 0)
    } else if mishap == :erasure and has_unsaved {
      tab.store(:local, "plan", none)
    }

    tab.set_storage_full(is_full)
    tab.click("Add Tire lever")
    if mishap != :missed_save { shown += 1 }
    expect tools(tab).size == shown
    if is_newer { expect tools(tab)[1] == "Awl {round} at B9, C9" }
    if mishap == :damage { expect download_unread(tab) == "damaged {round}".bytes }
    expect tab.is_visible(lost_notice) == (is_newer and has_unsaved)

    has_unsaved = is_full and mishap != :missed_save
    if has_unsaved {
      expect tab.screen().contains("couldn't be saved on this device")
    } else {
      expect saved_count(tab) == shown
    }

    dismiss_messages(tab)
  }
}

// Each case gives a state, what's then written from elsewhere, how many tools are shown after that,
// and whether Undo still works.
test "a tab takes a newer plan, keeps its own over damage, and is reset by erasure unless unsaved" {
  set_time_limit(120s)
  (newer, damage) = (plan_text([]), Text("damaged again"))
  (before, text, count, can_undo) = each<(State, Text?, Int, Bool)>(
    (:in_step, newer, 0, false),
    (:in_step, damage, 2, true),
    (:in_step, none, 20, false),
    (:damaged, newer, 0, false),
    (:damaged, damage, 2, true),
    (:damaged, none, 20, false),
    (:unsaved, newer, 0, false),
    (:unsaved, damage, 2, true),
    (:unsaved, none, 2, true),
  )

  tab = open_with([named("File", 2, 1)])
  tab.set_storage_full(before == :unsaved)
  tab.click("Add Tire lever")
  tab.set_storage_full(false)
  if before == :damaged { tab.store(:local, "plan", "damaged") }
  tab.store(:local, "plan", text)
  expect tools(tab).size == count and tab.is_enabled("Undo") == can_undo
}

test "a write beside the browser's copy leaves Undo alone, but one that mends the copy ends it" {
  tab = open_with([named("File", 2, 1)])
  tab.click("Add Tire lever")
  saved = tab.stored(:local, "plan")
  tab.store(:local, "plan.unread", "older")
  expect tab.is_enabled("Undo")
  for text in [some(Text("damaged")), saved] { tab.store(:local, "plan", text) }
  expect tools(tab).size == 2 and tab.is_disabled("Undo")
}

test "the browser asks before a reload takes a change that couldn't be saved" {
  tab = open_with([named("File", 2, 1)])
  tab.set_storage_full(true)
  tab.click("Add Hammer")
  tab.reload()
  expect tab.browser_messages() == ["Leave site?"]
}
