// The notice about a saved plan that couldn't be read, and the text that it keeps within reach.
import json
import random
import test_tabs { css, open_blank_tab, open_tab }
import ../rules/plan
import ../rules/saving
import ../testing/readings { download_unread, stored_plan, tools, unread_reasons }
import ../testing/samples { named }
import ../testing/steps { download_plan, open_plan_file, open_stored, open_with, plan_text }

with test_tabs

test "a stored plan that's damaged is set aside, and not overwritten" {
  damaged = plan_text([named("File", 2, 1), named("Awl", 8, 1)]).replace(`"column":8`, `"column":2`)
  tab = open_stored(damaged)
  expect tab.count(css(".tool")) == 20
  expect tab.is_visible("A plan that was saved in this browser couldn't be read.")
  tab.click("Add Tire lever")
  expect tab.stored(:local, "plan.unread") == damaged
}

test "a plan that can't be read stays within reach, with the reason, until it's dismissed" {
  var saved = saving.save(plan.example())
  saved.tools[2].hole = saved.tools[1].hole
  damaged = json.encode(saved)
  reason =
    "Tire lever couldn't be hung at O40, P40. The hook for Pressure gauge is in one of those holes."

  tab = open_stored(damaged)
  expect tab.count(css(".tool")) == 20 and unread_reasons(tab) == [Text(reason)]
  tab.click("Add Tire lever")
  tab.reload()
  expect tab.count(css(".tool")) == 21 and unread_reasons(tab) == [Text(reason)]
  expect download_unread(tab) == damaged.bytes
  tab.click("Dismiss this notice")
  tab.reload()
  expect unread_reasons(tab) == []

  (file, before) = (tab.downloads()[0], stored_plan(tab))
  open_plan_file(tab, file.body, name: file.name)
  expect tab.is_visible("{file.name} wasn't opened. {reason}")
  expect stored_plan(tab) == before and unread_reasons(tab) == []

  tab.store(:local, "plan", `{"panel":`)
  tab.reload()
  expect unread_reasons(tab) == ["It isn't a tool board plan."]
  expect download_unread(tab) == `{"panel":`.bytes
}

// Damage comes while a tab is closed, while it's listening, or while it's asleep before a change.
type Event = damage_and_reload | damage | damage_and_change | change | reload | dismiss

const damaged_texts: List<Text> = [`{"panel":`, "", "\u{feff} Démonte-pneu\r\n🔧\n"]

test "whatever happens in either tab, both offer the newest unread text until it's dismissed" {
  set_time_limit(300s)
  var rng = random.new(each(0..16))
  tabs = [open_with([named("File", 2, 1)]), open_tab("/")]
  var offered: Text? = none

  // A test's browser keeps only twenty downloads.
  for _ in 0..10 {
    (event, tab) = (Event.all[rng.below(6)], tabs[rng.below(2)])
    damaged = damaged_texts[rng.below(3)]
    if event is :damage_and_reload | :damage | :damage_and_change {
      if tab.stored(:local, "plan") != damaged { offered = damaged }
      tab.store(:local, "plan", damaged, is_heard: event == :damage)
    }

    match event {
      :damage => {}
      :reload | :damage_and_reload => tab.reload()
      :change | :damage_and_change => tab.click("Add Tire lever")
      :dismiss => if offered.take() is not none { tab.click("Dismiss this notice") }
    }

    for shown in tabs {
      expect shown.is_visible(css(".unread")) == (offered is not none)
      if offered is some(newest) { expect download_unread(shown) == newest.bytes }
    }
  }
}

test "an unread text that comes back is the newest again, whether or not it had been dismissed" {
  tab = open_with([])
  for damaged in ["first", "second", "first"] {
    if tab.is_visible(css(".unread")) and each(false, true) { tab.click("Dismiss this notice") }
    tab.store(:local, "plan", damaged)
    tab.click("Add Tire lever")
    tab.reload()
    expect download_unread(tab) == damaged.bytes
  }
}

test "a tab that was asleep doesn't dismiss a newer text than it showed" {
  tab = open_with([])
  tab.store(:local, "plan", "older")
  tab.store(:local, "plan", "newer", is_heard: false)
  tab.click("Dismiss this notice")
  tab.reload()
  expect download_unread(tab) == "newer".bytes
}

test "an unread text is offered while the storage is full, and kept once it isn't" {
  tab = open_blank_tab()
  tab.store(:local, "plan", "damaged")
  tab.set_storage_full(true)
  tab.visit("/")
  tab.click("Add Tire lever")
  expect download_unread(tab) == "damaged".bytes
  tab.set_storage_full(false)
  tab.click("Add Tire lever")
  tab.reload()
  expect tools(tab).size == 22 and download_unread(tab) == "damaged".bytes
}

test "the newest text that was set aside before there were notices is offered too" {
  tab = open_with([named("File", 2, 1)])
  tab.store(:local, "plan.unread", "first")
  for n in 2..=10 { tab.store(:local, "plan.unread.{n}", "text {n}") }
  tab.reload()
  expect tools(tab) == ["File at B3, C3"] and download_unread(tab) == "text 10".bytes
  tab.click("Dismiss this notice")
  for _ in 0..2 { tab.reload() }
  expect not tab.is_visible(css(".unread")) and tab.stored(:local, "plan.unread.10") == "text 10"
}

test "a text that was set aside, but can be read now, is offered with that reason" {
  tab = open_tab("/")
  tab.store(:local, "plan.unread", download_plan(tab).utf8_lossy())
  tab.reload()
  expect tab.is_visible("A plan that was saved in this browser couldn't be read.")
  expect unread_reasons(tab) == ["It can be read now, so download it and open it."]
}

test "the notice about an unread plan fits a phone, and isn't printed" {
  tab = open_stored("damaged")
  tab.resize(390, 800)
  tab.click("Printout")
  expect tab.is_visible(css(".unread")) and not tab.overflows_horizontally(css("html"))
  tab.set_printing(true)
  expect not tab.is_visible(css(".unread"))
}
