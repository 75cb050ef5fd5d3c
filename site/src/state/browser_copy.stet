// The browser's copy of the plan, which every tab shares.
import storage
import widgets/toasts
import ../rules/plan { Plan }
import ../rules/saving { SavedPlan }
import ./unread

pub const key = "plan"

// Its value is this tab's plan, even while the copy is damaged or a change is unsaved.
live slot = storage.slot(key, saving.save(plan.example()), from_text: saving.read_checked)

// The states that the copy can be in, as this tab sees it. `catch_up` says what a write from
// elsewhere does in each, and `replace` what a change here does.
type State =
  // The copy is this tab's plan. If there's no copy, that's the example.
  | in_step
  // The copy can't be read, so unread.stet offers its text, and this tab keeps its plan.
  | damaged
  // This tab's last save failed, so the copy is older than its plan, and may be damaged too.
  | unsaved

live state: State = if @slot.has_failed {
  :unsaved
} else if @is_damaged {
  :damaged
} else {
  :in_step
}

pub live is_unsaved = @state == :unsaved

// What this tab last saw in the copy: whether it was damaged, and the last text that wasn't.
var is_damaged: Bool = @slot.is_unreadable
var known_text: Text? = if @is_damaged { none } else { Storage.get(:local, key) }

fn note(text: Text?, is_damaged_now: Bool) {
  @is_damaged = is_damaged_now
  if not is_damaged_now { @known_text = text }
  unread.refresh(if is_damaged_now { text } else { none })
}

pub fn restored() -> Plan {
  saving.restore(@slot.value) catch _ { panic("the slot has only plans that keep the rules") }
}

type Finding = nothing_new | newer_plan | damage

// Looks at the copy. Returns true if it has a plan from elsewhere, which `restored` then gives.
pub fn catch_up() -> Bool {
  text = Storage.get(:local, key)
  is_known = text == @known_text
  found = match @state {
    :in_step => if is_known { Finding.nothing_new } else { read_afresh() }
    :damaged => read_afresh()
    :unsaved => if is_known { Finding.nothing_new } else { give_way_to(text) }
  }

  note(text, found == :damage)
  found == :newer_plan
}

// An erased copy reads as the example.
fn read_afresh() -> Finding {
  @slot.read_again()
  if @slot.is_unreadable { :damage } else { :newer_plan }
}

// After a failed save the slot no longer reads the copy, and saving the newer plan as it is brings
// it back into step. Unsaved changes give way only to a plan, and not to damage or an erasure.
fn give_way_to(text: Text?) -> Finding {
  written = text else return :nothing_new
  newer = saving.read_checked(written) else return :damage
  @slot.set(newer)

  // The message stays, since the person is probably in the other tab.
  toasts.show(
    "Another tab has saved the plan, so this tab's unsaved changes were lost.",
    kind: :warning,
    duration: 0s,
  )

  :newer_plan
}

// Puts `changed` in place of `seen`, and leaves it unsaved if there's no room. Returns false, and
// changes nothing, if another tab's plan has taken the place of `seen`. Call `catch_up` first.
pub fn replace(seen: SavedPlan, changed: SavedPlan) -> Bool {
  is_replaced = match @state {
    :in_step | :damaged => save_if_newest(seen, changed)
    :unsaved => {
      if @slot.value != seen { return false }
      save_again(changed)
      true
    }
  }

  if @state != :unsaved { note(Storage.get(:local, key), false) }
  is_replaced
}

// The slot tells the person if this fails.
fn save_if_newest(seen: SavedPlan, changed: SavedPlan) -> Bool {
  @slot.change(newest => {
    is_seen = newest == seen
    if is_seen { newest = changed }
    is_seen
  })
}

// After a failure, `change` won't save over a copy that has since been damaged or erased. The slot
// gives its notice only once, and that may have been dismissed.
fn save_again(changed: SavedPlan) {
  @slot.set(changed)
  if @state == :unsaved {
    toasts.show("That change couldn't be saved on this device either.")
  }
}
