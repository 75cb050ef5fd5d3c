// Each way in which one plan takes another's place: a change, Undo, Redo and another tab's save.
import storage
import extra/undo as undoing
import widgets/toasts
import ../rules/plan { Plan }
import ../rules/saving
import ./browser_copy
import ./moves
import ./selection
import ./serials { Version }
import ./workshop

var steps = undoing.History<Version>.new(max_steps: 200)

pub live can_undo = @steps.can_undo()
pub live can_redo = @steps.can_redo()

pub fn undo() {
  var earlier = copy workshop.version
  if @steps.undo(edit earlier) and store(earlier.plan) { workshop.show(earlier) }
}

pub fn redo() {
  var later = copy workshop.version
  if @steps.redo(edit later) and store(later.plan) { workshop.show(later) }
}

// Every change to the plan goes through here, and is one step of Undo. Returns false if another
// tab's change came first.
internal fn commit(changed: Version) -> ignorable Bool {
  if changed.plan == workshop.plan { return true }
  if not store(changed.plan) { return false }
  @steps.record(workshop.version)
  workshop.show(changed)
  true
}

// Returns false if another tab's change came first, and then shows that tab's plan.
fn store(wanted: Plan) -> Bool {
  moves.dismiss()
  seen = saving.save(workshop.plan)

  // A tab that was frozen may have missed another's save, or damage that this save would hide.
  catch_up()
  if browser_copy.replace(seen, saving.save(wanted)) { return true }
  follow_other_tab()
  toasts.show("Another tab had changed the plan, so that wasn't done. Here it is now.")
  false
}

fn catch_up() {
  if browser_copy.catch_up() { follow_other_tab() }
}

task catch_up_at_start { catch_up() }

live other_tabs = storage.watch(browser_copy.key, on.outside_change: catch_up())

// Undo would erase the other tab's work.
fn follow_other_tab() {
  workshop.show(serials.matched(workshop.version, browser_copy.restored()))
  @steps.clear()
  moves.dismiss()
  selection.clear()
}
