// The plan that's being worked on.
import storage
import extra/undo as undoing
import widgets/toasts
import ../rules/board { Board }
import ../rules/fixture { Fixture }
import ../rules/groups
import ../rules/matching
import ../rules/plan { Benches, Plan }
import ../rules/refit { Move }
import ../rules/saving
import ./browser_copy

// An id means a tool only on one board: it's used again, and reading a plan numbers the tools
// afresh. So whatever has to remember a tool keeps its serial, which this tab never gives another.
pub type Serial { number: Int }

// `serials` has one for each id on the board.
data Version { plan: Plan, serials: Map<Int, Serial> }

var current = first_version()
var last_serial = @current.plan.board.unused_id()
var history = undoing.History<Version>.new(max_steps: 200)

pub live plan: Plan = @current.plan
pub live can_undo = @history.can_undo()
pub live can_redo = @history.can_redo()
pub live board: Board = @plan.board
pub live fixtures: List<Fixture> = @board.panel.fixtures
pub live strays = groups.strays(@board)

pub fn serial_of(id: Int) -> Serial? { @current.serials.get(id) }

pub fn id_of(serial: Serial) -> Int? {
  @current.serials.keys().first_where(id => @current.serials[id] == serial)
}

var chosen: Serial? = none

// The selected tool, for as long as it's on the board.
pub live selected: Int? = if @chosen is some(serial) { id_of(serial) } else { none }

pub fn select(id: Int?) {
  @chosen = if id is some(found) { serial_of(found) } else { none }
}

// The tools that a fixture has just moved. Any later change to the plan empties this.
pub var moves = List<Move>()

internal fn show_moves(moved: List<Move>) { @moves = moved }
pub fn dismiss_moves() { @moves = [] }

// Every change to the plan goes through here. Returns false if another tab's change came first.
fn commit(changed: Version) -> ignorable Bool {
  if changed.plan == @plan { return true }
  if not store(changed.plan) { return false }
  @history.record(@current)
  @current = changed
  true
}

pub fn undo() {
  var earlier = copy @current
  if @history.undo(edit earlier) and store(earlier.plan) { @current = earlier }
}

pub fn redo() {
  var later = copy @current
  if @history.redo(edit later) and store(later.plan) { @current = later }
}

fn first_version() -> Version {
  first = browser_copy.restored()
  serials = Map.of(first.board.places.keys(), id => (id, Serial { number: id }))
  Version { plan: first, serials }
}

// A tool keeps the serial that `known` gives for its id, or else gets a new one.
fn numbered(changed: Plan, known: fn(Int) -> Serial?) -> Version {
  var serials = Map<Int, Serial>()
  for id, _ in changed.board.places { serials[id] = known(id) else new_serial() }
  Version { plan: changed, serials }
}

fn new_serial() -> Serial {
  @last_serial += 1
  Serial { number: @last_serial }
}

// For a plan that has been read, whose ids have nothing to do with this one's.
fn matched(other: Plan) -> Version {
  former_ids = matching.former_ids(@board, other.board)
  numbered(other, id => serial_of(try former_ids.get(id)))
}

// Returns false if another tab's change came first, and then shows that tab's plan.
fn store(wanted: Plan) -> Bool {
  dismiss_moves()
  seen = saving.save(@plan)

  // A tab that was frozen may have missed another's save, or damage that this save would hide.
  catch_up()
  if browser_copy.replace(seen, saving.save(wanted)) { return true }
  follow_other_tab()
  toasts.show("Another tab had changed the plan, so that wasn't done. Here it is now.")
  false
}

fn catch_up() {
  if browser_copy.catch_up() { follow_other_tab() }
}

task catch_up_at_start { catch_up() }

live other_tabs = storage.watch(browser_copy.key, on.outside_change: catch_up())

// Undo would erase the other tab's work.
fn follow_other_tab() {
  @current = matched(browser_copy.restored())
  @history.clear()
  dismiss_moves()
  select(none)
}

// Puts another plan in place of this one, as a step that can be undone.
pub fn open(other: Plan) -> Bool {
  select(none)
  commit(matched(other))
}

internal fn commit_board(changed: Board) -> ignorable Bool {
  commit(numbered(Plan { board: changed, benches: @plan.benches }, id => serial_of(id)))
}

pub fn set_benches(benches: Benches) {
  commit(Version { ..@current, plan: Plan { board: @board, benches } })
}
