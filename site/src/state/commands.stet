// Each way of changing the plan. A change that the rules refuse says why, and changes nothing.
import widgets/toasts
import ../rules/board { Board }
import ../rules/design { Design }
import ../rules/fixture { Fixture }
import ../rules/groups
import ../rules/panel { Columns, Hole, Rows }
import ../rules/place { Place }
import ../rules/plan { Benches, Plan }
import ../rules/refit { NoRoom }
import ../rules/search { Direction }
import ../rules/tidy
import ../rules/tool { Tool }
import ../rules/wording
import ./history
import ./moves
import ./selection
import ./serials
import ./workshop

live board: Board = workshop.board

fn commit_plan(changed: Plan) -> ignorable Bool {
  history.commit(serials.changed(workshop.version, changed))
}

fn commit_board(changed: Board) -> ignorable Bool {
  commit_plan(Plan { board: changed, benches: workshop.plan.benches })
}

// Puts another plan in place of this one. Returns false if another tab's change came first.
pub fn open(other: Plan) -> Bool {
  selection.clear()
  history.commit(serials.matched(workshop.version, other))
}

pub fn set_benches(benches: Benches) { commit_plan(Plan { board: @board, benches }) }

// Hangs a new tool with the others for its job. Returns false if there's no room.
pub fn add(tool: Frozen<Tool>) -> ignorable Bool {
  id = @board.unused_id()
  place = groups.place_with_job(@board, id, tool) else {
    toasts.show("There's no room for {tool.design.name}. Tidy the board, or make it larger.")
    return false
  }

  hang(id, place)
}

// Puts a tool in a place and selects it, or else says why it can't go there.
pub fn hang(id: Int, place: Place) -> ignorable Bool {
  var changed = copy @board
  changed.hang(id, place) catch refusal {
    toasts.show("Not moved. {wording.reason(@board, place, refusal)}")
    return false
  }

  if not commit_board(changed) { return false }
  selection.select(id)
  true
}

pub fn set_pinned(id: Int, is_pinned: Bool) {
  var changed = copy @board
  changed.set_pinned(id, is_pinned)
  commit_board(changed)
}

// If the tool is pinned, says that it can't be moved and returns true.
pub fn refuse_if_pinned(id: Int) -> Bool {
  if not @board.pinned.has(id) { return false }
  toasts.show("Not moved. {wording.reason(@board, @board.places[id], :pinned)}")
  true
}

pub fn step(id: Int, direction: Direction) {
  if refuse_if_pinned(id) { return }
  place = search.next_place(@board, id, direction) else {
    toasts.show("There's no free place further {direction.name}.")
    return
  }

  hang(id, place)
}

pub fn remove(id: Int) {
  var changed = copy @board
  changed.take_down(id)
  commit_board(changed)
  selection.clear()
}

// Changes a tool's outline, hook, name or job. If it then doesn't fit where it was, it moves as
// little as it can, unless it's pinned. Returns false if there's no room, and leaves it as it was.
pub fn replace_tool(id: Int, tool: Frozen<Tool>) -> ignorable Bool {
  before = @board.places[id]
  place = search.nearest_place(@board, id, tool, before.hole) else {
    toasts.show(wording.edit_refusal(@board, id, Place { tool, hole: before.hole }))
    return false
  }

  is_moved = place.hole != before.hole
  if not hang(id, place) { return false }
  if is_moved {
    toasts.show("{tool.design.name} moved to {wording.holes(place)}, where it lifts off freely.")
  }

  true
}

// For a change that leaves the outline and the mark alone, and so can't give the design a flaw.
pub fn amend(id: Int, change: fn(edit Design)) {
  var amended = copy (@board.places.get(id) else return).tool.design
  change(edit amended)
  replace_tool(id, Frozen.of(Tool(amended) catch _ { panic("its shape was checked before") }))
}

pub fn bring_to_job(id: Int) {
  if refuse_if_pinned(id) { return }
  tool = (@board.places.get(id) else return).tool
  if hang(id, groups.place_with_job(@board, id, tool) else return) and workshop.strays.has(id) {
    toasts.show("There's no room any nearer to its job. Try Tidy by job.")
  }
}

pub fn tidy_by_job() {
  if tidy.tidied(@board) is some(found) {
    if found == @board { toasts.show("The board is already tidy.") }
    commit_board(found)
  } else {
    toasts.show("No tidier layout was found, so nothing has moved.")
  }
}

pub fn toggle_hole(hole: Hole) {
  if not @board.panel.is_in_grid(hole) { return }
  var changed = copy @board
  if changed.change_panel(@board.panel.with_hole_toggled(hole)) {
    commit_board(changed)
  } else {
    toasts.show("A hook is in {hole.label()}. Move its tool first.")
  }
}

// Returns false if the size wasn't changed.
pub fn resize(columns: Columns, rows: Rows) -> Bool {
  if @board.pinned_misfit(@board.panel.resized(columns, rows)) is some(place) {
    toasts.show(wording.size_refusal(place, columns, rows))
    return false
  }

  changed = tidy.resized(@board, columns, rows) else {
    toasts.show("No way was found to fit these tools on {columns} × {rows} inches.")
    return false
  }

  is_rearranged = changed.places != @board.places
  if not commit_board(changed) { return false }
  if is_rearranged { toasts.show("The tools were rearranged to fit.") }
  true
}

// Changes the fixture at `index`, or with none adds one. Returns false if another tab's change came
// first.
pub fn put_fixture(index: Size?, fixture: Fixture) -> Bool fails NoRoom {
  var changed = copy workshop.fixtures
  if index is some(i) { changed[i] = fixture } else { changed.push(fixture) }
  set_fixtures(changed)
}

pub fn remove_fixture(index: Size) {
  var changed = copy workshop.fixtures
  _ = changed.remove(index)
  _ = set_fixtures(changed) catch _ { panic("every tool can stay when a fixture goes") }
}

fn set_fixtures(wanted: [Fixture]) -> Bool fails NoRoom {
  changed = refit.with_fixtures(@board, wanted)
  moved = refit.moves(@board, changed)
  if not commit_board(changed) { return false }
  if not moved.is_empty() { moves.report(moved) }
  true
}
