// The plan that's being worked on, and each way of changing it.
import widgets/toasts
import ../rules/board { Board }
import ../rules/groups
import ../rules/place { Place }
import ../rules/plan as plans { Plan }
import ../rules/search { Direction }
import ../rules/tool { Tool }
import ../rules/wording

pub var plan: Plan = plans.example()
pub live board: Board = @plan.board
pub live strays = groups.strays(@board)

var chosen_id: Int? = none

// The selected tool, for as long as it's on the board.
pub live selected: Int? = if @chosen_id is some(id) and @board.places.has(id) { id } else { none }

pub fn select(id: Int?) { @chosen_id = id }

// Every change to the plan goes through here.
fn commit(changed: Plan) { @plan = changed }

fn commit_board(changed: Board) { commit(Plan { board: changed, benches: @plan.benches }) }

// Hangs a new tool with the others for its job. Returns false if there's no room.
pub fn add(tool: Frozen<Tool>) -> ignorable Bool {
  id = @board.unused_id()
  place = groups.place_with_job(@board, id, tool) else {
    toasts.show("There's no room for {tool.design.name}. Tidy the board, or make it larger.")
    return false
  }

  hang(id, place)
}

// Puts a tool in a place and selects it, or else says why it can't go there.
pub fn hang(id: Int, place: Place) -> ignorable Bool {
  var changed = copy @board
  changed.hang(id, place) catch refusal {
    toasts.show("Not moved. {wording.reason(@board, place, refusal)}")
    return false
  }

  commit_board(changed)
  select(id)
  true
}

pub fn step(id: Int, direction: Direction) {
  place = search.next_place(@board, id, direction) else {
    toasts.show("There's no free place further {direction.name}.")
    return
  }

  hang(id, place)
}
