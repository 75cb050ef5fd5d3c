// The plan that's being worked on, and each way of changing it.
import widgets/toasts
import ../rules/board { Board }
import ../rules/groups
import ../rules/plan as plans { Plan }
import ../rules/tool { Tool }

pub var plan: Plan = plans.example()
pub live board: Board = @plan.board
pub live strays = groups.strays(@board)

// Every change to the plan goes through here.
fn commit(changed: Plan) { @plan = changed }

fn commit_board(changed: Board) { commit(Plan { board: changed, benches: @plan.benches }) }

// Hangs a new tool with the others for its job. Returns false if there's no room.
pub fn add(tool: Frozen<Tool>) -> ignorable Bool {
  id = @board.unused_id()
  place = groups.place_with_job(@board, id, tool) else {
    toasts.show("There's no room for {tool.design.name}. Tidy the board, or make it larger.")
    return false
  }

  var changed = copy @board
  changed.hang(id, place) catch _ { panic("the search gives only allowed places") }
  commit_board(changed)
  true
}
