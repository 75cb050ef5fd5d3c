// Undo, and the things that are done to a plan as a whole.
import browser
import icons { Icon }
import uploads
import widgets/menus
import widgets/toasts
import ../rules/board { Board }
import ../rules/plan { Plan }
import ../rules/saving
import ../state/commands
import ../state/history
import ../state/workshop

action open_file(file: File) {
  queue if running

  name = Files.name(file)
  text = await Files.read_text(file) else ""
  opened = saving.from_text(text) catch problem {
    toasts.show("{name} wasn't opened. {problem.why}", kind: :error)
    return
  }

  replace_plan(opened, "Opened {name}.")
}

fn replace_plan(other: Plan, news: Str) {
  if commands.open(other) { toasts.show("{news} Undo brings back what you had.") }
}

fn clear_board() {
  bare = Plan { board: Board(workshop.board.panel), benches: workshop.plan.benches }
  replace_plan(bare, "The board is clear.")
}

pub view PlanMenu() {
  <button
    class="ghost icon"
    aria-label="Undo"
    data-tip="Undo"
    disabled={not history.can_undo}
    on.click={history.undo()}
  >
    <Icon name={icons.undo_2}/>
  </button>
  <button
    class="ghost icon"
    aria-label="Redo"
    data-tip="Redo"
    disabled={not history.can_redo}
    on.click={history.redo()}
  >
    <Icon name={icons.redo_2}/>
  </button>
  <uploads.FileButton
    class="ghost"
    accept=".json"
    multiple={false}
    on.files={for file in value { open_file(file) }}
  >
    "Open plan"
  </uploads.FileButton>
  <menus.Menu class="ghost icon" aria-label="More">
    view label() { <Icon name={icons.ellipsis}/> }
    <menus.MenuItem
      on.click={Files.download(File([saving.to_text(workshop.plan)], "tool-board.json"))}
    >
      "Download this plan"
    </menus.MenuItem>
    <menus.MenuItem disabled={workshop.board.places.is_empty()} on.click={clear_board()}>
      "Clear the board"
    </menus.MenuItem>
    <menus.MenuItem on.click={replace_plan(plan.example(), "This is the example board.")}>
      "Go back to the example"
    </menus.MenuItem>
  </menus.Menu>
}
