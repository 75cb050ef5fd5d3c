// The controls for the board as a whole.
import icons { Icon }
import widgets/menus
import ../rules/panel { Columns, Rows }
import ../state/commands
import ../state/workshop
import ./hole_form { HoleForm }

pub var shows_all_paths = false
pub var is_blocking_holes = false

pub fn stop_blocking_holes() { @is_blocking_holes = false }

pub view Toolbar() {
  live panel = workshop.board.panel

  <div class="row toolbar">
    <button
      class="primary small"
      disabled={workshop.board.places.is_empty()}
      on.click={commands.tidy_by_job()}
    >
      <Icon name={icons.wand_sparkles}/>
      "Tidy by job"
    </button>
    <button
      class="ghost small"
      aria-pressed={@shows_all_paths}
      on.click={@shows_all_paths = not @shows_all_paths}
    >
      <Icon name={icons.arrow_up_from_line}/>
      "Lift paths"
    </button>
    <button
      class="ghost small"
      aria-pressed={@is_blocking_holes}
      on.click={@is_blocking_holes = not @is_blocking_holes}
    >
      <Icon name={icons.ban}/>
      "Block holes"
    </button>
    <menus.Popover class="ghost small" popup_label="Board size">
      view label() {
        <Icon name={icons.ruler}/>
        "{@panel.columns} × {@panel.rows} in"
      }
      <SizeForm/>
    </menus.Popover>
    if @is_blocking_holes {
      <HoleForm
        label="Hole to block or free"
        button="Apply"
        on.choose={commands.toggle_hole(value)}
      />
    }
  </div>
}

view SizeForm() {
  var columns: Columns? = workshop.board.panel.columns
  var rows: Rows? = workshop.board.panel.rows

  fn apply() {
    if commands.resize(@columns else return, @rows else return) { menus.close_popover() }
  }

  <form on.submit={apply()}>
    <label>"Width in inches" <input required inputmode="numeric" value={edit @columns}/></label>
    <label>"Height in inches" <input required inputmode="numeric" value={edit @rows}/></label>
    <small class="muted">"There's one hole to the inch, up to 96 across and 48 down."</small>
    <footer><button class="primary">"Resize"</button></footer>
  </form>
}
