// Choosing a hole by its label, which does for the keyboard what pointing does for a mouse.
import widgets/toasts
import ../rules/panel { Hole }
import ../state/workshop

pub view HoleForm(label: Str, button: Str, on.choose: Hole) {
  var typed = ""

  fn choose() {
    sheet = workshop.board.panel
    hole = sheet.hole_named(@typed) else {
      last = Hole { column: sheet.columns - 1, row: sheet.rows - 1 }
      toasts.show("This board has no hole {@typed}. Its holes run from A1 to {last.label()}.")
      return
    }

    @typed = ""
    on.choose(hole)
  }

  <form class="hole-form" on.submit={choose()}>
    <label>{label} <input required maxlength="6" placeholder="C12" value={edit @typed}/></label>
    <button class="small">{button}</button>
  </form>
}
