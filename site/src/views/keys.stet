// The keyboard's shortcuts. A focused tool hears the arrow keys itself.
import widgets/shortcuts { Command }
import ../state/drag
import ../state/workshop
import ./toolbar

type Shortcut = undo | redo | remove | back_out

const commands: List<Command<Shortcut>> = [
  Command { id: :undo, label: "Undo", keys: "mod+z" },
  Command { id: :redo, label: "Redo", keys: "mod+shift+z" },
  Command { id: :redo, label: "Redo", keys: "mod+y" },
  Command { id: :remove, label: "Remove the selected tool", keys: "delete" },
  Command { id: :remove, label: "Remove the selected tool", keys: "backspace" },
  Command { id: :back_out, label: "Cancel", keys: "escape" },
]

var listener = shortcuts.Listener()

pub fn press(event: KeyEvent) {
  shortcut = @listener.press(event, commands) else return
  match shortcut {
    :undo => workshop.undo()
    :redo => workshop.redo()
    :remove => workshop.remove(workshop.selected else return)
    :back_out => back_out()
  }
}

fn back_out() {
  if drag.is_holding {
    drag.cancel()
  } else if toolbar.is_blocking_holes {
    toolbar.stop_blocking_holes()
  } else {
    workshop.select(none)
  }
}
