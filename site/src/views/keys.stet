// The keyboard's shortcuts.
import widgets/shortcuts { Command }
import ../rules/search { Direction }
import ../state/commands
import ../state/drag
import ../state/history
import ../state/selection
import ./toolbar

type Shortcut = undo | redo | step(Direction) | remove | back_out

const page_commands: List<Command<Shortcut>> = [
  Command { id: :undo, label: "Undo", keys: "mod+z" },
  Command { id: :redo, label: "Redo", keys: "mod+shift+z" },
  Command { id: :redo, label: "Redo", keys: "mod+y" },
  Command { id: :back_out, label: "Cancel", keys: "escape" },
]

// With no tool selected, these keys are left to the browser.
const tool_commands: List<Command<Shortcut>> = [
  Command { id: :step(:left), label: "Move left", keys: "left" },
  Command { id: :step(:right), label: "Move right", keys: "right" },
  Command { id: :step(:up), label: "Move up", keys: "up" },
  Command { id: :step(:down), label: "Move down", keys: "down" },
  Command { id: :remove, label: "Remove", keys: "delete" },
  Command { id: :remove, label: "Remove", keys: "backspace" },
]

live available = if selection.id is none { page_commands } else { page_commands + tool_commands }

var listener = shortcuts.Listener()

pub fn press(event: KeyEvent) {
  shortcut = @listener.press(event, @available) else return
  match shortcut {
    :undo => history.undo()
    :redo => history.redo()
    :step(direction) => commands.step(selection.id else return, direction)
    :remove => commands.remove(selection.id else return)
    :back_out => back_out()
  }
}

fn back_out() {
  if drag.is_under_way {
    drag.cancel()
  } else if toolbar.is_blocking_holes {
    toolbar.stop_blocking_holes()
  } else {
    selection.clear()
  }
}

// For an element that takes the arrows itself. With Alt, Ctrl or Command, they're the browser's.
pub fn arrow_of(event: KeyEvent) -> Direction? {
  if event.alt or event.ctrl or event.meta { none } else { direction_of(event.key) }
}

table direction_of(key: Str) -> Direction? {
  "ArrowLeft"  => :left
  "ArrowRight" => :right
  "ArrowUp"    => :up
  "ArrowDown"  => :down
  else         => none
}
