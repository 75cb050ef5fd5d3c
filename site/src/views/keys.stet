// What each key does, and to which tool.
//
// Delete, Backspace and the arrows act on the selected tool, and on none if none is selected. The
// exception is a tool that got the focus without being pressed, as by Tab, which takes them itself.
// Any press ends that.
import browser
import widgets/shortcuts { Command }
import ../rules/search { Direction }
import ../state/commands
import ../state/drag
import ../state/history
import ../state/selection
import ./toolbar

type ToolAction = step(Direction) | remove
type Shortcut = undo | redo | back_out | for_tool(ToolAction)

const page_keys: List<Command<Shortcut>> = [
  Command { id: :undo, label: "Undo", keys: "mod+z" },
  Command { id: :redo, label: "Redo", keys: "mod+shift+z" },
  Command { id: :redo, label: "Redo", keys: "mod+y" },
  Command { id: :back_out, label: "Cancel", keys: "escape" },
]

const tool_keys: List<Command<Shortcut>> = [
  Command { id: :for_tool(:step(:left)), label: "Move left", keys: "left" },
  Command { id: :for_tool(:step(:right)), label: "Move right", keys: "right" },
  Command { id: :for_tool(:step(:up)), label: "Move up", keys: "up" },
  Command { id: :for_tool(:step(:down)), label: "Move down", keys: "down" },
  Command { id: :for_tool(:remove), label: "Remove", keys: "delete" },
  Command { id: :for_tool(:remove), label: "Remove", keys: "backspace" },
]

fn act_on(id: Int, action: ToolAction) {
  match action {
    :step(direction) => commands.step(id, direction)
    :remove => commands.remove(id)
  }
}

// With no tool selected, a tool's keys are left to the browser.
live available = if selection.id is none { page_keys } else { page_keys + tool_keys }

var listener = shortcuts.Listener()

// For a key that reaches the page as a whole.
pub fn press(event: KeyEvent) {
  shortcut = @listener.press(event, @available) else return
  match shortcut {
    :undo => history.undo()
    :redo => history.redo()
    :back_out => back_out()
    :for_tool(action) => act_on(selection.id else return, action)
  }
}

fn back_out() {
  if drag.is_under_way {
    drag.cancel()
  } else if toolbar.is_blocking_holes {
    toolbar.stop_blocking_holes()
  } else {
    selection.clear()
  }
}

// For a key that's pressed while this tool has the focus. It can't be left to reach the page, since
// the board's frame would take an arrow to pan.
pub helper tool_focus(id: Int) {
  // A click or a tap gives a tool the focus too.
  var is_from_press = false

  pub fn note_press() { @is_from_press = true }
  pub fn note_blur() { @is_from_press = false }

  pub fn press_key(event: KeyEvent) {
    if event.key is "Enter" | " " {
      selection.select(id)
    } else {
      target = if @is_from_press { selection.id else return } else { id }
      act_on(target, action_of(event) else return)
    }

    event.prevent_default()
    event.stop_propagation()
  }
}

// A finger's drag leaves the focus where it was, and the keys would go there and not to the
// selected tool. So any press takes it from a tool, and one on the board takes it from anything.
pub fn drop_focus() {
  if document.active_element is some(focused) { focused.blur() }
}

task drop_a_tools_focus_at_each_press {
  loop {
    await Window.wait_for_press_outside(".tool:focus")
    if not Window.find(".tool:focus", "id").is_empty() { drop_focus() }
  }
}

// An element that has the focus takes a tool's keys whatever else is down, except that an arrow
// with Alt, Ctrl or Command is the browser's.
fn action_of(event: KeyEvent) -> ToolAction? {
  bare_key = try shortcuts.keys_of(KeyEvent { key: event.key })
  :for_tool(action) = (try tool_keys.first_where(it => it.keys == bare_key)).id else return none
  if action is :step(_) and (event.alt or event.ctrl or event.meta) { none } else { action }
}

// For the tracing sheet, whose pen takes the same arrows.
pub fn arrow_of(event: KeyEvent) -> Direction? {
  if action_of(event) is some(:step(direction)) { direction } else { none }
}
