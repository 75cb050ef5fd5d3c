// A pegboard planner. The rules are in rules/, the state in state/ and the drawing in views/.
import icons { Icon }
import router
import widgets/dialog
import widgets/tabs
import widgets/toasts
import widgets/tooltips
import ./state/browser_copy
import ./state/drag
import ./state/selection
import ./state/tracer
import ./state/unread
import ./views/entries
import ./views/keys
import ./views/moves_notice { MovesNotice }
import ./views/plan_menu { PlanMenu }
import ./views/planner { Planner }
import ./views/printout { Printout }
import ./views/tracer_dialog { TracerDialog }
import ./views/unread_notice { UnreadNotice }

table Screen | label: Str {
  board      | "Board"
  printout   | "Printout"
}

var screen = Screen.board

// A tool that's out of sight shouldn't stay selected, where Delete would remove it.
fn show(chosen: Screen) {
  drag.cancel()
  selection.clear()
  @screen = chosen
}

// The browser's own Print command gets the printout too. An open dialog would be printed instead.
task show_printout_to_print {
  loop {
    await Window.wait_for(["beforeprint"])
    entries.finish()
    await next_draw()
    if tracer.is_open { tracer.put_aside() }
    show(:printout)
  }
}

task keep_unsaved_work {
  run while tracer.has_work or browser_copy.is_unsaved

  await router.ask_before_leaving("Leave, and lose what hasn't been saved?")
}

view Page() {
  <div on.keydown={keys.press(event)}>
    <header class="top">
      <h1><Icon name={icons.wrench}/>"Hanging Tool Board"</h1>
      <tabs.Tabs
        id="screens"
        aria-label="Screens"
        items={Screen.all}
        selected={@screen}
        on.select={show(value)}
      >
        view label(item) { {item.label} }
      </tabs.Tabs>
      <div class="row actions"><PlanMenu/></div>
    </header>
    <main>
      if unread.text is some(text) { <UnreadNotice text={text}/> }
      <MovesNotice/>
      <tabs.Panel id="screens">
        match @screen {
          :board => <Planner/>
          :printout => <div class="printout"><Printout/></div>
        }
      </tabs.Panel>
    </main>
    if tracer.is_open { <TracerDialog/> }
    <dialog.ConfirmDialog/>
    <toasts.ToastList/>
    <tooltips.Tooltips/>
  </div>
}
