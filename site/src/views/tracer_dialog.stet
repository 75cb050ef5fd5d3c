// The dialog in which a tool is traced, or its outline and mark are changed.
import icons { Icon }
import uploads
import widgets/dialog
import widgets/toasts
import ../rules/design { Job }
import ../rules/hook { Hook }
import ../rules/wording
import ../state/tracer { Progress, Step }
import ./swing_preview { SwingPreview }
import ./tracing_sheet { TracingSheet }

action leave() {
  skip if running

  is_sure = not tracer.has_work
    or await dialog.confirm(
      "Discard this tracing?",
      accept: "Discard",
      decline: "Keep it",
      is_destructive: true,
    )
  if is_sure { tracer.close() }
}

fn choose_photo(files: [File]) {
  file = files.first() else return
  if Files.content_type(file).starts_with("image/") {
    tracer.set_photo(file)
  } else {
    toasts.show("{Files.name(file)} isn't a picture.")
  }
}

fn advice(progress: Progress) -> Text {
  match progress {
    :no_outline if tracer.tracing.is_open =>
      "Keep going round, and click the yellow corner to finish."
    :no_outline => "Click round the tool's edge, or add a photo to trace. Each square is 10 mm."
    :no_length => "Measure the real tool between its furthest points, and enter its length."
    :flawed(flaw) => flaw.advice
    _ if tracer.step == :outline =>
      "Drag a corner, click an edge to add one, or click inside to trace a cut-out."
    :no_mark => "Click the spot that the hook holds."
    :ready(_) => "Drag the red mark, and watch the tool find its angle."
  }
}

pub view TracerDialog() {
  live progress = tracer.progress()
  live is_ready = @progress is :ready(_)
  live title = if tracer.is_editing { "Edit the outline" } else { "Trace a tool" }

  <dialog.AlertDialog
    class="tracer"
    aria-label={@title}
    on.close={leave()}
    on.keydown={press_key(event)}
  >
    <h2>{@title}</h2>
    <div class="layout">
      <div class="drawing">
        <DrawingTools/>
        <TracingSheet on.files={choose_photo(value)}/>
        <div class="below">
          <p class="advice" role="status" class.danger={@progress is :flawed(_)}>
            {advice(@progress)}
          </p>
          <LengthField/>
        </div>
      </div>
      <form id="tool-details" on.submit={if @progress is :ready(held) { tracer.hang(held) }}>
        <Preview progress={@progress}/>
        <label>
          "Name"
          <input
            maxlength="40"
            placeholder="Traced tool"
            value={tracer.details.name}
            on.input={tracer.set_name(value)}
          />
        </label>
        <div class="pair">
          <label>
            "Job"
            <select value={tracer.details.job} on.change={tracer.set_job(value)}>
              for job in Job.all { <option value={job.name}>{job.label}</option> }
            </select>
          </label>
          <label>
            "Hook"
            <select value={tracer.details.hook} on.change={tracer.set_hook(value)}>
              for hook in Hook.all { <option value={hook.name}>{hook.label}</option> }
            </select>
          </label>
        </div>
        <footer>
          <button type="button" on.click={leave()}>"Cancel"</button>
          <button type="button" on.click={tracer.put_aside()}>"Put aside"</button>
          <button class="primary" disabled={not @is_ready or tracer.lost_name is not none}>
            "Hang it"
          </button>
        </footer>
        // Enter in a field presses only the form's first button, so it can't add a tool unasked.
        if tracer.lost_name is some(name) {
          <div class="alert warning lost" role="alert">
            <p>
              "{name} has been changed or removed since this edit began, or can't be told from "
              "another like it. Your tracing is kept."
            </p>
            <button disabled={not @is_ready}>"Add it as a new tool"</button>
          </div>
        }
      </form>
    </div>
  </dialog.AlertDialog>
}

fn press_key(event: KeyEvent) {
  if event.in_text_field { return }
  if event.key == "z" and (event.ctrl or event.meta) { tracer.undo() }
  if event.key is "Delete" | "Backspace" { tracer.remove_corner() }
}

view DrawingTools() {
  <div class="row tools">
    <div class="segmented">
      for step in Step.all {
        <button
          class="small"
          aria-pressed={tracer.step == step}
          disabled={step == :mark and tracer.tracing.outline().size < 3}
          on.click={tracer.go_to(step)}
        >
          {step.label}
        </button>
      }
    </div>
    <uploads.FileButton
      class="ghost small end"
      accept="image/*"
      multiple={false}
      on.files={choose_photo(value)}
    >
      <Icon name={icons.image}/>
      "Photo"
    </uploads.FileButton>
    <button
      class="ghost small"
      disabled={tracer.active_corner is none}
      on.click={tracer.remove_corner()}
    >
      "Remove corner"
    </button>
    <button class="ghost small" disabled={not tracer.can_undo} on.click={tracer.undo()}>
      "Step back"
    </button>
  </div>
}

// It belongs to the form, so that an entry that can't be read stops the tool from being hung. Enter
// only applies the length, and the browser reports that same change again when the focus leaves.
view LengthField() {
  var is_explained = false
  live traced = design.length_of(tracer.tracing.length())
  live shown = if tracer.needs_length { none } else { @traced }

  // The field's own handler doesn't hear an entry that can't be read, which a drag may then
  // replace.
  fn explain_refusal() {
    if @is_explained or Window.find("#tool-length:invalid", "id").is_empty() { return }
    @is_explained = true
    toasts.show("That length wasn't used. Enter a whole number from {design.length_range}.")
  }

  <label class="length" on.input={@is_explained = false} on.change={explain_refusal()}>
    "Length in mm"
    <input
      id="tool-length"
      form="tool-details"
      inputmode="numeric"
      disabled={not tracer.tracing.has_outline()}
      value={@shown}
      on.change={if value is some(length) and length != @shown { tracer.set_length(F64(length)) }}
      on.keydown.enter.prevent={Window.report_change("tool-length")}
    />
  </label>
}

view Preview(progress: Progress) {
  <figure class="preview">
    if progress is :ready(held) {
      <div><SwingPreview tool={held.tool} is_still={tracer.is_pressing}/></div>
      <figcaption>"Swing to rest: {wording.swing(held.tool.angle)}"</figcaption>
    } else {
      <p>"It will swing here, once it has an outline and a spot to hang by."</p>
    }
  </figure>
}
