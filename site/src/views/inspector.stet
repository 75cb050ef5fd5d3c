// What's known about the selected tool, and what can be done with it.
import icons { Icon }
import ../geometry/rect { millimeters }
import ../rules/design { Job }
import ../rules/hook { Hook }
import ../rules/place { Place }
import ../rules/wording
import ../state/commands
import ../state/selection
import ../state/tracer
import ../state/workshop
import ./hanging_tool
import ./hole_form { HoleForm }
import ./tool_picture { Thumbnail }

fn rename(id: Int, typed: Str) {
  if not typed.is_blank() { commands.amend(id, it => it.name = typed.trim()) }
}

pub view Inspector(id: Int, place: Place) {
  live tool = place.tool
  live is_pinned = workshop.board.pinned.has(id)

  <header>
    <h2>{@tool.design.name}</h2>
    <button class="small pin" on.click={commands.set_pinned(id, not @is_pinned)}>
      <Icon name={if @is_pinned { icons.pin_off } else { icons.pin }}/>
      if @is_pinned { "Unpin" } else { "Pin" }
    </button>
    <button class="ghost icon small" aria-label="Deselect" on.click={selection.clear()}>
      <Icon name={icons.x}/>
    </button>
  </header>
  <div class="summary">
    <div class="portrait"><Thumbnail tool={@tool}/></div>
    <dl class="facts">
      <div><dt>"Holes"</dt><dd>{wording.holes(place)}</dd></div>
      <div><dt>"Swing to rest"</dt><dd>{wording.swing(@tool.angle)}</dd></div>
      <div>
        <dt>"Balance point"</dt><dd>"{@tool.balance_depth.to_fixed(0)} mm below the hook"</dd>
      </div>
      <div><dt>"To take it off"</dt><dd>"Lift {millimeters(@tool.lift).to_fixed(0)} mm"</dd></div>
    </dl>
  </div>
  <div class="pair">
    <button on.click={hanging_tool.show_lift(id)}>"Show the lift"</button>
    <button on.click={tracer.open(id)}>"Edit outline"</button>
  </div>
  if not @tool.is_held {
    <p class="alert danger">
      "It would drop from here. Choose Edit outline, and put the mark just under the edge that rests "
      "on the hook."
    </p>
  }
  if workshop.strays.has(id) {
    <div class="apart">
      <p>"It hangs apart from the other {@tool.design.job.label} tools."</p>
      <button class="small" on.click={commands.bring_to_job(id)}>"Move it to them"</button>
    </div>
  }
  <label>
    "Name"
    <input id="tool-name" maxlength="40" value={@tool.design.name} on.change={rename(id, value)}/>
  </label>
  <div class="pair">
    <label>
      "Job"
      <select value={@tool.design.job} on.change={commands.amend(id, it => it.job = value)}>
        for job in Job.all { <option value={job.name}>{job.label}</option> }
      </select>
    </label>
    <label>
      "Hook"
      <select value={@tool.design.hook} on.change={commands.amend(id, it => it.hook = value)}>
        for hook in Hook.all { <option value={hook.name}>{hook.label}</option> }
      </select>
    </label>
  </div>
  <HoleForm
    label="Move to hole"
    button="Move"
    on.choose={commands.hang(id, Place { tool: @tool, hole: value })}
  />
  <div class="pair">
    <button on.click={commands.add(@tool)}><Icon name={icons.copy_plus}/>"Duplicate"</button>
    <button on.click={commands.remove(id)}><Icon name={icons.trash_2}/>"Remove"</button>
  </div>
}
