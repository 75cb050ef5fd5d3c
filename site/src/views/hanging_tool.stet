// One tool on the board, which can be pressed, focused and moved with the arrow keys.
import ../geometry/rect { millimeters }
import ../rules/place { Place }
import ../rules/wording
import ../state/drag
import ../state/selection
import ../state/workshop
import ./hook_picture { HookTip, HookWire }
import ./keys
import ./tool_picture { PlumbLine, ToolPicture, pair, path_of }

// The outline of each warning, measured from the seat.
pub const drop_sign = "M-15,9H15L0,36Z"
pub const stray_sign = "M10,-26a10,10 0 0 0 20,0a10,10 0 0 0 -20,0"

var lifted_id: Int? = none

// Acts out the lift: up off the hook, out from the board, and back.
pub action show_lift(id: Int) {
  restart if running

  @lifted_id = id
  await sleep(2400ms)
  @lifted_id = none
}

// What a screen reader is told after the tool's name and holes.
table description(is_pinned: Bool, is_held: Bool) -> Str? {
  false | true  => none
  false | false => "It would drop."
  true  | true  => "It's pinned."
  true  | false => "It's pinned. It would drop."
}

pub view HangingTool(id: Int, place: Place, is_in_the_way: Bool, on.press) {
  live focus = keys.tool_focus(id)
  live tool = place.tool
  live is_pinned = workshop.board.pinned.has(id)
  live outline = path_of(@tool.silhouette()[..1])

  <g
    id="tool-{id}"
    class="tool"
    class.in-the-way={is_in_the_way}
    class.pinned={@is_pinned}
    class.dragged={drag.moving_id == id}
    role="button"
    tabindex="0"
    aria-label="{@tool.design.name} at {wording.holes(place)}"
    aria-description={description(@is_pinned, @tool.is_held)}
    aria-pressed={selection.id == id}
    transform="translate({pair(place.seat())})"
    on.pointerdown={on.press()}
    on.mousedown={@focus.note_press()}
    on.blur={@focus.note_blur()}
    on.keydown={@focus.press_key(event)}
  >
    <path class="handle" d={@outline}/>
    <HookWire hook={@tool.design.hook}/>
    // A new key starts the swing again, whenever the tool has been moved or changed.
    <g
      class="swing"
      key={"{pair(place.seat())} {@tool.angle}"}
      style.animation-duration="{@tool.swing_seconds * 3.0}s"
    >
      <g class.lifting={@lifted_id == id} style.--lift="{-millimeters(@tool.lift)}px">
        <path class="halo" d={@outline}/>
        <ToolPicture tool={@tool}/>
        if selection.id == id { <PlumbLine depth={@tool.balance_depth} radius={6.0}/> }
      </g>
    </g>
    <HookTip hook={@tool.design.hook}/>
    if not @tool.is_held {
      <g class="drops">
        <path class="sign" d={drop_sign}/><path d="M0,14V25M-4,21L0,26L4,21"/>
      </g>
    }
    if workshop.strays.has(id) {
      <g class="stray"><path class="sign" d={stray_sign}/><path d="M20,-31V-25M20,-21v0"/></g>
    }
  </g>
}
