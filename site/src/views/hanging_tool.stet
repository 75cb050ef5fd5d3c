// One tool on the board, which can be pressed, focused and moved with the arrow keys.
import ../rules/place { Place }
import ../rules/search { Direction }
import ../rules/wording
import ../state/workshop
import ./hook_picture { HookTip, HookWire }
import ./tool_picture { ToolPicture, pair, path_of }

table direction_of(key: Str) -> Direction? {
  "ArrowLeft"  => :left
  "ArrowRight" => :right
  "ArrowUp"    => :up
  "ArrowDown"  => :down
  else         => none
}

pub view HangingTool(id: Int, place: Place, is_in_the_way: Bool, on.press) {
  live tool = place.tool
  live outline = path_of(@tool.silhouette()[..1])

  fn press_key(event: KeyEvent) {
    if event.key is "Enter" | " " {
      workshop.select(id)
    } else {
      workshop.step(id, direction_of(event.key) else return)
    }

    event.prevent_default()
    event.stop_propagation()
  }

  <g
    id="tool-{id}"
    class="tool"
    class.in-the-way={is_in_the_way}
    role="button"
    tabindex="0"
    aria-label="{@tool.design.name} at {wording.holes(place)}"
    aria-pressed={workshop.selected == id}
    transform="translate({pair(place.seat())})"
    on.pointerdown={on.press()}
    on.focus={workshop.select(id)}
    on.keydown={press_key(event)}
  >
    <path class="handle" d={@outline}/>
    <HookWire hook={@tool.design.hook}/>
    // A new key starts the swing again, whenever the tool has been moved or changed.
    <g
      class="swing"
      key={"{pair(place.seat())} {@tool.angle}"}
      style.animation-duration="{@tool.swing_seconds * 3.0}s"
    >
      <path class="halo" d={@outline}/>
      <ToolPicture tool={@tool}/>
    </g>
    <HookTip hook={@tool.design.hook}/>
  </g>
}
