// The board, with its tools.
import ../rules/place { Place }
import ../state/workshop
import ./hook_picture { HookTip, HookWire }
import ./panel_picture { JobAreas, PanelPicture, view_box }
import ./tool_picture { ToolPicture, pair }

pub view BoardView() {
  <svg id="board" role="group" aria-label="Pegboard" viewBox={view_box(workshop.board.panel)}>
    <PanelPicture panel={workshop.board.panel}/>
    <JobAreas board={workshop.board}/>
    for id in workshop.board.places.keys().sorted() {
      <HangingTool place={workshop.board.places[id]}/>
    }
  </svg>
}

view HangingTool(place: Place) {
  live tool = place.tool

  <g
    class="tool"
    aria-label="{@tool.design.name} at {place.hole.label()}"
    transform="translate({pair(place.seat())})"
  >
    <HookWire hook={@tool.design.hook}/>
    // A new key starts the swing again, whenever the tool has been moved or changed.
    <g
      class="swing"
      key={"{pair(place.seat())} {@tool.angle}"}
      style.animation-duration="{@tool.swing_seconds * 3.0}s"
    >
      <ToolPicture tool={@tool}/>
    </g>
    <HookTip hook={@tool.design.hook}/>
  </g>
}
