// A pin on the top left peg of each pinned tool. They're drawn over all of the tools.
import ../state/workshop
import ./hanging_tool { drop_sign, stray_sign }
import ./tool_picture { pair }

pub view Pins() {
  live board = workshop.board
  live size = @board.panel.size() + 200.0

  if @board.pinned.is_empty() { return }

  // A neighbor's warning can reach a pin, and then shows through it.
  <mask id="clear-of-warnings">
    <rect fill="white" x="-100" y="-100" width={@size.x} height={@size.y}/>
    for id, place in @board.places {
      at = "translate({pair(place.seat())})"
      if not place.tool.is_held { <path transform={at} d={drop_sign}/> }
      if workshop.strays.has(id) { <path transform={at} d={stray_sign}/> }
    }
  </mask>
  <g class="pins" mask="url(#clear-of-warnings)" aria-hidden="true">
    for id in @board.pinned.keys() {
      <path
        id="pin-{id}"
        class="pin"
        transform="translate({pair(@board.places[id].hole.center())})"
        d="M0,7L-1.5,-2H-8V-4.5L-4,-8V-14H-6V-18H6V-14H4V-8L8,-4.5V-2H1.5Z"
      />
    }
  </g>
}
