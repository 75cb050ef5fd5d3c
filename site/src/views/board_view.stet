// The board with its tools, and a line below it that says what a drop would do.
import extra/zoomable { Zoomable }
import ../geometry/point { Point, point }
import ../rules/board as boards
import ../rules/fixture { Fixture }
import ../rules/panel { nearest_hole }
import ../rules/place { Place }
import ../rules/wording
import ../state/commands
import ../state/drag
import ../state/selection
import ../state/workshop
import ./fixture_names { FixtureNames }
import ./framing { view_box }
import ./hanging_tool { HangingTool }
import ./keys
import ./lift_path { LiftPath }
import ./panel_picture { JobAreas, PanelPicture }
import ./pins { Pins }
import ./tool_picture { pair }
import ./toolbar

live board = workshop.board
live margin = framing.margin(@board.panel)
live framed_size = @board.panel.size() + 2.0 * @margin

// A tool hears a press first, and then the board, which knows where it was.
var pressed_id: Int? = none

fn spot_of(event: PointerEvent) -> Point {
  point(event.x, event.y) * (@framed_size.x / event.width) - @margin
}

fn press(event: PointerEvent) {
  pressed = @pressed_id.take()
  if event.button != 0 { return }
  keys.drop_focus()
  if toolbar.is_blocking_holes {
    commands.toggle_hole(nearest_hole(spot_of(event)))
    event.stop_propagation()
    return
  }

  if pressed is some(id) { drag.start(id, event.id, spot_of(event)) }

  // Any other press is left to the frame, which pans and zooms.
  if drag.is_under_way { event.stop_propagation() } else { selection.clear() }
}

fn shown_place(id: Int) -> Place {
  if drag.moving_id == id and drag.proposal is some(place) { place } else { @board.places[id] }
}

fn is_in_the_way(id: Int) -> Bool {
  proposal = drag.proposal else return false
  drag.moving_id != id and boards.conflict(proposal, id, @board.places[id]) is not none
}

fn fixture_in_the_way() -> Fixture? {
  if drag.refusal is some(:near_fixture(fixture, _)) { fixture } else { none }
}

pub view BoardView() {
  <div class="stage" style.--aspect="{@framed_size.x / @framed_size.y}">
    <Zoomable label="Board" most={4.0}>
      <svg
        id="board"
        class.blocking={toolbar.is_blocking_holes}
        role="group"
        aria-label="Pegboard"
        viewBox={view_box(@board.panel)}
        on.pointerdown={press(event)}
        on.pointermove={drag.follow(event.id, spot_of(event))}
        on.pointerup={drag.drop(event.id)}
        on.pointercancel={drag.cancel()}
      >
        <PanelPicture panel={@board.panel} in_the_way={fixture_in_the_way()}/>
        <JobAreas board={@board}/>
        <path
          class="open-holes"
          d={drag.open_holes.map(hole => "M{pair(hole.center())}h0").join("")}
        />
        <LiftPaths/>
        // With this key the focus stays with its tool, whatever its id becomes.
        for id in @board.places.keys().sorted() key workshop.version.serial_of(id) {
          <HangingTool
            id={id}
            place={shown_place(id)}
            is_in_the_way={is_in_the_way(id)}
            on.press={@pressed_id = id}
          />
        }
        <FixtureNames panel={@board.panel}/>
        <Pins/>
      </svg>
    </Zoomable>
  </div>
  <Hint/>
}

// The selected tool shows its path, and so does any tool whose path it's dragged into.
view LiftPaths() {
  for id in @board.places.keys().sorted() {
    place = shown_place(id)
    if selection.id == id {
      <LiftPath place={place} is_refused={drag.refusal is not none}/>
    } else if drag.proposal is some(proposal) and place.is_blocked_by(proposal) {
      <LiftPath place={place} is_refused={true}/>
    } else if toolbar.shows_all_paths {
      <LiftPath place={place}/>
    }
  }
}

view Hint() {
  <p class="hint" role="status">
    if drag.proposal is some(place) {
      if drag.refusal is some(refusal) {
        <span class="danger">{wording.reason(@board, place, refusal)}</span>
      } else {
        <span class="success">
          "{place.tool.design.name} lifts off freely at {wording.holes(place)}."
        </span>
      }
    } else if toolbar.is_blocking_holes {
      "Click a hole that has a screw in it or a batten behind it. Click again to free it."
    } else if @board.places.is_empty() {
      <span class="muted">"The board is empty. Add a tool from below."</span>
    } else {
      <span class="muted">"Drag a tool to new holes, or select it and use the arrow keys."</span>
    }
  </p>
}
