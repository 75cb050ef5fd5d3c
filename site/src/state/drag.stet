// Dragging a tool. The board doesn't change until the tool is dropped in a place that's allowed.
import ../geometry/point { Point }
import ../rules/board { Refusal }
import ../rules/panel { Hole }
import ../rules/place { Place }
import ../rules/search
import ./commands
import ./selection
import ./workshop

// `grip` is the spot of the tool that's under the pointer, measured from its seat.
data Drag { id: Int, pointer_id: Int, grip: Point, hole: Hole, has_moved: Bool = false }

var drag: Drag? = none

pub live is_under_way = @drag is not none

// The tool that's being dragged, once it has left its holes.
pub live moving_id: Int? = if @drag is some(drag) and drag.has_moved { drag.id } else { none }

// Where that tool would go if it were dropped now.
pub live proposal: Place? = proposed_place()
pub live refusal: Refusal? = refusal_of_proposal()

// The holes that it could go in. These don't change while it's dragged.
pub live open_holes: List<Hole> = holes_open_to(@moving_id)

fn proposed_place() -> Place? {
  place = try workshop.board.places.get(try @moving_id)
  Place { tool: place.tool, hole: (try @drag).hole }
}

fn refusal_of_proposal() -> Refusal? { workshop.board.refusal(try @moving_id, try @proposal) }

fn holes_open_to(moving: Int?) -> List<Hole> {
  id = moving else return []
  place = workshop.board.places.get(id) else return []
  search.open_holes(workshop.board, id, place.tool)
}

// A second finger can't take a tool while the first one has one.
pub fn start(id: Int, pointer_id: Int, spot: Point) {
  if @is_under_way { return }
  place = workshop.board.places.get(id) else return
  selection.select(id)
  @drag = Drag { id, pointer_id, grip: spot - place.seat(), hole: place.hole }
}

pub fn follow(pointer_id: Int, spot: Point) {
  begun = @drag else return
  place = workshop.board.places.get(begun.id) else return
  hole = search.hole_for_seat(place.tool, spot - begun.grip)
  if pointer_id != begun.pointer_id or hole == begun.hole { return }
  if commands.refuse_if_pinned(begun.id) {
    cancel()
  } else {
    @drag = Drag { ..begun, hole, has_moved: true }
  }
}

pub fn drop(pointer_id: Int) {
  if @drag?.pointer_id != pointer_id { return }
  if @moving_id is some(id) and @proposal is some(place) { commands.hang(id, place) }
  cancel()
}

pub fn cancel() { @drag = none }

// If the board changes under a drag, by a key or from another tab, the drag is over.
task cancel_on_change {
  restart on workshop.board

  cancel()
}
