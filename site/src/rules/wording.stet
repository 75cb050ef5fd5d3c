// The rules' answers, in a mechanic's words.
import ./board { Board, Refusal }
import ./panel { Columns, Hole, Rows }
import ./place { Place }
import ./refit { NoRoom }

pub fn reason(board: Board, place: Place, refusal: Refusal) -> Text {
  name = place.tool.design.name
  match refusal {
    :pinned => "{name} is pinned."
    :overhangs => "{name} would hang over the edge."
    :no_hole(hole) if board.panel.is_in_grid(hole) => "Hole {hole.label()} is blocked."
    :no_hole(_) => "A peg would miss the board."
    :near_fixture(fixture, :tool) => "{name} would be too close to {fixture.name}."
    :near_fixture(fixture, :hook) => "The hook for {name} would be too close to {fixture.name}."
    :near_fixture(fixture, :lift) => "Lifting {name} off would hit {fixture.name}."
    :hole_taken(id) => "The hook for {name_of(board, id)} is in one of those holes."
    :crowds(id) => "{name} would be too close to {name_of(board, id)}."
    :blocked_by(id) => "Lifting {name} off would knock {name_of(board, id)}."
    :would_block(id) => "{name_of(board, id)} could no longer be lifted off."
  }
}

// Why a tool wasn't given another hook or outline. `place` has the changed tool in its old hole.
pub fn edit_refusal(board: Board, id: Int, place: Place) -> Text {
  name = place.tool.design.name
  if board.pinned.has(id) and board.refusal(id, place) is some(refusal) {
    why = reason(board, place, refusal)
    "{name} is pinned where that wouldn't fit, so it wasn't changed. {why}"
  } else {
    "There's no room for {name} like that, so it wasn't changed."
  }
}

// Why the board wasn't resized, when the pinned tool in this place couldn't have stayed.
pub fn size_refusal(place: Place, columns: Columns, rows: Rows) -> Text {
  (name, at) = (place.tool.design.name, holes(place))
  "{name} is pinned at {at}, where it wouldn't fit on {columns} × {rows} inches."
}

// Why the fixtures weren't changed.
pub fn fixture_refusal(refused: NoRoom) -> Text {
  (name, at) = (refused.place.tool.design.name, holes(refused.place))
  if refused.is_pinned {
    "{name} is pinned at {at}, and would have to move, so nothing has changed."
  } else {
    "No room was found for {name}, which is at {at}, so nothing has changed."
  }
}

fn name_of(board: Board, id: Int) -> Text { board.places[id].tool.design.name }

pub fn holes(place: Place) -> Text {
  // A dragged tool is named by its holes too, and may be anywhere.
  claim never panics except ["deep recursion"]

  listed(place.pegs())
}

pub fn listed(pegs: [Hole]) -> Text { pegs.map(peg => peg.label()).join(", ") }

pub fn move(from: Place, to: Place) -> Text {
  "{from.tool.design.name} moved from {holes(from)} to {holes(to)}."
}

// How far a tool has swung from the way that it was drawn.
pub fn swing(angle: F64) -> Text {
  degrees = angle.round().to_int_clamped(-180, 180)
  if degrees == 0 { return "None" }
  "{degrees.abs()}° {if degrees > 0 { "clockwise" } else { "counterclockwise" }}"
}

expect [0.4, 12.6, -90.0].map(swing) == ["None", "13° clockwise", "90° counterclockwise"]
