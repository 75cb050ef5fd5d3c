// The rules' answers, in a mechanic's words.
import ./board { Board, Refusal }
import ./place { Place }

pub fn reason(board: Board, place: Place, refusal: Refusal) -> Text {
  name = place.tool.design.name
  match refusal {
    :pinned => "{name} is pinned."
    :overhangs => "{name} would hang over the edge."
    :no_hole(hole) if board.panel.is_in_grid(hole) => "Hole {hole.label()} is blocked."
    :no_hole(_) => "A peg would miss the board."
    :near_fixture(fixture, :tool) => "{name} would be too close to {fixture.name}."
    :near_fixture(fixture, :hook) => "The hook for {name} would be too close to {fixture.name}."
    :near_fixture(fixture, :lift) => "Lifting {name} off would hit {fixture.name}."
    :hole_taken(id) => "The hook for {name_of(board, id)} is in one of those holes."
    :crowds(id) => "{name} would be too close to {name_of(board, id)}."
    :blocked_by(id) => "Lifting {name} off would knock {name_of(board, id)}."
    :would_block(id) => "{name_of(board, id)} could no longer be lifted off."
  }
}

fn name_of(board: Board, id: Int) -> Text { board.places[id].tool.design.name }

pub fn holes(place: Place) -> Text {
  // A dragged tool is named by its holes too, and may be anywhere.
  claim never panics except ["deep recursion"]

  place.pegs().map(peg => peg.label()).join(", ")
}

pub fn move(from: Place, to: Place) -> Text {
  "{from.tool.design.name} moved from {holes(from)} to {holes(to)}."
}

// How far a tool has swung from the way that it was drawn.
pub fn swing(angle: F64) -> Text {
  degrees = angle.round().to_int_clamped(-180, 180)
  if degrees == 0 { return "None" }
  "{degrees.abs()}° {if degrees > 0 { "clockwise" } else { "counterclockwise" }}"
}

expect [0.4, 12.6, -90.0].map(swing) == ["None", "13° clockwise", "90° counterclockwise"]
