import ../geometry/point { point }
import ../testing/samples { at, bar, bar_design, board_with, cabinet, hung, long_bar, socket, torx }
import ./board { Board }
import ./design { Design, Flaw, Length }
import ./panel { Hole, Panel }
import ./place { Place }
import ./search
import ./tool { Tool }
import ./wording

fn hole(board: Board, label: Str) -> Hole {
  board.panel.hole_named(label) else panic("there's no hole {label}")
}

fn answer(board: Board, tool: Frozen<Tool>, label: Str) -> Text {
  place = Place { tool, hole: hole(board, label) }
  wording.reason(board, place, board.refusal(1, place) else return "allowed")
}

test "a tool keeps 4 mm from a fixture, and only the holes that allow it light up" {
  board = board_with([socket])
  lit = search.open_holes(board, 1, long_bar())
  for column in 11..=17 {
    is_clear = column is 11 | 17
    expect answer(board, long_bar(), "H{column}")
      == if is_clear { "allowed" } else { "Bar would be too close to Socket." }
    expect lit.has(hole(board, "H{column}")) == is_clear
  }

  expect answer(board_with([Fixture { ..socket, width: 72 }]), long_bar(), "H16") == "allowed"
}

test "a step jumps over a fixture" {
  var board = board_with([socket])
  board.hang(1, at(long_bar(), 10, 7))
  expect search.next_place(board, 1, :right)?.hole == hole(board, "H17")
}

test "a tool's hook and its lift keep clear of a fixture" {
  board = board_with([socket])
  expect answer(board, long_bar(), "M14") == "The hook for Bar would be too close to Socket."
  expect answer(board, long_bar(), "N14") == "allowed"
  expect answer(board, torx(), "R13") == "Lifting Torx driver off would hit Socket."
  expect answer(board, torx(), "S13") == "allowed"
}

test "a cabinet stops a lift that goes above the board, and only where it is" {
  board = board_with([cabinet])
  expect answer(board, torx(), "F5") == "allowed"
  expect answer(board, torx(), each("E5", "B5")) == "Lifting Torx driver off would hit Cabinet."
  expect answer(board_with([Fixture { ..cabinet, left: 300 }]), torx(), "B5") == "allowed"
}

test "a thin fixture is hit part of the way up a lift" {
  rail = Fixture { name: "Rail", left: 0, top: 370, width: 1220, height: 1 }
  expect answer(board_with([rail]), torx(), "R13") == "Lifting Torx driver off would hit Rail."
}

test "the lift is blamed only if no fixture is too close at rest" {
  plug = Fixture { name: "Plug", left: 100, top: 150, width: 30, height: 30 }
  expect answer(board_with([cabinet, plug]), torx(), "E5")
    == "Torx driver would be too close to Plug."
}

test "a gap of exactly 4 mm is too close, as it is between tools" {
  // The bar's right side is at 38.1 + 11.9 mm.
  tool = hung(Design {
    ..bar_design(20, 100),
    outline: [point(-11.9, 0.0), point(11.9, 0.0), point(11.9, 100.0), point(-11.9, 100.0)],
    mark: point(0.0, 0.0),
  })

  pipe = Fixture { name: "Pipe", left: 54, top: 0, width: 10, height: 600 }
  expect answer(board_with([pipe]), tool, "B2") == "Bar would be too close to Pipe."
  expect answer(board_with([Fixture { ..pipe, left: 55 }]), tool, "B2") == "allowed"
}

test "a fixture can't be put on a tool by changing the panel" {
  var board = board_with([])
  board.hang(1, at(bar(20, 100), 12, 7))
  expect not board.change_panel(Panel { ..board.panel, fixtures: [cabinet, socket] })
  expect board.change_panel(Panel { ..board.panel, fixtures: [cabinet] })
}

fn message_of<T: Json + Owned>(refused: Str) -> Text {
  _ = json.decode<T>(refused) catch problem { return "{problem}" }
  panic("{refused} was accepted")
}

test "a type's own message gives the same range as the advice that's made from its limits" {
  expect message_of<Name>(`""`).ends_with(name_rule)
  expect message_of<Position>("9999").ends_with(position_rule)
  expect message_of<Span>("0").ends_with(span_rule)
  expect message_of<Length>("0").ends_with(Flaw.wrong_size.advice)
}
