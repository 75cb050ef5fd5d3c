import random
import ../testing/samples {
  at, bar, bin, board_of, board_with, cabinet, long_bar, rack, socket, with_pins,
}
import ./plan { example }
import ./wording

fn told(before: Board, after: Board) -> List<Text> {
  moves(before, after).map(move => wording.move(move.from, move.to))
}

test "a cabinet moves only the tool whose lift it stops, which stays there once it has gone" {
  board = example().board
  changed = with_fixtures(board, [cabinet])
  expect told(board, changed) == ["Needle-nose pliers moved from C44, D44 to D44, E44."]
  expect with_fixtures(changed, []).places == changed.places
  expect with_fixtures(changed, [Fixture { ..cabinet, name: "Shelf" }]).places == changed.places
  expect with_fixtures(board, [Fixture { ..cabinet, top: -320 }]).places == board.places
}

test "a bin moves the two tools that it lands on" {
  board = example().board
  expect told(board, with_fixtures(board, [bin])) == [
    "Hammer moved from B19, B20, C19, C20 to B17, B18, C17, C18.",
    "Hacksaw moved from B24, B25, C24, C25 to K26, K27, L26, L27.",
  ]
}

test "a rack that leaves room for only some of the tools is refused" {
  expect with_fixtures(example().board, [rack]) fails NoRoom { .. }
}

test "a fixture that lands on a pinned tool, or in its lift, is refused for that tool" {
  // The Hacksaw is 18 and the pliers are 14. With no pin, the rack is refused for the Hammer.
  (fixture, id) = each((bin, 18), (cabinet, 14), (rack, 18))
  board = with_pins(example().board, [id])
  _ = with_fixtures(board, [fixture]) catch refused {
    expect refused == NoRoom { place: board.places[id], is_pinned: true }
    return
  }

  panic("it was accepted")
}

test "the tools that a fixture lands on move as they would with no pin on the others" {
  board = example().board
  others = board.places.keys().filter(id => id != 17 and id != 18)
  expect with_fixtures(with_pins(board, others), [bin])
    == with_pins(with_fixtures(board, [bin]), others)
}

test "a fixture that shrinks moves nothing" {
  var board = board_with([socket])
  board.hang(1, at(long_bar(), 16, 7))
  expect with_fixtures(board, [Fixture { ..socket, width: 72 }]).places == board.places
}

test "a small tool doesn't take the only room for a large one" {
  // Only the first column is left. The key would like the middle of it, and the saw needs most.
  (key, saw) = (at(bar(20, 20), 4, 5), at(bar(20, 180), 8, 0))
  board = board_of([key, saw], columns: 12, rows: 12)
  changed = with_fixtures(board, [Fixture { ..rack, left: 30 }])
  expect changed.places[2].hole == Hole { column: 0, row: 0 } and changed.places[1].hole.column == 0
}

test "a tool can have the room of another that has to move" {
  (first, second) = (at(bar(40, 240), 3, 0), at(bar(20, 240), 1, 0))
  board = board_of([first, second], columns: 12, rows: 12)
  posts = [(0, 25), (95, 150)].map(((left, width)) => Fixture { ..rack, left, width })
  expect moves(board, with_fixtures(board, posts)).map(move => move.to.hole.column).sorted()
    == [2, 10]
}

// Whether a tool could hang in a place, if it were alone with these fixtures.
fn could_stay(board: Board, fixtures: [Fixture], place: Place) -> Bool {
  Board(Panel { ..board.panel, fixtures }).refusal(1, place) is none
}

fn holes_apart(a: Hole, b: Hole) -> Int { (a.column - b.column).pow(2) + (a.row - b.row).pow(2) }

test "wherever fixtures land, just the tools in their way move, and no free hole is nearer" {
  set_time_limit(120s)
  var rng = random.new(each(0..8))
  var board = example().board
  var moved = 0
  for size in 1..=6 {
    added = Fixture {
      name: "Box",
      left: rng.below(1300) - 100,
      top: rng.below(700) - 150,
      width: 1 + rng.below(200 * size),
      height: 1 + rng.below(100 * size),
    }

    fixtures = board.panel.fixtures + [added]
    changed = with_fixtures(board, fixtures) catch refused {
      expect not could_stay(board, fixtures, refused.place)
      continue
    }

    expect changed.panel == Panel { ..board.panel, fixtures } and changed.places.size == 20
    for id, before in board.places {
      now = changed.places[id]
      expect now.tool == before.tool and (now == before) == could_stay(board, fixtures, before)
      if now == before { continue }
      moved += 1
      expect search.open_holes(changed, id, now.tool)
        .all(hole => holes_apart(hole, before.hole) >= holes_apart(now.hole, before.hole))
    }

    board = changed
  }

  expect moved > 0
}
