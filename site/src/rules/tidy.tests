import random
import ../geometry/rect { millimeters }
import ../testing/samples { at, bar, bin, board_of, cabinet, hung, rack, socket, torx, with_pins }
import ./catalog
import ./design { Job }
import ./fixture { Fixture }
import ./panel { Hole }
import ./plan { example }
import ./refit { with_fixtures }
import ./tool { Tool }

fn numbered(tools: [Frozen<Tool>]) -> Tools {
  var found = Tools()
  for i, tool in tools { found[i + 1] = tool }
  found
}

test "the whole catalog fits the usual boards, with every job together" {
  (columns, rows) = each((36, 24), (48, 24), (24, 36), (32, 32), (96, 16))
  tools = numbered(catalog.designs.map(hung))
  board = arrange(Panel { columns, rows }, tools) else panic("there's room")
  expect board.places.size == 20 and groups.strays(board) == []
}

test "a board that's nearly full is packed, and one that's too small is refused" {
  // Twelve of these fill the width, and two fill the height.
  panel = Panel { columns: 12, rows: 12 }
  tools = List.filled_by(25, i => bar(20, 95, job: Job.all[i % 5]))
  expect arrange(panel, numbered(tools[..24]))?.places.size == 24
  expect arrange(panel, numbered(tools)) is none
}

test "a job's tools hang in a level row" {
  tools = numbered([bar(20, 100), bar(30, 200), bar(20, 60)])
  board = arrange(Panel { columns: 24, rows: 24 }, tools) else panic("there's room")
  expect Set.of(board.places.values().map(place => place.hole.row)).size == 1
}

expect arrange(Panel { columns: 12, rows: 12 }, Tools())?.places.size == 0

test "a hundred tools on the largest board are kept together too" {
  tools = numbered(List.filled_by(100, i => hung(catalog.designs[i % 20])))
  board = arrange(Panel { columns: 96, rows: 48 }, tools) else panic("there's room")
  expect groups.strays(board) == []
}

// How far below the board's top edge the highest lift ends, in millimeters.
fn headroom_on(board: Board) -> F64 {
  tops = board.places.values().flat_map(place => {
    place.tool.silhouette()[0].map(it => place.seat().y + it.y - millimeters(place.tool.lift))
  })

  tops.min() else panic("it has a tool")
}

test "under a cabinet, every lift ends 4 mm below the top edge after tidying" {
  var board = with_fixtures(example().board, [cabinet])
  for id in 21..=23 {
    board.hang(id, groups.place_with_job(board, id, torx()) else panic("there's room"))
  }

  found = tidied(board) else panic("there's a layout")
  expect found.places.size == 23 and found.panel.fixtures == [cabinet]
  expect headroom_on(found) >= 4.0 and groups.strays(found) == []
}

test "a crowded layout's lifts go above the top edge, but end 4 mm below it under a cabinet" {
  tools = numbered(catalog.designs.map(hung) + List.filled(14, torx()))
  (bare, covered) =
    (Panel { columns: 48, rows: 24 }, Panel { columns: 48, rows: 24, fixtures: [cabinet] })
  expect headroom_on(arrange(bare, tools) else panic("there's room")) < 0.0
  expect headroom_on(arrange(covered, tools) else panic("there's room")) >= 4.0
}

test "jobs are kept together round the fixtures" {
  choices: List<List<Fixture>> = [
    [socket, cabinet, bin],
    [Fixture { ..rack, width: 400 }],
    [Fixture { ..rack, left: 450, width: 300 }],
    [Fixture { ..cabinet, height: 450 }],
  ]

  fixtures = each(choices)
  board = arrange(Panel { columns: 48, rows: 24, fixtures }, numbered(catalog.designs.map(hung)))
    else panic("there's room")
  expect board.places.size == 20 and groups.strays(board) == []
}

test "a smaller board keeps its fixtures whole, even those that it leaves behind" {
  fixtures: List<Fixture> = [cabinet, bin, Fixture { ..socket, left: 1130, top: 480 }]
  board = with_fixtures(example().board, fixtures)
  found = resized(board, 36, 24) else panic("there's room")
  expect found.panel.fixtures == fixtures and found.places.size == 20 and groups.strays(found) == []
}

fn first_holes(board: Board) -> Text {
  board.places.keys().sorted().map(id => board.places[id].hole.label()).join(" ")
}

// These were recorded before there were pins. They're in blocks, packed by job and packed by size.
test "with nothing pinned, every tool goes where it always did" {
  set_time_limit(120s)
  board = example().board
  expect first_holes(board)
    == "O31 O40 O42 O36 O7 O14 O10 O17 A6 A3 C13 A9 C41 C44 A47 F36 B19 B24 A31 A29"
  expect resized(board, 36, 36).map(first_holes)
    == "AA13 AA22 AA24 AA18 P23 P29 P26 P32 A7 A4 C14 A10 R9 R13 P16 U5 B22 B27 A33 A31"
  expect tidied(with_fixtures(board, [socket, cabinet, bin])).map(first_holes)
    == "B32 K33 K37 B37 B40 B47 B43 K43 B17 B11 Q15 O10 M26 P23 A34 K29 C3 B7 N8 N2"
  expect resized(board, 28, 24).map(first_holes)
    == "A2 A8 F4 A5 A10 B15 B12 D17 J6 J2 O9 M4 B22 C25 E22 A18 L12 L16 N22 M20"
  expect resized(board, 26, 20).map(first_holes)
    == "G17 A25 N26 C22 B15 K14 B19 O16 A4 A2 L24 K19 N10 O7 M4 A16 A7 A11 I21 C6"
}

test "pinning tools where Tidy put them leaves the board as tidy as it was" {
  choices: List<List<Int>> = [[17], [1, 3, 5, 6, 7, 8], example().board.places.keys()]
  board = with_pins(example().board, each(choices))
  expect tidied(board) == board
}

test "resizing lays the other tools out round the pinned ones" {
  found = resized(with_pins(example().board, [5, 17]), 36, 36) else panic("there's room")
  expect [5, 17].map(id => found.places[id].hole.label()) == ["O7", "B19"]
  expect found.places.size == 20 and found.pinned == Set.of([5, 17])
}

test "a size that would cut off a pinned tool is refused, though it could hang elsewhere" {
  // The bar in row K ends at 402 mm, and the wide one in column 18 at 474.5 mm.
  board = board_of([at(bar(20, 100), 2, 10), at(bar(60, 40), 17, 1)])
  (id, columns, rows) = each((1, 24, 15), (2, 18, 24), (2, 17, 24))
  expect resized(with_pins(board, [id]), columns, rows) is none
  expect resized(with_pins(board, [3 - id]), columns, rows) is not none
}

test "pins stay on a board that's so full that it's packed by size" {
  tools = List.filled_by(24, i => bar(20, 95, job: Job.all[i % 5]))
  full = arrange(Panel { columns: 12, rows: 12 }, numbered(tools)) else panic("there's room")
  board = with_pins(full, [2, 11, 23])
  found = rearranged(board, board.panel) else panic("there's room")
  expect found.places.size == 24 and board.pinned.all(id => found.places[id] == board.places[id])
}

test "a job is brought to its pinned tool, whichever tool came first" {
  (count, pinned) = each((2, 1), (2, 2), (6, 1), (6, 6))
  places = List.filled_by(count, i => at(bar(20, 100), if i + 1 == pinned { 47 } else { i }, 17))
  found = tidied(with_pins(board_of(places, columns: 48), [pinned])) else panic("there's room")
  expect found.places[pinned] == places[pinned - 1] and groups.strays(found) == []
}

test "a job's other tools link two pinned ones if they can, and otherwise huddle round one" {
  // Each of the four others can span four holes.
  (column, apart) = each((20, 0), (21, 1), (47, 1))
  places = [0, column, 30, 31, 32, 33].map(it => at(bar(20, 100), it, 9))
  found = tidied(with_pins(board_of(places, columns: 48), [1, 2])) else panic("there's room")
  expect groups.strays(found).size == apart
  if column == 47 {
    expect [3, 4, 5, 6].all(id => found.places[id].hole.column <= 4)
  }
}

test "a pinned tool with no room beside it is left apart from its job" {
  wall = Fixture { name: "Wall", left: 30, top: 0, width: 120, height: 610 }
  board = board_of([0, 12, 23].map(column => at(bar(20, 500), column, 0)))
  found = tidied(with_pins(with_fixtures(board, [wall]), [1])) else panic("there's room")
  expect found.places[1] == board.places[1] and groups.strays(found) == [1]
}

// The catalog, each tool as near as it can be to a hole that's drawn at random.
fn scattered(seed: Int) -> Board {
  var rng = random.new(seed)
  var board = Board(Panel { columns: 48, rows: 24 })
  for id, tool in numbered(catalog.designs.map(hung)) {
    wanted = Hole { column: rng.below(48), row: rng.below(24) }
    place = search.nearest_place(board, id, tool, wanted) else panic("there's room")
    board.hang(id, place) catch _ { panic("the place is allowed") }
    board.set_pinned(id, rng.below(4) == 0)
  }

  board
}

test "wherever tools are pinned, they stay, and each job's others are with one of them" {
  set_time_limit(120s)
  board = scattered(each(0..12))
  found = each(tidied(board), rearranged(board, board.panel.resized(48, 30))) else panic("it fits")
  expect found.places.size == 20 and found.pinned == board.pinned
  expect board.pinned.all(id => found.places[id] == board.places[id])
  for job in Job.all {
    clusters = groups.clusters(found, job)
    with_pin = clusters.count(ids => ids.any(id => found.pinned.has(id)))
    expect clusters.size == max(with_pin, 1)
  }
}

fn is_with_a_pin(board: Board, id: Int) -> Bool {
  groups.clusters(board, board.places[id].tool.design.job)
    .any(ids => ids.has(id) and ids.any(other => board.pinned.has(other)))
}

// On each of these, the layout with the fewest strays leaves such a tool.
test "no tool is left away from its job's pins if any hole would join it to one" {
  set_time_limit(120s)
  found = tidied(scattered(each(136, 232, 246, 279, 313, 331, 389))) else panic("it fits")
  expect found.places.size == 20
  for id, place in found.places {
    if is_with_a_pin(found, id) { continue }
    for hole in search.open_holes(found, id, place.tool) {
      var moved = copy found
      moved.hang(id, at(place.tool, hole.column, hole.row))
      expect not is_with_a_pin(moved, id)
    }
  }
}
