import ./board { bar, hung }
import ./catalog

pub fn numbered(tools: [Frozen<Tool>]) -> Tools {
  var found = Tools()
  for i, tool in tools { found[i + 1] = tool }
  found
}

test "the whole catalog fits the usual boards, with every job together" {
  (columns, rows) = each((36, 24), (48, 24), (24, 36), (32, 32), (96, 16))
  tools = numbered(catalog.designs.map(hung))
  board = arrange(Panel { columns, rows }, tools) else panic("there's room")
  expect board.places.size == 20 and groups.strays(board) == []
}

test "a board that's nearly full is packed, and one that's too small is refused" {
  // Twelve of these fill the width, and two fill the height.
  panel = Panel { columns: 12, rows: 12 }
  tools = List.filled_by(25, i => bar(20, 95, job: Job.all[i % 5]))
  expect arrange(panel, numbered(tools[..24]))?.places.size == 24
  expect arrange(panel, numbered(tools)) is none
}

test "a job's tools hang in a level row" {
  tools = numbered([bar(20, 100), bar(30, 200), bar(20, 60)])
  board = arrange(Panel { columns: 24, rows: 24 }, tools) else panic("there's room")
  expect Set.of(board.places.values().map(place => place.hole.row)).size == 1
}

expect arrange(Panel { columns: 12, rows: 12 }, Tools())?.places.size == 0

test "a hundred tools on the largest board are kept together too" {
  tools = numbered(List.filled_by(100, i => hung(catalog.designs[i % 20])))
  board = arrange(Panel { columns: 96, rows: 48 }, tools) else panic("there's room")
  expect groups.strays(board) == []
}
