import ../testing/samples { at, bar, board_of }

// Bars that are alike in these columns, after a wider one.
fn bars(columns: [Int], has_wide_one: Bool = true) -> Board {
  alike = columns.map(column => at(bar(20, 100), column, 1))
  board_of(if has_wide_one { [at(bar(40, 100), 20, 1)] + alike } else { alike })
}

// The column that each of the bars that are alike is taken to have come from, or -1.
fn came_from(before: Board, after: Board) -> List<Int> {
  found = former_ids(before, after)
  ids_with(after, bar(20, 100).design).map(id => {
    if found.get(id) is some(former) { Int(before.places[former].hole.column) } else { -1 }
  })
}

test "tools that are alike are told apart after one is added, removed or moved" {
  before = bars([3, 1, 2])
  expect came_from(before, bars([3, 1, 2], has_wide_one: false)) == [3, 1, 2]
  expect came_from(before, bars([1, 2])) == [1, 2]
  expect came_from(before, bars([3, 9, 1, 2])) == [3, -1, 1, 2]
  expect came_from(before, bars([3, 9, 2])) == [3, 1, 2]
  expect came_from(before, bars([7, 8, 9])) == [3, 1, 2]
}

test "tools that are alike aren't matched if different changes could explain their holes" {
  before = bars([1, 2])

  // They may have been swapped, or the first removed and another added in its place.
  expect came_from(before, bars([2, 1])) == [-1, -1]
  expect came_from(before, bars([2, 9])) == [-1, -1]
  expect came_from(before, bars([9, 1])) == [-1, -1]

  // One was added and they were tidied, or the second was removed and two were added.
  expect came_from(before, bars([8, 1, 9])) == [-1, -1, -1]
  expect came_from(before, bars([1, 9], has_wide_one: false)) == [1, -1]
}

test "empty boards have nothing to match" {
  expect former_ids(board_of([]), bars([1])).is_empty()
  expect former_ids(bars([1]), board_of([])).is_empty()
}
