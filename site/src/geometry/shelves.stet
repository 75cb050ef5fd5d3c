// Lays boxes out in rows, as on shelves.
import ./point { Point, point }

// `items` are positions in the list of sizes.
pub data Shelf { items: List<Size>, size: Point }

pub spec fn is_shelved(shelves: [Shelf], item: Size) -> Bool {
  shelves.any(shelf => shelf.items.has(item))
}

// Takes the tallest first, and puts each on the first shelf that has room for it. A box that's too
// wide for any shelf gets one to itself.
pub fn shelve(sizes: [Point], width: F64) -> List<Shelf> {
  claim every item in 0..sizes.size { is_shelved(result, item) }

  var shelves = List<Shelf>()
  items = List.filled_by(sizes.size, i => Size(i))
  tallest_first = items.sorted_by(i => -sizes[i].y)
  for done, item in tallest_first {
    invariant every earlier in tallest_first[..done] { is_shelved(shelves, earlier) }

    size = sizes[item]
    if shelves.find_where(shelf => shelf.size.x + size.x <= width) is some(found) {
      shelves[found].items.push(item)
      shelves[found].size.x += size.x
    } else {
      shelves.push(Shelf { items: [item], size })
    }
  }

  shelves
}

// The room that the shelves need, one above another.
pub fn total_size(shelves: [Shelf]) -> Point {
  point(shelves.map(shelf => shelf.size.x).max() else 0.0, shelves.sum(shelf => shelf.size.y))
}

// The top left corner of each box, with whatever room is spare shared out evenly around them.
pub fn spread(sizes: [Point], shelves: [Shelf], room: Point) -> List<Point> {
  var corners = List.filled(sizes.size, Point {})
  gap_y = (room.y - total_size(shelves).y) / F64(shelves.size)
  var y = gap_y / 2.0
  for shelf in shelves {
    gap_x = (room.x - shelf.size.x) / F64(shelf.items.size)
    var x = gap_x / 2.0
    for item in shelf.items {
      corners[item] = point(x, y)
      x += sizes[item].x + gap_x
    }

    y += shelf.size.y + gap_y
  }

  corners
}

test "a short box goes back to fill an earlier shelf" {
  sizes = [point(30.0, 10.0), point(60.0, 50.0), point(60.0, 30.0)]
  shelves = shelve(sizes, 100.0)
  expect shelves.map(shelf => shelf.items) == [[1, 0], [2]]
  expect total_size(shelves) == point(90.0, 80.0)
  expect spread(sizes, shelves, point(110.0, 100.0))
    == [point(75.0, 5.0), point(5.0, 5.0), point(25.0, 65.0)]
}
