import ../testing/samples { at, bar, board_of }
import ./hook { Hook }
import ./plan

test "a long tool is cut into parts that overlap by 10 mm" {
  expect cut(0, 2290, 2290) == [Stretch { from: 0, to: 2290 }]
  expect cut(-500, 2500, 2290)
    == [Stretch { from: -500, to: 1790 }, Stretch { from: 1690, to: 2500 }]
  expect cut(0, 2291, 2290) == [Stretch { from: 0, to: 1991 }, Stretch { from: 1891, to: 2291 }]
}

test "each piece is on one sheet, inside its edges and clear of the others" {
  expect_fair_layout(each(plan.example().board, board_of([
    at(bar(400, 500), 10, 1), at(bar(20, 20), 0, 0),
  ])))
}

type Width = Int where 5 <= it <= 450
type Length = Int where 20 <= it <= 500
type Bars = List<(Width, Length, Hook)> where it.size <= 10

test "for tools of any size, each piece is on one sheet and clear of the others" (bars: Bars) {
  places = List.filled_by(bars.size, i => {
    (width, length, hook) = bars[i]
    at(bar(width, length, hook: if i < 5 { hook } else { :heavy }), 9 + i % 5 * 19, i / 5 * 25)
  })

  expect_fair_layout(board_of(places, columns: 96, rows: 48))
}

fn expect_fair_layout(board: Board) {
  sheets = lay_out(board)
  placed = sheets.flat_map(sheet => sheet.pieces.map(((piece, _)) => piece))
  expect placed.sorted_by(piece => (piece.id, piece.number))
    == pieces(board).sorted_by(piece => (piece.id, piece.number))
  expect Set.of(placed.map(piece => piece.id)).size == board.places.size

  for sheet in sheets {
    for i, (piece, low) in sheet.pieces {
      high = low + piece.size()
      expect low.x >= 0.0 and low.y >= 0.0 and high.x <= 188.0 and high.y <= 240.0
      for (earlier, corner) in sheet.pieces[..i] {
        end = corner + earlier.size()
        expect end.x <= low.x or end.y <= low.y
      }
    }
  }
}
