// Lays the tools' silhouettes out at full size on sheets of paper.
import ../geometry/point { Point, point }
import ../geometry/rect { Rect }
import ../geometry/shelves
import ./board { Board }
import ./hook_list
import ./tool { Tool }

// The part of a sheet that silhouettes go in, and the strip above each piece for its name. These
// are in millimeters, and fit both A4 and Letter paper.
pub const sheet_size = point(188.0, 240.0)
pub const caption_height = 11.0
const narrowest_piece = 40.0

// These are in tenths of a millimeter.
const widest_window = 1880
const tallest_window = 2290
const shortest_rest = 300
const border = 50
pub const overlap = 100

// Part of a tool's silhouette. `window` is measured from the seat of its hook.
pub data Piece { id: Int, window: Rect, number: Int, out_of: Int }

pub data Sheet { pieces: List<(Piece, Point)> }

data Stretch { from: Int, to: Int }

// Cuts a length into as few stretches as will do, which overlap. The last is never a mere sliver.
fn cut(from: Int, to: Int, longest: Int) -> List<Stretch> {
  require from <= to and longest >= 1000
  claim every part in result {
    from <= part.from <= part.to <= to and part.to - part.from <= longest
  }

  claim every spot in from..=to { result.any(part => part.from <= spot <= part.to) }
  claim every i in 1..result.size { result[i].from == result[i - 1].to - overlap }

  var parts = List<Stretch>()
  var start = from
  while to - start > longest {
    end = min(start + longest, to - shortest_rest)
    parts.push(Stretch { from: start, to: end })
    start = end - overlap
  }

  parts.push(Stretch { from: start, to })
  parts
}

// The tool and its hook, with a little paper around them.
pub fn paper_for(tool: Tool) -> Rect {
  claim result.encloses(tool.bounds) and result.encloses(tool.design.hook.body())

  Rect {
    left: tool.footprint.left - border,
    top: tool.footprint.top - border,
    right: tool.footprint.right + border,
    bottom: tool.footprint.bottom + border,
  }
}

// Each window fits on a sheet, and together they leave nothing out.
pub fn windows(paper: Rect) -> List<Rect> {
  claim every window in result {
    window.right - window.left <= 1880 and window.bottom - window.top <= 2290
  }

  claim every x in paper.left..=paper.right {
    every y in paper.top..=paper.bottom {
      any window in result { window.has(x, y) }
    }
  }

  (rows, columns) =
    (cut(paper.top, paper.bottom, tallest_window), cut(paper.left, paper.right, widest_window))
  rows.flat_map(down => columns.map(across => {
    Rect { left: across.from, top: down.from, right: across.to, bottom: down.to }
  }))
}

// A point of the tool that has this id, measured from its seat.
spec data Spot { id: Int, x: Int, y: Int }

// Whether it's within the bounds of a tool on the board, or of its hook.
spec fn is_to_print(board: Board, spot: Spot) -> Bool {
  board.places.get(spot.id) is some(place)
    and (place.tool.bounds.has(spot.x, spot.y) or place.tool.design.hook.body().has(spot.x, spot.y))
}

spec fn Piece.shows(self, spot: Spot) -> Bool { @id == spot.id and @window.has(spot.x, spot.y) }

fn pieces(board: Board) -> List<Piece> {
  claim every spot: Spot {
    if is_to_print(board, spot) { result.any(piece => piece.shows(spot)) }
  }

  var found = List<Piece>()
  lines = hook_list.fittings(board)
  for done, line in lines {
    invariant every spot: Spot {
      if is_to_print(board, spot) and lines[..done].any(earlier => earlier.id == spot.id) {
        found.any(piece => piece.shows(spot))
      }
    }

    parts = windows(paper_for(board.places[line.id].tool))
    for i, window in parts {
      found.push(Piece { id: line.id, window, number: i + 1, out_of: parts.size })
    }
  }

  found
}

// The room that a piece takes on its sheet, with its caption.
pub fn Piece.size(self) -> Point {
  point(max(@window.size().x, narrowest_piece), @window.size().y + caption_height)
}

spec fn is_laid_out(sheets: [Sheet], piece: Piece) -> Bool {
  sheets.any(sheet => sheet.pieces.any(placed => placed.0 == piece))
}

// Pieces go side by side in rows, and each row goes on the first sheet that has room for it.
pub fn lay_out(board: Board) -> List<Sheet> {
  // No part of any tool or hook is left off the sheets.
  claim every spot: Spot {
    if is_to_print(board, spot) {
      result.any(sheet => sheet.pieces.any(placed => placed.0.shows(spot)))
    }
  }

  all = pieces(board)
  var sheets = List<Sheet>()
  var heights = List<F64>()
  rows = shelves.shelve(all.map(piece => piece.size()), sheet_size.x)
  for done, row in rows {
    page = heights.find_where(height => height + row.size.y <= sheet_size.y) else sheets.size
    if page == sheets.size {
      sheets.push(Sheet { pieces: [] })
      heights.push(0.0)
    }

    var x = 0.0
    for rank, item in row.items {
      invariant every earlier in 0..all.size {
        if shelves.is_shelved(rows[..done], earlier) or row.items[..rank].has(earlier) {
          is_laid_out(sheets, all[earlier])
        }
      }

      sheets[page].pieces.push((all[item], point(x, heights[page])))
      x += all[item].size().x
    }

    heights[page] += row.size.y
  }

  sheets
}
