// The sheets of full-size silhouettes. One unit of each drawing is one millimeter of paper.
import ../geometry/point { Point }
import ../geometry/rect { Rect, millimeters }
import ../rules/board { Board }
import ../rules/place { Place }
import ../rules/sheets { Piece, Sheet, caption_height, overlap }
import ../rules/wording
import ./hook_picture { peg_spots }
import ./tool_picture { pair, path_of }

pub view Silhouettes(board: Board) {
  live all = sheets.lay_out(board)

  <section class="intro">
    <h2>"Full-size silhouettes, on {Int(@all.size).with_noun("sheet")}"</h2>
    <p class="muted">
      "Print at 100% on A4 or Letter, and check the ruler. Put each hook's pegs through the circles, "
      "and draw round the shape. A long tool comes in parts, which join at the dashed lines."
    </p>
  </section>
  <div class="sheets">
    for i, sheet in @all key i {
      <Paper board={board} sheet={sheet} label="Sheet {i + 1} of {@all.size}"/>
    }
  </div>
}

view Paper(board: Board, sheet: Sheet, label: Str) {
  <svg class="paper" role="img" aria-label={label} viewBox="-0.5 -0.5 189 254">
    for i, (piece, corner) in sheet.pieces key i {
      place = board.places.get(piece.id) else continue
      <PiecePicture place={place} piece={piece} corner={corner}/>
    }
    <path class="ruler" d="M0,246v4h100v-4 M50,248v2"/>
    <text x="103" y="250">"This line is 100 mm long."</text>
    <text x="188" y="250" text-anchor="end">{label}</text>
  </svg>
}

view PiecePicture(place: Place, piece: Piece, corner: Point) {
  live window = piece.window
  live size = @window.size()
  live part = if piece.out_of > 1 { " ({piece.number}/{piece.out_of})" } else { "" }
  live caption = shortened(place.tool.design.name, piece.size().x - 10.0) + @part

  <g class="piece" transform="translate({pair(corner)})">
    <rect class="trim" width={piece.size().x} height={piece.size().y}/>
    <svg width={piece.size().x} height={caption_height}>
      <text
        class="name"
        x="1.5"
        y="4.5"
        textLength={fixed_width(@caption, piece.size().x - 3.0)}
        lengthAdjust="spacingAndGlyphs"
      >
        {@caption}
      </text>
      <text x="1.5" y="8.5">{wording.holes(place)}</text>
    </svg>
    <svg
      class="window"
      x={(piece.size().x - @size.x) / 2.0}
      y={caption_height}
      width={@size.x}
      height={@size.y}
      viewBox="{@window.corner().x} {@window.corner().y} {@size.x} {@size.y}"
    >
      <path class="shape" d={path_of(place.tool.silhouette())}/>
      for i, spot in peg_spots(place.tool.design.hook) key i {
        <circle class="peg" cx={spot.x} cy={spot.y} r="3.2"/>
      }
      <path class="seat" d="M-2.5,0h5M0,-2.5v5"/>
      <path class="join" d={joins(@window, sheets.paper_for(place.tool))}/>
    </svg>
  </g>
}

// The width of a caption's letters, in millimeters.
const usual_letter = 1.6
const widest_letter = 4.0

fn shortened(name: Str, room: F64) -> Text {
  fits = (room / usual_letter).to_int_clamped(1, 200)
  if name.char_count() <= fits { name } else { "{name.first_chars(fits - 1)}…" }
}

// A caption that wide letters could make too long is drawn as wide as the usual ones would be.
fn fixed_width(caption: Str, room: F64) -> F64? {
  letters = F64(caption.char_count())
  if letters * widest_letter > room { min(letters * usual_letter, room) } else { none }
}

// A line down the middle of each overlap, which is in the same place on both of its parts.
fn joins(window: Rect, paper: Rect) -> Text {
  half = overlap / 2
  var lines = ""
  if window.top > paper.top { lines += "M-999,{millimeters(window.top + half)}H999" }
  if window.bottom < paper.bottom { lines += "M-999,{millimeters(window.bottom - half)}H999" }
  if window.left > paper.left { lines += "M{millimeters(window.left + half)},-999V999" }
  if window.right < paper.right { lines += "M{millimeters(window.right - half)},-999V999" }
  lines
}
