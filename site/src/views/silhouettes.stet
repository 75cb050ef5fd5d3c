// The sheets of full-size silhouettes. One unit of each drawing is one millimeter of paper.
import ../geometry/point { Point }
import ../geometry/rect { Rect, millimeters }
import ../rules/board { Board }
import ../rules/place { Place }
import ../rules/sheets { Piece, Sheet, caption_height, overlap }
import ../rules/wording
import ./hook_picture { peg_spots }
import ./lettering { fitted_width, shortened }
import ./tool_picture { pair, path_of }

const name_size = 3.0

pub view Silhouettes(board: Board) {
  live all = sheets.lay_out(board)

  <section class="intro">
    <h2>"Full-size silhouettes, on {Int(@all.size).with_noun("sheet")}"</h2>
    <p class="muted">
      "Print at 100% on A4 or Letter, and check the ruler. Put each hook's pegs through the circles, "
      "and draw round the shape. A long tool comes in parts, which join at the dashed lines."
    </p>
  </section>
  <div class="sheets">
    for i, sheet in @all key i {
      <Paper board={board} sheet={sheet} label="Sheet {i + 1} of {@all.size}"/>
    }
  </div>
}

view Paper(board: Board, sheet: Sheet, label: Str) {
  <svg class="paper" role="img" aria-label={label} viewBox="-0.5 -0.5 189 254">
    for i, (piece, corner) in sheet.pieces key i {
      place = board.places.get(piece.id) else continue
      <PiecePicture place={place} piece={piece} corner={corner}/>
    }
    <path class="ruler" d="M0,246v4h100v-4 M50,248v2"/>
    <text x="103" y="250">"This line is 100 mm long."</text>
    <text x="188" y="250" text-anchor="end">{label}</text>
  </svg>
}

view PiecePicture(place: Place, piece: Piece, corner: Point) {
  live window = piece.window
  live size = @window.size()
  live part = if piece.out_of > 1 { " ({piece.number}/{piece.out_of})" } else { "" }
  live caption = shortened(place.tool.design.name, name_size, piece.size().x - 10.0) + @part

  <g class="piece" transform="translate({pair(corner)})">
    <rect class="trim" width={piece.size().x} height={piece.size().y}/>
    <svg width={piece.size().x} height={caption_height}>
      <text
        class="name"
        x="1.5"
        y="4.5"
        style.font-size="{name_size}px"
        textLength={fitted_width(@caption, name_size, piece.size().x - 3.0)}
        lengthAdjust="spacingAndGlyphs"
      >
        {@caption}
      </text>
      <text x="1.5" y="8.5">{wording.holes(place)}</text>
    </svg>
    <svg
      class="window"
      x={(piece.size().x - @size.x) / 2.0}
      y={caption_height}
      width={@size.x}
      height={@size.y}
      viewBox="{@window.corner().x} {@window.corner().y} {@size.x} {@size.y}"
    >
      <path class="shape" d={path_of(place.tool.silhouette())}/>
      for i, spot in peg_spots(place.tool.design.hook) key i {
        <circle class="peg" cx={spot.x} cy={spot.y} r="3.2"/>
      }
      <path class="seat" d="M-2.5,0h5M0,-2.5v5"/>
      <path class="join" d={joins(@window, sheets.paper_for(place.tool))}/>
    </svg>
  </g>
}

// A line down the middle of each overlap, which is in the same place on both of its parts.
fn joins(window: Rect, paper: Rect) -> Text {
  half = overlap / 2
  var lines = ""
  if window.top > paper.top { lines += "M-999,{millimeters(window.top + half)}H999" }
  if window.bottom < paper.bottom { lines += "M-999,{millimeters(window.bottom - half)}H999" }
  if window.left > paper.left { lines += "M{millimeters(window.left + half)},-999V999" }
  if window.right < paper.right { lines += "M{millimeters(window.right - half)},-999V999" }
  lines
}
