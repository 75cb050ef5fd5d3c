// The whole board in outline, with each hook's first hole named, for whoever puts the hooks up.
import ../geometry/rect { millimeters }
import ../rules/board { Board }
import ../rules/panel { Hole }
import ./fixture_names { FixtureNames }
import ./fixture_picture { FixtureShapes }
import ./framing { view_box }
import ./hook_picture { peg_spots }
import ./lettering { fitted_width }
import ./tool_picture { pair, path_of }

const label_size = 19.0

pub view BoardMap(board: Board) {
  live size = board.panel.size()

  <svg class="map" role="img" aria-label="A map of the board" viewBox={view_box(board.panel)}>
    <defs>
      <pattern id="map-holes" width="25.4" height="25.4" patternUnits="userSpaceOnUse">
        <circle class="hole" cx="12.7" cy="12.7" r="1.8"/>
      </pattern>
    </defs>
    <rect class="sheet" fill="url(#map-holes)" width={@size.x} height={@size.y}/>
    <FixtureShapes panel={board.panel}/>
    for _, place in board.places {
      <g class="job-{place.tool.design.job.name}" transform="translate({pair(place.seat())})">
        <path class="shape" d={path_of(place.tool.silhouette())}/>
        for i, spot in peg_spots(place.tool.design.hook) key i {
          <circle cx={spot.x} cy={spot.y} r="4"/>
        }
      </g>
    }
    <FixtureNames panel={board.panel}/>
    for _, place in board.places {
      <text
        x={place.hole.center().x}
        y={place.hole.center().y - 9.0}
        style.font-size="{label_size}px"
        textLength={label_width(board, place.hole)}
        lengthAdjust="spacingAndGlyphs"
      >
        {place.hole.label()}
      </text>
    }
  </svg>
}

// A label mustn't reach that of the next hook in its row.
fn label_width(board: Board, hole: Hole) -> F64? {
  others = board.places.values().map(place => place.hole)
  gaps = others.filter(it => it.row == hole.row and it != hole).map(it => (it.x() - hole.x()).abs())
  fitted_width(hole.label(), label_size, millimeters(try gaps.min()) - 4.0)
}
