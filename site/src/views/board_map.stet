// The whole board in outline, with each hook's first hole named, for whoever puts the hooks up.
import ../rules/board { Board }
import ./hook_picture { peg_spots }
import ./panel_picture { view_box }
import ./tool_picture { pair, path_of }

pub view BoardMap(board: Board) {
  live size = board.panel.size()

  <svg class="map" role="img" aria-label="A map of the board" viewBox={view_box(board.panel)}>
    <defs>
      <pattern id="map-holes" width="25.4" height="25.4" patternUnits="userSpaceOnUse">
        <circle class="hole" cx="12.7" cy="12.7" r="1.8"/>
      </pattern>
    </defs>
    <rect class="sheet" fill="url(#map-holes)" width={@size.x} height={@size.y}/>
    for _, place in board.places {
      <g class="job-{place.tool.design.job.name}" transform="translate({pair(place.seat())})">
        <path class="shape" d={path_of(place.tool.silhouette())}/>
        for i, spot in peg_spots(place.tool.design.hook) key i {
          <circle cx={spot.x} cy={spot.y} r="4"/>
        }
      </g>
    }
    for _, place in board.places {
      <text x={place.hole.center().x} y={place.hole.center().y - 9.0}>{place.hole.label()}</text>
    }
  </svg>
}
