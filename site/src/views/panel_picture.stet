// The bare pegboard, and the areas that are painted on it for each job.
import ../geometry/point { Point, point }
import ../geometry/polygon { Extent }
import ../rules/board { Board }
import ../rules/design { Job }
import ../rules/fixture { Fixture }
import ../rules/groups
import ../rules/panel { Hole, Panel, row_label }
import ./fixture_picture { FixtureShapes }
import ./framing { frame }

pub view PanelPicture(panel: Panel, in_the_way: Fixture?) {
  live size = panel.size()

  <g aria-hidden="true">
    <defs>
      <pattern id="holes" width="25.4" height="25.4" patternUnits="userSpaceOnUse">
        <circle class="rim" cx="12.7" cy="13.5" r="3.2"/>
        <circle class="hole" cx="12.7" cy="12.7" r="3.2"/>
      </pattern>
    </defs>
    <rect
      class="frame"
      x={-frame}
      y={-frame}
      width={@size.x + 2.0 * frame}
      height={@size.y + 2.0 * frame}
      rx="9"
    />
    <rect class="sheet" width={@size.x} height={@size.y}/>
    <rect fill="url(#holes)" width={@size.x} height={@size.y}/>
    <FixtureShapes panel={panel} in_the_way={in_the_way}/>
    for column in 0..panel.columns {
      <text class="ruler" x={Hole { column, row: 0 }.center().x} y={-frame / 2.0}>
        "{column + 1}"
      </text>
    }
    for row in 0..panel.rows {
      <text class="ruler" x={-frame / 2.0} y={Hole { column: 0, row }.center().y}>
        {row_label(row)}
      </text>
    }
    for i, hole in panel.blocked key i {
      <g class="screw" transform="translate({hole.center().x} {hole.center().y})">
        <circle r="6.5"/>
        <path d="M-3,-3 3,3 M-3,3 3,-3"/>
      </g>
    }
  </g>
}

// Each job's main group gets a painted area, with the job's name along its foot.
pub view JobAreas(board: Board) {
  for job in Job.all {
    clusters = groups.clusters(board, job)
    area = area_around(board, clusters.first() else continue)
    <g class="area job-{job.name}" aria-hidden="true">
      <rect x={area.low.x} y={area.low.y} width={area.size().x} height={area.size().y} rx="12"/>
      <text x={area.high.x - 9.0} y={area.high.y - 8.0}>{job.label}</text>
    </g>
  }
}

fn area_around(board: Board, ids: [Int]) -> Extent {
  var corners = List<Point>()
  for id in ids {
    place = board.places[id]
    corner = place.seat() + place.tool.footprint.corner()
    corners.extend([corner - 9.0, corner + place.tool.footprint.size() + 9.0])
  }

  polygon.extent(corners.map(it => it.clamped(point(2.0, 2.0), board.panel.size() - 2.0)))
}
