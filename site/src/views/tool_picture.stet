// Drawings of a tool and its balance point. Each is in millimeters, with the seat of the tool's
// hook at the origin.
import ../geometry/point { Point, point }
import ../rules/tool { Tool }

// The `d` of a path that goes round each ring.
pub fn path_of(rings: [List<Point>]) -> Text {
  rings.map(ring => "M{ring.map(pair).join(" ")}Z").join("")
}

pub fn pair(spot: Point) -> Text { "{number(spot.x)},{number(spot.y)}" }

// Adding zero turns a negative zero into a plain one.
pub fn number(value: F64) -> Text { "{value.round_to(1) + 0.0}" }

// The tool is drawn as it was traced, and then turned about its mark.
pub view ToolPicture(tool: Frozen<Tool>) {
  live traced = path_of([copy tool.design.outline] + tool.design.cutouts)
  live grip = tool.design.grip

  <g
    class="picture job-{tool.design.job.name}"
    transform="rotate({tool.angle.to_fixed(2)}) translate({pair(-tool.design.mark)})"
  >
    <path class="steel" d={@traced}/>
    <path
      class="grip"
      d={@traced}
      style.clip-path="inset({@grip.from}% 0 {100 - Int(@grip.to)}% 0) fill-box"
    />
    <path class="edge" d={@traced}/>
  </g>
}

// A tool by itself, scaled to fill a small box.
pub view Thumbnail(tool: Frozen<Tool>) {
  live corner = tool.bounds.corner() - 4.0
  live size = tool.bounds.size() + 8.0

  <svg class="thumbnail" viewBox="{@corner.x} {@corner.y} {@size.x} {@size.y}" aria-hidden="true">
    <ToolPicture tool={tool}/>
  </svg>
}

// An engineer's sign for a balance point.
pub view BalanceSign(at: Point, radius: F64) {
  <g class="balance" transform="translate({pair(at)}) scale({radius})">
    <circle r="1"/>
    <path d="M0,0V-1A1,1 0 0 1 1,0ZM0,0V1A1,1 0 0 1 -1,0Z"/>
  </g>
}

// A tool's balance point, on its plumb line below the hook.
pub view PlumbLine(depth: F64, radius: F64) {
  <path class="plumb" d="M0,0V{depth}"/>
  <BalanceSign at={point(0.0, depth)} radius={radius}/>
}
