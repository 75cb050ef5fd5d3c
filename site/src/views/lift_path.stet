// The room that a tool needs as it's lifted off, drawn from the very rectangles that the rule
// tests.
import ../geometry/rect { Rect, millimeters }
import ../rules/place { Place, clearance }
import ./tool_picture { pair, path_of }

pub view LiftPath(place: Place, is_refused: Bool = false) {
  live tool = place.tool

  <g class="lift-path" class.refused={is_refused} transform="translate({pair(place.seat())})">
    <path class="swept" d={@tool.cover.map(part => swept(part, @tool.lift)).join("")}/>
    <path
      class="raised"
      d={path_of(@tool.silhouette()[..1])}
      transform="translate(0,{-millimeters(@tool.lift)})"
    />
  </g>
}

fn swept(part: Rect, lift: Int) -> Text {
  (left, right) = (millimeters(part.left - clearance), millimeters(part.right + clearance))
  (top, bottom) = (millimeters(part.top - lift - clearance), millimeters(part.bottom + clearance))
  "M{left},{top}H{right}V{bottom}H{left}Z"
}

expect swept(Rect { left: 0, top: 10, right: 20, bottom: 500 }, 110) == "M-4,-14H6V54H-4Z"
