// A hook as it's seen from the front, with its seat at the origin. The wire goes behind the tool,
// and the tip in front of it.
import ../geometry/point { Point }
import ../rules/hook { Hook }
import ../rules/panel { Hole }
import ./tool_picture { pair }

// The middle of each peg, measured from the seat.
pub fn peg_spots(hook: Hook) -> List<Point> {
  first = Hole { column: 0, row: 0 }
  hook.pegs(first).map(peg => peg.center() - first.center() - hook.seat())
}

table wire(hook: Hook) -> Str {
  :peg or :j_hook => "M0,-35.4 V0"
  :heavy          => "M-12.7,-35.4 V-6 L-8,0 H8 L12.7,-6 V-35.4 Z"
  :ring           => "M-12.7,-10 V0 M12.7,-10 V0"
}

table tip(hook: Hook) -> Str {
  :peg    => "M0,0 V-2"
  :j_hook => "M0,1 V-9"
  :heavy  => "M-12.7,-14 V0 H12.7 V-14"
  :ring   => "M-12.7,0 Q0,4 12.7,0"
}

pub view HookWire(hook: Hook) {
  <path class="wire" d={wire(hook)}/>
  <path class="wire pegs" d={peg_spots(hook).map(spot => "M{pair(spot)}h0").join("")}/>
}

pub view HookTip(hook: Hook) {
  <path class="wire shade" d={tip(hook)}/>
  <path class="wire tip" d={tip(hook)}/>
}
