// The squared paper on which a tool is traced, over a photo if there is one.
import uploads
import ../geometry/point { Point, point }
import ../rules/design
import ../rules/tracing as tracings { CornerId }
import ../state/tracer
import ./keys
import ./tool_picture { BalanceSign, pair, path_of }

live tracing = tracer.tracing
live corner = @tracing.sheet_corner
live size = @tracing.sheet_size()

// Handles keep their size on the screen, whatever the sheet's scale.
live handle = @size.x / 130.0

live closed_rings: List<List<Point>> =
  @tracing.rings[..@tracing.rings.size - if @tracing.is_open { 1 } else { 0 }]

live balance_point = find_balance()

fn find_balance() -> Point? {
  if @closed_rings.is_empty() { return none }
  (design.weigh(@closed_rings[0], @closed_rings[1..]) catch _ { return none }).balance_point()
}

// A drag that leaves the sheet stays at its edge, where the corner can be reached again.
fn spot_of(event: PointerEvent) -> Point {
  on_sheet = point(event.x.clamp(0.0, event.width), event.y.clamp(0.0, event.height))
  @corner + on_sheet * (@size.x / event.width)
}

fn press(event: PointerEvent) {
  pixels = if event.touch { 14.0 } else { 8.0 }
  if event.button == 0 {
    tracer.press(event.id, spot_of(event), pixels * @size.x / event.width)
  }
}

// The keyboard has a pen, which is one more pointer. Its steps divide the sheet into 400 by 300,
// so they're millimeters until the sheet is scaled.
const pen_id = -2
const steps_across = 400.0
const pen_reach = 4.0

pub view TracingSheet(on.files: List<File>) {
  var pen = point(200.0, 150.0)
  live pen_step = @size.x / steps_across
  live pen_spot = @corner + @pen * @pen_step

  fn press_key(event: KeyEvent) {
    if is_pen_key(event) {
      if not event.repeat { tracer.press(pen_id, @pen_spot, pen_reach * @pen_step) }
    } else {
      direction = keys.arrow_of(event) else return
      steps = if event.shift { 1.0 } else { 10.0 }
      moved = @pen + point(F64(direction.columns), F64(direction.rows)) * steps
      @pen = point(moved.x.clamp(0.0, steps_across), moved.y.clamp(0.0, steps_across * 0.75))
      tracer.follow(pen_id, @pen_spot)
    }

    event.prevent_default()
  }

  <uploads.DropZone class="sheet" on.files={on.files(value)}>
    if @tracing.photo is some(photo) { <img file={photo} alt="Your photo of the tool"/> }
    <svg
      id="tracing"
      role="application"
      tabindex="0"
      aria-label="Tracing sheet"
      aria-describedby="pen-help"
      viewBox="{@corner.x} {@corner.y} {@size.x} {@size.y}"
      on.pointerdown={press(event)}
      on.pointermove={tracer.follow(event.id, spot_of(event))}
      on.pointerup={tracer.release(event.id)}
      on.pointercancel={tracer.cancel_press()}
      on.keydown={press_key(event)}
      on.keyup={if is_pen_key(event) { tracer.release(pen_id) }}
      on.blur={tracer.release(pen_id)}
    >
      if not tracer.needs_length { <Grid/> }
      <path class="shape" d={path_of(@closed_rings)}/>
      if @tracing.is_open and @tracing.rings.last() is some(ring) {
        <polyline class="line" points={ring.map(pair).join(" ")}/>
      }
      if tracer.step == :outline { <Corners/> }
      if @balance_point is some(balance) {
        if @tracing.mark is some(mark) { <path class="arm" d="M{pair(mark)} {pair(balance)}"/> }
        <BalanceSign at={balance} radius={@handle * 1.5}/>
      }
      if @tracing.mark is some(mark) {
        <circle class="mark" cx={mark.x} cy={mark.y} r={@handle * 1.4}/>
      }
      <path
        class="pen"
        d="M-2,0H2M0,-2V2"
        transform="translate({pair(@pen_spot)}) scale({@handle})"
      />
    </svg>
    <p id="pen-help">
      "The arrow keys move the pen, finely with Shift. Space clicks, and drags while it's held."
    </p>
  </uploads.DropZone>
}

fn is_pen_key(event: KeyEvent) -> Bool { event.key is " " | "Enter" }

view Grid() {
  <defs>
    <pattern id="squares" width="10" height="10" patternUnits="userSpaceOnUse">
      <path class="square" d="M0,10V0H10" stroke-width={@handle / 3.0}/>
    </pattern>
  </defs>
  <rect fill="url(#squares)" x={@corner.x} y={@corner.y} width={@size.x} height={@size.y}/>
}

view Corners() {
  for ring, spots in @tracing.rings key ring {
    for index, spot in spots key index {
      is_start = @tracing.is_open and ring == @tracing.rings.size - 1 and index == 0
      <circle
        class="corner"
        class.start={is_start}
        class.active={tracer.active_corner == CornerId { ring, index }}
        cx={spot.x}
        cy={spot.y}
        r={if is_start { @handle * 1.5 } else { @handle * 0.8 }}
      />
    }
  }
}
