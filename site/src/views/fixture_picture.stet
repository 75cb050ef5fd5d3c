// The fixtures and their names, on the board and on the map. Lengths are in millimeters.
import ../geometry/point { Point, point }
import ../geometry/polygon { Extent }
import ../rules/fixture { Fixture }
import ../rules/panel { Panel }
import ./panel_picture { frame }
import ./tool_picture { pair }

const font_size = 16.0
const line_height = 20.0
const letter_width = 0.6 * font_size

// How far the picture reaches past the board. If a fixture is off the board, there's a band round
// the frame, where its name covers no row's letter or column's number.
pub fn margin(panel: Panel) -> F64 {
  sheet = Extent { low: Point {}, high: panel.size() }
  if panel.fixtures.all(it => encloses(sheet, extent_of(it))) { frame } else { 2.0 * frame }
}

fn extent_of(fixture: Fixture) -> Extent {
  area = fixture.area()
  Extent { low: area.corner(), high: area.corner() + area.size() }
}

fn encloses(outer: Extent, inner: Extent) -> Bool {
  outer.low.x <= inner.low.x
    and inner.high.x <= outer.high.x
    and outer.low.y <= inner.low.y
    and inner.high.y <= outer.high.y
}

// As much of a fixture as is in the picture. One that's beyond it becomes a strip along its edge.
fn shown(panel: Panel, fixture: Fixture) -> Extent {
  (whole, size, reach) = (extent_of(fixture), panel.size(), 2.0 * frame)
  if encloses(Extent { low: Point {} - reach, high: size + reach }, whole) { return whole }
  Extent {
    low: clamped(whole.low, Point {} - reach, size + frame),
    high: clamped(whole.high, Point {} - frame, size + reach),
  }
}

fn clamped(spot: Point, low: Point, high: Point) -> Point {
  point(spot.x.clamp(low.x, high.x), spot.y.clamp(low.y, high.y))
}

// Fixtures are hatched and square, as no tool is. One that's cut short has a dashed outline.
pub view FixtureShapes(panel: Panel, in_the_way: Fixture? = none) {
  if panel.fixtures.is_empty() { return }
  <defs>
    <pattern
      id="hatch"
      width="9"
      height="9"
      patternUnits="userSpaceOnUse"
      patternTransform="rotate(45)"
    >
      <rect class="ground" width="9" height="9"/>
      <rect class="stripe" width="2" height="9"/>
    </pattern>
  </defs>

  // The largest are at the back, where they hide no others.
  for i, fixture in panel.fixtures.sorted_by(it => -it.width * it.height) key i {
    part = shown(panel, fixture)
    <rect
      class="fixture"
      class.cut={part != extent_of(fixture)}
      class.in-the-way={in_the_way == fixture}
      fill="url(#hatch)"
      x={part.low.x}
      y={part.low.y}
      width={part.size().x}
      height={part.size().y}
    />
  }
}

// A label that's turned reads upward.
data Label { middle: Point, length: F64, is_turned: Bool }

// There's a space at each end, so that two names don't read as one.
fn Label.size(self) -> Point {
  spaced = @length + 2.0 * letter_width
  if @is_turned { point(line_height, spaced) } else { point(spaced, line_height) }
}

fn Label.overlaps(self, other: Label) -> Bool {
  (between, reach) = (@middle - other.middle, (@size() + other.size()) / 2.0)
  between.x.abs() < reach.x and between.y.abs() < reach.y
}

// Where a fixture's name would best go, and the way that it steps aside for another's.
fn wanted_label(panel: Panel, fixture: Fixture) -> (Label, Point) {
  (part, size) = (shown(panel, fixture), panel.size())
  (middle, room) = (part.middle(), part.size())
  length = min(F64(fixture.name.char_count()) * letter_width, min(size.x, size.y))
  (across, down) = (point(line_height + 1.0, 0.0), point(0.0, line_height + 1.0))

  // Off the board, it's in the band at the nearest edge.
  beyond = point(max(-middle.x, middle.x - size.x), max(-middle.y, middle.y - size.y))
  if beyond.x > max(beyond.y, 0.0) {
    x = if middle.x < 0.0 { -1.5 * frame } else { size.x + 1.5 * frame }
    return (Label { middle: point(x, middle.y), length, is_turned: true }, down)
  }

  if beyond.y > 0.0 {
    y = if middle.y < 0.0 { -1.5 * frame } else { size.y + 1.5 * frame }
    return (Label { middle: point(middle.x, y), length, is_turned: false }, across)
  }

  // On the board, it's along the fixture, or below one that it would hide.
  if room.x >= length { return (Label { middle, length, is_turned: false }, down) }
  if room.y >= length { return (Label { middle, length, is_turned: true }, across) }
  below = point(middle.x, part.high.y + line_height / 2.0)
  (Label { middle: below, length, is_turned: false }, down)
}

fn labels(panel: Panel) -> List<Label> {
  reach = margin(panel)
  picture = Extent { low: Point {} - reach, high: panel.size() + reach }
  var placed = List<Label>()
  for fixture in panel.fixtures {
    (wanted, step) = wanted_label(panel, fixture)
    placed.push(clear_of(placed, wanted, step, picture))
  }

  placed
}

// Fixtures may overlap, so a name takes the nearest free spot in its line, if there is one.
fn clear_of(others: [Label], wanted: Label, step: Point, picture: Extent) -> Label {
  half = wanted.size() / 2.0
  allowed = Extent { low: picture.low + half, high: picture.high - half }
  start = Label { ..wanted, middle: clamped(wanted.middle, allowed.low, allowed.high) }
  for steps in 0..(picture.size().length() / line_height).to_int_clamped() {
    for way in [1.0, -1.0] {
      spot = Label { ..start, middle: start.middle + step * (way * F64(steps)) }
      is_in_picture = spot.middle == clamped(spot.middle, allowed.low, allowed.high)
      if is_in_picture and not others.any(other => spot.overlaps(other)) { return spot }
    }
  }

  start
}

pub view FixtureNames(panel: Panel) {
  for i, label in labels(panel) key i {
    <text
      class="fixture-name"
      transform="translate({pair(label.middle)}) rotate({if label.is_turned { -90 } else { 0 }})"
      style.font-size="{font_size}px"
      textLength={label.length}
      lengthAdjust="spacingAndGlyphs"
    >
      {panel.fixtures[i].name}
    </text>
  }
}
