// Lays out the fixtures' names, on the board and on the map. Lengths are in millimeters.
import ../geometry/point { Point, point }
import ../geometry/polygon { Extent }
import ../rules/fixture { Fixture }
import ../rules/panel { Panel }
import ./framing { frame, margin, shown_part }
import ./lettering
import ./tool_picture { pair }

const font_size = 16.0
const line_height = 20.0
const letter_width = lettering.forced_letter * font_size

// A label that's turned reads upward.
data Label { middle: Point, length: F64, is_turned: Bool }

// There's a space at each end, so that two names don't read as one.
fn Label.size(self) -> Point {
  spaced = @length + 2.0 * letter_width
  if @is_turned { point(line_height, spaced) } else { point(spaced, line_height) }
}

fn Label.overlaps(self, other: Label) -> Bool {
  (between, reach) = (@middle - other.middle, (@size() + other.size()) / 2.0)
  between.x.abs() < reach.x and between.y.abs() < reach.y
}

// Where a fixture's name would best go, and the way that it steps aside for another's.
fn wanted_label(panel: Panel, fixture: Fixture) -> (Label, Point) {
  (part, size) = (shown_part(panel, fixture), panel.size())
  (middle, room) = (part.middle(), part.size())
  length = min(F64(fixture.name.char_count()) * letter_width, min(size.x, size.y))
  (across, down) = (point(line_height + 1.0, 0.0), point(0.0, line_height + 1.0))

  // Off the board, it's in the band at the nearest edge.
  beyond = point(max(-middle.x, middle.x - size.x), max(-middle.y, middle.y - size.y))
  if beyond.x > max(beyond.y, 0.0) {
    x = if middle.x < 0.0 { -1.5 * frame } else { size.x + 1.5 * frame }
    return (Label { middle: point(x, middle.y), length, is_turned: true }, down)
  }

  if beyond.y > 0.0 {
    y = if middle.y < 0.0 { -1.5 * frame } else { size.y + 1.5 * frame }
    return (Label { middle: point(middle.x, y), length, is_turned: false }, across)
  }

  // On the board, it's along the fixture, or below one that it would hide.
  if room.x >= length { return (Label { middle, length, is_turned: false }, down) }
  if room.y >= length { return (Label { middle, length, is_turned: true }, across) }
  below = point(middle.x, part.high.y + line_height / 2.0)
  (Label { middle: below, length, is_turned: false }, down)
}

fn labels(panel: Panel) -> List<Label> {
  reach = margin(panel)
  picture = Extent { low: Point {} - reach, high: panel.size() + reach }
  var placed = List<Label>()
  for fixture in panel.fixtures {
    (wanted, step) = wanted_label(panel, fixture)
    placed.push(clear_of(placed, wanted, step, picture))
  }

  placed
}

// Fixtures may overlap, so a name takes the nearest free spot in its line, if there is one.
fn clear_of(others: [Label], wanted: Label, step: Point, picture: Extent) -> Label {
  half = wanted.size() / 2.0
  allowed = Extent { low: picture.low + half, high: picture.high - half }
  start = Label { ..wanted, middle: wanted.middle.clamped(allowed.low, allowed.high) }
  for steps in 0..(picture.size().length() / line_height).to_int_clamped() {
    for way in [1.0, -1.0] {
      spot = Label { ..start, middle: start.middle + step * (way * F64(steps)) }
      is_in_picture = spot.middle == spot.middle.clamped(allowed.low, allowed.high)
      if is_in_picture and not others.any(other => spot.overlaps(other)) { return spot }
    }
  }

  start
}

pub view FixtureNames(panel: Panel) {
  for i, label in labels(panel) key i {
    <text
      class="fixture-name"
      transform="translate({pair(label.middle)}) rotate({if label.is_turned { -90 } else { 0 }})"
      style.font-size="{font_size}px"
      textLength={label.length}
      lengthAdjust="spacingAndGlyphs"
    >
      {panel.fixtures[i].name}
    </text>
  }
}
