// The fixtures' shapes, on the board and on the map.
import ../rules/fixture { Fixture }
import ../rules/panel { Panel }
import ./framing { extent_of, shown_part }

// Fixtures are hatched and square, as no tool is. One that's cut short has a dashed outline.
pub view FixtureShapes(panel: Panel, in_the_way: Fixture? = none) {
  if panel.fixtures.is_empty() { return }
  <defs>
    <pattern
      id="hatch"
      width="9"
      height="9"
      patternUnits="userSpaceOnUse"
      patternTransform="rotate(45)"
    >
      <rect class="ground" width="9" height="9"/>
      <rect class="stripe" width="2" height="9"/>
    </pattern>
  </defs>

  // The largest are at the back, where they hide no others.
  for i, fixture in panel.fixtures.sorted_by(it => -it.width * it.height) key i {
    part = shown_part(panel, fixture)
    <rect
      class="fixture"
      class.cut={part != extent_of(fixture)}
      class.in-the-way={in_the_way == fixture}
      fill="url(#hatch)"
      x={part.low.x}
      y={part.low.y}
      width={part.size().x}
      height={part.size().y}
    />
  }
}
