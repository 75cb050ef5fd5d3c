// An outline that's being traced, corner by corner. All of it is in millimeters.
import ../geometry/point { Point, point }
import ../geometry/polygon
import ./design { Design, Grip, Job }
import ./hook { Hook }

pub data CornerId { ring: Size, index: Size }

pub data Tracing {
  // The outline, and then the cut-outs.
  rings: List<List<Point>> = [],
  // Whether the last ring is still being drawn.
  is_open: Bool = false,
  mark: Point? = none,
  // The part of the plane that's on show. It's three quarters as high as it's wide.
  sheet_corner: Point = Point {},
  sheet_width: F64 = 400.0,
  photo: File? = none,
  // A photo can be at any scale, so this is true from when one is added until a length is entered.
  needs_length: Bool = false,
}

pub fn Tracing.of(drawn: Design) -> Tracing {
  claim result.is_drawing_of(drawn)

  extent = polygon.extent(drawn.outline)
  width = max(extent.size().x, extent.size().y / 0.75) * 1.25
  Tracing {
    rings: [copy drawn.outline] + drawn.cutouts,
    mark: drawn.mark,
    sheet_corner: extent.middle() - point(width, width * 0.75) / 2.0,
    sheet_width: width,
  }
}

// The tool that has been traced, once it has an outline and a mark.
pub fn Tracing.design(self, name: Str, job: Job, hook: Hook, grip: Grip) -> Design? {
  claim (result is none) == (@rings.is_empty() or @is_open or @mark is none)
  claim if result is some(drawn) { @is_drawing_of(drawn) }

  if @rings.is_empty() or @is_open { return none }
  Design { name, job, hook, outline: @outline(), cutouts: @cutouts(), mark: try @mark, grip }
}

// Both have the same outline, cut-outs and mark, which are all that a tool's balance depends on.
pub spec fn Tracing.is_drawing_of(self, drawn: Design) -> Bool {
  @rings.size == 1 + drawn.cutouts.size
    and identical(@rings[0], drawn.outline)
    and (every i, cutout in drawn.cutouts { identical(@rings[i + 1], cutout) })
    and identical(@mark, some(drawn.mark))
}

pub fn Tracing.sheet_size(self) -> Point { point(@sheet_width, @sheet_width * 0.75) }
pub fn Tracing.outline(self) -> List<Point> { copy @rings.first() else [] }

pub fn Tracing.cutouts(self) -> List<List<Point>> {
  if @rings.is_empty() { [] } else { @rings[1..] }
}

pub fn Tracing.has_outline(self) -> Bool {
  @rings.size > if @is_open { 1 } else { 0 }
}

pub fn Tracing.length(self) -> F64 { polygon.span(@outline()) }

// Does what a press at this spot means, and returns the corner that can then be dragged. Anything
// within `reach` counts as pressed.
pub fn Tracing.press(edit self, spot: Point, reach: F64) -> CornerId? {
  if @corner_near(spot, reach) is some(corner) {
    is_start = @is_open and corner == CornerId { ring: @rings.size - 1, index: 0 }
    if not is_start or @rings[corner.ring].size < 3 { return corner }
    @close()
    return none
  }

  if not @is_open {
    if @edge_near(spot, reach) is some(after) {
      @rings[after.ring].insert(after.index, spot)
      return after
    }

    if @has_outline() and not polygon.contains(@outline(), spot) { return none }
    @rings.push([])
    @is_open = true
  }

  ring = @rings.size - 1
  @rings[ring].push(spot)
  CornerId { ring, index: @rings[ring].size - 1 }
}

// Ends the ring that's being drawn. If it doesn't enclose anything yet, it's dropped.
pub fn Tracing.close(edit self) {
  if @is_open and @rings[@rings.size - 1].size < 3 { _ = @rings.pop() }
  @is_open = false
}

pub fn Tracing.move_corner(edit self, corner: CornerId, spot: Point) {
  @rings[corner.ring][corner.index] = spot
}

// A cut-out goes once it has too few corners, but a closed outline keeps its last three.
pub fn Tracing.remove_corner(edit self, corner: CornerId) {
  is_being_drawn = @is_open and corner.ring == @rings.size - 1
  if @rings[corner.ring].size > if is_being_drawn { 1 } else { 3 } {
    _ = @rings[corner.ring].remove(corner.index)
  } else if is_being_drawn or corner.ring > 0 {
    _ = @rings.remove(corner.ring)
    @is_open = @is_open and not is_being_drawn
  }
}

pub fn Tracing.set_photo(edit self, photo: File) { (@photo, @needs_length) = (some(photo), true) }

// Scales the sheet along with the drawing, so that it stays over the photo that it was traced from.
pub fn Tracing.set_length(edit self, length: F64) {
  // The cut-outs and the mark grow by just as much as the outline.
  claim if old @length() < 1.0 {
    identical(self, old self)
  } else {
    @is_scaled(old self, length / old @length())
  }

  if @length() < 1.0 { return }
  factor = length / @length()
  @rings = @rings.map(ring => ring.map(corner => corner * factor))
  @mark = @mark.map(mark => mark * factor)
  @sheet_corner = @sheet_corner * factor
  @sheet_width *= factor
  @needs_length = false
}

pub spec fn Tracing.is_scaled(self, before: Tracing, factor: F64) -> Bool {
  identical(@mark, before.mark.map(mark => mark * factor))
    and @rings.size == before.rings.size
    and every i, ring in before.rings {
      @rings[i].size == ring.size
        and every j, corner in ring { identical(@rings[i][j], corner * factor) }
    }
}

fn Tracing.corner_near(self, spot: Point, reach: F64) -> CornerId? {
  @nearest(reach, (ring, index) => ring[index].distance_to(spot))
}

// Gives the corner at which the edge ends.
fn Tracing.edge_near(self, spot: Point, reach: F64) -> CornerId? {
  @nearest(reach, (ring, index) => {
    polygon.Edge { from: ring[(index + ring.size - 1) % ring.size], to: ring[index] }.distance_to(
      spot
    )
  })
}

fn Tracing.nearest(self, reach: F64, distance: fn([Point], Size) -> F64) -> CornerId? {
  var found: CornerId? = none
  var least = reach
  for ring, corners in @rings {
    for index in 0..corners.size {
      apart = distance(corners, index)
      if apart < least { (found, least) = (some(CornerId { ring, index }), apart) }
    }
  }

  found
}
