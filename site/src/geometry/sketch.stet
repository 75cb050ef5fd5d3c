// Short ways to write down the outlines of the built-in tools.
import ./point { Point, point }

data Corner { at: Point, rounding: F64 }

// Reads corners such as "0,0 20,0,5 20,80". A third number rounds the corner over that distance.
pub fn line(text: Str) -> List<Point> { rounded(read_corners(text)) }

// The same for the right half of a shape, from top to bottom. The left half mirrors it.
pub fn mirrored(text: Str) -> List<Point> {
  right = read_corners(text)
  left = right.reversed().filter(corner => corner.at.x != 0.0)
  rounded(right + left.map(corner => Corner { ..corner, at: point(-corner.at.x, corner.at.y) }))
}

// Angles are in degrees, clockwise from three o'clock.
pub fn arc(center: Point, radius: F64, from: F64, to: F64) -> List<Point> {
  steps = ((to - from).abs() / 15.0).ceil().to_int_clamped(1, 24)
  List.filled_by(steps + 1, step => {
    center + point(radius, 0.0).rotated(from + (to - from) * F64(step) / F64(steps))
  })
}

pub fn circle(x: F64, y: F64, radius: F64) -> List<Point> {
  List.filled_by(16, step => point(x, y) + point(radius, 0.0).rotated(22.5 * F64(step)))
}

// The open end of a wrench whose handle is above it, from the right of its neck to the left.
pub fn jaw(y: F64, radius: F64, gap: F64, tilt: F64 = 0.0) -> List<Point> {
  (center, half) = (point(0.0, y), gap / 2.0)
  opening = (half / radius).asin().to_degrees()
  slot = [point(half, 2.0), point(half / 2.0, -3.0), point(-half / 2.0, -3.0), point(-half, 2.0)]
  arc(center, radius, -45.0, 90.0 + tilt - opening)
    + slot.map(corner => center + corner.rotated(tilt))
    + arc(center, radius, 90.0 + tilt + opening, 225.0)
}

fn read_corners(text: Str) -> List<Corner> {
  text.words().list().map(word => {
    numbers = word.split(',').list().map(part => part.to_float() else panic("not a number"))
    Corner { at: point(numbers[0], numbers[1]), rounding: numbers.get(2) else 0.0 }
  })
}

fn rounded(corners: [Corner]) -> List<Point> {
  var points = List<Point>()
  for i, corner in corners {
    if corner.rounding == 0.0 {
      points.push(corner.at)
      continue
    }

    start = toward(corner, corners[(i + corners.size - 1) % corners.size].at)
    end = toward(corner, corners[(i + 1) % corners.size].at)
    for t in [0.0, 0.25, 0.5, 0.75, 1.0] {
      points.push(start * (1.0 - t).powi(2) + corner.at * (2.0 * t * (1.0 - t)) + end * (t * t))
    }
  }

  points
}

// A curve takes under half of an edge, so that it never meets the curve at the other end.
fn toward(corner: Corner, neighbor: Point) -> Point {
  along = neighbor - corner.at
  corner.at + along * min(corner.rounding / along.length(), 0.45)
}

expect mirrored("0,0 5,2 3,9") == line("0,0 5,2 3,9 -3,9 -5,2")
expect line("0,0 20,0,4 20,20")[1..6] == line("16,0 17.75,0.25 19,1 19.75,2.25 20,4")
