// A position in millimeters, with y pointing down.
import json { Json }

pub data Point { x: F64 = 0.0, y: F64 = 0.0 }
pub Point is vector
pub Point is Json

pub fn point(x: F64, y: F64) -> Point { Point { x, y } }

pub fn Point.length(self) -> F64 { @dot(self).sqrt() }
pub fn Point.distance_to(self, other: Point) -> F64 { (other - self).length() }
pub fn Point.dot(self, other: Point) -> F64 { @x * other.x + @y * other.y }

// This is positive if `other` lies clockwise from self, as seen on the screen.
pub fn Point.cross(self, other: Point) -> F64 { @x * other.y - @y * other.x }

// Turns the point clockwise about the origin, as SVG's `rotate` does.
pub fn Point.rotated(self, degrees: F64) -> Point {
  (sine, cosine) = (degrees.to_radians().sin(), degrees.to_radians().cos())
  point(@x * cosine - @y * sine, @x * sine + @y * cosine)
}

// The nearest point of the upright box that has these corners.
pub fn Point.clamped(self, low: Point, high: Point) -> Point {
  point(@x.clamp(low.x, high.x), @y.clamp(low.y, high.y))
}

expect point(1.0, 0.0).rotated(90.0).distance_to(point(0.0, 1.0)) < 0.000001
expect point(1.0, 1.0).distance_to(point(4.0, 5.0)) == 5.0
