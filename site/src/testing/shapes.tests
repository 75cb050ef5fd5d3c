// Outlines with whole-number corners.
import ../geometry/point { Point, point }

pub fn corners(pairs: [(Int, Int)]) -> List<Point> { pairs.map(((x, y)) => point(F64(x), F64(y))) }

pub fn box(left: Int, top: Int, right: Int, bottom: Int) -> List<Point> {
  corners([(left, top), (right, top), (right, bottom), (left, bottom)])
}
