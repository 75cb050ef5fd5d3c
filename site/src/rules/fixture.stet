// Something on the board or near it that nothing can hang or pass in front of, such as a socket.
import json { Json }
import ../geometry/point { Point }
import ../geometry/rect { Rect }

const longest_name = 40

// These are in millimeters, right and down from the board's top left corner.
const least_position = -1000
const most_position = 3000
const most_span = 4000

pub const name_rule = "must have 1 to {longest_name} characters"
pub const position_rule = "must be a whole number from {least_position} to {most_position}"
pub const span_rule = "must be a whole number from 1 to {most_span}"

// A `where` can't take its message from a constant, so a test compares these with the rules above.
pub type Name = Text
  where not it.is_blank() and it.char_count() <= longest_name, "must have 1 to 40 characters"

pub type Position = Int
  where least_position <= it <= most_position, "must be a whole number from -1000 to 3000"

pub type Span = Int where 1 <= it <= most_span, "must be a whole number from 1 to 4000"

pub data Fixture is Json { name: Name, left: Position, top: Position, width: Span, height: Span }

pub fn Fixture.area(self) -> Rect {
  Rect {
    left: @left * 10,
    top: @top * 10,
    right: (@left + @width) * 10,
    bottom: (@top + @height) * 10,
  }
}

// Whether a point of the wall, in millimeters, is in the fixture or on its border.
pub spec fn Fixture.has(self, spot: Point) -> Bool {
  F64(@left) <= spot.x <= F64(@left + @width) and F64(@top) <= spot.y <= F64(@top + @height)
}
