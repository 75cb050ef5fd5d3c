// The kinds of hook. A hook's seat is the point that its tool hangs from.
import json { Json }
import ../geometry/point { Point, point }
import ../geometry/rect { Rect, millimeters }
import ./panel { Hole, pitch }

pub type PegCount = Int where 1 <= it <= 2

// A hook's pegs fill a block of holes, `across` by `down`. Its lip is in tenths of a millimeter.
pub table Hook | label: Str    | across: PegCount | down: PegCount | lip: u8 {
  peg          | "Angled peg"  | 1                | 2              | 60
  j_hook       | "J hook"      | 1                | 2              | 130
  heavy        | "Heavy hook"  | 2                | 2              | 250
  ring         | "Ring holder" | 2                | 1              | 0
}

pub Hook is Json

// How far a hook's wire reaches past the middle of a hole, and how far its seat is below the pegs.
const wire = 40
const drop = 100

// Where the seat is, from the middle of the top left peg.
pub fn Hook.seat_x(self) -> Int { (@across - 1) * pitch / 2 }
pub fn Hook.seat_y(self) -> Int { (@down - 1) * pitch + drop }
pub fn Hook.seat(self) -> Point { point(millimeters(@seat_x()), millimeters(@seat_y())) }

// The room that the hook itself takes, measured from its seat.
pub fn Hook.body(self) -> Rect {
  Rect { left: -@seat_x() - wire, top: -@seat_y() - wire, right: @seat_x() + wire, bottom: wire }
}

// The holes that the hook goes into, in reading order, if its top left peg is in `first`.
pub fn Hook.pegs(self, first: Hole) -> List<Hole> {
  claim result.size == @across * @down
  claim every hole: Hole {
    result.has(hole)
      == (0 <= hole.column - first.column < @across and 0 <= hole.row - first.row < @down)
  }

  right = Hole { column: first.column + 1, row: first.row }
  below = Hole { column: first.column, row: first.row + 1 }
  match self {
    :peg | :j_hook => [first, below]
    :heavy => [first, right, below, Hole { column: right.column, row: below.row }]
    :ring => [first, right]
  }
}

// The lift rule keeps tools clear of `body`, so that has to reach 4 mm past the seat and each peg.
pub proof fn body_takes_in_the_wire(hook: Hook, first: Hole, x: Int, y: Int) {
  require first.column < 200 and first.row < 200 and -40 <= x <= 40 and -40 <= y <= 40
  claim hook.body().has(x, y)
  claim if hook.pegs(first) returns pegs {
    every peg in pegs {
      hook.body()
        .has(peg.x() - first.x() - hook.seat_x() + x, peg.y() - first.y() - hook.seat_y() + y)
    }
  }
}

test "a hook has a peg for each hole of its block" {
  hook = each(Hook.all)
  pegs = hook.pegs(Hole { column: 4, row: 7 })
  expect pegs.size == hook.across * hook.down and Set.of(pegs).size == pegs.size
  expect pegs.all(peg => 4 <= peg.column < 4 + hook.across and 7 <= peg.row < 7 + hook.down)
}
