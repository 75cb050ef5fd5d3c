// An id means a tool only on one board: it's used again, and reading a plan numbers the tools
// afresh. So whatever has to remember a tool keeps its serial, which this tab never gives another.
import ../rules/matching
import ../rules/plan { Plan }

pub type Serial { number: Int }

// A plan, with a serial for each id on its board.
pub type Version { pub readonly plan: Plan, serials: Map<Int, Serial> }

// New serials count down from here, so they never meet the first version's, which are its ids.
var last_number = 0

pub fn first_version(plan: Plan) -> Version {
  Version { plan, serials: Map.of(plan.board.places.keys(), id => (id, Serial { number: id })) }
}

pub fn Version.serial_of(self, id: Int) -> Serial? { @serials.get(id) }

pub fn Version.id_of(self, serial: Serial) -> Int? {
  @serials.keys().first_where(id => @serials[id] == serial)
}

// For a plan that was made from `before`, where an id still means the same tool.
pub fn changed(before: Version, plan: Plan) -> Version {
  numbered(plan, id => before.serial_of(id))
}

// For a plan that has been read, whose ids have nothing to do with those of `before`.
pub fn matched(before: Version, plan: Plan) -> Version {
  former_ids = matching.former_ids(before.plan.board, plan.board)
  numbered(plan, id => before.serial_of(try former_ids.get(id)))
}

// A tool keeps the serial that `known` gives for its id, or else gets a new one.
fn numbered(plan: Plan, known: fn(Int) -> Serial?) -> Version {
  var serials = Map<Int, Serial>()
  for id, _ in plan.board.places { serials[id] = known(id) else new_serial() }
  Version { plan, serials }
}

fn new_serial() -> Serial {
  @last_number -= 1
  Serial { number: @last_number }
}
