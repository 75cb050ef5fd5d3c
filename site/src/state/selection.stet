// Which tool is selected.
import ./serials { Serial }
import ./workshop

var chosen: Serial? = none

// The selected tool, for as long as it's on the board.
pub live id: Int? = if @chosen is some(serial) { workshop.version.id_of(serial) } else { none }

pub fn select(tool_id: Int) { @chosen = workshop.version.serial_of(tool_id) }
pub fn clear() { @chosen = none }
