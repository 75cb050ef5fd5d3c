// The plan that's on show, which is what the views read.
import ../rules/board { Board }
import ../rules/fixture { Fixture }
import ../rules/groups
import ../rules/plan { Plan }
import ./browser_copy
import ./serials { Version }

pub var version = serials.first_version(browser_copy.restored())

pub live plan: Plan = @version.plan
pub live board: Board = @plan.board
pub live fixtures: List<Fixture> = @board.panel.fixtures
pub live strays = groups.strays(@board)

// This is for history.stet, which keeps Undo and the browser's copy in step with it.
internal fn show(other: Version) { @version = other }
