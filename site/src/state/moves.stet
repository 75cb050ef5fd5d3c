// The tools that a fixture has just moved. Any later change to the plan dismisses them.
import ../rules/refit { Move }

pub var latest = List<Move>()

internal fn report(moved: List<Move>) { @latest = moved }
pub fn dismiss() { @latest = [] }
