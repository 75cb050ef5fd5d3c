// A plan as it's stored, and as it goes in a file. Reading one hangs every tool afresh, so that
// text that has been edited by hand can't get past the rules.
import json { Json }
import ./board { Board }
import ./design { Design }
import ./panel { Hole, Panel }
import ./place { Place }
import ./plan { Benches, Plan }
import ./tool { Tool }
import ./wording

pub data SavedPlan is Json { panel: Panel, benches: Benches, tools: List<SavedTool> }
pub data SavedTool is Json { design: Design, hole: Hole, is_pinned: Bool = false }

pub spec fn SavedTool.is_of(self, board: Board, id: Int) -> Bool {
  board.places.has(id)
    and identical(@design, board.places[id].tool.design)
    and @hole == board.places[id].hole
    and @is_pinned == board.pinned.has(id)
}

pub data Unusable { why: Text }

pub fn save(plan: Plan) -> SavedPlan {
  claim identical(result.panel, plan.board.panel) and result.benches == plan.benches
  claim result.tools.size == plan.board.places.size
  claim every i, id in plan.board.places.keys().sorted() { result.tools[i].is_of(plan.board, id) }

  places = plan.board.places
  tools = places.keys().sorted().map(id => {
    SavedTool {
      design: places[id].tool.design,
      hole: places[id].hole,
      is_pinned: plan.board.pinned.has(id),
    }
  })

  SavedPlan { panel: plan.board.panel, benches: plan.benches, tools }
}

pub fn restore(saved: SavedPlan) -> Plan fails Unusable {
  // A plan is opened whole or not at all.
  claim if succeeds {
    identical(result.board.panel, saved.panel)
      and result.benches == saved.benches
      and has_just(result.board, saved.tools)
  }

  var board = Board(saved.panel)
  for i, entry in saved.tools {
    invariant identical(board.panel, saved.panel) and has_just(board, saved.tools[..i])

    name = entry.design.name
    tool = Tool(entry.design) catch flaw { fail Unusable { why: "{name}: {flaw.advice}" } }
    if not saved.panel.is_in_grid(entry.hole) { fail Unusable { why: "{name} is off the board." } }
    place = Place { tool: Frozen.of(tool), hole: entry.hole }
    board.hang(i + 1, place) catch refusal {
      reason = wording.reason(board, place, refusal)
      fail Unusable { why: "{name} couldn't be hung at {wording.holes(place)}. {reason}" }
    }

    board.set_pinned(i + 1, entry.is_pinned)
  }

  Plan { board, benches: saved.benches }
}

// The board has these tools, numbered from 1, and no others.
pub spec fn has_just(board: Board, tools: [SavedTool]) -> Bool {
  every id: Int {
    if board.places.has(id) {
      1 <= id <= tools.size and tools[id - 1].is_of(board, id)
    } else {
      not (1 <= id <= tools.size)
    }
  }
}

pub fn to_text(plan: Plan) -> Text { json.encode(save(plan)) }

pub fn from_text(text: Str) -> Plan fails Unusable {
  saved = json.decode<SavedPlan>(text) catch problem {
    if problem.path.starts_with("panel.fixtures") {
      fail Unusable { why: "A fixture isn't valid: {problem}." }
    }

    fail Unusable { why: "It isn't a tool board plan." }
  }

  restore(saved)
}

// Gives none unless the text is a plan that keeps the rules.
pub fn read_checked(text: Str) -> SavedPlan? {
  save(from_text(text) catch _ { return none })
}
