// The whole document: one board, and how many benches get a copy of it.
import ./board { Board }
import ./catalog
import ./design { Design }
import ./panel { Hole, Panel }
import ./tidy
import ./tool { Tool }
import ./tool_set { Tools }

pub type Benches = Int where 1 <= it <= 99, "There can be 1 to 99 benches."

pub data Plan { board: Board, benches: Benches }

pub fn catalog_tools() -> List<Frozen<Tool>> {
  claim every tool in result { tool.is_held }

  catalog.designs.map(catalog_tool)
}

fn catalog_tool(design: Design) -> Frozen<Tool> {
  tool = Tool(design) catch _ { panic("the catalog is tested") }
  if not tool.is_held { panic("the catalog's marks are tested") }
  Frozen.of(tool)
}

// What a first visit shows: a standard sheet with a screw near each corner, and the whole catalog.
pub fn example() -> Plan {
  screws = [(0, 0), (47, 0), (0, 23), (47, 23)].map(((column, row)) => Hole { column, row })
  var tools = Tools()
  for i, tool in catalog_tools() { tools[i + 1] = tool }
  board = tidy.arrange(Panel { columns: 48, rows: 24, blocked: screws }, tools)
    else panic("the catalog fits a standard sheet")
  Plan { board, benches: 4 }
}
