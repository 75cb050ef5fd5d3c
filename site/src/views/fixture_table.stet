// The fixtures' names and measurements, for the printout.
import fields
import extra/data_table { Query, column }
import ../state/workshop

// The measurements are text, so that they're printed as they were typed.
data FixtureRow is fields.Fields {
  index: Int,
  name: Text,
  left: Text,
  top: Text,
  width: Text,
  height: Text,
}

live rows = List.filled_by(workshop.fixtures.size, index => {
  it = workshop.fixtures[index]
  FixtureRow {
    index,
    name: it.name,
    left: "{it.left}",
    top: "{it.top}",
    width: "{it.width}",
    height: "{it.height}",
  }
})

// A printout can't turn a table's pages.
live one_page = Query { page_size: @rows.size + 1 }

pub view FixtureTable() {
  live columns = [
    column("name", "Fixture", sortable: false),
    column("left", "Left", sortable: false, numeric: true),
    column("top", "Top", sortable: false, numeric: true),
    column("width", "Width", sortable: false, numeric: true),
    column("height", "Height", sortable: false, numeric: true),
  ]
  live table = data_table.table(@rows, row => "{row.index}", @columns, @one_page)

  <data_table.Table id="fixture-table" table={@table} label="Fixtures" cards={false}/>
}
