// The hooks to buy, and where each one goes.
import browser
import csv
import fields
import extra/data_table { Query, column }
import ../rules/hook_list
import ../rules/wording
import ../state/workshop

data PurchaseRow is fields.Fields { hook: Text, per_board: Int, total: Int }
data FittingRow is fields.Fields { id: Int, holes: Text, tool: Text, job: Text, hook: Text }

live purchase_rows = hook_list.purchases(workshop.plan).map(line => {
  PurchaseRow { hook: line.hook.label, per_board: line.per_board, total: line.total }
})

live fitting_rows = hook_list.fittings(workshop.board).map(line => {
  holes = wording.listed(line.holes)
  FittingRow { id: line.id, holes, tool: line.tool, job: line.job.label, hook: line.hook.label }
})

// A printout can't turn a table's pages, so there's one, with room for more hooks than any board.
const one_page = Query { page_size: 10_000 }

pub view Purchases() {
  live columns = [
    column("hook", "Hook", sortable: false),
    column("per_board", "Each board", sortable: false),
    column("total", "For {workshop.plan.benches.with_noun("bench", "benches")}", sortable: false),
  ]
  live table = data_table.table(@purchase_rows, row => copy row.hook, @columns)

  <data_table.Table id="purchases" table={@table} label="Hooks to buy" cards={false}/>
}

pub view Fittings() {
  var query = one_page
  live columns = [
    column("holes", "Holes", sortable: false),
    column("tool", "Tool"),
    column("job", "Job"),
    column("hook", "Hook"),
  ]
  live table =
    data_table.table(@fitting_rows, row => "{row.id}", @columns, @query, on.query: @query = value)

  <data_table.Table id="fittings" table={@table} label="Where each hook goes" cards={false}/>
}

pub fn download_csv() {
  var writer = csv.Writer.for_people(',')
  writer.write_row(["Holes", "Tool", "Job", "Hook"])
  for row in @fitting_rows { writer.write_row([row.holes, row.tool, row.job, row.hook]) }

  // Excel needs this mark to read the names as UTF-8.
  Files.download(File(["\u{feff}{writer.take_text()}"], "hook-list.csv"))
}
