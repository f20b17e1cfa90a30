// The machines as a table, to search, to filter and to mark several at once. Its columns are only
// known as the page runs, so this file answers the table's queries as a server would.
import fields
import text_search
import extra/data_table { DataTable, FilterOption, Query }
import extra/text_order
import widgets/menus
import ../rules/inventory { Column, Inventory, Mark }
import ../rules/standing { Judged, Standing }
import ../workbench
import ./cell_fields { cell_columns, cell_in, cells_of, position_of }

data Row { name: Text, status: Standing, cells: List<Text> }
Row is fields.Fields

fn row_for(judged: Judged, columns: [Column]) -> Row {
  cells = cells_of(judged.machine, columns)
  Row { name: judged.machine.name, status: judged.standing, cells }
}

fn table_columns(columns: [Column], shows_status: Bool) -> List<data_table.Column> {
  var shown: List<data_table.Column> = [data_table.column("name", "Machine")]
  options = Standing.all.map(each => FilterOption { value: each.name, label: each.title })
  if shows_status {
    shown.push(data_table.column("status", "Status", options: options))
  }

  shown + cell_columns(columns, is_sorted_by_caller: true)
}

fn matching(rows: [Row], query: Query) -> List<Row> {
  (words, statuses) = (query.search_words(), query.filter_values("status"))
  rows.filter(row => {
    (statuses.is_empty() or statuses.has(row.status.name))
      and words.all(word => text_search.contains("{row.name} {row.cells.join(" ")}", word))
  })
}

fn in_order(take rows: List<Row>, query: Query, inventory: Inventory) -> List<Row> {
  order = query.order("name")
  if position_of(order.field) is some(at) and inventory.columns.get(at) is some(column) {
    var ranks = Map<Text, Int>()
    for rank, value in inventory.values_of(column) { ranks[value] = rank }
    rows.sort_by(row => ranks[row.cells[at]])
  } else if order.field == "status" {
    rows.sort_by(row => Int(row.status))
  } else {
    text_order.sort_by(edit rows, row => row.name)
  }

  if order.is_descending { rows.reverse() }
  rows
}

pub view MachineTable(machines: List<Judged>, label: Str, empty: Str, shows_status: Bool) {
  var query = Query {}
  live rows = machines.map(each => row_for(each, workbench.inventory.columns))
  live found = @query.page_of(in_order(matching(@rows, @query), @query, workbench.inventory))
  live columns = table_columns(workbench.inventory.columns, shows_status)
  live table = data_table.table(
    @found.rows,
    row => row.name,
    @columns,
    @query,
    default_sort: "name",
    selectable: true,
    server_total: @found.total,
    on.query: @query = value,
  )
  live selected = @table.selected_rows().map(row => row.name)

  fn mark_selected(mark: Mark) {
    workbench.apply(:mark(@selected, mark))
    @table.clear_selection()
  }

  <DataTable table={@table} label={label} empty={empty} class="machines">
    view buttons() {
      if not @selected.is_empty() {
        <menus.Menu class="primary">
          view label() { "Mark {@selected.size} as…" }
          for mark in [Mark.needy, :fine, :untested] {
            <menus.MenuItem on.click={mark_selected(mark)}>{mark.title}</menus.MenuItem>
          }
        </menus.Menu>
      }
    }
    view cell(row, field) { <Cell row={row} field={field}/> }
  </DataTable>
}

view Cell(row: Row, field: Text) {
  match field {
    "name" => <button class="link" on.click={workbench.open_machine(row.name)}>{row.name}</button>
    "status" => <span class="standing" data-standing={row.status}>{row.status.title}</span>
    else => "{cell_in(row.cells, field)}"
  }
}
