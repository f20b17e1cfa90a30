// A data table names each column by a field of its rows, but an inventory's columns are only known
// as the page runs. So a row has its cells in a list, and such a column's field is its position.
import extra/data_table
import ../rules/inventory { Column, Machine }

pub fn cells_of(machine: Machine, columns: [Column]) -> List<Text> {
  columns.map(column => machine.cell(column.name))
}

// A table can't read these cells itself, so it can only offer to sort them if its caller does that.
pub fn cell_columns(
  columns: [Column],
  is_sorted_by_caller: Bool = false,
) -> List<data_table.Column> {
  List.filled_by(
    columns.size,
    at => data_table.column(
      "{at}",
      columns[at].name,
      sortable: is_sorted_by_caller,
      has_data: is_sorted_by_caller,
    ),
  )
}

// Returns none for one of the row's own fields, such as its name.
pub fn position_of(field: Str) -> Int? { field.to_int() }

pub fn cell_in(cells: [Text], field: Str) -> Text {
  if position_of(field) is some(at) { cells.get(at) else "" } else { "" }
}
