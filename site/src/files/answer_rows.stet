// Puts a file of answers in the inventory's terms, for rules/answers.stet to sort out.
import ../rules/answers { Row }
import ../rules/inventory { Inventory }
import ../rules/schools { School, is_school_heading, is_school_name_heading }
import ./reading { Reading }
import ./respelling { rename_column, with_earlier_columns, with_earlier_spellings }

// The file's school column is the one with the same heading, or else its first that's new. If the
// school's name has a column besides that, it's found in the same way.
pub fn rows_in(file: Reading, inventory: Inventory) -> List<Row> {
  var given = with_earlier_columns(file, inventory, []).inventory
  heading = schools.heading_in(inventory)
  adopt_heading(edit given, inventory, name => is_school_heading(name))
  adopt_heading(edit given, inventory, name => is_school_name_heading(name))

  machines = with_earlier_spellings(given, inventory, []).machines
  List.filled_by(machines.size, row => Row {
    line: file.lines[row],
    name: file.given_names[row],
    mark: file.marks[row],
    school: if heading is some(column) and machines[row].cells.get(column) is some(name) {
      School { column, name }
    } else {
      none
    },
    cells: machines[row].cells,
  })
}

// If `given` lacks the inventory's first heading of a kind, its first new such column takes it.
fn adopt_heading(edit given: Inventory, inventory: Inventory, is_of_kind: fn(Str) -> Bool) {
  wanted = inventory.columns.first_where(column => is_of_kind(column.name)) else return
  if given.has_column(wanted.name) { return }

  headed = given.columns.map(column => column.name)
  other =
    headed.first_where(name => is_of_kind(name) and not inventory.has_column(name)) else return
  rename_column(edit given, other, wanted.name)
}
