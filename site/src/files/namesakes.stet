// Tells apart machines whose name is blank or shared. The page numbered them by their rows, and the
// rows of a newer inventory may have moved, so they're known by their cells.
import ../rules/inventory { Column, Inventory, Machine }
import ../rules/measure { Value }
import ./headings

// The positions of some newer rows, and of the earlier machines that they could be.
pub data Group { rows: List<Int> = [], machines: List<Int> = [] }

// Of the columns that both inventories have, `row_numbers` are those such as Sıra No, and
// `descriptions` are the rest.
pub type Comparison {
  earlier: read Inventory,
  next: read Inventory,
  descriptions: List<Column>,
  row_numbers: List<Column>,
}

pub fn Comparison.new(earlier: Inventory, next: Inventory) -> Comparison {
  shared = next.columns.filter(column => earlier.has_column(column.name))
  Comparison {
    earlier,
    next,
    descriptions: shared.filter(column => not headings.is_row_number(column.name)),
    row_numbers: shared.filter(column => headings.is_row_number(column.name)),
  }
}

// Pairs rows with the machines that they fit, which have the same values in every shared column.
// Several that fit each other go in order. Where that's in doubt, a machine that has been checked
// gets no row, so its mark is lost and doesn't move.
pub fn Comparison.pairs_in(self, named_alike: Group) -> List<(Int, Int)> {
  var pairs = List<(Int, Int)>()
  for alike in @split(named_alike, @descriptions) {
    by_number = @split(alike, @row_numbers)
    is_renumbered = by_number.any(group => group.rows.is_empty() or group.machines.is_empty())
    for fitting in by_number {
      is_in_doubt = @is_in_doubt(fitting, is_renumbered)
      for place, at in fitting.machines.first_items(fitting.rows.size) {
        if not is_in_doubt or @earlier.machines[at].mark == :untested {
          pairs.push((fitting.rows[place], at))
        }
      }
    }
  }

  pairs
}

fn Comparison.is_in_doubt(self, fitting: Group, is_renumbered: Bool) -> Bool {
  // A row number doesn't say which machine is which, once others like it have come, gone or moved.
  if is_renumbered { return true }

  // Any of the machines could be the one that has gone.
  if fitting.rows.size < fitting.machines.size { return true }

  // If the rows differ in a column that's new, nothing says which of them was checked.
  fitting.rows.size > 1
    and Set.of(fitting.rows.map(row => values_in(@next.machines[row], @next.columns))).size > 1
}

// Returns the group's parts that agree in these columns. A part may lack rows, or machines.
fn Comparison.split(self, group: Group, columns: [Column]) -> List<Group> {
  var parts = Map<List<Value>, Group>()
  for row in group.rows {
    parts.get_or_insert(values_in(@next.machines[row], columns), Group {}).rows.push(row)
  }

  for at in group.machines {
    parts.get_or_insert(values_in(@earlier.machines[at], columns), Group {}).machines.push(at)
  }

  parts.values()
}

fn values_in(machine: Machine, columns: [Column]) -> List<Value> {
  columns.map(column => column.value_in(machine))
}
