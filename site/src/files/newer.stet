// Fits a newer inventory to the one in use, so that the marks and the locked clauses mean the same
// in both.
import ../rules/clause { Clause }
import ../rules/inventory { Inventory }
import ./reading { Reading, spelled_alike }

// The technician can still change the roles after this.
pub fn with_earlier_columns(take next: Reading, earlier: Inventory) -> Reading {
  for column in earlier.columns { next.inventory.set_role(column.name, column.role) }
  next
}

pub fn fitted(next: Reading, earlier: Inventory, locked: [Clause]) -> Inventory {
  with_earlier_spellings(next.inventory, earlier, locked)
}

// Marks and locked clauses compare values exactly, so a newer inventory takes the spellings that
// are already in use. Otherwise "INTEL" would lose its marks, and meet "is not Intel".
fn with_earlier_spellings(take next: Inventory, earlier: Inventory, locked: [Clause]) -> Inventory {
  conditions = locked.flat_map(clause => clause.conditions)
  for name in next.columns.map(column => column.name) {
    in_use = earlier.machines.map(machine => machine.cell(name))
      + conditions.filter(each => each.column == name).map(each => each.value)
    cells = spelled_alike(in_use + next.machines.map(machine => machine.cell(name)))
    for at, edit machine in next.machines { machine.cells[name] = cells[in_use.size + at] }
  }

  next
}
