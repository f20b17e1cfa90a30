// Gives a file the headings and the spellings of the inventory in use, so that the marks and the
// locked clauses mean the same in both. That's done for a newer inventory, and for answers.
import ../rules/clause { Clause, conditions_in, conditions_on }
import ../rules/inventory { Inventory }
import ../rules/spelling { spelled_alike, spelling_among }
import ./reading { Reading }

// A column takes the heading and the role that it had, whatever its case and spaces are now. The
// technician can still change the roles after this.
pub fn with_earlier_columns(take next: Reading, earlier: Inventory, locked: [Clause]) -> Reading {
  in_use = earlier.columns.map(column => column.name)
    + conditions_in(locked).map(condition => condition.column)
  for heading in next.inventory.columns.map(column => column.name) {
    if in_use.has(heading) { continue }
    known = spelling_among(in_use, heading) else continue
    if not next.inventory.has_column(known) { rename_column(edit next.inventory, heading, known) }
  }

  for column in earlier.columns { next.inventory.set_role(column.name, column.role) }
  next
}

pub fn rename_column(edit inventory: Inventory, from: Str, to: Str) {
  for edit column in inventory.columns {
    if column.name == from { column.name = to }
  }

  for edit machine in inventory.machines {
    machine.cells[to] = machine.cells.swap_remove(from) else panic("a machine has every cell")
  }
}

// A value takes the spelling that its column had, or else a locked clause's.
pub fn with_earlier_spellings(
  take next: Inventory,
  earlier: Inventory,
  locked: [Clause],
) -> Inventory {
  for name in next.columns.map(column => column.name) {
    in_use = earlier.machines.map(machine => machine.cell(name))
      + conditions_on(locked, name).map(condition => condition.value)
    cells = spelled_alike(next.machines.map(machine => machine.cell(name)), in_use: in_use)
    for at, edit machine in next.machines { machine.cells[name] = cells[at] }
  }

  next
}
