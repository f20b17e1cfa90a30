// Fits a newer inventory to the one in use, so that the marks and the locked clauses mean the same
// in both.
import ../rules/clause { Clause }
import ../rules/inventory { Column, Inventory, Machine }
import ./numbering
import ./reading { Reading, nameless, spelled_alike, spelling_key }

// A column takes the heading and the role that it had, whatever its case and spaces are now. The
// technician can still change the roles after this.
pub fn with_earlier_columns(take next: Reading, earlier: Inventory, locked: [Clause]) -> Reading {
  in_use = earlier.columns.map(column => column.name)
    + locked.flat_map(clause => clause.conditions).map(condition => condition.column)
  for heading in next.inventory.columns.map(column => column.name) {
    if in_use.has(heading) { continue }
    known = in_use.first_where(each => spelling_key(each) == spelling_key(heading)) else continue
    if not next.inventory.has_column(known) { rename_column(edit next.inventory, heading, known) }
  }

  for column in earlier.columns { next.inventory.set_role(column.name, column.role) }
  next
}

fn rename_column(edit inventory: Inventory, from: Str, to: Str) {
  for edit column in inventory.columns {
    if column.name == from { column.name = to }
  }

  for edit machine in inventory.machines {
    machine.cells[to] = machine.cells.swap_remove(from) else panic("a machine has every cell")
  }
}

pub fn fitted(next: Reading, earlier: Inventory, locked: [Clause]) -> Inventory {
  claim result.has_distinct_names()

  respelled = with_earlier_spellings(next.inventory, earlier, locked)
  names = lasting_names(respelled, next.given_names, earlier)
  machines =
    List.filled_by(names.size, row => Machine { ..respelled.machines[row], name: names[row] })
  Inventory { ..respelled, machines }
}

// Marks and locked clauses compare values exactly, so a newer inventory takes the spellings that
// are already in use. Otherwise "INTEL" would lose its marks, and meet "is not Intel".
fn with_earlier_spellings(take next: Inventory, earlier: Inventory, locked: [Clause]) -> Inventory {
  conditions = locked.flat_map(clause => clause.conditions)
  for name in next.columns.map(column => column.name) {
    in_use = earlier.machines.map(machine => machine.cell(name))
      + conditions.filter(each => each.column == name).map(each => each.value)
    cells = spelled_alike(in_use + next.machines.map(machine => machine.cell(name)))
    for at, edit machine in next.machines { machine.cells[name] = cells[in_use.size + at] }
  }

  next
}

// A mark follows its machine's name, so no machine gets the name of another that has been checked.
fn lasting_names(next: Inventory, given: [Text], earlier: Inventory) -> List<Text> {
  claim result.all_distinct(name => name)

  known = known_names(next, given, earlier)
  checked = earlier.machines.filter(machine => machine.mark != :untested)
  reserved = Set.of(known.filter_map(name => name) + checked.map(machine => machine.name))
  wanted = List.filled_by(given.size, row => known[row] else given[row])
  numbering.distinct(wanted, nameless, (row, name) => known[row] == name or not reserved.has(name))
}

// A name that's blank or shared is numbered by its row, and the rows may have moved. So such a
// machine is known by its cells, and gets the name that it had, or none if it wasn't there.
fn known_names(next: Inventory, given: [Text], earlier: Inventory) -> List<Text?> {
  unique = unique_names(given, earlier)
  columns = next.columns.filter(column => earlier.has_column(column.name))
  others = earlier.machines.filter(machine => not unique.has(machine.name))

  // Machines that match in every cell keep their order, so these are taken from the end.
  var unclaimed = others.reversed().group_by(machine => likeness(machine.name, machine, columns))
  var names = List<Text?>()
  for row, name in given {
    if unique.has(name) {
      names.push(name)
    } else {
      names.push(
        unclaimed.get_or_insert(likeness(name, next.machines[row], columns), []).pop()?.name
      )
    }
  }

  names
}

// Returns the given names that no two machines share, now or in the earlier inventory. If the file
// itself has "pc (2)", as an exported one does, that doesn't count against "pc".
fn unique_names(given: [Text], earlier: Inventory) -> Set<Text> {
  uses = given.group_by(name => name)
  gone = earlier.machines.filter(machine => not uses.has(machine.name))
  once_shared = Set.of(gone.map(machine => numbering.unnumbered(machine.name, nameless)))
  Set.of(
    given.filter(name => not name.is_empty() and uses[name].size == 1 and not once_shared.has(name))
  )
}

fn likeness(name: Str, machine: Machine, columns: [Column]) -> (Text, List<Text>) {
  (numbering.unnumbered(name, nameless), columns.map(column => machine.cell(column.name)))
}
