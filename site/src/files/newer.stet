// Fits a newer inventory to the one in use, so that the marks and the locked clauses mean the same
// in both. A file of answers is fitted in the same way.
import ../rules/answers
import ../rules/clause { Clause, conditions_in, conditions_on }
import ../rules/inventory { Column, Inventory, Machine }
import ../rules/measure { Value }
import ../rules/names { Identity, aliases, given_name_for, nameless }
import ../rules/numbering
import ../rules/schools { Schools, is_school_heading, is_school_name_heading }
import ../rules/spelling { spelled_alike, spelling_among, spelling_key }
import ./headings
import ./reading { Reading }

// A column takes the heading and the role that it had, whatever its case and spaces are now. The
// technician can still change the roles after this.
pub fn with_earlier_columns(take next: Reading, earlier: Inventory, locked: [Clause]) -> Reading {
  in_use = earlier.columns.map(column => column.name)
    + conditions_in(locked).map(condition => condition.column)
  for heading in next.inventory.columns.map(column => column.name) {
    if in_use.has(heading) { continue }
    known = spelling_among(in_use, heading) else continue
    if not next.inventory.has_column(known) { rename_column(edit next.inventory, heading, known) }
  }

  for column in earlier.columns { next.inventory.set_role(column.name, column.role) }
  next
}

fn rename_column(edit inventory: Inventory, from: Str, to: Str) {
  for edit column in inventory.columns {
    if column.name == from { column.name = to }
  }

  for edit machine in inventory.machines {
    machine.cells[to] = machine.cells.swap_remove(from) else panic("a machine has every cell")
  }
}

pub fn fitted(take next: Reading, earlier: Inventory, locked: [Clause]) -> Inventory {
  claim result.has_distinct_names()

  next.inventory = with_earlier_spellings(next.inventory, earlier, locked)
  schools = Schools(earlier, next.inventory)
  known = known_names(next, earlier, schools)
  names = lasting_names(next, known, earlier, schools)
  named = Map.of(earlier.machines, machine => (machine.name, machine))
  machines = List.filled_by(names.size, row => Machine {
    ..next.inventory.machines[row],
    name: names[row],
    given_name: given_name_for(
      next.given_names[row],
      names[row],
      next.is_export,
      before: if known[row] is some(name) { named.get(name) } else { none },
    ),
  })

  Inventory { ..next.inventory, machines }
}

// The file's school column is the one with the same heading, or else its first that's new. If the
// school's name has a column besides that, it's found in the same way.
pub fn answer_rows(file: Reading, earlier: Inventory) -> List<answers.Row> {
  var next = with_earlier_columns(file, earlier, []).inventory
  heading = schools.heading_in(earlier)
  adopt_heading(edit next, earlier, name => is_school_heading(name))
  adopt_heading(edit next, earlier, name => is_school_name_heading(name))

  machines = with_earlier_spellings(next, earlier, []).machines
  List.filled_by(machines.size, row => answers.Row {
    line: file.lines[row],
    name: file.given_names[row],
    mark: file.marks[row],
    school: if heading is some(column) and machines[row].cells.get(column) is some(name) {
      schools.School { column, name }
    } else {
      none
    },
    cells: machines[row].cells,
  })
}

// If `next` lacks the first earlier heading of a kind, its first new column of that kind takes it.
fn adopt_heading(edit next: Inventory, earlier: Inventory, is_of_kind: fn(Str) -> Bool) {
  wanted = earlier.columns.first_where(column => is_of_kind(column.name)) else return
  if next.has_column(wanted.name) { return }

  headed = next.columns.map(column => column.name)
  other = headed.first_where(name => is_of_kind(name) and not earlier.has_column(name)) else return
  rename_column(edit next, other, wanted.name)
}

// A value takes the spelling that its column had, or else a locked clause's.
fn with_earlier_spellings(take next: Inventory, earlier: Inventory, locked: [Clause]) -> Inventory {
  for name in next.columns.map(column => column.name) {
    in_use = earlier.machines.map(machine => machine.cell(name))
      + conditions_on(locked, name).map(condition => condition.value)
    cells = spelled_alike(next.machines.map(machine => machine.cell(name)), in_use: in_use)
    for at, edit machine in next.machines { machine.cells[name] = cells[at] }
  }

  next
}

// A mark follows its machine's name and school, so no machine gets those of another that has been
// checked.
fn lasting_names(
  next: Reading,
  known: [Text?],
  earlier: Inventory,
  schools: Schools,
) -> List<Text> {
  claim result.all_distinct(name => name)

  marked = earlier.machines.filter(machine => machine.mark != :untested)
  checked = Set.of(marked.map(machine => (schools.of_earlier(machine), machine.name)))
  reserved = Set.of(known.filter_map(name => name))
  wanted = List.filled_by(known.size, row => known[row] else next.given_names[row])
  numbering.distinct(wanted, nameless, (row, name) => {
    if known[row] == name { return true }
    not reserved.has(name)
      and not checked.has((schools.of_next(next.inventory.machines[row]), name))
  })
}

// Returns the name that each row's machine had. A new machine has first claim on its own, if that's
// free. A name that's blank or shared is numbered by its row, and the rows may have moved, so such
// a machine is known by its cells.
fn known_names(next: Reading, earlier: Inventory, schools: Schools) -> List<Text?> {
  machines = next.inventory.machines
  identities = List.filled_by(
    machines.size,
    row => Identity(schools.of_next(machines[row]), next.given_names[row]),
  )
  uses = identities.group_by(identity => identity)
  namesakes = namesakes_of(Set.of(identities), next.is_export, earlier, schools)
  in_use = Set.of(earlier.machines.map(machine => machine.name))

  var names = List<Text?>(), unsettled = Map<Identity, List<Int>>()
  for row, identity in identities {
    given = next.given_names[row]
    is_unique = not given.is_empty() and uses[identity].size == 1
    match namesakes.get(identity) else [] {
      [] => names.push(if is_unique and not in_use.has(given) { given } else { none })
      // A numbered machine once had a namesake, which only a school can tell it from.
      [only] if is_unique and (schools.are_known() or spelling_key(only.name) == identity.name) =>
        names.push(only.name)
      else => {
        names.push(none)
        unsettled.get_or_insert(identity, []).push(row)
      }
    }
  }

  shared = next.inventory.columns.filter(column => earlier.has_column(column.name))
  for identity, rows in unsettled {
    for row, name in names_by_cells(next.inventory, rows, namesakes[identity], shared) {
      names[row] = name
    }
  }

  names
}

// Pairs rows with the namesakes that they fit, which have the same values in the shared columns.
// Several that fit each other go in order. That's a guess if the rows differ or one is missing, so
// no row then gets the name of a machine that has been checked.
fn names_by_cells(
  next: Inventory,
  rows: [Int],
  namesakes: [Machine],
  shared: [Column],
) -> Map<Int, Text> {
  before = namesakes.group_by(machine => likeness(machine, shared))
  now = rows.group_by(row => likeness(next.machines[row], shared))

  // A row number doesn't say which machine is which, once others like it have come, gone or moved.
  unnumbered = shared.filter(column => not headings.is_row_number(column.name))
  gone = before.keys().filter(values => not now.has(values)).map(values => before[values][0])
  added = now.keys().filter(values => not before.has(values)).map(it => next.machines[now[it][0]])
  renumbered = Set.of((gone + added).map(machine => likeness(machine, unnumbered)))

  var names = Map<Int, Text>()
  for values, fitting in now {
    machines = before.get(values) else continue
    kinds = Set.of(fitting.map(row => likeness(next.machines[row], next.columns)))
    is_in_doubt = kinds.size > 1
      or fitting.size < machines.size
      or renumbered.has(likeness(machines[0], unnumbered))
    for at, machine in machines.first_items(fitting.size) {
      if not is_in_doubt or machine.mark == :untested { names[fitting[at]] = machine.name }
    }
  }

  names
}

// Returns the earlier machines that each of a file's names could mean. A file may call a machine by
// its own name, or by its numbered one, as an export does.
fn namesakes_of(
  listed: Set<Identity>,
  is_export: Bool,
  earlier: Inventory,
  schools: Schools,
) -> Map<Identity, List<Machine>> {
  var namesakes = Map<Identity, List<Machine>>()
  for at, identities in aliases(earlier, schools, is_export) {
    identity = identities.first_where(it => listed.has(it)) else continue
    namesakes.get_or_insert(identity, []).push(earlier.machines[at])
  }

  namesakes
}

fn likeness(machine: Machine, columns: [Column]) -> List<Value> {
  columns.map(column => column.value_in(machine))
}
