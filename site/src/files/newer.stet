// Fits a newer inventory to the one in use.
import ../rules/clause { Clause }
import ../rules/inventory { Column, Inventory, Machine }
import ../rules/measure { Value }
import ../rules/names { Identity, aliases, given_name_for, nameless }
import ../rules/numbering
import ../rules/schools { Schools }
import ../rules/spelling { spelling_key }
import ./headings
import ./reading { Reading }
import ./respelling { with_earlier_spellings }

pub fn fitted(take next: Reading, earlier: Inventory, locked: [Clause]) -> Inventory {
  claim result.has_distinct_names()

  next.inventory = with_earlier_spellings(next.inventory, earlier, locked)
  schools = Schools(earlier, next.inventory)
  known = known_names(next, earlier, schools)
  names = lasting_names(next, known, earlier, schools)
  named = Map.of(earlier.machines, machine => (machine.name, machine))
  machines = List.filled_by(names.size, row => Machine {
    ..next.inventory.machines[row],
    name: names[row],
    given_name: given_name_for(
      next.given_names[row],
      names[row],
      next.is_export,
      before: if known[row] is some(name) { named.get(name) } else { none },
    ),
  })

  Inventory { ..next.inventory, machines }
}

// A mark follows its machine's name and school, so no machine gets those of another that has been
// checked.
fn lasting_names(
  next: Reading,
  known: [Text?],
  earlier: Inventory,
  schools: Schools,
) -> List<Text> {
  claim result.all_distinct(name => name)

  marked = earlier.machines.filter(machine => machine.mark != :untested)
  checked = Set.of(marked.map(machine => (schools.of_earlier(machine), machine.name)))
  reserved = Set.of(known.filter_map(name => name))
  wanted = List.filled_by(known.size, row => known[row] else next.given_names[row])
  numbering.distinct(wanted, nameless, (row, name) => {
    if known[row] == name { return true }
    not reserved.has(name)
      and not checked.has((schools.of_next(next.inventory.machines[row]), name))
  })
}

// Returns the name that each row's machine had. A new machine has first claim on its own, if that's
// free. A name that's blank or shared is numbered by its row, and the rows may have moved, so such
// a machine is known by its cells.
fn known_names(next: Reading, earlier: Inventory, schools: Schools) -> List<Text?> {
  machines = next.inventory.machines
  identities = List.filled_by(
    machines.size,
    row => Identity(schools.of_next(machines[row]), next.given_names[row]),
  )
  uses = identities.group_by(identity => identity)
  namesakes = namesakes_of(Set.of(identities), next.is_export, earlier, schools)
  in_use = Set.of(earlier.machines.map(machine => machine.name))

  var names = List<Text?>(), unsettled = Map<Identity, List<Int>>()
  for row, identity in identities {
    given = next.given_names[row]
    is_unique = not given.is_empty() and uses[identity].size == 1
    match namesakes.get(identity) else [] {
      [] => names.push(if is_unique and not in_use.has(given) { given } else { none })
      // A numbered machine once had a namesake, which only a school can tell it from.
      [only] if is_unique and (schools.are_known() or spelling_key(only.name) == identity.name) =>
        names.push(only.name)
      else => {
        names.push(none)
        unsettled.get_or_insert(identity, []).push(row)
      }
    }
  }

  shared = next.inventory.columns.filter(column => earlier.has_column(column.name))
  for identity, rows in unsettled {
    for row, name in names_by_cells(next.inventory, rows, namesakes[identity], shared) {
      names[row] = name
    }
  }

  names
}

// Pairs rows with the namesakes that they fit, which have the same values in the shared columns.
// Several that fit each other go in order. That's a guess if the rows differ or one is missing, so
// no row then gets the name of a machine that has been checked.
fn names_by_cells(
  next: Inventory,
  rows: [Int],
  namesakes: [Machine],
  shared: [Column],
) -> Map<Int, Text> {
  before = namesakes.group_by(machine => likeness(machine, shared))
  now = rows.group_by(row => likeness(next.machines[row], shared))

  // A row number doesn't say which machine is which, once others like it have come, gone or moved.
  unnumbered = shared.filter(column => not headings.is_row_number(column.name))
  gone = before.keys().filter(values => not now.has(values)).map(values => before[values][0])
  added = now.keys().filter(values => not before.has(values)).map(it => next.machines[now[it][0]])
  renumbered = Set.of((gone + added).map(machine => likeness(machine, unnumbered)))

  var names = Map<Int, Text>()
  for values, fitting in now {
    machines = before.get(values) else continue
    kinds = Set.of(fitting.map(row => likeness(next.machines[row], next.columns)))
    is_in_doubt = kinds.size > 1
      or fitting.size < machines.size
      or renumbered.has(likeness(machines[0], unnumbered))
    for at, machine in machines.first_items(fitting.size) {
      if not is_in_doubt or machine.mark == :untested { names[fitting[at]] = machine.name }
    }
  }

  names
}

// Returns the earlier machines that each of a file's names could mean. A file may call a machine by
// its own name, or by its numbered one, as an export does.
fn namesakes_of(
  listed: Set<Identity>,
  is_export: Bool,
  earlier: Inventory,
  schools: Schools,
) -> Map<Identity, List<Machine>> {
  var namesakes = Map<Identity, List<Machine>>()
  for at, identities in aliases(earlier, schools, is_export) {
    identity = identities.first_where(it => listed.has(it)) else continue
    namesakes.get_or_insert(identity, []).push(earlier.machines[at])
  }

  namesakes
}

fn likeness(machine: Machine, columns: [Column]) -> List<Value> {
  columns.map(column => column.value_in(machine))
}
