// Gives each row of a newer inventory its name on the page. That decides where the marks go, since
// a mark is carried over to the machine that has the same name and school, if it hasn't changed.
//
// It takes two steps. `matches_for` finds the earlier machine that each row is, by its name if
// that's enough and otherwise by its cells. `page_names` then names each row by its match.
import ../rules/clause { Clause }
import ../rules/inventory { Inventory, Machine }
import ../rules/names { Identity, aliases, given_name_for, nameless }
import ../rules/numbering
import ../rules/schools { Schools }
import ../rules/spelling { spelling_key }
import ./namesakes { Comparison, Group }
import ./reading { Reading }
import ./respelling { with_earlier_spellings }

// A row that's `known` is the earlier machine at that position. A `newcomer` has a name that no
// earlier machine has, nor another row of its school. Any other row is `unmatched`, whether it's
// new or in doubt.
type Match = known(position: Int) | newcomer | unmatched

pub fn fitted(take next: Reading, earlier: Inventory, locked: [Clause]) -> Inventory {
  claim result.has_distinct_names()

  next.inventory = with_earlier_spellings(next.inventory, earlier, locked)
  school_columns = Schools(earlier, next.inventory)
  matches = matches_for(next, earlier, school_columns)
  on_page = page_names(next, matches, earlier, school_columns)
  machines = List.filled_by(on_page.size, row => Machine {
    ..next.inventory.machines[row],
    name: on_page[row],
    given_name: given_name_for(
      next.given_names[row],
      on_page[row],
      next.is_export,
      before: if matches[row] is :known(at) { earlier.machines[at] } else { none },
    ),
  })

  Inventory { ..next.inventory, machines }
}

fn matches_for(next: Reading, earlier: Inventory, school_columns: Schools) -> List<Match> {
  in_use = Set.of(earlier.machines.map(machine => machine.name))
  comparison = Comparison(earlier, next.inventory)
  var matches = List.filled(next.given_names.size, Match.unmatched)
  for identity, group in grouped_by_name(next, earlier, school_columns) {
    row = group.rows[0]
    is_only_row = group.rows.size == 1 and not next.given_names[row].is_empty()
    match group.machines {
      [] => if is_only_row and not in_use.has(next.given_names[row]) { matches[row] = :newcomer }
      [at] if is_only_row and is_name_enough(identity, earlier.machines[at], school_columns) =>
        matches[row] = :known(at)
      else => for (paired, at) in comparison.pairs_in(group) { matches[paired] = :known(at) }
    }
  }

  matches
}

// Puts each earlier machine with the rows that have its likeliest alias, if any has one.
fn grouped_by_name(
  next: Reading,
  earlier: Inventory,
  school_columns: Schools,
) -> Map<Identity, Group> {
  var groups = Map<Identity, Group>()
  for row, machine in next.inventory.machines {
    identity = Identity(school_columns.of_next(machine), next.given_names[row])
    groups.get_or_insert(identity, Group {}).rows.push(row)
  }

  for at, identities in aliases(earlier, school_columns, next.is_export) {
    identity = identities.first_where(each => groups.has(each)) else continue
    groups[identity].machines.push(at)
  }

  groups
}

// A numbered machine once had a namesake. Only its school or its number can tell it from that one.
fn is_name_enough(listed: Identity, machine: Machine, school_columns: Schools) -> Bool {
  school_columns.are_known() or listed.name == spelling_key(machine.name)
}

// A known machine keeps its name, and a newcomer has first claim on its own. The other rows are
// numbered past those, and past the name of any checked machine of their school, whose mark they
// would otherwise take.
fn page_names(
  next: Reading,
  matches: [Match],
  earlier: Inventory,
  school_columns: Schools,
) -> List<Text> {
  claim result.all_distinct(name => name)

  claimed: List<Text?> = List.filled_by(matches.size, row => match matches[row] {
    :known(at) => some(earlier.machines[at].name)
    :newcomer => some(next.given_names[row])
    :unmatched => none
  })

  reserved = Set.of(claimed.filter_map(name => name))
  marked = earlier.machines.filter(machine => machine.mark != :untested)
  checked = Set.of(marked.map(machine => (school_columns.of_earlier(machine), machine.name)))
  wanted = List.filled_by(claimed.size, row => claimed[row] else next.given_names[row])
  numbering.distinct(wanted, nameless, (row, name) => {
    if claimed[row] == name { return true }
    not reserved.has(name)
      and not checked.has((school_columns.of_next(next.inventory.machines[row]), name))
  })
}
