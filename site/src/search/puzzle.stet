// Sets out what a rule has to separate, and the conditions that it could be made of.
import ../rules/clause { Clause, Condition, Test }
import ../rules/inventory { Column, Inventory, Machine }
import ../rules/measure
import ./reach { Reach }

// With more values than this, "is not" picks out a machine or two, and explains nothing.
const most_values_to_deny = 40

pub const condition_cost = 10

// `cost` says how hard the condition is to read and to believe.
pub data Term { condition: Condition, reach: Reach, cost: Int }

// `wanted` has the needy machines that are left to explain. `seeds` has the place there of one
// machine of each kind, the commonest first.
pub data Puzzle { wanted: List<Machine>, seeds: List<Size>, terms: List<Term> }

// One of a column's values, in the first of the ways that it's written, and the machines that have
// it.
data Value { text: Text, reach: Reach }

// Needy machines are left out if a locked clause has them, or if a fine twin makes them hopeless.
pub fn Puzzle.new(inventory: Inventory, in_force: [Clause]) -> Puzzle {
  fine = inventory.machines.filter(machine => machine.mark == :fine)
  fine_hardware = Set.of(fine.map(machine => inventory.hardware_of(machine)))
  open = inventory.machines.filter(
    machine => not in_force.any(each => each.includes(machine, inventory.columns))
  )
  untested = open.filter(machine => machine.mark == :untested)
  wanted = open.filter(machine => {
    machine.mark == :needy and not fine_hardware.has(inventory.hardware_of(machine))
  })

  terms = inventory.hardware_columns().flat_map(column => {
    terms_for(column, values_in(inventory, column, wanted, fine, untested))
  })

  Puzzle { seeds: seeds_among(inventory, wanted), wanted, terms }
}

fn seeds_among(inventory: Inventory, wanted: [Machine]) -> List<Size> {
  var kinds = Map<List<measure.Value>, List<Size>>()
  for at, machine in wanted {
    kinds.get_or_insert(inventory.hardware_of(machine), []).push(at)
  }

  kinds.values().sorted_by(twins => -twins.size).map(twins => twins[0])
}

fn values_in(
  inventory: Inventory,
  column: Column,
  wanted: [Machine],
  fine: [Machine],
  untested: [Machine],
) -> List<Value> {
  var reaches = Map.of(inventory.values_of(column), text => (text, Reach {}))
  for at, machine in wanted { reaches[machine.cell(column.name)].wanted.add(at) }
  for at, machine in fine { reaches[machine.cell(column.name)].fine.add(at) }
  for at, machine in untested { reaches[machine.cell(column.name)].untested.add(at) }

  var values = Map<measure.Value, Value>()
  for text, reach in reaches {
    edit value = values.get_or_insert(measure.value_of(text, column.role.scale), Value {
      text,
      reach: Reach {},
    })

    value.reach.add_all(reach)
  }

  values.values()
}

// Of two conditions on a column that include the same machines, only the plainer is kept.
fn terms_for(column: Column, values: [Value]) -> List<Term> {
  var terms = tests_for(column, values).map(((test, value)) => {
    condition = Condition { column: column.name, test, value }
    Term { reach: reach_of(condition, values), cost: cost_of(condition, column), condition }
  })

  terms.sort_by(term => term.cost)
  var seen = Set<List<List<u64>>>()
  terms.retain(term => seen.add(term.reach.key()))
  terms
}

fn tests_for(column: Column, values: [Value]) -> List<(Test, Text)> {
  var tests = List<(Test, Text)>()
  can_deny = values.size <= most_values_to_deny
  for value in values {
    if not value.reach.wanted.is_empty() { tests.push((:equal, value.text)) }
    if can_deny and not value.reach.fine.is_empty() and not value.text.is_empty() {
      tests.push((:different, value.text))
    }
  }

  scale = column.role.scale else return tests
  ordered = values.filter(value => scale.measure(value.text) is not none)
  for bound in bounds_along(ordered) { tests.push((:at_most(scale), bound)) }
  for bound in bounds_along(ordered.reversed()) { tests.push((:at_least(scale), bound)) }
  tests
}

// A bound belongs between a needy value and the next fine one. The marks don't say where, so this
// offers the gap's two ends and its middle, and rivals that use them lead the checks to halve it.
fn bounds_along(values: [Value]) -> List<Text> {
  var bounds = List<Text>(), gap = List<Text>()
  for value in values {
    if not value.reach.fine.is_empty() and not gap.is_empty() {
      bounds.extend([gap[0], gap[gap.size / 2], gap[gap.size - 1]])
      gap.clear()
    }

    if not value.reach.wanted.is_empty() {
      gap = [value.text]
    } else if not gap.is_empty() {
      gap.push(value.text)
    }
  }

  bounds
}

// Each value is written in just one way here, so no scale is needed to tell which are the same.
fn reach_of(condition: Condition, values: [Value]) -> Reach {
  var reach = Reach {}
  for value in values {
    if condition.accepts(value.text, none) { reach.add_all(value.reach) }
  }

  reach
}

// Faults tend to follow a named part, or all the versions up to some fix.
fn cost_of(condition: Condition, column: Column) -> Int {
  oddness = match condition.test {
    :equal if condition.value.is_empty() => 4
    :equal => if column.role.scale is none { 0 } else { 2 }
    :at_most(_) | :at_least(_) => 1
    :different => 3
  }

  condition_cost + oddness
}
