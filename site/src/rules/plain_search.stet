// Looks for a clause that picks out one needy machine by its own values. Unlike the beam search, it
// only knows "is", but it overlooks nothing.
import ./clause { Clause, Condition }
import ./inventory { Inventory, Machine }

// For "is" conditions these mean the same as `is_met_by` and `includes`, once each value is written
// in just one way.
pub fn has_value(machine: Machine, condition: Condition) -> Bool {
  machine.cells.get(condition.column) == condition.value
}

pub fn has_values(machine: Machine, clause: Clause) -> Bool {
  clause.conditions.all(condition => has_value(machine, condition))
}

pub spec fn is_own(inventory: Inventory, machine: Machine, condition: Condition) -> Bool {
  condition.test == :equal
    and inventory.is_hardware(condition.column)
    and has_value(machine, condition)
}

// Returns a condition for each of the machine's hardware values.
pub fn conditions_of(inventory: Inventory, machine: Machine) -> List<Condition> {
  claim every each: Condition { result.has(each) == is_own(inventory, machine, each) }

  inventory.hardware_columns().filter_map(column => {
    Condition { column: column.name, test: :equal, value: try machine.cells.get(column.name) }
  })
}

pub spec fn is_made_of(clause: Clause, options: [Condition]) -> Bool {
  every condition in clause.conditions { options.has(condition) }
}

pub spec fn includes_any(clause: Clause, machines: [Machine]) -> Bool {
  any machine in machines { has_values(machine, clause) }
}

// Every clause that's made of these options, and is short enough, includes a fine machine.
pub spec fn is_hopeless(options: [Condition], fine: [Machine], most_conditions: Int) -> Bool {
  opaque

  every clause: Clause {
    if 1 <= clause.conditions.size <= most_conditions and is_made_of(clause, options) {
      includes_any(clause, fine)
    }
  }
}

// Returns a shortest clause that's made of these options and includes no fine machine.
pub fn clause_from(options: [Condition], fine: [Machine], most_conditions: Int) -> Clause? {
  require most_conditions >= 1
  claim match result {
    some(clause) => 1 <= clause.conditions.size <= most_conditions
      and is_made_of(clause, options)
      and not includes_any(clause, fine)
    none => is_hopeless(options, fine, most_conditions)
  }

  if fine.is_empty() { return Clause { conditions: [try options.first()] } }
  for room in 1..most_conditions {
    if narrowed(Clause { conditions: [] }, options, fine, room) is some(found) { return found }
  }

  narrowed(Clause { conditions: [] }, options, fine, most_conditions)
}

// Adds up to `room` of the options. Any clause that works has to leave out the first fine machine
// that's still included, so this takes an option that does, and looks with it and then without.
fn narrowed(clause: Clause, options: [Condition], fine: [Machine], room: Int) -> Clause? {
  proved require room >= 0
  claim match result {
    some(found) => found.conditions.size <= clause.conditions.size + room
      and is_made_of(clause, found.conditions)
      and is_made_of(found, clause.conditions + options)
      and not includes_any(found, fine)
    none => every other: Clause {
      not is_within_reach(other, clause, options, room) or both_include_any(clause, other, fine)
    }
  }

  first = fine.find_where(machine => has_values(machine, clause)) else return copy clause
  if room == 0 { return none }

  option = try options.first_where(each => not has_value(fine[first], each))
  rest = options.filter(each => each != option)
  longer = Clause { conditions: copy clause.conditions + [option] }
  prove every other: Clause {
    if is_within_reach(other, clause, options, room) {
      is_within_reach(other, longer, rest, room - 1) or is_within_reach(other, clause, rest, room)
    }
  } by {
    needs_fewer(clause, longer, option, other.conditions)
  }

  narrowed(longer, rest, fine[first..], room - 1)
    else try narrowed(clause, rest, fine[first..], room)
}

// Beyond the conditions of `clause`, it has at most `room`, and they're all among the options.
spec fn is_within_reach(other: Clause, clause: Clause, options: [Condition], room: Int) -> Bool {
  other.conditions.count(each => not clause.conditions.has(each)) <= room
    and every each in other.conditions { clause.conditions.has(each) or options.has(each) }
}

spec fn both_include_any(a: Clause, b: Clause, machines: [Machine]) -> Bool {
  any machine in machines { has_values(machine, a) and has_values(machine, b) }
}

proof fn needs_fewer(clause: Clause, longer: Clause, option: Condition, wanted: [Condition]) {
  require longer.conditions == clause.conditions + [option] and not clause.conditions.has(option)
  claim wanted.count(each => not longer.conditions.has(each)) + Int(wanted.has(option))
    <= wanted.count(each => not clause.conditions.has(each))
}
