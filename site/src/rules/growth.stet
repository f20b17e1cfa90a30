// Holds the search to account. Whatever it suggests, the clauses that come out of here are short,
// ask only about hardware, and each explain a needy machine. If it leaves room, a plain search
// fills it.
import ../search/rivals { Limits }
import ./clause { Clause, Condition }
import ./inventory { Inventory, Machine }
import ./plain_search
import ./rule { is_safe }
import ./standard_forms { StandardForms }

pub spec fn is_well_grown(
  inventory: Inventory,
  in_force: [Clause],
  grown: [Clause],
  limits: Limits,
) -> Bool {
  grown.size <= limits.clauses and every at, clause in grown {
    is_allowed(clause, inventory, limits)
      and is_safe(clause, inventory)
      and any machine in inventory.machines {
        is_left_over(machine, inventory, in_force, grown[..at])
          and clause.includes(machine, inventory.columns)
      }
  }
}

fn is_allowed(clause: Clause, inventory: Inventory, limits: Limits) -> Bool {
  claim result
    == (1 <= clause.conditions.size <= limits.conditions
      and every condition in clause.conditions { inventory.is_hardware(condition.column) })

  1 <= clause.conditions.size <= limits.conditions
    and clause.conditions.all(
      condition => inventory.columns.any(
        column => column.is_hardware() and column.name == condition.column
      )
    )
}

fn is_left_over(
  machine: Machine,
  inventory: Inventory,
  in_force: [Clause],
  grown: [Clause],
) -> Bool {
  claim result
    == (machine.mark == :needy
      and every clause in in_force + grown { not clause.includes(machine, inventory.columns) })

  machine.mark == :needy
    and not in_force.any(clause => clause.includes(machine, inventory.columns))
    and not grown.any(clause => clause.includes(machine, inventory.columns))
}

pub fn screened(
  inventory: Inventory,
  in_force: [Clause],
  suggested: [Clause],
  limits: Limits,
) -> List<Clause> {
  claim is_well_grown(inventory, in_force, result, limits)

  var grown = List<Clause>()
  for clause in suggested {
    if grown.size == limits.clauses { break }
    is_useful = inventory.machines.any(machine => {
      is_left_over(machine, inventory, in_force, grown)
        and clause.includes(machine, inventory.columns)
    })

    if is_useful and is_allowed(clause, inventory, limits) and is_safe(clause, inventory) {
      grown.push(clause)
    }
  }

  grown
}

// The rule is as long as it may be, or else no needy machine that's left over could be picked out.
pub spec fn is_fully_grown(
  inventory: Inventory,
  in_force: [Clause],
  grown: [Clause],
  limits: Limits,
) -> Bool {
  grown.size == limits.clauses or every machine in inventory.machines {
    not is_left_over(machine, inventory, in_force, grown)
      or cannot_be_picked_out(machine, inventory, limits)
  }
}

// Each allowed clause of "is" conditions that includes this machine includes a fine one too.
spec fn cannot_be_picked_out(machine: Machine, inventory: Inventory, limits: Limits) -> Bool {
  opaque

  every clause: Clause {
    if is_allowed(clause, inventory, limits)
        and clause.includes(machine, inventory.columns)
        and every condition in clause.conditions { condition.test == :equal } {
      not is_safe(clause, inventory)
    }
  }
}

// Adds clauses for the needy machines that the search overlooked.
pub fn completed(
  inventory: Inventory,
  in_force: [Clause],
  take grown: List<Clause>,
  limits: Limits,
) -> List<Clause> {
  proved require is_well_grown(inventory, in_force, grown, limits)
  claim is_well_grown(inventory, in_force, result, limits)
  claim is_fully_grown(inventory, in_force, result, limits)
  claim result.size >= old grown.size

  if grown.size == limits.clauses { return grown }
  left_over =
    inventory.machines.filter(machine => is_left_over(machine, inventory, in_force, grown))
  if left_over.is_empty() { return grown }

  forms = StandardForms(inventory)
  fine = inventory.machines.filter(each => each.mark == :fine).map(each => forms.standardized(each))

  // This starts with the fine machines' hardware, so a contradiction costs no search.
  var hopeless = Set.of(fine.map(machine => plain_search.conditions_of(inventory, machine)))
  prove every options in hopeless {
    any twin in fine {
      every each in options { plain_search.has_value(twin, each) }
    }
  }

  for at, machine in left_over {
    invariant is_well_grown(inventory, in_force, grown, limits) and grown.size >= old grown.size
    invariant grown[..old grown.size] == old grown
    invariant every options in hopeless {
      plain_search.is_hopeless(options, fine, limits.conditions)
    }

    invariant every done in left_over[..at] {
      cannot_be_picked_out(done, inventory, limits)
        or any clause in grown { clause.includes(done, inventory.columns) }
    }

    if grown.size == limits.clauses { break }
    if not is_left_over(machine, inventory, in_force, grown) { continue }
    options = plain_search.conditions_of(inventory, forms.standardized(machine))
    if not hopeless.has(options)
        and plain_search.clause_from(options, fine, limits.conditions) is some(clause) {
      // The clause always passes, but a proof only knows that these calls return once they've run.
      proof picks_out(inventory, forms, machine, clause, limits)
      if clause.includes(machine, inventory.columns) and is_safe(clause, inventory) {
        grown.push(clause)
      }
    } else {
      proof gives_up_fairly(inventory, forms, machine, options, limits)
      hopeless.add(options)
    }
  }

  grown
}

spec fn standardized_fine(inventory: Inventory, forms: StandardForms) -> [Machine] {
  inventory.machines.filter(each => each.mark == :fine).map(each => forms.standardized(each))
}

proof fn picks_out(
  inventory: Inventory,
  forms: StandardForms,
  machine: Machine,
  clause: Clause,
  limits: Limits,
) {
  require forms.columns == inventory.columns and forms.knows(machine)
  require 1 <= clause.conditions.size <= limits.conditions
  require every each in clause.conditions {
    plain_search.is_own(inventory, forms.standardized(machine), each)
  }

  require not plain_search.includes_any(clause, standardized_fine(inventory, forms))
  claim is_allowed(clause, inventory, limits)
  claim clause.includes(machine, inventory.columns)
  claim is_safe(clause, inventory)

  prove every each in clause.conditions { each.is_met_by(machine, inventory.columns) }

  prove every other in inventory.machines {
    every each in clause.conditions {
      each.is_met_by(other, inventory.columns)
        == plain_search.has_value(forms.standardized(other), each)
    }
  }
}

proof fn gives_up_fairly(
  inventory: Inventory,
  forms: StandardForms,
  machine: Machine,
  options: [Condition],
  limits: Limits,
) {
  spec fine = standardized_fine(inventory, forms)
  spec own = forms.standardized(machine)

  require forms.columns == inventory.columns and forms.knows(machine)
  require every each: Condition {
    options.has(each) == plain_search.is_own(inventory, own, each)
  }

  require plain_search.is_hopeless(options, fine, limits.conditions)

  claim cannot_be_picked_out(machine, inventory, limits)

  prove every clause: Clause {
    if is_allowed(clause, inventory, limits)
        and (every condition in clause.conditions { condition.test == :equal })
        and clause.includes(machine, inventory.columns) {
      not is_safe(clause, inventory)
    }
  } by {
    standard = Clause {
      conditions: clause.conditions.map(each => Condition { ..each, value: own.cell(each.column) }),
    }

    prove plain_search.is_made_of(standard, options)
    prove plain_search.includes_any(standard, fine)
    prove every other in inventory.machines {
      every each in clause.conditions {
        each.is_met_by(other, inventory.columns)
          == (forms.standardized(other).cells.get(each.column) == own.cells.get(each.column))
      }
    } by {
      forms.can_go_by_text(machine, each, other)
    }

    prove every other in inventory.machines {
      if plain_search.has_values(forms.standardized(other), standard) {
        clause.includes(other, inventory.columns)
      }
    }

    prove any other in inventory.machines {
      other.mark == :fine and plain_search.has_values(forms.standardized(other), standard)
    }
  }
}
