// Holds the search to account. Whatever it suggests, the clauses that come out of here are short,
// ask only about hardware, and each explain a needy machine.
import ../search/rivals { Limits }
import ./clause { Clause }
import ./inventory { Inventory, Machine }
import ./rule { is_safe }

pub spec fn is_well_grown(
  inventory: Inventory,
  in_force: [Clause],
  grown: [Clause],
  limits: Limits,
) -> Bool {
  grown.size <= limits.clauses and every at, clause in grown {
    is_allowed(clause, inventory, limits)
      and is_safe(clause, inventory.machines)
      and any machine in inventory.machines {
        is_left_over(machine, in_force, grown[..at]) and clause.includes(machine)
      }
  }
}

fn is_allowed(clause: Clause, inventory: Inventory, limits: Limits) -> Bool {
  claim result
    == (1 <= clause.conditions.size <= limits.conditions and every condition in clause.conditions {
      any column in inventory.columns { column.name == condition.column and column.role != :label }
    })

  hardware = inventory.hardware_columns().map(column => column.name)
  1 <= clause.conditions.size <= limits.conditions
    and clause.conditions.all(condition => hardware.has(condition.column))
}

fn is_left_over(machine: Machine, in_force: [Clause], grown: [Clause]) -> Bool {
  claim result
    == (machine.mark == :needy
      and every clause in in_force + grown { not clause.includes(machine) })

  machine.mark == :needy
    and not in_force.any(clause => clause.includes(machine))
    and not grown.any(clause => clause.includes(machine))
}

pub fn screened(
  inventory: Inventory,
  in_force: [Clause],
  suggested: [Clause],
  limits: Limits,
) -> List<Clause> {
  claim is_well_grown(inventory, in_force, result, limits)

  var grown = List<Clause>()
  for clause in suggested {
    invariant is_well_grown(inventory, in_force, grown, limits)

    if grown.size == limits.clauses { break }
    is_useful = inventory.machines.any(machine => {
      is_left_over(machine, in_force, grown) and clause.includes(machine)
    })

    if is_useful and is_allowed(clause, inventory, limits) and is_safe(clause, inventory.machines) {
      grown.push(clause)
    }
  }

  grown
}
