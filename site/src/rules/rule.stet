// A rule includes the machines that any of its clauses includes. Only `Rule.vet` can make one, so
// the search is free to suggest anything.
import ./clause { Clause }
import ./inventory { Column, Inventory, Machine, Mark }

// A locked clause that includes a fine machine can neither be proposed nor rewritten. So it's set
// aside, whole, until the technician changes it or the mark. `columns` are those of the inventory
// that it was vetted on, whose uses say which values are the same.
pub type Rule {
  pub readonly columns: List<Column>,
  pub readonly locked: List<Clause>,
  pub readonly grown: List<Clause>,
  pub readonly set_aside: List<Clause>,
}

pub fn is_safe(clause: Clause, inventory: Inventory) -> Bool {
  claim result == every machine in inventory.machines {
    machine.mark != :fine or not clause.includes(machine, inventory.columns)
  }

  not inventory.machines.any(
    machine => machine.mark == :fine and clause.includes(machine, inventory.columns)
  )
}

pub fn Rule.vet(inventory: Inventory, locked: [Clause], suggested: [Clause]) -> Rule {
  claim result.spares_the_fine(inventory.machines)
  claim result.keeps(locked, inventory)
  claim result.grown == suggested.filter(clause => is_safe(clause, inventory))

  Rule {
    columns: inventory.columns,
    locked: locked.filter(clause => is_safe(clause, inventory)),
    grown: suggested.filter(clause => is_safe(clause, inventory)),
    set_aside: locked.filter(clause => not is_safe(clause, inventory)),
  }
}

pub spec fn Rule.spares_the_fine(self, machines: [Machine]) -> Bool {
  every machine in machines { machine.mark != :fine or not @includes(machine) }
}

// Each locked clause is there as it was written, and is in force unless it includes a fine machine.
// No other clause passes for locked or for set aside, and all are read by the columns' present
// uses.
pub spec fn Rule.keeps(self, locked: [Clause], inventory: Inventory) -> Bool {
  @columns == inventory.columns
    and @locked == locked.filter(clause => is_safe(clause, inventory))
    and @set_aside == locked.filter(clause => not is_safe(clause, inventory))
}

// These are what the page shows and exports, so they have to say the same as `includes`.
pub fn Rule.clauses(self) -> List<Clause> {
  claim every clause: Clause {
    result.has(clause) == (@locked.has(clause) or @grown.has(clause))
  }

  claim every machine: Machine {
    @includes(machine) == any clause in result { clause.includes(machine, @columns) }
  }

  @locked + @grown
}

pub fn Rule.includes(self, machine: Machine) -> Bool {
  @locked.any(clause => clause.includes(machine, @columns))
    or @grown.any(clause => clause.includes(machine, @columns))
}

// A rival fits the marks just as the proposal does, and a check could tell the two apart.
pub fn Rule.is_rival_of(self, proposal: Rule, machines: [Machine]) -> Bool {
  claim result
    == ((every each in machines {
      each.mark != :needy or @includes(each) == proposal.includes(each)
    })
      and any each in machines {
        each.mark == :untested and @includes(each) != proposal.includes(each)
      })

  not @disagrees_with(proposal, machines, :needy) and @disagrees_with(proposal, machines, :untested)
}

fn Rule.disagrees_with(self, other: Rule, machines: [Machine], mark: Mark) -> Bool {
  machines.any(machine => machine.mark == mark and @includes(machine) != other.includes(machine))
}

pub fn Rule.missed(self, machines: [Machine]) -> List<Machine> {
  claim @lists_the_missed(machines, result)

  machines.filter(machine => machine.mark == :needy and not @includes(machine))
}

// The list has just these machines, each once and in order, so its size can be shown as a figure.
pub spec fn Rule.lists_the_missed(self, machines: [Machine], listed: [Machine]) -> Bool {
  identical(listed, machines.filter(each => each.mark == :needy and not @includes(each)))
}

pub fn Rule.affected(self, machines: [Machine]) -> List<Machine> {
  claim @lists_the_affected(machines, result)

  machines.filter(machine => machine.mark == :untested and @includes(machine))
}

pub spec fn Rule.lists_the_affected(self, machines: [Machine], listed: [Machine]) -> Bool {
  identical(listed, machines.filter(each => each.mark == :untested and @includes(each)))
}

pub fn Rule.text(self) -> Text {
  @clauses().map(clause => clause.text(@columns)).join("\nor ")
}
