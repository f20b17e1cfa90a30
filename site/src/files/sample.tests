// These follow the page's suggestions from start to finish, as a technician would.
import ../rules/findings
import ../rules/next_check
import ../rules/project
import ../rules/renaming
import ../rules/rule { Rule }
import ../search/rivals { Limits }

// Returns how many machines the proposed rule gets wrong before each check, and at the end.
fn mistakes_while_checking(take inventory: Inventory, fault: [Clause]) -> List<Int> {
  truth = Rule.vet(Inventory { ..inventory, machines: [] }, [], fault)
  var mistakes = List<Int>()
  loop {
    found = findings.find(inventory, [], Limits {})
    mistakes.push(inventory.machines.count(it => found.rule().includes(it) != truth.includes(it)))
    next = next_check.suggest(inventory, found.rules, Set()) else return mistakes
    expect next.machine.mark == :untested
    for edit each in inventory.machines {
      if each.name == next.machine.name {
        each.mark = if truth.includes(each) { :needy } else { :fine }
      }
    }
  }
}

test "the sample's marks agree with its fault" {
  inventory = district()
  expect inventory.machines.all(each => each.mark == :untested or each.mark == true_mark(each))
}

test "the sample's fault is found in two checks, and isn't lost again" {
  mistakes = mistakes_while_checking(district(), causes)
  expect mistakes[..2] == [39, 18] and mistakes[2..].all(count => count == 0)
}

// Makes a clause from two of a machine's values.
fn planted(machine: Machine, columns: [Text]) -> Clause {
  Clause {
    conditions: columns.map(column => Condition {
      column,
      test: :equal,
      value: machine.cell(column),
    }),
  }
}

test "other faults are found too, starting from no marks at all" {
  set_time_limit(120s)
  var inventory = district()
  for edit each in inventory.machines { each.mark = :untested }
  for row in 0..80 by 8 {
    fault = [
      planted(inventory.machines[row], ["Graphics", "BIOS"]),
      planted(inventory.machines[row + 80], ["Board", "Panel", "Memory"]),
    ]

    expect mistakes_while_checking(inventory, fault).last() == 0
  }
}

test "a simulated check finds the same after a value is renamed" {
  before = district()
  (column, value, typed): (Text, Text, Text) = each(("Panel", "4K", "UHD"), ("BIOS", "2.1", "1.0"))
  var work = project.Project(before, is_sample: true)
  work.apply(:rename(renaming.Rename { column, value, typed }))
  expect work.inventory != before and work.is_sample
  expect work.inventory.machines.map(true_mark) == before.machines.map(true_mark)
}
