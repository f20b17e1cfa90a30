// No rule can tell identical machines apart, so opposite marks on them have to be reported.
import ./inventory { Inventory, Machine, Mark }

pub data Contradiction { key hardware: List<Text>, needy: List<Machine>, fine: List<Machine> }

pub fn find(inventory: Inventory) -> List<Contradiction> {
  claim are_all_reported(inventory, result)
  claim every found in result { found.is_real(inventory) }

  needy = by_hardware(inventory, :needy)
  fine = by_hardware(inventory, :fine)
  var found = List<Contradiction>()
  for hardware, needy_twins in needy {
    invariant every each in found { each.is_real(inventory) }
    invariant every done, twins in needy {
      if not _rest.has(done) and fine.get(done) is some(others) {
        any each in found {
          identical(each.needy, twins) and identical(each.fine, others)
        }
      }
    }

    if fine.get(hardware) is some(fine_twins) {
      found.push(Contradiction { hardware, needy: needy_twins, fine: fine_twins })
    }
  }

  found
}

fn by_hardware(inventory: Inventory, mark: Mark) -> Map<List<Text>, List<Machine>> {
  claim every machine in inventory.machines {
    machine.mark != mark or is_filed(inventory, result, machine)
  }

  claim are_twins(inventory, result, mark)

  var groups = Map<List<Text>, List<Machine>>()
  for at, machine in inventory.machines {
    invariant every done in inventory.machines[..at] {
      done.mark != mark or is_filed(inventory, groups, done)
    }

    if machine.mark == mark {
      groups.get_or_insert(inventory.hardware_of(machine), []).push(machine)
    }
  }

  groups
}

spec fn is_filed(
  inventory: Inventory,
  groups: Map<List<Text>, List<Machine>>,
  machine: Machine,
) -> Bool {
  any hardware, twins in groups {
    has_hardware(inventory, machine, hardware) and twins.has(machine)
  }
}

spec fn are_twins(
  inventory: Inventory,
  groups: Map<List<Text>, List<Machine>>,
  mark: Mark,
) -> Bool {
  every hardware, twins in groups {
    twins.size > 0 and every twin in twins {
      twin.mark == mark and has_hardware(inventory, twin, hardware)
    }
  }
}

spec fn has_hardware(inventory: Inventory, machine: Machine, hardware: [Text]) -> Bool {
  hardware.size == inventory.columns.size and every at, column in inventory.columns {
    hardware[at] == if column.role == :label { "" } else { machine.cell(column.name) }
  }
}

spec fn are_identical(inventory: Inventory, a: Machine, b: Machine) -> Bool {
  every column in inventory.columns {
    column.role == :label or a.cell(column.name) == b.cell(column.name)
  }
}

pub spec fn are_all_reported(inventory: Inventory, found: [Contradiction]) -> Bool {
  every a in inventory.machines {
    every b in inventory.machines {
      if a.mark == :needy and b.mark == :fine and are_identical(inventory, a, b) {
        any each in found { each.needy.has(a) and each.fine.has(b) }
      }
    }
  }
}

pub spec fn Contradiction.is_real(self, inventory: Inventory) -> Bool {
  @needy.size > 0 and @fine.size > 0 and every a in @needy {
    every b in @fine {
      a.mark == :needy and b.mark == :fine and are_identical(inventory, a, b)
    }
  }
}

// Returns the unused columns that tell the two sides apart. One of them may be the real cause.
pub fn Contradiction.clues(self, inventory: Inventory) -> List<Text> {
  inventory.columns.map(column => column.name).filter(name => {
    @needy.all(a => @fine.all(b => a.cell(name) != b.cell(name)))
  })
}
