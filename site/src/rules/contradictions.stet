// No rule can tell identical machines apart, so opposite marks on them have to be reported.
import ./inventory { Inventory, Machine, Mark }
import ./measure { Value }

pub data Contradiction { key hardware: List<Value>, needy: List<Machine>, fine: List<Machine> }

pub fn find(inventory: Inventory) -> List<Contradiction> {
  claim every found in result { found.is_real(inventory) }
  claim are_all_reported(inventory, result)
  claim are_distinct(result)

  needy = by_hardware(inventory, :needy)
  fine = by_hardware(inventory, :fine)
  var found = List<Contradiction>()
  for hardware, needy_twins in needy {
    invariant every each in found { each.is_real(inventory) and not _rest.has(each.hardware) }
    invariant are_distinct(found)
    invariant every done, _ in needy {
      _rest.has(done) or not fine.has(done) or any each in found { each.hardware == done }
    }

    if fine.get(hardware) is some(fine_twins) {
      found.push(Contradiction { hardware, needy: needy_twins, fine: fine_twins })
    }
  }

  found
}

fn by_hardware(inventory: Inventory, mark: Mark) -> Map<List<Value>, List<Machine>> {
  claim every machine in inventory.machines {
    machine.mark != mark or result.has(inventory.hardware_of(machine))
  }

  claim every hardware, twins in result { are_the_twins(inventory, twins, hardware, mark) }

  marked = inventory.machines.filter(machine => machine.mark == mark)
  marked.group_by(machine => inventory.hardware_of(machine))
}

// These are just the inventory's machines with that hardware and that mark, each once.
spec fn are_the_twins(
  inventory: Inventory,
  twins: [Machine],
  hardware: [Value],
  mark: Mark,
) -> Bool {
  marked = inventory.machines.filter(machine => machine.mark == mark)
  twins.size > 0
    and identical(twins, marked.filter(machine => inventory.hardware_of(machine) == hardware))
}

pub spec fn are_all_reported(inventory: Inventory, found: [Contradiction]) -> Bool {
  every a in inventory.machines {
    every b in inventory.machines {
      if a.mark == :needy and b.mark == :fine and inventory.are_identical(a, b) {
        any each in found { each.needy.has(a) and each.fine.has(b) }
      }
    }
  }
}

pub spec fn Contradiction.is_real(self, inventory: Inventory) -> Bool {
  are_the_twins(inventory, @needy, @hardware, :needy)
    and are_the_twins(inventory, @fine, @hardware, :fine)
    and every a in @needy {
      every b in @fine {
        a.mark == :needy and b.mark == :fine and inventory.are_identical(a, b)
      }
    }
}

pub spec fn are_distinct(found: [Contradiction]) -> Bool {
  every later in 0..found.size {
    every earlier in 0..later { found[earlier].hardware != found[later].hardware }
  }
}

// Returns the unused columns that tell the two sides apart. One of them may be the real cause.
pub fn Contradiction.clues(self, inventory: Inventory) -> List<Text> {
  differing = inventory.columns.filter(column => {
    @needy.all(a => @fine.all(b => not column.is_same_in(a, b)))
  })

  differing.map(column => column.name)
}
