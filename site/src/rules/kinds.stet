// A district buys computers in batches, so thousands of machines come down to far fewer kinds.
import ./inventory { Inventory, Machine }
import ./measure { Value }

// Machines with identical hardware, of which `example` is the first.
pub data Kind { hardware: List<Value>, example: Machine, needy: Int, fine: Int, untested: Int }

pub spec fn are_the_kinds(inventory: Inventory, kinds: [Kind]) -> Bool {
  (every kind in kinds { kind.is_counted_from(inventory) }) and every each in inventory.machines {
    any kind in kinds { kind.hardware == inventory.hardware_of(each) }
  }
}

pub spec fn Kind.is_counted_from(self, inventory: Inventory) -> Bool {
  twins = inventory.machines.filter(each => inventory.hardware_of(each) == @hardware)
  @needy == twins.count(twin => twin.mark == :needy)
    and @fine == twins.count(twin => twin.mark == :fine)
    and @untested == twins.count(twin => twin.mark == :untested)
}

pub fn kinds_of(inventory: Inventory) -> List<Kind> {
  claim are_the_kinds(inventory, result)

  inventory.machines.group_by(each => inventory.hardware_of(each)).map((hardware, twins) => Kind {
    hardware,
    example: twins[0],
    needy: twins.count(twin => twin.mark == :needy),
    fine: twins.count(twin => twin.mark == :fine),
    untested: twins.count(twin => twin.mark == :untested),
  })
}

pub fn Kind.is_checked(self) -> Bool { @needy + @fine > 0 }

// The number of columns in which the two differ.
pub fn Kind.distance_to(self, other: Kind) -> Int {
  var distance = 0
  for at, value in @hardware {
    if value != other.hardware[at] { distance += 1 }
  }

  distance
}
