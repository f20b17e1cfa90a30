// A district buys computers in batches, so thousands of machines come down to far fewer kinds.
import ./inventory { Inventory, Machine }

// Machines with identical hardware, of which `example` is the first.
pub data Kind { hardware: List<Text>, example: Machine, needy: Int, fine: Int, untested: Int }

pub fn kinds_of(inventory: Inventory) -> List<Kind> {
  inventory.machines.group_by(each => inventory.hardware_of(each)).map((hardware, twins) => Kind {
    hardware,
    example: twins[0],
    needy: twins.count(twin => twin.mark == :needy),
    fine: twins.count(twin => twin.mark == :fine),
    untested: twins.count(twin => twin.mark == :untested),
  })
}

pub fn Kind.is_checked(self) -> Bool { @needy + @fine > 0 }

// The number of columns in which the two differ.
pub fn Kind.distance_to(self, other: Kind) -> Int {
  var distance = 0
  for at, value in @hardware {
    if value != other.hardware[at] { distance += 1 }
  }

  distance
}
