import ./clause { Condition }
import ./helpers { graphics_is, inventory_of, machine }

fn classroom() -> Inventory {
  inventory_of([
    machine("a", "Intel", "4", :needy, room: "2-B"),
    machine("b", "VIA", "4", :needy),
    machine("c", "SiS", "4", :needy),
    machine("d", "AMD", "4", :needy),
    machine("e", "AMD", "8", :fine),
    machine("f", "Matrox", "8", :untested),
  ])
}

test "a suggested clause is dropped if it's unsafe, idle, too long or not about hardware" {
  (intel, via, sis) = (graphics_is("Intel"), graphics_is("VIA"), graphics_is("SiS"))
  by_room = Clause { conditions: [Condition { column: "Room", test: :equal, value: "2-B" }] }
  too_long = Clause { conditions: intel.conditions + intel.conditions }
  suggested = [by_room, too_long, graphics_is("AMD"), graphics_is("Matrox"), via, sis, sis, intel]
  expect screened(classroom(), [via], suggested, Limits { conditions: 1 }) == [sis, intel]
  expect screened(classroom(), [via], suggested, Limits { clauses: 1, conditions: 1 }) == [sis]
}

test "the plain search doesn't tell machines apart by how a number is written" {
  inventory = inventory_of([
    machine("twin", "AMD", "4", :needy),
    machine("fine", "AMD", "4.0", :fine),
    machine("a", "AMD", "8", :needy),
    machine("b", "AMD", "8.0", :needy),
  ])

  grown = completed(inventory, [], [], Limits {})
  expect grown.map(
    clause => inventory.machines.filter(it => clause.includes(it, inventory.columns))
  ) == [inventory.machines[2..].list()]
}
