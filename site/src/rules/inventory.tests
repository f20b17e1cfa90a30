import ./helpers { inventory_of, machine }

test "machines in different rooms can be identical" {
  inventory = inventory_of([
    machine("a", "Intel", "4", :needy, room: "1-A"),
    machine("b", "Intel", "4", :fine, room: "2-B"),
    machine("c", "Intel", "8", :fine, room: "1-A"),
  ])

  hardware = inventory.machines.map(each => inventory.hardware_of(each))
  expect hardware[0] == hardware[1] and hardware[0] != hardware[2]
}

test "a column's values are listed once each, in the order of its scale" {
  inventory = inventory_of(["16", "2.5", "2.45", "16"].map(size => machine("a", "", size, :fine)))
  expect inventory.values_of(inventory.columns[2]) == ["2.45", "2.5", "16"]
}
