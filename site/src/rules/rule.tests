import ./helpers { graphics_is, inventory_of, machine }

fn classroom() -> List<Machine> {
  [
    machine("a", "Intel", "4", :needy),
    machine("b", "Intel", "8", :untested),
    machine("c", "AMD", "4", :fine),
    machine("d", "AMD", "8", :needy),
    machine("e", "AMD", "2", :untested),
  ]
}

test "a suggested clause that includes a fine machine is dropped, and the cost is listed" {
  rule = Rule.vet(inventory_of(classroom()), [], [graphics_is("AMD"), graphics_is("Intel")])
  expect rule.text() == "Graphics is Intel"
  expect rule.missed(classroom()).map(each => each.name) == ["d"]
  expect rule.affected(classroom()).map(each => each.name) == ["b"]
}

test "a locked clause that includes a fine machine is set aside as it was written" {
  rule = Rule.vet(
    inventory_of(classroom()),
    [graphics_is("AMD"), graphics_is("Intel")],
    [graphics_is("VIA")],
  )
  expect rule.set_aside == [graphics_is("AMD")]
  expect rule.text() == "Graphics is Intel\nor Graphics is VIA"
}

test "a rule with no clauses includes nothing" {
  rule = Rule.vet(inventory_of(classroom()), [], [])
  expect rule.missed(classroom()).size == 2 and rule.affected(classroom()).is_empty()
}
