import ../rules/helpers { columns, graphics_is, inventory_of, machine }

test "a needy machine isn't wanted if it has a fine twin or a locked clause" {
  inventory = inventory_of([
    machine("twin", "AMD", "4", :needy),
    machine("fine", "AMD", "4", :fine),
    machine("locked", "VIA", "4", :needy),
    machine("rare", "Intel", "2", :needy),
    machine("common", "Intel", "4", :needy),
    machine("common too", "Intel", "4", :needy),
  ])

  puzzle = Puzzle(inventory, [graphics_is("VIA")])
  expect puzzle.wanted.map(each => each.name) == ["rare", "common", "common too"]
  expect puzzle.seeds == [1, 0]
}

test "bounds are offered at both ends of the untested gap and in its middle" {
  var machines = ["2", "3", "4", "16"].map(size => machine(size, "AMD", size, :untested))
  machines.extend([machine("a", "AMD", "1", :needy), machine("b", "AMD", "32", :fine)])
  expect Puzzle(inventory_of(machines), []).terms.map(term => term.condition.text(columns())) == [
    "Graphics is AMD",
    "Graphics is not AMD",
    "Memory is at most 1",
    "Memory is at most 3",
    "Memory is at most 16",
  ]
}
