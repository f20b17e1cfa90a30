import ./helpers { inventory_of, machine }

test "identical machines with opposite marks make one contradiction, however many there are" {
  inventory = inventory_of([
    machine("a", "Intel", "4", :needy),
    machine("b", "Intel", "4", :fine, room: "2-B"),
    machine("c", "Intel", "4", :needy),
    machine("d", "Intel", "4", :untested),
    machine("e", "Intel", "8", :fine),
    machine("f", "AMD", "4", :needy),
  ])

  found = find(inventory)
  expect found.size == 1
  expect found[0].needy.map(each => each.name) == ["a", "c"]
  expect found[0].fine.map(each => each.name) == ["b"]
  expect found[0].clues(inventory) == ["Room"]
}

test "a column that both sides share a value of is no clue" {
  inventory = inventory_of([
    machine("a", "Intel", "4", :needy, room: "1-A"),
    machine("b", "Intel", "4", :needy, room: "2-B"),
    machine("c", "Intel", "4", :fine, room: "2-B"),
  ])

  expect find(inventory)[0].clues(inventory).is_empty()
}

test "using the column that tells them apart ends the contradiction" {
  var inventory = inventory_of([
    machine("a", "Intel", "4", :needy),
    machine("b", "Intel", "4", :fine, room: "2-B"),
  ])

  inventory.columns[0].role = :category
  expect find(inventory).is_empty()
}

test "each kind of hardware has its own contradiction, even if its values run together" {
  found = find(inventory_of([
    machine("a", "G1", "12", :needy),
    machine("b", "G11", "2", :needy),
    machine("c", "G11", "2", :fine),
    machine("d", "G1", "12", :fine),
    machine("e", "G1", "12", :fine),
  ]))

  expect found.map(each => (each.needy + each.fine).map(it => it.name).join("")) == ["ade", "bc"]
}

test "a column is no clue if just one of the fine twins shares its value" {
  inventory = inventory_of([
    machine("a", "Intel", "4", :needy, room: "1-A"),
    machine("b", "Intel", "4", :fine, room: "1-A"),
    machine("c", "Intel", "4", :fine, room: "2-B"),
  ])

  expect find(inventory)[0].clues(inventory).is_empty()
}
