import ./helpers { columns, inventory_of, machine }

fn found(fine: [Machine], most_conditions: Int) -> Text? {
  options = conditions_of(inventory_of([]), machine("needy", "Intel", "4", :needy, room: "2-B"))
  clause_from(options, fine, most_conditions)?.text(columns())
}

test "the shortest clause is found, even if it isn't the first to be tried" {
  fine = [machine("a", "AMD", "8", :fine), machine("b", "Intel", "8", :fine)]
  expect found(fine, 3) == "Memory is 4"
  expect found([], 3) == "Graphics is Intel"
}

test "nothing is found if there's too little room, or only a label tells them apart" {
  fine = [machine("a", "AMD", "4", :fine), machine("b", "Intel", "8", :fine)]
  expect found(fine, 2) == "Graphics is Intel and Memory is 4" and found(fine, 1) is none
  expect found([machine("twin", "Intel", "4", :fine)], 3) is none
}
