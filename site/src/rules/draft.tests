import ./helpers { inventory_of, machine }

fn resolved(column: Str, relation: Relation, value: Str) -> Condition {
  Line { id: 0, column, relation, value }.condition(school())
}

fn school() -> Inventory { inventory_of([machine("a", "Intel HD", "4 GB", :needy)]) }

test "a typed value takes the inventory's spelling" {
  expect resolved("Graphics", :different, " intel  hd").text() == "Graphics is not Intel HD"
  expect resolved("Memory", :at_least, "6 GB").text() == "Memory is at least 6 GB"
  expect resolved("Graphics", :filled, "left over").text() == "Graphics is not blank"
}

test "a condition that couldn't mean what was intended is refused" {
  expect resolved("Graphics", :equal, " ") fails Fault.no_value
  expect resolved("Cable", :equal, "VGA") fails Fault.no_such_column
  expect resolved("Graphics", :at_most, "4") fails Fault.has_no_order
  expect resolved("Memory", :at_most, "4") fails Fault.not_comparable("4 GB")
}

test "a condition that's opened and saved is unchanged" (kind: Test, is_blank: Bool) {
  value = if is_blank and kind is :equal | :different { "" } else { "4 GB" }
  condition = Condition { column: "Memory", test: kind, value }
  expect Line.of(0, condition).condition(school()) == condition
}
