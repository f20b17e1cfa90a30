import ./helpers { columns, inventory_of, machine }

fn resolved(column: Str, relation: Relation, value: Str) -> Condition {
  Line { id: 0, column, relation, value }.condition(one_machine())
}

fn one_machine() -> Inventory { inventory_of([machine("a", "Intel HD", "4 GB", :needy)]) }

test "a typed value takes the inventory's spelling" {
  expect resolved("Graphics", :different, " intel  hd").text(columns())
    == "Graphics is not Intel HD"
  expect resolved("Memory", :at_least, "6 GB").text(columns()) == "Memory is at least 6 GB"
  expect resolved("Graphics", :filled, "left over").text(columns()) == "Graphics is not blank"
}

test "a condition that couldn't mean what was intended is refused" {
  expect resolved("Graphics", :equal, " ") fails Fault.no_value
  expect resolved("Cable", :equal, "VGA") fails Fault.no_such_column
  expect resolved("Graphics", :at_most, "4") fails Fault.has_no_order
  expect resolved("Memory", :at_most, "4") fails Fault.not_comparable("4 GB")
}

test "a condition that's opened and saved is unchanged, but for its order" (
  kind: Test,
  is_blank: Bool,
) {
  value = if is_blank and kind is :equal | :different { "" } else { "4 GB" }
  condition = Condition { column: "Memory", test: kind, value }
  saved: Test = match kind {
    :at_most(_) => :at_most(:number)
    :at_least(_) => :at_least(:number)
    else => kind
  }

  expect Line.of(0, condition).condition(one_machine()) == Condition { ..condition, test: saved }

  var unordered = one_machine()
  unordered.set_role("Memory", :category)
  expect Line.of(0, condition).condition(unordered) == condition
}
