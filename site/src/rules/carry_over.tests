import ./helpers { inventory_of, machine }

test "a mark doesn't carry over on the strength of a name alone" {
  earlier = inventory_of([machine("pc", "AMD", "4", :fine)])
  var next = inventory_of([machine("pc", "AMD", "4", :untested)])
  for name in ["Graphics", "Memory"] { next.set_role(name, :label) }
  expect with_earlier_marks(next, earlier, :mine).machines[0].mark == :untested
}
