import ../rules/findings
import ../rules/helpers { inventory_of, machine, rule_of }
import ../search/rivals { Limits }
import ./reading
import ./sample

fn read_back(inventory: Inventory) -> Inventory {
  reading.read_inventory(inventory.title, spreadsheet(inventory, rule_of([]))).inventory
}

test "the sample reads back as it was written" {
  expect read_back(sample.district()) == sample.district()
}

test "awkward cells and headings read back, and none can run as a formula" {
  text = "ID;Machine;BIOS\n=1+1;\"Vestel, 65\"\"\";1.10\n007;;1.9"
  inventory = reading.read_inventory("", text).inventory
  expect read_back(inventory) == inventory
  expect spreadsheet(inventory, rule_of([])).contains("'=1+1")
}

test "the report owns up to what the rule misses" {
  inventory = inventory_of([
    machine("a", "Intel", "4", :needy),
    machine("b", "AMD", "4", :needy),
    machine("c", "AMD", "4", :fine),
    machine("d", "Intel", "8", :untested),
    machine("e", "AMD", "8", :untested),
  ])

  expect report(inventory, findings.find(inventory, [], Limits {})) == """
    Test: apply the display fix when

    Graphics is Intel

    Checked: 2 needy and 1 fine.
    Untested machines affected: 1 of 2.
    Needy machines missed: b.
    Contradiction: b (needy) and c (fine) are identical.

    """
}

test "the report names every missed machine and every contradiction" {
  inventory = inventory_of([
    machine("a", "AMD", "4", :needy),
    machine("b", "AMD", "4", :needy),
    machine("c", "AMD", "4", :fine),
    machine("d", "VIA", "4", :needy),
    machine("e", "VIA", "4", :fine),
    machine("f", "VIA", "4", :fine),
  ])

  expect report(inventory, findings.find(inventory, [], Limits {})).lines().last_items(3) == [
    "Needy machines missed: a, b, d.",
    "Contradiction: a, b (needy) and c (fine) are identical.",
    "Contradiction: d (needy) and e, f (fine) are identical.",
  ]
}
