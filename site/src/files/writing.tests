import ../rules/findings
import ../rules/helpers { district, inventory_in, inventory_of, machine, rule_of }
import ../search/rivals { Limits }
import ./reading
import ./sample

fn read_back(inventory: Inventory) -> Inventory {
  reading.read_inventory(inventory.title, spreadsheet(inventory, rule_of([]))).inventory
}

test "the sample reads back as it was written" {
  expect read_back(sample.district()) == sample.district()
}

test "awkward cells and headings read back, and none can run as a formula" {
  text = "Asset;Machine;BIOS\n=1+1;\"Vestel, 65\"\"\";1.10\n007;;1.9"
  inventory = reading.read_inventory("", text).inventory
  expect read_back(inventory) == inventory
  expect spreadsheet(inventory, rule_of([])).contains("'=1+1")
}

test "the report owns up to what the rule misses" {
  inventory = inventory_of([
    machine("a", "Intel", "4", :needy),
    machine("b", "AMD", "4", :needy),
    machine("c", "AMD", "4", :fine),
    machine("d", "Intel", "8", :untested),
    machine("e", "AMD", "8", :untested),
  ])

  expect report(inventory, findings.find(inventory, [], Limits {})) == """
    Test: apply the display fix when

    Graphics is Intel

    Checked: 2 needy and 1 fine.
    Untested machines affected: 1 of 2.
    Needy machines missed: b.
    Contradiction: b (needy) and c (fine) are identical.

    """
}

test "the report names every missed machine and every contradiction" {
  inventory = inventory_of([
    machine("a", "AMD", "4", :needy),
    machine("b", "AMD", "4", :needy),
    machine("c", "AMD", "4", :fine),
    machine("d", "VIA", "4", :needy),
    machine("e", "VIA", "4", :fine),
    machine("f", "VIA", "4", :fine),
  ])

  expect report(inventory, findings.find(inventory, [], Limits {})).lines().last_items(3) == [
    "Needy machines missed: a, b, d.",
    "Contradiction: a, b (needy) and c (fine) are identical.",
    "Contradiction: d (needy) and e, f (fine) are identical.",
  ]
}

fn sheet_lines(inventory: Inventory) -> List<Text> {
  csv.rows(check_sheet(inventory, inventory.machines), ',')[1..].map(row => row.join(","))
}

test "a sheet has each machine's own name, or the page's if that's blank" {
  inventory = inventory_in("Ad,Oda,BIOS\nPC1,A,1.10\nPC1,B,2\n,C,2\nPC1 (2),=D,2")
  expect sheet_lines(inventory)
    == ["Machine,Oda,BIOS,Mark", "PC1,A,'1.10,", "PC1,B,2,", "Machine 3,C,2,", "PC1 (2),'=D,2,"]
}

test "a sheet has own names even if the inventory came from an export" {
  inventory = read_back(inventory_in("{district}\nLab (2),Ulus,AMD,4,"))
  expect sheet_lines(inventory).last_items(4).map(line => Text(line.cut(',').0))
    == ["PC1", "f2", "f3", "Lab (2)"]
}

test "a sheet's Mark column comes before any other that could be taken for it" {
  expect sheet_lines(inventory_in("Name,Mark,GPU,İşaret\na,,AMD,yes"))
    == ["Machine,GPU,Mark,İşaret", "a,AMD,,yes"]
}
