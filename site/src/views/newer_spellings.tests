// Loading a newer inventory that spells its headings or its values another way.
import test_tabs { BrowserTab, css }
import ../page_helpers { clauses, figures, load_inventory, open_with, review_inventory, two_rooms }

with test_tabs

test "a newer inventory that spells its values another way keeps the marks and the locks' meaning" {
  tab = open_with(two_rooms)
  tab.click("Lock Graphics is Intel")
  review_inventory(tab, "Name,Graphics,Memory\na,INTEL,4\nb,amd,16\nc,intel,16")
  expect tab.has_text(css(".summary"), "1 marked as needy and 1 as fine")
  tab.click("Load")
  expect clauses(tab) == ["Graphics is Intel"] and figures(tab) == ["1 of 1", "0 of 1", "1 of 1"]
}

test "a heading in capitals doesn't hide a replaced part, or stop a locked clause" {
  tab = open_with("Name,Graphics,Memory,Mark\na,Intel,4,no\nb,AMD,4,yes")
  tab.click("Lock Graphics is AMD")
  load_inventory(tab, "Name,GRAPHICS,Memory\na,AMD,4\nb,AMD,4")
  expect clauses(tab) == ["Graphics is AMD"] and figures(tab) == ["1 of 1", "0 of 0", "1 of 1"]
}

test "a locked value that only the newer inventory has is matched in any spelling" {
  tab = open_with(two_rooms)
  tab.click("Add a clause")
  tab.type("Value 1", "VIA")
  tab.click("Save and lock")
  load_inventory(tab, "Name,Graphics\nz,via")
  expect clauses(tab) == ["Graphics is VIA"] and figures(tab)[2] == "1 of 1"
}

fn add_clause(tab: BrowserTab, relation: Str, graphics: Str) {
  tab.click("Add a clause")
  tab.type("Test 1", relation)
  tab.type("Value 1", graphics)
  tab.click("Save and lock")
}

test "a locked \"is not via\" doesn't include a VIA machine" {
  tab = open_with("Name,Graphics\na,AMD")
  add_clause(tab, "is", "VIA")
  add_clause(tab, "is not", "via")
  load_inventory(tab, "Name,Graphics\nz,via")
  expect tab.texts(css(".reach"))
    == ["Includes 0 needy and 1 untested", "Includes 0 needy and 0 untested"]
}

test "a clause means the same in any spelling, whatever was locked before it" {
  set_time_limit(120s)
  tab = open_with("Name,Graphics\na,AMD")
  add_clause(tab, "is not", "Via 2.5")
  for spelling in ["VIA 2.5", "via2.5", "Via 2,5", "VİA 2.5"] {
    for (relation, included) in [("is", 1), ("is not", 2)] {
      add_clause(tab, relation, spelling)
      load_inventory(tab, "Name;Graphics\na;AMD\nb;SiS\nz;{spelling}")
      expect tab.texts(css(".reach")).last() == "Includes 0 needy and {included} untested"
      tab.click("Undo")
      if clauses(tab).size > 1 { tab.click("Undo") }
    }
  }
}
