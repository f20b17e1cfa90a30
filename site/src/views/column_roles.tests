import test_tabs { css }
import ../page_helpers { clauses, mark, open_with, set_use, two_rooms }

with test_tabs

test "a column that's taken out of the rules isn't used, except by a locked clause" {
  tab = open_with(two_rooms)
  tab.click("Hardware")
  expect tab.texts(css(".roles small")) == ["Hall, Lab", "AMD, Intel", "4 < 8 < 16"]
  tab.type("Use of Graphics", "Not used in rules")
  tab.click("Done")
  expect clauses(tab) == ["Memory is at most 4"]
  tab.click("Lock Memory is at most 4")
  set_use(tab, "Memory", "Not used in rules")
  expect clauses(tab) == ["Memory is at most 4 (as numbers)"]
}

test "bringing in the column that tells twins apart ends their contradiction" {
  tab = open_with(two_rooms)
  mark(tab, "d", "Works without it")
  expect tab.count(css(".twins")) == 1
  set_use(tab, "Room", "Hardware, by name")
  expect tab.count(css(".twins")) == 0 and clauses(tab) == ["Room is Lab and Graphics is Intel"]
}

test "values that a column's use makes the same are shown as equal" {
  tab = open_with("Name,Board\na,1.1\nb,1.10\nc,1.2")
  tab.click("Hardware")
  expect tab.texts(css(".roles small")) == ["1.1 = 1.10 < 1.2"]
  tab.type("Use of Board", "Hardware, as versions")
  expect tab.texts(css(".roles small")) == ["1.1 < 1.2 < 1.10"]
}
