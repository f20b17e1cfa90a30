import test_tabs { css }
import ../page_helpers { clauses, figures, mark, open_with, two_rooms }

with test_tabs

test "the rule grows around a locked clause, and is free again once it's unlocked" {
  tab = open_with(two_rooms)
  tab.click("Lock Graphics is Intel")
  mark(tab, "f", "Needs the fix")
  expect clauses(tab) == ["Graphics is Intel", "Memory is at most 4"]
  expect tab.texts(css(".locked .conditions")) == ["Graphics is Intel"]
  tab.click("Unlock Graphics is Intel")
  expect clauses(tab) == ["Memory is at most 4"]
}

test "a locked clause is set aside while it includes a fine machine, and then comes back" {
  tab = open_with(two_rooms)
  tab.click("Lock Graphics is Intel")
  mark(tab, "c", "Works without it")
  tab.reload()
  expect clauses(tab) == ["Memory is at most 4"] and figures(tab)[1] == "0 of 2"
  expect tab.texts(css(".set-aside .conditions")) == ["Graphics is Intel"]
  expect tab.texts(css(".set-aside .machine-links")) == ["c"]
  mark(tab, "c", "Untested")
  expect clauses(tab) == ["Graphics is Intel"] and tab.count(css(".set-aside")) == 0
}

test "the length limits the rule" {
  tab = open_with(
    "Name,Graphics,Panel,Mark\na,Intel,4K,yes\nb,Intel,HD,no\nc,AMD,4K,no\nd,VIA,HD,yes"
  )
  expect clauses(tab) == ["Graphics is Intel and Panel is 4K", "Graphics is VIA"]
  tab.click("Length")
  tab.type("Most conditions in each: 3", "1")
  expect clauses(tab) == ["Graphics is VIA"] and figures(tab)[0] == "1 of 2"
  tab.type("Most conditions in each: 1", "2")
  tab.type("Most clauses to grow: 3", "1")
  expect clauses(tab) == ["Graphics is VIA"]
}

test "a rival can be taken up, which locks its clauses" {
  tab = open_with(two_rooms)
  tab.click("Lock rule C")
  expect clauses(tab) == ["Memory is at most 8"] and tab.is_visible("Unlock Memory is at most 8")
}

test "a double click unlocks one clause, and not the one that takes its place" {
  tab = open_with("Name,Graphics,Mark\na,AMD,yes\nb,VIA,yes\nc,Intel,no\nd,SiS,no")
  tab.click("Lock Graphics is AMD")
  tab.click("Lock Graphics is VIA")
  tab.double_click("Unlock Graphics is AMD")
  expect tab.texts(css(".locked .conditions")) == ["Graphics is VIA"]
}

test "a rival with two clauses is shown, locked and set aside in full" {
  tab = open_with(
    "Name,Graphics,Panel,Mark\na,AMD,4K,yes\nb,VIA,HD,yes\nc,Intel,SD,no\nd,SiS,8K,no\ne,AMD,SD,"
  )
  expect tab.texts(css(".rivals li:nth-child(2) .wording p"))
    == ["Graphics is AMD", "or Graphics is VIA"]
  tab.click("Lock rule B")
  expect tab.texts(css(".locked .conditions")) == ["Graphics is AMD", "Graphics is VIA"]
  tab.click(css(".tile[aria-label^='e:']"))
  expect tab.texts(css(".verdict b")) == ["Graphics is AMD"]
  tab.click("Close")
  for name in ["a", "b"] { mark(tab, name, "Works without it") }
  expect tab.texts(css(".set-aside .conditions")) == ["Graphics is AMD", "Graphics is VIA"]
}
