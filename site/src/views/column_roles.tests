import test_tabs { css, open_tab }
import ../page_helpers {
  clauses, figures, load_inventory, mark, open_with, review_inventory, set_use, two_rooms,
}

with test_tabs

test "a column that's taken out of the rules isn't used, except by a locked clause" {
  tab = open_with(two_rooms)
  tab.click("Hardware")
  expect tab.texts(css(".roles small")) == ["Hall, Lab", "AMD, Intel", "4 < 8 < 16"]
  tab.type("Use of Graphics", "Not used in rules")
  tab.click("Done")
  expect clauses(tab) == ["Memory is at most 4"]
  tab.click("Lock Memory is at most 4")
  set_use(tab, "Memory", "Not used in rules")
  expect clauses(tab) == ["Memory is at most 4 (as numbers)"]
}

test "bringing in the column that tells twins apart ends their contradiction" {
  tab = open_with(two_rooms)
  mark(tab, "d", "Works without it")
  expect tab.count(css(".twins")) == 1
  set_use(tab, "Room", "Hardware, by name")
  expect tab.count(css(".twins")) == 0 and clauses(tab) == ["Room is Lab and Graphics is Intel"]
}

test "values that a column's use makes the same are shown as equal" {
  tab = open_with("Name,Board\na,1.1\nb,1.10\nc,1.2")
  tab.click("Hardware")
  expect tab.texts(css(".roles small")) == ["1.1 = 1.10 < 1.2"]
  tab.type("Use of Board", "Hardware, as versions")
  expect tab.texts(css(".roles small")) == ["1.1 < 1.2 < 1.10"]
}

test "dates that are written day first get no bound, which would go by the day of the month" {
  tab = open_with("""
    Name,BIOS Tarihi,Mark
    a,05.03.2012,yes
    b,10.06.2013,yes
    c,20.01.2018,no
    d,02.02.2022,
    """)
  expect clauses(tab) == ["BIOS Tarihi is not 20.01.2018"]
}

const bios_dates =
  "Name,BIOS date,Mark\na,02.2015,yes\nb,03.2016,yes\nc,09.2021,no\nd,01.2023,\ne,11.2014,"

test "dates that are written month first are used by name, unless I choose an order" {
  (heading, date) = (each("BIOS date", "Bought"), each("03.2016", "3.2016", "03-2016"))
  tab = open_with(bios_dates.replace("BIOS date", heading).replace("03.2016", date))
  expect clauses(tab) == ["{heading} is not 09.2021"]
  tab.click("Hardware")
  expect tab.value("Use of {heading}") == "category"
  tab.type("Use of {heading}", "Hardware, as versions")
  tab.click("Done")
  expect clauses(tab) == ["{heading} is at most {date}"]
}

test "a month and a year are put in order if their column had an order before" {
  newer = "Name,BIOS\na,1.5\nb,9.1\nc,01.2023"
  tab = open_with("Name,BIOS,Mark\na,1.5,yes\nb,9.1,no")
  review_inventory(tab, newer)
  expect tab.value("Use of BIOS") == "version"
  expect tab.texts(css(".roles small")) == ["1.5 < 01.2023 < 9.1"]
  tab.click("Load")
  expect clauses(tab) == ["BIOS is at most 1.5"] and figures(tab)[2] == "0 of 1"

  fresh = open_tab("/", browser: "another")
  review_inventory(fresh, newer)
  expect fresh.value("Use of BIOS") == "category"
}

test "dates that are written year first are still put in order" {
  tab = open_with(
    "Name,BIOS date,Mark\na,2015.02,yes\nb,2016.03,yes\nc,2021.09,no\nd,2023.01,\ne,2014.11,"
  )
  expect clauses(tab) == ["BIOS date is at most 2016.03"]
  tab.click("Affected (1)")
  expect tab.texts(css("tbody .link")) == ["e"]
}

test "4.096 MB in a newer inventory isn't at most 256 MB" {
  tab = open_with("Name,Memory,Mark\na,256 MB,yes\nb,768 MB,no")
  tab.click("Lock Memory is at most 256 MB")
  load_inventory(tab, "Name;Memory\na;256 MB\nb;768 MB\nc;4.096 MB")
  expect figures(tab) == ["1 of 1", "0 of 1", "0 of 1"]
}
