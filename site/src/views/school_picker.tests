import test_tabs { BrowserTab, css, open_tab }
import ../page_helpers { choose_school, figures, load_inventory, open_with, suggested, two_rooms }
import ../rules/helpers { district }

with test_tabs

fn place(tab: BrowserTab) -> Text { tab.texts(css(".place")).join("") }

// Returns each row's cells, with a bar between them.
fn listed(tab: BrowserTab) -> List<Text> {
  tab.click(css(".place"))
  cells = tab.texts(css(".schools td"))
  tab.click("Close")
  cells.chunks(3).map(row => row.join("|"))
}

fn without_fatih() -> Text {
  district.lines().filter(line => not line.contains("Fatih")).join("\n")
}

test "choosing a school changes the suggestion and nothing else, and outlasts a reload" {
  tab = open_with(district)
  expect listed(tab) == ["FatihRecommended|2|0", "Ulus|1|0", "Gazi|0|0"]
  expect place(tab) == "Anywhere" and suggested(tab) == "u1"
  choose_school(tab, "Fatih")
  expect suggested(tab) == "PC1 (2)" and tab.has_text(css(".why"), "It has 4 untested twins.")
  expect figures(tab)[2] == "6 of 7" and tab.count(css("button.tile")) == 9
  expect tab.is_disabled("Undo") and tab.count(css(".elsewhere")) == 0
  tab.reload()
  expect place(tab) == "Fatih" and suggested(tab) == "PC1 (2)"
  choose_school(tab, "Anywhere")
  expect suggested(tab) == "u1"
}

test "a school with nothing disputed offers the recommended one" {
  tab = open_with(district)
  choose_school(tab, "Gazi")
  expect suggested(tab) == "Nothing to check here" and tab.has_text(css(".why"), "has been checked")
  tab.click("Switch to Fatih")
  for name in ["PC1 (2)", "f3"] {
    expect suggested(tab) == name
    tab.click("Skip this one")
  }

  expect suggested(tab) == "f2"
  expect listed(tab) == ["UlusRecommended|1|0", "FatihYou're here|1|0", "Gazi|0|0"]
  tab.click("Skip this one")
  expect tab.has_text(css(".why"), "that you skipped") and tab.is_visible("Switch to Ulus")
  load_inventory(tab, without_fatih())
  expect place(tab) == "Anywhere"
}

test "another school is offered even if this one has hardware that nobody has checked" {
  tab = open_with("{district}\ny,Zafer,Intel,,")
  choose_school(tab, "Zafer")
  expect suggested(tab) == "y" and tab.is_visible("Switch to Fatih")
}

test "Undo leaves the choice alone, and a school that has gone isn't chosen when it's back" {
  tab = open_with(without_fatih())
  tab.click("Needs the fix")
  choose_school(tab, "Ulus")
  tab.click("Undo")
  expect place(tab) == "Ulus"
  load_inventory(tab, district)
  choose_school(tab, "Fatih")
  tab.click("Undo")
  expect place(tab) == "Anywhere"
  tab.click("Redo")
  expect place(tab) == "Anywhere"
  choose_school(tab, "Fatih")
  load_inventory(tab, without_fatih())
  tab.click("Undo")
  tab.reload()
  expect place(tab) == "Anywhere"
}

test "a school is still chosen when it's spelled another way, and in another tab" {
  tab = open_with(district)
  other = open_tab("/")
  choose_school(tab, "Fatih")
  load_inventory(other, district.replace("School", "Okul").replace("Fatih", "FATİH"))
  expect place(tab) == "FATİH" and place(other) == "FATİH"
}

test "blank cells are one school, and without a school column there's no choice" {
  tab = open_with(district.replace("Fatih", ""))
  choose_school(tab, "No school given")
  tab.reload()
  expect place(tab) == "No school given" and suggested(tab) == "PC1 (2)"
  load_inventory(tab, two_rooms)
  expect tab.count(css(".place")) == 0 and suggested(tab) == "c"
}

test "there's a search field from nine schools on" {
  (schools, fields) = each((8, 0), (9, 1))
  rows = List.filled_by(schools, at => "pc{at},Okul {at + 1},AMD")
  tab = open_with("Name,School,GPU\n{rows.join("\n")}")
  tab.click(css(".place"))
  expect tab.count(css("dialog input[type=search]")) == fields
}

test "one of many schools can be found by its name" {
  rows = List.filled_by(30, at => "pc{at},Okul {at + 1},AMD")
  tab = open_with("Name,School,GPU\n{rows.join("\n")}")
  tab.click(css(".place"))
  expect tab.texts(css(".schools button")).last() == "Okul 25"
  tab.type("Search", "30")
  expect test_tabs.becomes_true(2s, () => tab.texts(css(".schools button")) == ["Okul 30"])
  tab.click(css(".schools button"))
  expect suggested(tab) == "pc29"
}
