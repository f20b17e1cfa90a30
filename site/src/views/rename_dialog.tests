import test_tabs { BrowserTab, css, open_tab }
import ../page_helpers {
  choose_school, clauses, confirm_rename, figures, fill_in_rename, open_with, rename_value,
  review_answers, review_inventory, suggested,
}

with test_tabs

const fleet = """
  Name,School,GPU,RAM,Mark
  a,Gazi,Radeon,4 GB,yes
  b,Gazi,Intel,4 GB,no
  c,Ulus,ATI Radeon,4 GB,
  d,Ulus,ATI Radeon,4096 MB,
  e,Ulus,Intel,8 GB,
  """

fn effect(tab: BrowserTab) -> Text { tab.texts(css(".effect p")).join(" ") }

fn is_refused(tab: BrowserTab) -> Bool { tab.is_disabled(css(".rename .primary")) }

// Returns each machine's row in the export.
fn exported(tab: BrowserTab) -> List<Text> {
  for label in ["Export", "Download the machines and marks"] { tab.click(label) }
  files = tab.downloads()
  files[files.size - 1].text().lines()[1..].map(line => Text(line))
}

test "a value joins another with the spelling that's there, in one Undo step" {
  tab = open_with(fleet)
  before = tab.stored(:local, "project")
  fill_in_rename(tab, "GPU", "ATI Radeon", "radeon")
  expect effect(tab) == "2 machines have this value. It will join Radeon."
  confirm_rename(tab)
  expect exported(tab)[2..4]
    == ["c,Untested,Included,Ulus,Radeon,4 GB", "d,Untested,Included,Ulus,Radeon,4096 MB"]
  expect clauses(tab) == ["GPU is Radeon"] and figures(tab)[2] == "2 of 3"
  expect suggested(tab) == "d"
  tab.click("Undo")
  expect tab.stored(:local, "project") == before and figures(tab)[2] == "0 of 3"
  expect tab.is_disabled("Undo")
}

test "a new name is saved, and is in the rule and the export" {
  tab = open_with(fleet)
  fill_in_rename(tab, "GPU", "Radeon", "AMD R5")
  expect effect(tab)
    == "1 machine has this value. It will be called AMD R5, and won't join another."
  confirm_rename(tab)
  expect clauses(tab) == ["GPU is AMD R5"] and figures(tab)[2] == "0 of 3"
  tab.reload()
  expect clauses(tab) == ["GPU is AMD R5"] and figures(tab)[2] == "0 of 3"
  expect exported(tab) == [
    "a,Needs the fix,Included,Gazi,AMD R5,4 GB",
    "b,Works without it,Not included,Gazi,Intel,4 GB",
    "c,Untested,Not included,Ulus,ATI Radeon,4 GB",
    "d,Untested,Not included,Ulus,ATI Radeon,4096 MB",
    "e,Untested,Not included,Ulus,Intel,8 GB",
  ]
}

test "a new name is in the map, the tables, the rivals and check sheets, and skips are kept" {
  tab = open_with(fleet)
  tab.type("Rows", "GPU")
  tab.click("Skip this one")
  rename_value(tab, "GPU", "Intel", "Iris")
  expect tab.texts(css(".shelf b")) == ["ATI Radeon", "Iris", "Radeon"]
  expect tab.texts(css(".rivals .wording")) == ["GPU is Radeon", "GPU is not Iris"]
  expect tab.is_visible("Bring back 1 skipped machine")
  tab.click("All machines (5)")
  expect tab.texts(css(".machines td")).count(cell => cell == "Iris") == 2
  for label in ["Check sheet", "Download"] { tab.click(label) }
  expect tab.downloads()[0].text().lines().has("e,Ulus,Iris,8 GB,")
}

test "a column keeps its use, and later answers are read as they're written" {
  tab = open_with(fleet)
  rename_value(tab, "RAM", "4096 MB", "4gb")
  expect exported(tab)[3] == "d,Untested,Not included,Ulus,ATI Radeon,4 GB"
  tab.click("Hardware")
  expect tab.value("Use of RAM") == "category"
  tab.type("Use of RAM", "Hardware, as numbers")
  expect tab.texts(css(".roles small"))[2] == "4 GB < 8 GB"
  tab.click("Done")
  review_answers(tab, "Name,RAM,Mark\nd,4096 MB,evet")
  expect tab.texts(css(".unused td")) == ["2", "d", "Different hardware from the inventory's"]
}

test "a later inventory is read as it's written, and its review offers no renaming" {
  tab = open_with(fleet)
  rename_value(tab, "GPU", "Radeon", "AMD R5")
  review_inventory(tab, fleet.replace("yes", ""))
  expect tab.texts(css(".unkept b")) == ["a"] and not tab.is_visible("Rename a value of GPU")
  tab.click("Load")
  expect exported(tab)[0] == "a,Untested,Not included,Gazi,Radeon,4 GB"
}

test "a rename that's refused, canceled or to the same name changes nothing" {
  tab = open_with(fleet)
  before = tab.stored(:local, "project")
  fill_in_rename(tab, "GPU", "Intel", "   ")
  expect tab.has_text(css(".effect .danger"), "can't be blank") and is_refused(tab)
  tab.press_in("New name", "enter")
  tab.type("New name", "Iris")
  expect not is_refused(tab)
  if each(true, false) { tab.click("Cancel") } else { tab.press("escape") }
  tab.click("Done")
  rename_value(tab, "GPU", "Intel", "Intel")
  expect tab.stored(:local, "project") == before and tab.is_disabled("Undo")
}

test "a value's own case can be changed" {
  tab = open_with(fleet)
  rename_value(tab, "GPU", "Intel", "INTEL")
  expect exported(tab).filter(row => row.contains("INTEL")) == [
    "b,Works without it,Not included,Gazi,INTEL,4 GB",
    "e,Untested,Not included,Ulus,INTEL,8 GB",
  ]
}

test "a school can't be renamed, unless its column is used as hardware" {
  tab = open_with(fleet)
  choose_school(tab, "Ulus")
  tab.click("Hardware")
  expect not tab.is_visible("Rename a value of School")
  tab.type("Use of School", "Hardware, by name")
  tab.click("Done")
  rename_value(tab, "School", "Ulus", "Fatih")
  expect tab.texts(css(".shelf b")) == ["Fatih", "Gazi"] and tab.has_text(css(".place"), "Anywhere")
}

test "joining two values can bring out a contradiction" {
  tab = open_with("Name,GPU,RAM,Mark\na,AMD,4 GB,yes\nb,AMD,4096 MB,no\nc,Intel,8 GB,")
  expect clauses(tab) == ["RAM is 4 GB"]
  rename_value(tab, "RAM", "4096 MB", "4 GB")
  expect tab.texts(css(".sides")) == ["Needs the fix: a. Works without it: b."]
  expect clauses(tab).is_empty()
  expect tab.texts(css(".missed p")) == ["a: an identical machine is marked as fine."]
}

test "4.0 goes with 4 in a column of numbers, and blanks and other columns stay" {
  tab = open_with("Name,RAM,Cores,Mark\na,4,4,yes\nb,4.0,2,\nc,8,4,no\nd,,2,")
  fill_in_rename(tab, "RAM", "4", "6")
  expect tab.texts(css(".rename option")) == ["4", "8"]
  expect effect(tab) == "2 machines have this value. It will be called 6, and won't join another."
  confirm_rename(tab)
  expect exported(tab).map(row => row.split(',').list()[3..].join(","))
    == ["6,4", "6,2", "8,4", ",2"]
}

test "what the page says follows another tab's changes" {
  first = open_with(fleet)
  second = open_tab("/")
  fill_in_rename(first, "GPU", "Radeon", "AMD")
  rename_value(second, "GPU", "ATI Radeon", "Radeon")
  expect effect(first).starts_with("3 machines have")
  rename_value(second, "GPU", "Radeon", "R5")
  expect effect(first) == "0 machines have this value. Choose one of the column's values."
  expect is_refused(first) and first.value("Value of GPU") == "Radeon"
  second.click("Undo")
  expect first.value("Value of GPU") == "Radeon"
  confirm_rename(first)
  expect clauses(second) == ["GPU is AMD"] and figures(second)[2] == "2 of 3"
}

test "a locked clause keeps its words, and the page first says what it will include" {
  tab = open_with(fleet)
  tab.click("Lock GPU is Radeon")
  fill_in_rename(tab, "GPU", "Intel", "Iris")
  expect tab.count(css(".locks")) == 0
  tab.type("New name", "RADEON")
  expect tab.has_text(css(".locks li"), "will include 3. It'll be set aside")
  tab.type("Value of GPU", "Radeon")
  expect is_refused(tab) and tab.has_text(css(".effect"), "A locked clause has this value")
  tab.type("New name", "AMD R5")
  expect tab.texts(css(".locks li")) == ["GPU is Radeon includes 1 machine, and will include 0."]
  confirm_rename(tab)
  expect tab.texts(css(".locked .conditions")) == ["GPU is Radeon"]
  expect clauses(tab) == ["GPU is Radeon", "GPU is AMD R5"]
}

test "renaming fits a phone, however long the names are" {
  set_time_limit(120s)
  long = "Advanced_Micro_Devices_Kaveri_Radeon_R5_Graphics_rev_d4"
  tab = open_with(fleet.replace(",Radeon", ",{long}"))
  tab.resize(360, 740)
  tab.click("Lock GPU is {long}")
  fill_in_rename(tab, "GPU", long, "{long}_b")
  expect tab.count(css(".locks li")) == 1
  expect not tab.overflows_horizontally(css(".rename"))
    and not tab.overflows_horizontally(css(".roles-dialog"))
  expect tab.bounding_box("Cancel").y < 700.0
}
