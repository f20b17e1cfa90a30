// Reading a file, and replacing the work with it. Keeping the work is tested in newer_*.tests.
import test_tabs { BrowserTab, css, open_tab }
import ../page_helpers {
  clauses, expect_tiles, figures, load_inventory, open_with, paste, review_inventory, two_rooms,
}

with test_tabs

fn drop_file(tab: BrowserTab, name: Str, bytes: [u8]) {
  tab.add_file(name, "text/csv", bytes)
  tab.drop_files(css(".drop"), [name])
}

test "pasted cells replace the sample, with the roles that were chosen" {
  tab = open_tab("/")
  tab.click("Lock BIOS is 1.7")
  review_inventory(tab, two_rooms.replace(",", "\t").replace("8\t", "8\tmaybe"))
  expect tab.texts(css(".summary"))
    == ["8 machines, named by the column Name, with 1 marked as needy and 1 as fine."]
  expect tab.has_text(css("dialog .alert"), "1 mark in the file couldn't be understood")
  tab.type("Use of Graphics", "Not used in rules")
  tab.click("Load")
  expect tab.is_visible("Pasted inventory · 8 machines") and clauses(tab) == ["Memory is at most 4"]
  expect tab.count(css(".welcome")) == 0
  tab.click("Undo")
  expect tab.is_visible("Unlock BIOS is 1.7") and tab.count(css(".welcome")) == 1
}

test "a file from a Turkish Excel is read, after one that isn't text has been refused" {
  tab = open_tab("/")
  tab.click("Load inventory")
  drop_file(tab, "okul.xlsx", [0x50, 0x4b, 0x03, 0x04, 0x00])
  expect tab.has_text(css("[role=alert].danger"), "save it as CSV")
  drop_file(tab, "okul.csv", concat([
    "Ad;Kart;Mark\r\na;F",
    [u8(0xfd)],
    "rat;evet\r\nb;Ege;no\r\n",
  ]))
  tab.click("Load")
  expect tab.is_visible("okul.csv · 2 machines") and clauses(tab) == ["Kart is Fırat"]
}

test "a title above the headings is skipped, and the review shows it" {
  tab = open_tab("/")
  review_inventory(
    tab,
    "Gazi İlkokulu envanteri{each("", ";;")}\nBilgisayar;Ekran kartı;İşaret\na;Intel;Evet\nb;AMD;hayır",
  )
  expect tab.texts(css(".summary"))
    == ["2 machines, named by the column Bilgisayar, with 1 marked as needy and 1 as fine."]
  expect tab.texts(css(".titles")) == ["Skipped above the headings: Gazi İlkokulu envanteri"]
}

test "the marks <1 and ≠ evet aren't read as needy" {
  tab = open_tab("/")
  review_inventory(tab, """
    Gazi İlkokulu envanteri{each("", ";;")}
    Bilgisayar;Ekran kartı;İşaret
    a;Intel;Evet.
    b;AMD;(hayır)
    c;VIA;<1
    d;SiS;≠ evet
    """)
  expect tab.texts(css(".summary"))
    == ["4 machines, named by the column Bilgisayar, with 1 marked as needy and 1 as fine."]
  expect tab.has_text(css(".titles"), "Gazi İlkokulu envanteri")
  expect tab.has_text(css("dialog .alert"), "2 marks in the file couldn't be understood")
  tab.click("Load")
  expect_tiles(tab, ["a: Needs the fix", "b: Works without it", "c: Untested", "d: Untested"])
}

test "a refused or abandoned inventory changes nothing" {
  tab = open_with(two_rooms)
  review_inventory(tab, "Name,Graphics\na,Intel,4")
  expect tab.is_visible("Line 2 has more cells than there are headings.")
  paste(tab, "Name,Graphics\na,Intel")
  tab.click("Back")
  expect tab.value("Or paste cells from a spreadsheet") == "Name,Graphics\na,Intel"
  tab.press("escape")
  expect tab.is_visible("Test school · 8 machines") and tab.is_disabled("Undo")
}

test "skips don't carry over to another inventory" {
  tab = open_with(two_rooms)
  tab.click("Skip this one")
  load_inventory(tab, "Name,Graphics\nc,VIA")
  expect tab.texts(css(".check h3")) == ["c"]
}

test "earlier work can be left behind, and the sample brought back" {
  tab = open_with(two_rooms)
  tab.click("Lock Graphics is Intel")
  review_inventory(tab, "Name,Graphics\na,Intel")
  tab.click(css("dialog input[type=checkbox]"))
  tab.click("Load")
  expect clauses(tab).is_empty() and figures(tab) == ["0 of 0", "0 of 0", "0 of 1"]
  tab.click("Load inventory")
  tab.click("Start over with the sample")
  tab.click("Replace")
  expect tab.is_visible("Sample district · 160 machines")
}

test "real work isn't replaced by the sample without a yes" {
  tab = open_with(two_rooms)
  tab.click("Load inventory")
  tab.click("Start over with the sample")
  expect tab.is_visible("Replace your inventory?")
  tab.press("escape")
  expect tab.is_visible("Test school · 8 machines")
}
