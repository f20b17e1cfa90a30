// Loading a newer inventory: which of its rows is taken for which of the earlier machines.
import test_tabs { css, open_tab }
import ../page_helpers {
  expect_tiles, figures, load_inventory, mark, open_with, rename_value, review_inventory,
}

with test_tabs

test "machines that share a name keep their own marks when the rows move" {
  tab = open_with("Name,School,Graphics,Mark\nPC1,Ata,Intel,yes\nPC1,Ege,Intel,\nPC1,Gazi,AMD,no")
  load_inventory(tab, "Name,School,Graphics\nPC1,Ege,Intel\nPC1,Gazi,AMD\nPC1,Ata,Intel")
  tab.click("All machines (3)")
  expect tab.texts(css("tbody tr")) == [
    "PC1 Needs the fix Ata Intel",
    "PC1 (2) Untested, affected Ege Intel",
    "PC1 (3) Works without it Gazi AMD",
  ]
}

test "another school's PC1 doesn't take my mark" {
  tab = open_with("Name,School,GPU,Mark\nPC1,Gazi,Intel,no\nPC2,Gazi,AMD,yes")
  review_inventory(tab, "Name,School,GPU\nPC1,Fatih,Intel\nPC2,Fatih,AMD")
  expect tab.texts(css("dialog .unkept")) == [
    "You'll lose your mark on 2 machines that this file lacks or describes differently: PC1, PC2.",
  ]

  tab.click("Load")
  expect_tiles(tab, ["PC1: Untested", "PC2: Untested"])
}

test "each school's PC1 keeps its name and its mark at a new address" {
  tab = open_with("Name,School,IP,GPU,Mark\nPC1,Gazi,10.0.0.5,Intel,no\nPC1,Fatih,10.0.0.6,AMD,yes")
  review_inventory(tab, "Name,School,IP,GPU\npc1,Fatih,10.0.0.8,AMD\npc1,GAZI,10.0.0.9,Intel")
  expect tab.count(css("dialog .unkept")) == 0
  tab.click("Load")
  tab.click("All machines (2)")
  expect tab.texts(css("tbody tr"))
    == ["PC1 Works without it Gazi 10.0.0.9 Intel", "PC1 (2) Needs the fix Fatih 10.0.0.8 AMD"]
}

test "neither of two schools' PC1s takes a mark that was made without a school" {
  tab = open_with("Name,GPU,Mark\nPC1,Intel,yes\nPC2,Intel,no")
  review_inventory(tab, """
    Name,School,GPU,RAM
    PC1,Gazi,Intel,8
    PC2,Gazi,Intel,4
    PC1,Ulus,Intel,4
    PC2,Ulus,Intel,8
    """)
  expect tab.texts(css("dialog .unkept b")) == ["PC1", "PC2"]
  expect tab.has_text(css("dialog .unkept"), "You'll lose your mark on 2 machines")
  tab.click("Load")
  expect figures(tab) == ["0 of 0", "0 of 0", "0 of 4"]
}

test "rooms only tell two PC1s apart under the heading that they had" {
  tab = open_with("Name,School,Room,GPU,Mark\nPC1,Gazi,Lab A,Intel,yes\nPC1,Gazi,Lab B,Intel,")
  rows = "PC1,Gazi,Lab B,Intel\nPC1,Gazi,Lab A,Intel"
  review_inventory(tab, "Name,School,Sınıf,GPU\n{rows}")
  expect tab.texts(css("dialog .unkept b")) == ["PC1"]
  tab.click("Load")
  expect figures(tab) == ["0 of 0", "0 of 0", "0 of 2"]
  tab.click("Undo")
  review_inventory(tab, "Name,School,Room,GPU\n{rows}")
  expect tab.count(css("dialog .unkept")) == 0
  tab.click("Load")
  tab.click("All machines (2)")
  expect tab.texts(css("tbody tr"))
    == ["PC1 Needs the fix Gazi Lab A Intel", "PC1 (2) Untested, affected Gazi Lab B Intel"]
}

test "one more row that's wholly alike costs no mark" {
  tab = open_with("School,GPU,Mark\nGazi,Intel,yes\nGazi,Intel,")
  review_inventory(tab, "School,GPU\nGazi,Intel\nGazi,Intel\nGazi,Intel")
  expect tab.count(css("dialog .unkept")) == 0
  tab.click("Load")
  expect_tiles(tab, ["Machine 1: Needs the fix", "Machine 2: Untested", "Machine 3: Untested"])
}

test "if one of two twins has gone, both lose their marks and the other gets a new number" {
  tab = open_with("Name,School,GPU,Mark\nPC1,Gazi,Intel,yes\nPC1,Gazi,Intel,no\nPC1,Gazi,AMD,no")
  review_inventory(tab, "Name,School,GPU\nPC1,Gazi,AMD\nPC1,Gazi,Intel")
  expect tab.texts(css("dialog .unkept")) == [
    "You'll lose your mark on 2 machines that this file lacks or describes differently: PC1, PC1 (2).",
  ]

  tab.click("Load")
  tab.click("All machines (2)")
  expect tab.texts(css("tbody tr"))
    == ["PC1 (3) Works without it Gazi AMD", "PC1 (4) Untested, not affected Gazi Intel"]
}

test "loading a file again after a rename gives neither machine the other's mark" {
  file = "Name,School,GPU\nPC1,Gazi,ATI Radeon\nPC1,Gazi,Radeon"
  tab = open_with(file)
  mark(tab, "PC1", "Needs the fix")
  mark(tab, "PC1 (2)", "Works without it")
  rename_value(tab, "GPU", "ATI Radeon", "Radeon")
  review_inventory(tab, file)
  expect tab.texts(css("dialog .unkept b")) == ["PC1", "PC1 (2)"]
  tab.click("Load")
  expect figures(tab) == ["0 of 0", "0 of 0", "0 of 2"]
}

test "a mark follows the name and not the ID" {
  tab = open_with("ID,Name,GPU,Mark\n1,PC1,Intel,\n2,PC2,Intel,yes")
  load_inventory(tab, "ID,Name,GPU\n1,NEW,Intel\n2,PC1,Intel\n3,PC2,Intel")
  expect_tiles(tab, ["NEW: Untested", "PC1: Untested", "PC2: Needs the fix"])
}

fn numbered_list(rows: [Text]) -> Text {
  lines = List.filled_by(rows.size, at => "{at + 1};Gazi;{rows[at]};")
  "Sıra No;Okul;PC Adı;Ekran Kartı;İşaret\n{lines.join("\n")}"
}

test "a new row at the top of a numbered list moves no mark" {
  rows = List.filled_by(20, at => "T{at + 1};{if at < 10 { "Intel" } else { "AMD" }}")
  tab = open_tab("/")
  review_inventory(tab, numbered_list(rows))
  expect tab.has_text(css(".summary"), "named by the column PC Adı")
  tab.click("Load")
  mark(tab, "T3", "Needs the fix")
  mark(tab, "T15", "Works without it")
  review_inventory(tab, numbered_list([Text("YENI;Intel")] + rows))
  expect tab.count(css("dialog .unkept")) == 0
  tab.click("Load")
  expect tab.is_visible("T3: Needs the fix") and tab.is_visible("T15: Works without it")
  expect figures(tab) == ["1 of 1", "0 of 1", "10 of 19"]
}
