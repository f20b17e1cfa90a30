import test_tabs { BrowserTab, css, open_tab }
import ../page_helpers {
  clauses, expect_tiles, figures, load_inventory, mark, open_with, paste, rename_value,
  review_inventory, set_use, two_rooms,
}

with test_tabs

fn drop_file(tab: BrowserTab, name: Str, bytes: [u8]) {
  tab.add_file(name, "text/csv", bytes)
  tab.drop_files(css(".drop"), [name])
}

test "pasted cells replace the sample, with the roles that were chosen" {
  tab = open_tab("/")
  tab.click("Lock BIOS is 1.7")
  review_inventory(tab, two_rooms.replace(",", "\t").replace("8\t", "8\tmaybe"))
  expect tab.texts(css(".summary"))
    == ["8 machines, named by the column Name, with 1 marked as needy and 1 as fine."]
  expect tab.has_text(css("dialog .alert"), "1 mark in the file couldn't be understood")
  tab.type("Use of Graphics", "Not used in rules")
  tab.click("Load")
  expect tab.is_visible("Pasted inventory · 8 machines") and clauses(tab) == ["Memory is at most 4"]
  expect tab.count(css(".welcome")) == 0
  tab.click("Undo")
  expect tab.is_visible("Unlock BIOS is 1.7") and tab.count(css(".welcome")) == 1
}

test "a file from a Turkish Excel is read, after one that isn't text has been refused" {
  tab = open_tab("/")
  tab.click("Load inventory")
  drop_file(tab, "okul.xlsx", [0x50, 0x4b, 0x03, 0x04, 0x00])
  expect tab.has_text(css("[role=alert].danger"), "save it as CSV")
  drop_file(tab, "okul.csv", concat([
    "Ad;Kart;Mark\r\na;F",
    [u8(0xfd)],
    "rat;evet\r\nb;Ege;no\r\n",
  ]))
  tab.click("Load")
  expect tab.is_visible("okul.csv · 2 machines") and clauses(tab) == ["Kart is Fırat"]
}

test "a refused or abandoned inventory changes nothing" {
  tab = open_with(two_rooms)
  review_inventory(tab, "Name,Graphics\na,Intel,4")
  expect tab.is_visible("Line 2 has more cells than there are headings.")
  paste(tab, "Name,Graphics\na,Intel")
  tab.click("Back")
  expect tab.value("Or paste cells from a spreadsheet") == "Name,Graphics\na,Intel"
  tab.press("escape")
  expect tab.is_visible("Test school · 8 machines") and tab.is_disabled("Undo")
}

test "a newer inventory keeps the marks, the roles and the locked clauses" {
  tab = open_with(two_rooms)
  tab.click("Lock Graphics is Intel")
  mark(tab, "f", "Needs the fix")
  set_use(tab, "Memory", "Hardware, by name")
  review_inventory(tab, "Name,Memory\nb,16\nf,4\nz,4")
  expect tab.has_text(css(".summary"), "1 marked as needy and 1 as fine")
  tab.click("Load")
  expect clauses(tab) == ["Graphics is Intel", "Memory is 4"]
  expect tab.is_visible("This inventory has no column called Graphics.")
  expect figures(tab) == ["1 of 1", "0 of 1", "1 of 1"]
}

test "earlier work can be left behind, and the sample brought back" {
  tab = open_with(two_rooms)
  tab.click("Lock Graphics is Intel")
  review_inventory(tab, "Name,Graphics\na,Intel")
  tab.click(css("dialog input[type=checkbox]"))
  tab.click("Load")
  expect clauses(tab).is_empty() and figures(tab) == ["0 of 0", "0 of 0", "0 of 1"]
  tab.click("Load inventory")
  tab.click("Start over with the sample")
  tab.click("Replace")
  expect tab.is_visible("Sample district · 160 machines")
}

test "skips don't carry over to another inventory" {
  tab = open_with(two_rooms)
  tab.click("Skip this one")
  load_inventory(tab, "Name,Graphics\nc,VIA")
  expect tab.texts(css(".check h3")) == ["c"]
}

test "a newer inventory that spells its values another way keeps the marks and the locks' meaning" {
  tab = open_with(two_rooms)
  tab.click("Lock Graphics is Intel")
  review_inventory(tab, "Name,Graphics,Memory\na,INTEL,4\nb,amd,16\nc,intel,16")
  expect tab.has_text(css(".summary"), "1 marked as needy and 1 as fine")
  tab.click("Load")
  expect clauses(tab) == ["Graphics is Intel"] and figures(tab) == ["1 of 1", "0 of 1", "1 of 1"]
}

test "a locked value that only the newer inventory has is matched in any spelling" {
  tab = open_with(two_rooms)
  tab.click("Add a clause")
  tab.type("Value 1", "VIA")
  tab.click("Save and lock")
  load_inventory(tab, "Name,Graphics\nz,via")
  expect clauses(tab) == ["Graphics is VIA"] and figures(tab)[2] == "1 of 1"
}

test "real work isn't replaced by the sample without a yes" {
  tab = open_with(two_rooms)
  tab.click("Load inventory")
  tab.click("Start over with the sample")
  expect tab.is_visible("Replace your inventory?")
  tab.press("escape")
  expect tab.is_visible("Test school · 8 machines")
}

test "machines that share a name keep their own marks when the rows move" {
  tab = open_with("Name,School,Graphics,Mark\nPC1,Ata,Intel,yes\nPC1,Ege,Intel,\nPC1,Gazi,AMD,no")
  load_inventory(tab, "Name,School,Graphics\nPC1,Ege,Intel\nPC1,Gazi,AMD\nPC1,Ata,Intel")
  tab.click("All machines (3)")
  expect tab.texts(css("tbody tr")) == [
    "PC1 Needs the fix Ata Intel",
    "PC1 (2) Untested, affected Ege Intel",
    "PC1 (3) Works without it Gazi AMD",
  ]
}

test "a heading in capitals doesn't hide a replaced part, or stop a locked clause" {
  tab = open_with("Name,Graphics,Memory,Mark\na,Intel,4,no\nb,AMD,4,yes")
  tab.click("Lock Graphics is AMD")
  load_inventory(tab, "Name,GRAPHICS,Memory\na,AMD,4\nb,AMD,4")
  expect clauses(tab) == ["Graphics is AMD"] and figures(tab) == ["1 of 1", "0 of 0", "1 of 1"]
}

test "the review names the marks that a newer inventory would drop or overrule" {
  tab = open_with(two_rooms)
  mark(tab, "a", "Works without it")
  mark(tab, "f", "Needs the fix")
  review_inventory(tab, two_rooms.replace("f,Hall", "f2,Hall"))
  expect tab.texts(css("dialog .unkept")) == [
    "The file disagrees with your mark on 1 machine: a.",
    "You'll lose your mark on 1 machine that this file lacks or describes differently: f.",
  ]

  tab.click(css("dialog input[type=checkbox]"))
  expect tab.count(css("dialog .unkept")) == 0 and not tab.is_visible("Keep my marks")
}

type Edit = same | removed | renamed | repaired | marked_needy | marked_fine

fn row_after(name: Str, change: Edit) -> Text {
  match change {
    :same => "{name},AMD,"
    :removed => ""
    :renamed => "{name}2,AMD,"
    :repaired => "{name},VIA,"
    :marked_needy => "{name},AMD,yes"
    :marked_fine => "{name},AMD,no"
  }
}

test "after a load that takes the file's marks, each of mine is still there or was named in the review, and never both" {
  set_time_limit(120s)
  tab = open_with("Name,Graphics,Mark\na,AMD,yes\nb,AMD,no\nc,AMD,")
  for a in Edit.all {
    for b in Edit.all {
      review_inventory(tab, "Name,Graphics,Mark\n{row_after("a", a)}\n{row_after("b", b)}\nz,SiS,")
      named = tab.texts(css("dialog .unkept b"))
      has_choice = tab.is_visible("Keep my marks")
      expect has_choice == (a == :marked_fine or b == :marked_needy)
      if has_choice { tab.click("Take the file's marks") }
      tab.click("Load")
      var gone = List<Text>()
      if tab.count(css(".tile[aria-label^='a: Needs']")) == 0 { gone.push("a") }
      if tab.count(css(".tile[aria-label^='b: Works']")) == 0 { gone.push("b") }
      expect named.sorted() == gone
      tab.click("Undo")
    }
  }
}

test "a long list of lost marks is cut short, with a count of the rest" {
  tab = open_with("Name,Graphics,Mark\n" + List.filled_by(14, n => "{n},AMD,no").join("\n"))
  review_inventory(tab, "Name,Graphics\nz,AMD")
  expect tab.has_text(css(".unkept"), "14 machines")
    and tab.has_text(css(".unkept"), "11 and 2 more.")
  tab.click("2 more")
  expect tab.texts(css(".unkept b")) == List.filled_by(14, n => "{n}")
}

test "the review says so when a mark is kept without comparing a part" {
  tab = open_with(two_rooms)
  review_inventory(tab, "Name,GPU,Memory\na,Intel,4\nb,Intel,16")
  expect tab.texts(css("dialog .uncompared")) == [
    "This inventory has no hardware column called Graphics. Your marks are kept even where that part has been replaced.",
  ]
}

type Fate = stays | renamed | dropped | unused

test "a mark outlasts a replaced part only if the review warned of that column" {
  set_time_limit(120s)
  tab = open_with("Name,Board,Disk,Panel,Mark\na,old,old,old,no")
  for (replaced, other) in [("Board", "Disk"), ("Disk", "Board")] {
    for fate in Fate.all {
      review_inventory(tab, match fate {
        :stays | :unused => "Name,{replaced},{other},Panel\na,new,old,old"
        :renamed => "Name,New {replaced},{other},Panel\na,new,old,old"
        :dropped => "Name,{other},Panel\na,old,old"
      })

      if fate == :unused { tab.type("Use of {replaced}", "Not used in rules") }
      warned_of = tab.texts(css("dialog .uncompared b")).join(" ")
      tab.click("Load")
      expect warned_of == if tab.is_visible("a: Works without it") { replaced } else { "" }
      tab.click("Undo")
    }
  }
}

test "dates that are written day first get no bound, which would go by the day of the month" {
  tab = open_with("""
    Name,BIOS Tarihi,Mark
    a,05.03.2012,yes
    b,10.06.2013,yes
    c,20.01.2018,no
    d,02.02.2022,
    """)
  expect clauses(tab) == ["BIOS Tarihi is not 20.01.2018"]
}

test "4.096 MB in a newer inventory isn't at most 256 MB" {
  tab = open_with("Name,Memory,Mark\na,256 MB,yes\nb,768 MB,no")
  tab.click("Lock Memory is at most 256 MB")
  load_inventory(tab, "Name;Memory\na;256 MB\nb;768 MB\nc;4.096 MB")
  expect figures(tab) == ["1 of 1", "0 of 1", "0 of 1"]
}

fn add_clause(tab: BrowserTab, relation: Str, graphics: Str) {
  tab.click("Add a clause")
  tab.type("Test 1", relation)
  tab.type("Value 1", graphics)
  tab.click("Save and lock")
}

test "a locked \"is not via\" doesn't include a VIA machine" {
  tab = open_with("Name,Graphics\na,AMD")
  add_clause(tab, "is", "VIA")
  add_clause(tab, "is not", "via")
  load_inventory(tab, "Name,Graphics\nz,via")
  expect tab.texts(css(".reach"))
    == ["Includes 0 needy and 1 untested", "Includes 0 needy and 0 untested"]
}

test "a clause means the same in any spelling, whatever was locked before it" {
  set_time_limit(120s)
  tab = open_with("Name,Graphics\na,AMD")
  add_clause(tab, "is not", "Via 2.5")
  for spelling in ["VIA 2.5", "via2.5", "Via 2,5", "VİA 2.5"] {
    for (relation, included) in [("is", 1), ("is not", 2)] {
      add_clause(tab, relation, spelling)
      load_inventory(tab, "Name;Graphics\na;AMD\nb;SiS\nz;{spelling}")
      expect tab.texts(css(".reach")).last() == "Includes 0 needy and {included} untested"
      tab.click("Undo")
      if clauses(tab).size > 1 { tab.click("Undo") }
    }
  }
}

const district_sheet = "Name,GPU,Mark\na,Intel,no\nb,AMD,yes\nc,VIA,yes"

test "an old spreadsheet doesn't undo my correction" {
  tab = open_with(district_sheet)
  mark(tab, "c", "Works without it")
  review_inventory(tab, "{district_sheet}\nd,SiS,yes")
  expect tab.texts(css("dialog .unkept b")) == ["c"]
  expect tab.has_text(css(".summary"), "2 marked as needy and 2 as fine")
  tab.click("Load")
  expect_tiles(tab, ["a: Works", "b: Needs the fix", "c: Works", "d: Needs the fix"])
  expect figures(tab) == ["2 of 2", "0 of 2", "0 of 0"]
}

test "the file's marks can be taken instead, and the counts follow the choice" {
  tab = open_with(district_sheet)
  mark(tab, "c", "Works without it")
  review_inventory(tab, "{district_sheet}\nd,SiS,yes")
  expect tab.is_checked("Keep my marks")
  tab.click("Take the file's marks")
  expect tab.has_text(css(".summary"), "3 marked as needy and 1 as fine")
  tab.click("Keep my marks")
  expect tab.has_text(css(".summary"), "2 marked as needy and 2 as fine")
  tab.click("Take the file's marks")
  expect tab.texts(css("dialog .unkept b")) == ["c"]
  tab.click("Load")
  expect_tiles(tab, ["a: Works", "b: Needs the fix", "c: Needs the fix", "d: Needs the fix"])
}

test "a machine that has changed loses my mark and takes the file's, with no choice" {
  tab = open_with(district_sheet)
  mark(tab, "c", "Works without it")
  review_inventory(tab, "{district_sheet.replace("VIA", "Matrox")}\nd,SiS,yes")
  expect tab.texts(css("dialog .unkept"))
    == ["You'll lose your mark on 1 machine that this file lacks or describes differently: c."]
  expect not tab.is_visible("Keep my marks")
  tab.click("Load")
  expect tab.is_visible("c: Needs the fix")
}

test "another school's PC1 doesn't take my mark" {
  tab = open_with("Name,School,GPU,Mark\nPC1,Gazi,Intel,no\nPC2,Gazi,AMD,yes")
  review_inventory(tab, "Name,School,GPU\nPC1,Fatih,Intel\nPC2,Fatih,AMD")
  expect tab.texts(css("dialog .unkept")) == [
    "You'll lose your mark on 2 machines that this file lacks or describes differently: PC1, PC2.",
  ]

  tab.click("Load")
  expect_tiles(tab, ["PC1: Untested", "PC2: Untested"])
}

test "each school's PC1 keeps its name and its mark at a new address" {
  tab = open_with("Name,School,IP,GPU,Mark\nPC1,Gazi,10.0.0.5,Intel,no\nPC1,Fatih,10.0.0.6,AMD,yes")
  review_inventory(tab, "Name,School,IP,GPU\npc1,Fatih,10.0.0.8,AMD\npc1,GAZI,10.0.0.9,Intel")
  expect tab.count(css("dialog .unkept")) == 0
  tab.click("Load")
  tab.click("All machines (2)")
  expect tab.texts(css("tbody tr"))
    == ["PC1 Works without it Gazi 10.0.0.9 Intel", "PC1 (2) Needs the fix Fatih 10.0.0.8 AMD"]
}

test "a title above the headings is skipped, and the review shows it" {
  tab = open_tab("/")
  review_inventory(
    tab,
    "Gazi İlkokulu envanteri{each("", ";;")}\nBilgisayar;Ekran kartı;İşaret\na;Intel;Evet\nb;AMD;hayır",
  )
  expect tab.texts(css(".summary"))
    == ["2 machines, named by the column Bilgisayar, with 1 marked as needy and 1 as fine."]
  expect tab.texts(css(".titles")) == ["Skipped above the headings: Gazi İlkokulu envanteri"]
}

test "the marks <1 and ≠ evet aren't read as needy" {
  tab = open_tab("/")
  review_inventory(tab, """
    Gazi İlkokulu envanteri{each("", ";;")}
    Bilgisayar;Ekran kartı;İşaret
    a;Intel;Evet.
    b;AMD;(hayır)
    c;VIA;<1
    d;SiS;≠ evet
    """)
  expect tab.texts(css(".summary"))
    == ["4 machines, named by the column Bilgisayar, with 1 marked as needy and 1 as fine."]
  expect tab.has_text(css(".titles"), "Gazi İlkokulu envanteri")
  expect tab.has_text(css("dialog .alert"), "2 marks in the file couldn't be understood")
  tab.click("Load")
  expect_tiles(tab, ["a: Needs the fix", "b: Works without it", "c: Untested", "d: Untested"])
}

fn numbered_list(rows: [Text]) -> Text {
  lines = List.filled_by(rows.size, at => "{at + 1};Gazi;{rows[at]};")
  "Sıra No;Okul;PC Adı;Ekran Kartı;İşaret\n{lines.join("\n")}"
}

test "a new row at the top of a numbered list moves no mark" {
  rows = List.filled_by(20, at => "T{at + 1};{if at < 10 { "Intel" } else { "AMD" }}")
  tab = open_tab("/")
  review_inventory(tab, numbered_list(rows))
  expect tab.has_text(css(".summary"), "named by the column PC Adı")
  tab.click("Load")
  mark(tab, "T3", "Needs the fix")
  mark(tab, "T15", "Works without it")
  review_inventory(tab, numbered_list([Text("YENI;Intel")] + rows))
  expect tab.count(css("dialog .unkept")) == 0
  tab.click("Load")
  expect tab.is_visible("T3: Needs the fix") and tab.is_visible("T15: Works without it")
  expect figures(tab) == ["1 of 1", "0 of 1", "10 of 19"]
}

test "a mark follows the name and not the ID" {
  tab = open_with("ID,Name,GPU,Mark\n1,PC1,Intel,\n2,PC2,Intel,yes")
  load_inventory(tab, "ID,Name,GPU\n1,NEW,Intel\n2,PC1,Intel\n3,PC2,Intel")
  expect_tiles(tab, ["NEW: Untested", "PC1: Untested", "PC2: Needs the fix"])
}

test "a short file's row numbers don't hide a contradiction" {
  tab = open_tab("/")
  review_inventory(tab, "Sıra No,Name,GPU,Mark\n1,a,Intel,yes\n2,b,Intel,no\n3,c,AMD,")
  expect tab.value("Use of Sıra No") == "label"
  tab.click("Load")
  expect clauses(tab).is_empty() and tab.texts(css(".twins button")) == ["a", "b"]
  expect tab.texts(css(".missed button")) == ["a"]
}

test "neither of two schools' PC1s takes a mark that was made without a school" {
  tab = open_with("Name,GPU,Mark\nPC1,Intel,yes\nPC2,Intel,no")
  review_inventory(tab, """
    Name,School,GPU,RAM
    PC1,Gazi,Intel,8
    PC2,Gazi,Intel,4
    PC1,Ulus,Intel,4
    PC2,Ulus,Intel,8
    """)
  expect tab.texts(css("dialog .unkept b")) == ["PC1", "PC2"]
  expect tab.has_text(css("dialog .unkept"), "You'll lose your mark on 2 machines")
  tab.click("Load")
  expect figures(tab) == ["0 of 0", "0 of 0", "0 of 4"]
}

test "rooms only tell two PC1s apart under the heading that they had" {
  tab = open_with("Name,School,Room,GPU,Mark\nPC1,Gazi,Lab A,Intel,yes\nPC1,Gazi,Lab B,Intel,")
  rows = "PC1,Gazi,Lab B,Intel\nPC1,Gazi,Lab A,Intel"
  review_inventory(tab, "Name,School,Sınıf,GPU\n{rows}")
  expect tab.texts(css("dialog .unkept b")) == ["PC1"]
  tab.click("Load")
  expect figures(tab) == ["0 of 0", "0 of 0", "0 of 2"]
  tab.click("Undo")
  review_inventory(tab, "Name,School,Room,GPU\n{rows}")
  expect tab.count(css("dialog .unkept")) == 0
  tab.click("Load")
  tab.click("All machines (2)")
  expect tab.texts(css("tbody tr"))
    == ["PC1 Needs the fix Gazi Lab A Intel", "PC1 (2) Untested, affected Gazi Lab B Intel"]
}

test "loading a file again after a rename gives neither machine the other's mark" {
  file = "Name,School,GPU\nPC1,Gazi,ATI Radeon\nPC1,Gazi,Radeon"
  tab = open_with(file)
  mark(tab, "PC1", "Needs the fix")
  mark(tab, "PC1 (2)", "Works without it")
  rename_value(tab, "GPU", "ATI Radeon", "Radeon")
  review_inventory(tab, file)
  expect tab.texts(css("dialog .unkept b")) == ["PC1", "PC1 (2)"]
  tab.click("Load")
  expect figures(tab) == ["0 of 0", "0 of 0", "0 of 2"]
}

test "one more row that's wholly alike costs no mark" {
  tab = open_with("School,GPU,Mark\nGazi,Intel,yes\nGazi,Intel,")
  review_inventory(tab, "School,GPU\nGazi,Intel\nGazi,Intel\nGazi,Intel")
  expect tab.count(css("dialog .unkept")) == 0
  tab.click("Load")
  expect_tiles(tab, ["Machine 1: Needs the fix", "Machine 2: Untested", "Machine 3: Untested"])
}

const bios_dates =
  "Name,BIOS date,Mark\na,02.2015,yes\nb,03.2016,yes\nc,09.2021,no\nd,01.2023,\ne,11.2014,"

test "dates that are written month first are used by name, unless I choose an order" {
  (heading, date) = (each("BIOS date", "Bought"), each("03.2016", "3.2016", "03-2016"))
  tab = open_with(bios_dates.replace("BIOS date", heading).replace("03.2016", date))
  expect clauses(tab) == ["{heading} is not 09.2021"]
  tab.click("Hardware")
  expect tab.value("Use of {heading}") == "category"
  tab.type("Use of {heading}", "Hardware, as versions")
  tab.click("Done")
  expect clauses(tab) == ["{heading} is at most {date}"]
}

test "dates that are written year first are still put in order" {
  tab = open_with(
    "Name,BIOS date,Mark\na,2015.02,yes\nb,2016.03,yes\nc,2021.09,no\nd,2023.01,\ne,2014.11,"
  )
  expect clauses(tab) == ["BIOS date is at most 2016.03"]
  tab.click("Affected (1)")
  expect tab.texts(css("tbody .link")) == ["e"]
}

// Starts over with the sample, and returns what the page said first.
fn replace_with_sample(tab: BrowserTab) -> Text {
  tab.click("Load inventory")
  tab.click("Start over with the sample")
  question = tab.texts(css("dialog")).first_where(text => text.contains("Replace your inventory?"))
  tab.click("Replace")
  question else panic("it asks first")
}

test "the question before Replace gives Undo's limits, and suggests exporting" {
  question = replace_with_sample(open_with("Name,GPU,Mark\na,Intel,yes\nb,AMD,"))
  for words in ["only the last 50 changes", "leave the page", "another tab", "export"] {
    expect question.contains(words)
  }
}

type Afterward = fills_undo | overfills_undo | reloads | uses_another_tab

test "Undo brings replaced work back for just as long as the question says" {
  set_time_limit(180s)
  tab = open_with("Name,GPU,Mark\na,Intel,yes\nb,AMD,")
  question = replace_with_sample(tab)
  afterward = each(Afterward.fills_undo, :overfills_undo, :reloads, :uses_another_tab)
  kept = question.words().list().filter_map(word => word.to_int()).first() else Int.max_value()

  // Replace was a change too.
  changes = match afterward {
    :fills_undo => 49
    :overfills_undo => 50
    else => 0
  }

  if changes > 0 { tab.click("Length") }
  for at in 0..changes { tab.type(css("input[type=range][max='5']"), "{1 + at % 2}") }
  if afterward == :reloads { tab.reload() }
  if afterward == :uses_another_tab { open_tab("/").click("Simulate check") }
  for _ in 0..=changes {
    if tab.is_enabled("Undo") { tab.click("Undo") }
  }

  is_promised = match afterward {
    :reloads => not question.contains("leave the page")
    :uses_another_tab => not question.contains("another tab")
    else => changes < kept
  }

  expect tab.is_visible("Test school · 2 machines") == is_promised
  if is_promised { expect_tiles(tab, ["a: Needs the fix", "b: Untested"]) }
}
