import json
import test_tabs { BrowserTab, css, open_tab }
import ../page_helpers {
  choose_school, clauses, figures, load_answers, mark, open_with, paste, review_answers, suggested,
}
import ../rules/helpers { district }
import ../rules/project { Project }

with test_tabs

fn counts(tab: BrowserTab) -> List<Text> { tab.texts(css(".becoming strong")) }

fn unused(tab: BrowserTab) -> List<Text> {
  tab.texts(css(".unused td")).chunks(3).map(row => row.join("|"))
}

// Returns the saved marks, leaving out the untested.
fn marks(tab: BrowserTab) -> Text {
  marked = saved(tab).inventory.machines.filter(machine => machine.mark != :untested)
  marked.map(machine => "{machine.name} {machine.mark.name}").join(", ")
}

fn saved(tab: BrowserTab) -> Project {
  json.decode<Project>(tab.stored(:local, "project") else panic("it's saved"))
}

fn download_sheet(tab: BrowserTab) -> List<Text> {
  for label in ["Check sheet", "Download", "Close"] { tab.click(label) }
  tab.downloads()[0].text().lines().map(line => Text(line))
}

test "a sheet that's been filled in is loaded, title and all, in one Undo step" {
  tab = open_with(district)
  choose_school(tab, "Fatih")
  lines = download_sheet(tab)
  tab.add_file(
    "fatih.csv",
    "text/csv",
    "{lines[0]}\r\n{lines[1]}\r\n{lines[2]}evet\r\n{lines[3]}hayır\r\n".bytes,
  )
  tab.click("Load answers")
  tab.drop_files(css(".drop"), ["fatih.csv"])
  expect counts(tab) == ["1", "1"] and tab.texts(css(".becoming b")) == ["PC1 (2)", "f2"]
  expect unused(tab).is_empty() and tab.count(css(".winner")) == 0
  tab.click("Load")
  expect tab.is_visible("Test school · 9 machines")
  expect marks(tab) == "PC1 needy, PC2 fine, PC1 (2) needy, f2 fine"
  expect clauses(tab) == ["GPU is AMD"] and figures(tab)[2] == "5 of 5"
  tab.click("Undo")
  expect marks(tab) == "PC1 needy, PC2 fine" and tab.is_disabled("Undo")
}

test "the review gives each unused row's line, name and reason" {
  tab = open_with(district)
  review_answers(tab, """
    Name,School,GPU,Mark
    U1,ulus,,evet
    u2,Ulus,VIA,evet
    u3,Ulus,AMD,evet?
    zz,Ulus,AMD,evet
    f2,Fatih,Intel,evet
    f2,Fatih,Intel,hayır
    PC2,Gazi,Intel,
    """)
  expect counts(tab) == ["1", "0"]
  expect unused(tab) == [
    "3|u2|Different hardware from the inventory's",
    "4|u3|Its mark isn't understood",
    "5|zz|No such machine",
    "6|f2|Opposite answers for one machine",
    "7|f2|Opposite answers for one machine",
  ]

  tab.click("Load")
  answered = copy saved(tab)
  tab.click("Undo")
  mark(tab, "u1", "Needs the fix")
  expect saved(tab) == answered and marks(tab) == "PC1 needy, PC2 fine, u1 needy"
}

test "my marks are kept unless I take the file's, and the chosen school plays no part" {
  tab = open_with(district)
  choose_school(tab, "Gazi")
  review_answers(tab, "Name,Mark\nPC1,hayır\nPC2,evet\nf2,hayır")
  expect unused(tab) == ["2|PC1|Several machines fit"] and tab.texts(css(".unkept b")) == ["PC2"]
  expect counts(tab) == ["0", "1"] and tab.is_checked("Keep my marks")
  takes_the_files = each(false, true)
  if takes_the_files {
    tab.click("Take the file's marks")
    expect counts(tab) == ["1", "1"] and tab.texts(css(".unkept b")) == ["PC2"]
  }

  tab.click("Load")
  expect marks(tab) == "PC1 needy, PC2 {if takes_the_files { "needy" } else { "fine" }}, f2 fine"
  expect tab.texts(css(".place")) == ["Gazi"]
}

test "answers that are refused or abandoned change nothing" {
  tab = open_with(district)
  review_answers(tab, "Name,GPU\nPC2,Intel")
  expect tab.has_text(css(".alert.danger"), "There's no mark column here.")
  paste(tab, "GPU,Mark\nIntel,yes")
  expect tab.has_text(css(".alert.danger"), "There's no name column here.")
  paste(tab, "Name,Mark\nf2,yes")
  tab.click("Back")
  tab.click("Cancel")
  expect marks(tab) == "PC1 needy, PC2 fine" and tab.is_disabled("Undo")
}

test "an answer can contradict a mark and set a locked clause aside, but not rewrite it" {
  tab = open_with(district)
  tab.click("Lock GPU is AMD")
  load_answers(tab, "Name,RAM,Mark\nPC3,8.0,hayır")
  expect marks(tab) == "PC1 needy, PC2 fine, PC3 fine" and figures(tab)[1] == "0 of 2"
  expect tab.texts(css(".twins button")) == ["PC1", "PC3"]
    and tab.texts(css(".missed button")) == ["PC1"]
  expect tab.texts(css(".set-aside .conditions")) == ["GPU is AMD"]
    and tab.is_visible("Unlock GPU is AMD")
}

test "two machines with one name are told apart by their cells, whatever the rows' order" {
  tab = open_with("Name,School,Room,GPU\nPC1,Gazi,1-A,Intel\nPC1,Gazi,1-B,AMD")
  lines = download_sheet(tab)
  expect lines[2..] == ["PC1,Gazi,1-A,Intel,", "PC1,Gazi,1-B,AMD,"]
  load_answers(tab, "{lines[0]}\n{lines[1]}\n{lines[3]}hayır\n{lines[2]}evet")
  expect marks(tab) == "PC1 needy, PC1 (2) fine"
}

test "answers leave the skips alone" {
  tab = open_with(district)
  tab.click("Skip this one")
  load_answers(tab, "Name,Mark\nPC3,evet")
  expect suggested(tab) == "u2" and tab.is_visible("Bring back 1 skipped machine")
}

test "the review follows what another tab does meanwhile" {
  tab = open_with(district)
  other = open_tab("/")
  review_answers(tab, "Name,Mark\nu1,evet\nf2,evet")
  expect counts(tab) == ["2", "0"]
  mark(other, "u1", "Works without it")
  expect counts(tab) == ["1", "0"] and tab.texts(css(".unkept b")) == ["u1"]
  tab.click("Load")
  expect marks(tab) == "PC1 needy, PC2 fine, u1 fine, f2 needy"
}

test "every unused row can be reached, however many there are" {
  tab = open_with(district)
  review_answers(tab, "Name,Mark{"\nzz,evet".repeat(26)}")
  expect tab.is_visible("26 rows won't be used") and unused(tab).size == 25
  tab.click("Next page")
  expect unused(tab) == ["27|zz|No such machine"]
}

test "an answer for Ulus doesn't mark a machine in Gazi, though it gives no school code" {
  tab = open_with("Bilgisayar;Kurum Kodu;Kurum Adı;GPU\nPC1;701;Gazi;Intel\nPC2;702;Ulus;AMD")
  review_answers(tab, "Bilgisayar;Kurum Adı;İşaret\nPC1;Ulus;evet\nPC2;ULUS;hayır")
  expect unused(tab) == ["2|PC1|No such machine"] and counts(tab) == ["0", "1"]
  tab.click("Load")
  expect marks(tab) == "PC2 fine"
}

test "a row number singles out one of two twins, and without it neither is marked" {
  tab = open_with("Sıra No,Name,School,GPU\n1,PC1,Gazi,Intel\n2,PC1,Gazi,Intel")
  load_answers(tab, "Sıra No,Name,Mark\n2,PC1,evet")
  expect marks(tab) == "PC1 (2) needy"
  review_answers(tab, "Name,School,Mark\nPC1,Gazi,hayır")
  expect unused(tab) == ["2|PC1|Several machines fit"] and counts(tab) == ["0", "0"]
  tab.click("Load")
  expect marks(tab) == "PC1 (2) needy"
}
