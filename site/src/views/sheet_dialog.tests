import test_tabs { BrowserTab, css }
import ../page_helpers { choose_school, open_with, suggested }
import ../rules/helpers { district }

with test_tabs

fn listed(tab: BrowserTab) -> List<Text> { tab.texts(css(".listed td b")) }

test "a school's sheet can be seen and downloaded, which changes nothing" {
  tab = open_with(district)
  choose_school(tab, "Fatih")
  saved = tab.stored(:local, "project")
  tab.click("Check sheet")
  expect tab.texts(css(".listed td")) == ["PC1", "Fatih", "AMD", "4", "f2", "Fatih", "Intel", "8"]
  expect tab.count(css(".short")) == 1
  tab.click("Download")
  lines = tab.downloads()[0].text().lines().map(line => Text(line))
  for words in ["evet yazın", "hayır yazın", "evet if the machine needs", "hayır if not"] {
    expect lines[0].contains(words)
  }

  expect lines[1..] == ["Machine,School,GPU,RAM,Mark", "PC1,Fatih,AMD,4,", "f2,Fatih,Intel,8,"]
  tab.type("Most machines", "1")
  expect listed(tab) == ["PC1"] and tab.count(css(".short")) == 0
  tab.click("Download")
  expect tab.downloads()[1].text().lines().size == 3
  tab.click("Close")
  expect tab.stored(:local, "project") == saved and tab.is_disabled("Undo")
  expect suggested(tab) == "PC1 (2)"
}

test "a sheet follows the school and the skips, and can't be downloaded if it's empty" {
  tab = open_with(district)
  tab.click("Check sheet")
  expect listed(tab) == ["u1", "f2"]
  tab.click("Close")
  tab.click("Skip this one")
  tab.click("Check sheet")
  expect listed(tab) == ["u2", "f2"]
  tab.click("Close")
  choose_school(tab, "Gazi")
  tab.click("Check sheet")
  expect tab.has_text(css("dialog"), "The sheet is empty") and tab.is_disabled("Download")
}

test "there's a sheet even if there are no schools" {
  tab = open_with("Name,GPU\na,Intel\nb,AMD\nc,AMD\nd,VIA\ne,AMD\nf,VIA")
  expect tab.count(css(".place")) == 0
  tab.click("Check sheet")
  expect listed(tab) == ["b", "d", "a"]
}

test "a sheet has five machines, or as many as twenty" {
  tab = open_with("Name,GPU\n{List.filled_by(21, at => "pc{at},G{at}\ntwin{at},G{at}").join("\n")}")
  tab.click("Check sheet")
  expect listed(tab).size == 5 and tab.count(css("dialog option")) == 20
  tab.type("Most machines", "20")
  expect listed(tab) == List.filled_by(20, at => "pc{at}")
}

test "a sheet is named for its school, and its size and the skips last until a reload" {
  tab = open_with("Name,School,GPU\na,Gazi,Intel\nb,Gazi,AMD\nc,Ulus,VIA")
  choose_school(tab, "Gazi")
  expect suggested(tab) == "a"
  for label in ["Skip this one", "Check sheet"] { tab.click(label) }
  expect tab.value("Most machines") == "5"
  tab.type("Most machines", "2")
  tab.click("Download")
  expect tab.downloads()[0].name == "Check sheet for Gazi.csv"
  expect tab.downloads()[0].text().lines()[2..] == ["b,Gazi,AMD,"]
  for label in ["Close", "Check sheet"] { tab.click(label) }
  expect tab.value("Most machines") == "2"

  tab.reload()
  expect tab.texts(css(".place")) == ["Gazi"] and suggested(tab) == "a"
  tab.click("Check sheet")
  expect tab.value("Most machines") == "5"
}
