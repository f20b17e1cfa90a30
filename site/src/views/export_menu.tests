import test_tabs { BrowserTab }
import ../page_helpers { clauses, expect_tiles, figures, mark, open_with, two_rooms }

with test_tabs

test "the rule can be copied or downloaded" {
  tab = open_with(two_rooms)
  for item in ["Copy the rule", "Download the rule"] {
    tab.click("Export")
    tab.click(item)
  }

  expect tab.downloads()[0].text().lines()[2] == "Graphics is Intel"
  expect tab.copied() == tab.downloads()[0].text() and tab.is_visible("The rule is copied.")
}

test "the spreadsheet has each machine's mark and what the rule says of it" {
  tab = open_with(two_rooms)
  tab.click("Export")
  tab.click("Download the machines and marks")
  expect tab.downloads()[0].text().lines()[1..4] == [
    "a,Needs the fix,Included,Lab,Intel,4",
    "b,Works without it,Not included,Lab,AMD,16",
    "c,Untested,Included,Lab,Intel,16",
  ]
}

test "a value that's the word blank doesn't read as an empty cell, on the page or in the note" {
  (marks, words, affected) =
    each((("yes", "no"), "GPU is \"blank\"", 0), (("no", "yes"), "GPU is blank", 1))
  tab = open_with("Name,GPU,Mark\na,blank,{marks.0}\nb,,{marks.1}\nc,AMD,no\nd,,")
  expect clauses(tab) == [words] and figures(tab) == ["1 of 1", "0 of 2", "{affected} of 1"]
  expect tab.is_visible("Lock {words}")
  tab.click("Export")
  tab.click("Download the rule")
  expect tab.downloads()[0].text().lines()[2] == words
}

fn enabled_items(tab: BrowserTab) -> List<Bool> {
  tab.click("Export")
  items: List<Text> = ["Copy the rule", "Download the rule", "Download the machines and marks"]
  enabled = items.map(item => tab.is_enabled(item))
  tab.press("escape")
  enabled
}

test "the rule can only be exported while there is one" {
  tab = open_with("Name,School,GPU\na,Gazi,Intel\nb,Gazi,AMD\nc,Ulus,VIA")
  expect enabled_items(tab) == [false, false, true]
  mark(tab, "a", "Needs the fix")
  expect enabled_items(tab) == [true, true, true]
  tab.press("ctrl+z")
  expect_tiles(tab, ["a: Untested", "b: Untested", "c: Untested"])
  expect enabled_items(tab) == [false, false, true]
}
