import test_tabs
import ../page_helpers { open_with, school }

with test_tabs

test "the rule can be copied or downloaded" {
  tab = open_with(school)
  for item in ["Copy the rule", "Download the rule"] {
    tab.click("Export")
    tab.click(item)
  }

  expect tab.downloads()[0].text().lines()[2] == "Graphics is Intel"
  expect tab.copied() == tab.downloads()[0].text() and tab.is_visible("The rule is copied.")
}

test "the spreadsheet has each machine's mark and what the rule says of it" {
  tab = open_with(school)
  tab.click("Export")
  tab.click("Download the machines and marks")
  expect tab.downloads()[0].text().lines()[1..4] == [
    "a,Needs the fix,Included,Lab,Intel,4",
    "b,Works without it,Not included,Lab,AMD,16",
    "c,Untested,Included,Lab,Intel,16",
  ]
}
