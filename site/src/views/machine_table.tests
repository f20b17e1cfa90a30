import test_tabs { BrowserTab, css }
import ../page_helpers { clauses, figures, open_with, two_rooms }

with test_tabs

fn names(tab: BrowserTab) -> Text { tab.texts(css("tbody .link")).join("") }

test "the untested machines that the rule affects are listed with their hardware" {
  tab = open_with(two_rooms)
  tab.click("Affected (3)")
  expect names(tab) == "cdg"
  expect tab.texts(css("tbody tr:first-child td"))[1..] == ["c", "Lab", "Intel", "16"]
  tab.click("Works without it")
  expect names(tab) == "df" and tab.is_visible("Affected (2)")
}

test "machines can be sorted, searched for and marked together" {
  tab = open_with(two_rooms)
  tab.click("All machines (8)")
  tab.click(css("th button", text: "Memory"))
  expect names(tab) == "adfhbceg"
  tab.type(css("input[type=search]"), "hall amd")
  expect names(tab) == "fhe"
  for name in ["f", "h"] { tab.click(css("input[aria-label='Select {name}']")) }
  tab.click("Mark 2 as…")
  tab.click(css("[role=menuitem]", text: "Needs the fix"))
  expect clauses(tab) == ["Memory is at most 8"] and figures(tab)[0] == "3 of 3"
  expect tab.count(css("tbody input:checked")) == 0
  tab.click("Undo")
  expect figures(tab)[0] == "1 of 1"
}

test "machines can be filtered by their status" {
  tab = open_with(two_rooms)
  tab.click("All machines (8)")
  tab.click(css("button:not(th *)", showing: "Status"))
  tab.click(css("[role=option], [role=menuitemcheckbox], label", showing: "Untested, not affected"))
  expect names(tab) == "efh"
}

test "a last page that empties gives way to the one before it" {
  rows = List.filled_by(26, n => "pc{n},Intel,{n},")
  tab = open_with("Name,Graphics,Room,Mark\na,Intel,,yes\nb,AMD,,no\n{rows.join("\n")}")
  tab.click("Affected (26)")
  tab.click("Next page")
  tab.click("pc25")
  tab.click(css("dialog button", text: "Needs the fix"))
  tab.click("Close")
  expect tab.count(css("tbody .link")) == 25
}

test "a second click on a heading reverses the order" {
  tab = open_with(two_rooms)
  tab.click("Affected (3)")
  for _ in 0..2 { tab.click(css("th button", text: "Memory")) }
  expect names(tab) == "gcd"
}

test "the selected machines, and no others, get the mark that's chosen" {
  tab = open_with(two_rooms)
  tab.click("All machines (8)")
  for (selected, chosen) in [("cg", Mark.fine), ("ab", Mark.untested)] {
    for name in selected.chars { tab.click(css("input[aria-label='Select {name}']")) }
    tab.click("Mark 2 as…")
    tab.click(css("[role=menuitem]", text: chosen.title))
  }

  expect tab.texts(css("tbody tr:has([data-standing=fine]) .link")) == ["c", "g"]
  expect figures(tab) == ["0 of 0", "0 of 2", "0 of 6"]
}
