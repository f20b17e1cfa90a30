import test_tabs { BrowserTab, css }
import ../page_helpers { clauses, figures, open_with, set_use, two_rooms }
import ../rules/inventory { Role }

with test_tabs

test "an edited clause is previewed, and locked when it's saved" {
  tab = open_with(two_rooms)
  tab.click("Edit Graphics is Intel")
  tab.click("Add a condition")
  expect tab.value("Column 2") == "Memory" and tab.is_disabled("Save and lock")
  tab.type("Test 2", "is at most")
  tab.type("Value 2", "12")
  expect tab.texts(css(".preview"))
    == ["It includes 1 needy and 1 untested, and no machine that's marked as fine."]
  tab.click("Save and lock")
  expect tab.texts(css(".locked .conditions")) == ["Graphics is Intel and Memory is at most 12"]
  expect figures(tab) == ["1 of 1", "0 of 1", "1 of 6"]

  tab.click("Edit Graphics is Intel and Memory is at most 12")
  tab.click("Remove condition 1")
  expect tab.is_disabled("Remove condition 1")
  tab.click("Save and lock")
  expect clauses(tab) == ["Memory is at most 12"]
}

test "a clause that includes a fine machine gets a warning, and stays out of the rule" {
  tab = open_with(two_rooms)
  tab.click("Add a clause")
  tab.type("Value 1", "am")
  expect tab.is_visible("No machine has this value.")
  tab.click(css("[role=option]", text: "AMD"))
  expect tab.has_text(css(".preview"), "1 machine marked as fine, such as b.")
  tab.click("Save and lock")
  expect clauses(tab) == ["Graphics is Intel"]
  expect tab.texts(css(".set-aside .conditions")) == ["Graphics is AMD"]
}

test "a mistake can't be saved, and a canceled edit leaves nothing behind" {
  tab = open_with(two_rooms)
  tab.click("Edit Graphics is Intel")
  tab.type("Test 1", "is at least")
  expect tab.has_text(css(".line"), "has no order") and tab.is_disabled("Save and lock")
  tab.type("Column 1", "Memory")
  expect tab.value("Value 1") == ""
  tab.click("Cancel")
  expect tab.is_disabled("Undo")
  tab.click("Edit Graphics is Intel")
  expect tab.value("Value 1") == "Intel" and tab.is_enabled("Save and lock")
}

test "a long clause that's opened and saved is locked as it was" {
  tab = open_with(
    "Name,Board,Disk,Panel,Mark\na,B,SSD,4K,yes\nb,C,SSD,4K,no\nc,B,HDD,4K,no\nd,B,SSD,HD,no"
  )
  tab.click("Edit Board is B and Disk is SSD and Panel is 4K")
  tab.click("Save and lock")
  expect tab.texts(css(".locked .conditions")) == ["Board is B and Disk is SSD and Panel is 4K"]
}

test "a number that's typed another way is still the machines' value" {
  tab = open_with(two_rooms)
  tab.click("Add a clause")
  tab.type("Column 1", "Memory")
  tab.type("Value 1", "4.0")
  expect not tab.is_visible("No machine has this value.")
  expect tab.has_text(css(".preview"), "1 needy and 2 untested")
}

fn open_with_bound(relation: Str, use: Str) -> BrowserTab {
  tab = open_with("Name,Board\na,1.2\nb,1.12\nc,1.9")
  set_use(tab, "Board", use)
  tab.click("Add a clause")
  tab.type("Test 1", relation)
  tab.type("Value 1", "1.5")
  tab.click("Save and lock")
  tab
}

fn affected(tab: BrowserTab) -> List<Text> {
  names: List<Text> = ["a", "b", "c"]
  names.filter(name => tab.count(css(".tile[data-standing=affected][aria-label^='{name}:']")) == 1)
}

fn exported_rule(tab: BrowserTab) -> Text {
  tab.click("Export")
  tab.click("Copy the rule")
  (tab.copied() else panic("nothing was copied")).lines()[2]
}

test "a bound that was locked as numbers says so, until it's saved as versions" {
  tab = open_with_bound("is at most", "Hardware, as numbers")
  set_use(tab, "Board", "Hardware, as versions")
  expect clauses(tab) == ["Board is at most 1.5 (as numbers)"] and affected(tab) == ["a", "b"]
  expect exported_rule(tab) == "Board is at most 1.5 (as numbers)"
  tab.click("Edit Board is at most 1.5 (as numbers)")
  expect tab.texts(css(".line .order")) == [
    "This bound compares as numbers. Once saved, it will compare as versions, as its column does.",
  ]
  tab.click("Save and lock")
  expect clauses(tab) == ["Board is at most 1.5"] and affected(tab) == ["a"]
}

// Returns the machines that a reader would expect, who knows just the words and the column's use.
fn meant_by(words: Str, use: Role) -> List<Text> {
  (bound, note) = words.cut('(')
  order = note else if use.scale is some(scale) { "as {scale.name}s)" } else { "unknown" }
  expect note is none or note != "as {use.name}s)"
  match (bound.trim(), order) {
    ("Board is at most 1.5", "as numbers)") => ["a", "b"]
    ("Board is at most 1.5", "as versions)") => ["a"]
    ("Board is at least 1.5", "as numbers)") => ["c"]
    ("Board is at least 1.5", "as versions)") => ["b", "c"]
    else => panic("a reader couldn't tell what this means: {words}")
  }
}

test "wherever a bound is shown, its words say which machines it includes" {
  set_time_limit(120s)
  tab = open_with_bound(each("is at most", "is at least"), each(Role.number, :version).title)
  included = affected(tab)
  for use in Role.all {
    set_use(tab, "Board", use.title)
    words = clauses(tab)[0]
    expect meant_by(words, use) == included and affected(tab) == included
    expect exported_rule(tab) == words and tab.is_visible("Unlock {words}")
    tab.click(css(".tile[aria-label^='{included[0]}:']"))
    expect tab.texts(css(".verdict b")) == [words]
    tab.click("Close")

    tab.click("Edit {words}")
    was_warned = tab.screen().contains("Once saved")
    tab.click("Save and lock")
    expect meant_by(clauses(tab)[0], use) == affected(tab)
    expect clauses(tab)[0].has('(') == (use.scale is none)
    expect was_warned == (affected(tab) != included)
    if was_warned { tab.click("Undo") }
  }
}
