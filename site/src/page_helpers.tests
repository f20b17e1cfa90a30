// What the page tests share: a small inventory, and the steps that someone takes on the page.
import json
import test_tabs { BrowserTab, css, open_blank_tab }
import ./files/reading
import ./rules/project { Project }

// The marks say that it's Intel graphics, or else 4 GB or less. c and f can tell which, and h
// whether 8 GB is enough. It has no school column, unlike `district` in rules/helpers.tests.
pub const two_rooms = """
  Name,Room,Graphics,Memory,Mark
  a,Lab,Intel,4,yes
  b,Lab,AMD,16,no
  c,Lab,Intel,16,
  d,Hall,Intel,4,
  e,Hall,AMD,16,
  f,Hall,AMD,4,
  g,Hall,Intel,16,
  h,Hall,AMD,8,
  """

pub fn open_with(text: Str) -> BrowserTab {
  inventory = reading.read_inventory("Test school", text).inventory
  tab = open_blank_tab()
  tab.store(:local, "project", json.encode(Project(inventory)))
  tab.visit("/")
  tab
}

pub fn clauses(tab: BrowserTab) -> List<Text> { tab.texts(css(".clauses .conditions")) }

pub fn figures(tab: BrowserTab) -> List<Text> { tab.texts(css(".figures b")) }

// Marks a machine as someone would from the map.
pub fn mark(tab: BrowserTab, name: Str, label: Str) {
  tab.click(css(".tile[aria-label^='{name}:']"))
  tab.click(css("dialog button", text: label))
  tab.click("Close")
}

pub fn suggested(tab: BrowserTab) -> Text { tab.texts(css(".check h3")).join("") }

pub fn choose_school(tab: BrowserTab, name: Str) {
  tab.click(css(".place"))
  tab.click(css("dialog button", text: name))
}

// Each label is the start of one tile's, and the map has no other tile.
pub fn expect_tiles(tab: BrowserTab, labels: [Text]) {
  expect tab.count(css("button.tile")) == labels.size
  for label in labels { expect tab.count(css(".tile[aria-label^='{label}']")) == 1 }
}

// Pastes cells into whichever dialog is asking for a file, and goes on to its review.
pub fn paste(tab: BrowserTab, text: Str) {
  tab.type("Or paste cells from a spreadsheet", text)
  tab.click("Continue")
}

pub fn review_inventory(tab: BrowserTab, text: Str) {
  tab.click("Load inventory")
  paste(tab, text)
}

pub fn load_inventory(tab: BrowserTab, text: Str) {
  review_inventory(tab, text)
  tab.click("Load")
}

pub fn review_answers(tab: BrowserTab, text: Str) {
  tab.click("Load answers")
  paste(tab, text)
}

pub fn load_answers(tab: BrowserTab, text: Str) {
  review_answers(tab, text)
  tab.click("Load")
}

pub fn set_use(tab: BrowserTab, column: Str, use: Str) {
  tab.click("Hardware")
  tab.type("Use of {column}", use)
  tab.click("Done")
}

// Stops where the page says what the rename will do.
pub fn fill_in_rename(tab: BrowserTab, column: Str, value: Str, name: Str) {
  tab.click("Hardware")
  tab.click("Rename a value of {column}")
  tab.type("Value of {column}", value)
  tab.type("New name", name)
}

pub fn confirm_rename(tab: BrowserTab) {
  tab.click(css(".rename .primary"))
  tab.click("Done")
}

pub fn rename_value(tab: BrowserTab, column: Str, value: Str, name: Str) {
  fill_in_rename(tab, column, value, name)
  confirm_rename(tab)
}
