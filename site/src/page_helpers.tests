// Opens the page on a school that's small enough to work out by hand.
import json
import test_tabs { BrowserTab, css, open_blank_tab }
import ./files/reading
import ./rules/project { Project }

// The marks say that it's Intel graphics, or else 4 GB or less. c and f can tell which, and h
// whether 8 GB is enough.
pub const school = """
  Name,Room,Graphics,Memory,Mark
  a,Lab,Intel,4,yes
  b,Lab,AMD,16,no
  c,Lab,Intel,16,
  d,Hall,Intel,4,
  e,Hall,AMD,16,
  f,Hall,AMD,4,
  g,Hall,Intel,16,
  h,Hall,AMD,8,
  """

pub fn open_with(text: Str) -> BrowserTab {
  inventory = reading.read_inventory("Test school", text).inventory
  var project = Project.of_sample(inventory)
  project.apply(:start_over(inventory, false))
  tab = open_blank_tab()
  tab.store(:local, "project", json.encode(project))
  tab.visit("/")
  tab
}

pub fn clauses(tab: BrowserTab) -> List<Text> { tab.texts(css(".clauses .conditions")) }

pub fn figures(tab: BrowserTab) -> List<Text> { tab.texts(css(".figures b")) }

// Marks a machine as someone would from the map.
pub fn mark(tab: BrowserTab, name: Str, label: Str) {
  tab.click(css(".tile[aria-label^='{name}:']"))
  tab.click(css("dialog button", text: label))
  tab.click("Close")
}

pub fn suggested(tab: BrowserTab) -> Text { tab.texts(css(".check h3")).join("") }

pub fn choose_school(tab: BrowserTab, name: Str) {
  tab.click(css(".place"))
  tab.click(css("dialog button", text: name))
}
