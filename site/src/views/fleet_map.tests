import test_tabs { BrowserTab, css, open_tab }
import ../page_helpers { clauses, mark, open_with, suggested, two_rooms }

with test_tabs

// Returns the letters of the machines whose tiles match.
fn tiles(tab: BrowserTab, selector: Str) -> Text {
  names: List<Text> = ["a", "b", "c", "d", "e", "f", "g", "h"]
  names.filter(name => tab.count(css("button{selector}[aria-label^='{name}:']")) == 1).join("")
}

test "each tile and the legend show what the marks and the rules say" {
  tab = open_with(two_rooms)
  expect Standing.all.map(it => tiles(tab, "[data-standing={it.name}]"))
    == ["a", "", "b", "cdg", "efh"]
  expect tiles(tab, ".disputed") == "cfgh" and tiles(tab, ".next") == "c"
  expect tab.texts(css(".legend b")) == ["1", "1", "3", "3", "4"]
}

test "the rows can follow any column" {
  tab = open_with(two_rooms)
  expect tab.texts(css(".shelf b")) == ["Hall", "Lab"]
  expect tab.texts(css(".shelf small")) == ["2 of 5 untested affected", "1 of 1 untested affected"]
  tab.type("Rows", "Memory")
  expect tab.texts(css(".shelf b")) == ["4", "8", "16"]
}

test "pointing at a rival or a clause picks out its machines" {
  tab = open_with(two_rooms)
  tab.hover(css(".rivals li", showing: "at most 4"))
  expect tiles(tab, ":not(.dimmed)") == "adf"
  tab.hover(css(".clause"))
  expect tiles(tab, ":not(.dimmed)") == "acdg"
  tab.hover(css("h1"))
  expect tiles(tab, ".dimmed") == ""
}

test "a tile opens its machine, which can be marked and unmarked" {
  tab = open_with(two_rooms)
  tab.click("g: Untested, affected, disputed")
  expect tab.texts(css(".verdict p"))
    == ["The rule includes it: Graphics is Intel", "A rival rule disagrees."]
  tab.click(css("dialog button", text: "Works without it"))
  expect tab.texts(css(".verdict p")) == ["The rule doesn't include this machine."]
  tab.press("escape")
  expect clauses(tab) == ["Memory is at most 4"]
  mark(tab, "g", "Untested")
  expect clauses(tab) == ["Graphics is Intel"]
}

test "a large district's rows are drawn as they come into view" {
  set_time_limit(120s)
  rows = List.filled_by(2000, n => "pc{n},School {n / 10},G{n % 7},")
  tab = open_with("Name,School,Graphics,Mark\n{rows.join("\n")}")
  expect tab.texts(css(".legend b")) == ["2000", "0"]
  expect 0 < tab.count(css(".shelf")) < 200
}

test "tabbing to a rival picks out its machines" {
  tab = open_with(two_rooms)
  tab.focus("Lock rule A")
  tab.press("tab")
  expect tab.is_focused("Lock rule B") and tiles(tab, ":not(.dimmed)") == "adf"
}

test "whatever Tab reaches picks out the same machines as pointing at it" {
  set_time_limit(120s)
  keys = open_with(two_rooms)
  keys.click("Lock Graphics is Intel")
  mark(keys, "c", "Works without it")
  pointer = open_tab("/")
  keys.hover(css("h1"))
  keys.focus("Add a clause")
  var stops_that_pick = 0
  while not keys.is_focused("Map") {
    keys.press("tab")
    label = keys.attribute(css(":focus"), "aria-label") else keys.texts(css(":focus"))[0]
    pointer.hover(label)
    expect tiles(keys, ".dimmed") == tiles(pointer, ".dimmed")
    if tiles(pointer, ".dimmed") != "" { stops_that_pick += 1 }
  }

  // The grown clause has two buttons, the one that's set aside has three, and two rules have one.
  expect stops_that_pick == 7
}

test "the word blank is quoted on the map, in a contradiction and in a machine's hardware" {
  tab = open_with("Name,GPU,Mark\na,blank,yes\nb,blank,no\nc,,")
  expect tab.texts(css(".shelf b")) == ["blank", "\"blank\""]
  expect tab.texts(css(".hardware")) == ["GPU \"blank\""]
  expect suggested(tab) == "c" and tab.texts(css(".check dd")) == ["blank"]
  tab.click(css(".tile[aria-label^='a:']"))
  expect tab.texts(css("dialog dd")) == ["\"blank\""]
}

test "each row has its tally, and the choice of rows outlasts a visit to a table" {
  tab = open_with("Name,School,GPU,Mark\na,Gazi,Intel,yes\nb,Gazi,AMD,no\nc,Ulus,Intel,")
  tallies: List<Text> = ["All checked", "1 of 1 untested affected"]
  expect tab.texts(css(".shelf b")) == ["Gazi", "Ulus"]
  expect tab.texts(css(".shelf small")) == tallies
  tab.type("Rows", "GPU")
  for label in ["All machines (3)", "Map"] { tab.click(label) }
  expect tab.texts(css(".shelf b")) == ["AMD", "Intel"]
  expect tab.texts(css(".shelf small")) == tallies
}
