import test_tabs { css, open_tab }
import ../page_helpers { clauses, figures, mark, open_with, review_inventory, set_use, two_rooms }

with test_tabs

test "opposite marks on identical machines are reported until one is corrected" {
  tab = open_with(two_rooms)
  mark(tab, "d", "Works without it")
  expect tab.texts(css(".sides")) == ["Needs the fix: a. Works without it: d."]
  expect tab.texts(css(".hardware")) == ["Graphics Intel · Memory 4"]
  expect tab.has_text(css(".advice"), "They do differ in Room,")
  expect tab.texts(css(".missed p")) == ["a: an identical machine is marked as fine."]
  expect figures(tab) == ["0 of 1", "0 of 2", "0 of 5"]
  expect tab.is_visible("a: Needs it, but missed")

  tab.click(css(".sides button", text: "d"))
  tab.click(css("dialog button", text: "Needs the fix"))
  tab.click("Close")
  expect tab.count(css(".problem")) == 0
}

test "every missed machine and every contradiction can be listed" {
  rows = List.filled_by(10, n => "n{n},G{n},yes\nf{n},G{n},no")
  tab = open_with("Name,Graphics,Mark\n{rows.join("\n")}")
  expect tab.is_visible("The rule misses 10 needy machines")
  tab.click("2 more")
  expect tab.texts(css(".missed button")) == List.filled_by(10, n => "n{n}")
  tab.click("Show the other 7")
  expect tab.count(css(".twins")) == 10
}

test "a machine that's missed for want of room says so" {
  rows = List.filled_by(4, n => "n{n},G{n},yes\nf{n},H{n},no")
  tab = open_with("Name,Graphics,Mark\n{rows.join("\n")}")
  expect tab.texts(css(".missed p"))
    == ["n3: no rule this short was found. Allow more under Length, or add a clause."]
  tab.click("Length")
  tab.type("Most clauses to grow: 3", "4")
  expect tab.count(css(".problem")) == 0
}

test "machines that are missed for different reasons are all listed, with all their twins" {
  rows = List.filled_by(4, n => "n{n},G{n},yes\nf{n},H{n},no")
  twins = "a,AMD,yes\nb,AMD,yes\nc,AMD,no\nd,AMD,no"
  tab = open_with("Name,Graphics,Mark\n{rows.join("\n")}\n{twins}")
  expect tab.texts(css(".missed p")) == [
    "n3: no rule this short was found. Allow more under Length, or add a clause.",
    "a, b: an identical machine is marked as fine.",
  ]
  expect tab.texts(css(".sides")) == ["Needs the fix: a, b. Works without it: c, d."]
}

test "a second name doesn't hide a contradiction" {
  tab = open_with("ID,Hostname,Graphics,Mark\n1,lab-a,Intel,yes\n2,lab-b,Intel,no")
  expect tab.texts(css(".sides")) == ["Needs the fix: lab-a. Works without it: lab-b."]
}

test "a short file's row numbers don't hide a contradiction" {
  tab = open_tab("/")
  review_inventory(tab, "Sıra No,Name,GPU,Mark\n1,a,Intel,yes\n2,b,Intel,no\n3,c,AMD,")
  expect tab.value("Use of Sıra No") == "label"
  tab.click("Load")
  expect clauses(tab).is_empty() and tab.texts(css(".twins button")) == ["a", "b"]
  expect tab.texts(css(".missed button")) == ["a"]
}

test "a decimal comma doesn't hide a contradiction" {
  tab = open_with("Name;Speed;Mark\na;2,5 GHz;yes\nb;2.5 GHz;no")
  expect tab.texts(css(".sides")) == ["Needs the fix: a. Works without it: b."]
}

test "4 and 4.0, or versions 1.4 and 1.4.0, don't hide a contradiction" {
  tab = open_with(
    each("Name,RAM,Mark\na,4,yes\nb,4.0,no\nc,8,", "Name,BIOS,Mark\na,1.4,yes\nb,1.4.0,no\nc,1.5,")
  )

  expect tab.texts(css(".sides")) == ["Needs the fix: a. Works without it: b."]
  expect clauses(tab).is_empty()
  expect tab.texts(css(".missed p")) == ["a: an identical machine is marked as fine."]
  expect tab.has_text(css(".advice"), "a difference that the inventory lacks")
}

test "1.1 and 1.10 are the same as numbers, and are told apart again as versions" {
  tab = open_with("Name,Board,Mark\na,1.1,yes\nb,1.10,no")
  expect tab.texts(css(".sides")) == ["Needs the fix: a. Works without it: b."]
  set_use(tab, "Board", "Hardware, as versions")
  expect tab.count(css(".twins")) == 0 and figures(tab) == ["1 of 1", "0 of 1", "0 of 0"]
  tab.click("All machines (2)")
  expect tab.texts(css("tbody tr")) == ["a Needs the fix 1.1", "b Works without it 1.10"]
}
