import test_tabs { css, open_tab }
import ../page_helpers { clauses, figures, mark, open_with, suggested, two_rooms }

with test_tabs

test "the suggested machine is one that the listed rivals disagree on" {
  tab = open_with(two_rooms)
  expect tab.texts(css(".rivals .wording"))
    == ["Graphics is Intel", "Memory is at most 4", "Memory is at most 8"]
  expect tab.texts(css(".rivals small b")) == ["3", "2", "3"]
  expect suggested(tab) == "c" and tab.texts(css(".check dd")) == ["Intel", "16"]
  expect tab.texts(css(".votes .for .letter")) == ["A"]
  expect tab.texts(css(".votes .against .letter")) == ["B", "C"]
  expect tab.has_text(css(".why"), "It has 1 untested twin.")
}

test "each check narrows the rule, until nothing is left to check" {
  tab = open_with(two_rooms)
  tab.click("Works without it")
  expect tab.texts(css(".outcome"))
    == ["c works without it, so the proposal was wrong. That refuted 1 of 3 rules."]
  expect clauses(tab) == ["Memory is at most 4"] and figures(tab) == ["1 of 1", "0 of 2", "2 of 5"]
  while suggested(tab) != "Nothing left to check" { tab.click("Needs the fix") }
  expect clauses(tab) == ["Memory is at most 8"]
  expect tab.has_text(css(".panel", showing: "Rival rules"), "No other short rule")
}

test "a double click marks one machine, and not the next as well" {
  tab = open_with(two_rooms)
  tab.double_click("Needs the fix")
  expect figures(tab)[0] == "2 of 2"
}

test "skipped machines are passed over until they're brought back" {
  tab = open_with(two_rooms)
  var seen = List<Text>()
  while suggested(tab) != "Nothing left to check" {
    seen.push(suggested(tab))
    tab.click("Skip this one")
  }

  expect seen == ["c", "g", "f", "h"] and tab.has_text(css(".why"), "that you skipped")
  tab.click("Bring back 4 skipped machines")
  expect suggested(tab) == "c"
}

test "only the sample's checks can be simulated" {
  expect not open_with(two_rooms).is_visible("Simulate check")
  tab = open_tab("/", browser: "another")
  for _ in 0..2 { tab.click("Simulate check") }
  expect clauses(tab)
    == ["Board is Toros T2 and BIOS is at most 1.9", "Graphics is Intel HD 4000 and Panel is 4K"]
}

test "with no marks at all, the commonest hardware is checked first, and a rule begins" {
  tab = open_with("Name,Graphics\na,AMD\nb,Intel\nc,Intel")
  expect suggested(tab) == "b" and tab.has_text(css(".why"), "No rules disagree here")
  tab.click("Needs the fix")
  expect tab.texts(css(".outcome")) == ["b needs the fix."]
    and clauses(tab) == ["Graphics is Intel"]
}

test "a skipped machine that has since been marked isn't said to be worth checking" {
  tab = open_with("Name,Graphics\na,AMD")
  tab.click("Skip this one")
  mark(tab, "a", "Works without it")
  expect tab.has_text(css(".why"), "each kind of hardware has been checked")
}

test "a machine is disputed even if only the last rival disagrees" {
  tab = open_with("""
    Name,Board,Disk,Graphics,Panel,Mark
    a,B,SSD,AMD,HD,yes
    b,C,HDD,VIA,SD,no
    c,C,SSD,AMD,HD,
    d,B,HDD,AMD,HD,
    e,B,SSD,VIA,HD,
    f,B,SSD,AMD,SD,
    """)
  for name in ["c", "d", "e", "f"] {
    expect suggested(tab) == name and tab.has_text(css(".why"), "The rules disagree here")
    tab.click("Skip this one")
  }
}
