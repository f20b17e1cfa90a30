// Loading a newer inventory: which marks are kept, and what the review says of those that aren't.
import test_tabs { css }
import ../page_helpers {
  clauses, expect_tiles, figures, mark, open_with, review_inventory, set_use, two_rooms,
}

with test_tabs

test "a newer inventory keeps the marks, the roles and the locked clauses" {
  tab = open_with(two_rooms)
  tab.click("Lock Graphics is Intel")
  mark(tab, "f", "Needs the fix")
  set_use(tab, "Memory", "Hardware, by name")
  review_inventory(tab, "Name,Memory\nb,16\nf,4\nz,4")
  expect tab.has_text(css(".summary"), "1 marked as needy and 1 as fine")
  tab.click("Load")
  expect clauses(tab) == ["Graphics is Intel", "Memory is 4"]
  expect tab.is_visible("This inventory has no column called Graphics.")
  expect figures(tab) == ["1 of 1", "0 of 1", "1 of 1"]
}

const district_sheet = "Name,GPU,Mark\na,Intel,no\nb,AMD,yes\nc,VIA,yes"

test "an old spreadsheet doesn't undo my correction" {
  tab = open_with(district_sheet)
  mark(tab, "c", "Works without it")
  review_inventory(tab, "{district_sheet}\nd,SiS,yes")
  expect tab.texts(css("dialog .unkept b")) == ["c"]
  expect tab.has_text(css(".summary"), "2 marked as needy and 2 as fine")
  tab.click("Load")
  expect_tiles(tab, ["a: Works", "b: Needs the fix", "c: Works", "d: Needs the fix"])
  expect figures(tab) == ["2 of 2", "0 of 2", "0 of 0"]
}

test "the file's marks can be taken instead, and the counts follow the choice" {
  tab = open_with(district_sheet)
  mark(tab, "c", "Works without it")
  review_inventory(tab, "{district_sheet}\nd,SiS,yes")
  expect tab.is_checked("Keep my marks")
  tab.click("Take the file's marks")
  expect tab.has_text(css(".summary"), "3 marked as needy and 1 as fine")
  tab.click("Keep my marks")
  expect tab.has_text(css(".summary"), "2 marked as needy and 2 as fine")
  tab.click("Take the file's marks")
  expect tab.texts(css("dialog .unkept b")) == ["c"]
  tab.click("Load")
  expect_tiles(tab, ["a: Works", "b: Needs the fix", "c: Needs the fix", "d: Needs the fix"])
}

test "a machine that has changed loses my mark and takes the file's, with no choice" {
  tab = open_with(district_sheet)
  mark(tab, "c", "Works without it")
  review_inventory(tab, "{district_sheet.replace("VIA", "Matrox")}\nd,SiS,yes")
  expect tab.texts(css("dialog .unkept"))
    == ["You'll lose your mark on 1 machine that this file lacks or describes differently: c."]
  expect not tab.is_visible("Keep my marks")
  tab.click("Load")
  expect tab.is_visible("c: Needs the fix")
}

test "the review names the marks that a newer inventory would drop or overrule" {
  tab = open_with(two_rooms)
  mark(tab, "a", "Works without it")
  mark(tab, "f", "Needs the fix")
  review_inventory(tab, two_rooms.replace("f,Hall", "f2,Hall"))
  expect tab.texts(css("dialog .unkept")) == [
    "The file disagrees with your mark on 1 machine: a.",
    "You'll lose your mark on 1 machine that this file lacks or describes differently: f.",
  ]

  tab.click(css("dialog input[type=checkbox]"))
  expect tab.count(css("dialog .unkept")) == 0 and not tab.is_visible("Keep my marks")
}

test "a long list of lost marks is cut short, with a count of the rest" {
  tab = open_with("Name,Graphics,Mark\n" + List.filled_by(14, n => "{n},AMD,no").join("\n"))
  review_inventory(tab, "Name,Graphics\nz,AMD")
  expect tab.has_text(css(".unkept"), "14 machines")
    and tab.has_text(css(".unkept"), "11 and 2 more.")
  tab.click("2 more")
  expect tab.texts(css(".unkept b")) == List.filled_by(14, n => "{n}")
}

type Edit = same | removed | renamed | repaired | marked_needy | marked_fine

fn row_after(name: Str, change: Edit) -> Text {
  match change {
    :same => "{name},AMD,"
    :removed => ""
    :renamed => "{name}2,AMD,"
    :repaired => "{name},VIA,"
    :marked_needy => "{name},AMD,yes"
    :marked_fine => "{name},AMD,no"
  }
}

test "after a load that takes the file's marks, each of mine is still there or was named in the review, and never both" {
  set_time_limit(120s)
  tab = open_with("Name,Graphics,Mark\na,AMD,yes\nb,AMD,no\nc,AMD,")
  for a in Edit.all {
    for b in Edit.all {
      review_inventory(tab, "Name,Graphics,Mark\n{row_after("a", a)}\n{row_after("b", b)}\nz,SiS,")
      named = tab.texts(css("dialog .unkept b"))
      has_choice = tab.is_visible("Keep my marks")
      expect has_choice == (a == :marked_fine or b == :marked_needy)
      if has_choice { tab.click("Take the file's marks") }
      tab.click("Load")
      var gone = List<Text>()
      if tab.count(css(".tile[aria-label^='a: Needs']")) == 0 { gone.push("a") }
      if tab.count(css(".tile[aria-label^='b: Works']")) == 0 { gone.push("b") }
      expect named.sorted() == gone
      tab.click("Undo")
    }
  }
}

test "the review says so when a mark is kept without comparing a part" {
  tab = open_with(two_rooms)
  review_inventory(tab, "Name,GPU,Memory\na,Intel,4\nb,Intel,16")
  expect tab.texts(css("dialog .uncompared")) == [
    "This inventory has no hardware column called Graphics. Your marks are kept even where that part has been replaced.",
  ]
}

type Fate = stays | renamed | dropped | unused

test "a mark outlasts a replaced part only if the review warned of that column" {
  set_time_limit(120s)
  tab = open_with("Name,Board,Disk,Panel,Mark\na,old,old,old,no")
  for (replaced, other) in [("Board", "Disk"), ("Disk", "Board")] {
    for fate in Fate.all {
      review_inventory(tab, match fate {
        :stays | :unused => "Name,{replaced},{other},Panel\na,new,old,old"
        :renamed => "Name,New {replaced},{other},Panel\na,new,old,old"
        :dropped => "Name,{other},Panel\na,old,old"
      })

      if fate == :unused { tab.type("Use of {replaced}", "Not used in rules") }
      warned_of = tab.texts(css("dialog .uncompared b")).join(" ")
      tab.click("Load")
      expect warned_of == if tab.is_visible("a: Works without it") { replaced } else { "" }
      tab.click("Undo")
    }
  }
}
