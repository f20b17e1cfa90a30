// Cases that were worked out by hand. Generated fleets are in newer_moves.tests, newer_doubt.tests
// and newer_model.tests, each of which says what it's for.
import ../rules/carry_over
import ../rules/helpers { rule_of }
import ../rules/project { Project }
import ./file_helpers { marked_names, started, update }
import ./writing

test "machines that nothing tells apart keep their marks in order, and a new one gets none" {
  var project = started("Graphics,Mark\nAMD,yes\nAMD,\nAMD,no\nVIA,no")
  update(edit project, "Graphics,Mark\nVIA,\nAMD,\nAMD,\nSiS,\nAMD,\nAMD,")
  expect marked_names(project) == [
    "Machine 4 fine", "Machine 1 needy", "Machine 2 untested", "Machine 4 (2) untested",
    "Machine 3 fine", "Machine 6 untested",
  ]
}

test "numbered names that the file itself gives are kept, even in another room" {
  var project = started("Name,Room,Graphics,Mark\npc,1,AMD,yes\npc,2,AMD,no\n,3,AMD,yes")
  update(edit project, "Name,Room,Graphics\nMachine 3,7,AMD\npc (2),8,AMD\npc,9,AMD")
  expect marked_names(project) == ["Machine 3 needy", "pc (2) fine", "pc needy"]
}

test "without a school in both files, a name is enough, in any case and spacing" {
  var work =
    started(each("Name,School,GPU,Mark\nIşık 1,Gazi,AMD,no", "Name,Room,GPU,Mark\nIşık 1,1,AMD,no"))
  update(edit work, "Name,Room,GPU\nIŞIK1,2,AMD")
  expect marked_names(work) == ["Işık 1 fine"]
}

test "the school is the first column whose heading has one of its words" {
  heading = each("School name", "OKUL", "Bağlı Olduğu Okulu", "Kurum Adı")
  var work =
    started("Name,Preschool,{heading},Okul Notu,GPU,Mark\na,x,Gazi,x,AMD,no\nb,x,Gazi,x,AMD,no")
  update(edit work, "Name,Preschool,{heading},Okul Notu,GPU\na,x,Fatih,x,AMD\nb,x,Gazi,y,AMD")
  expect marked_names(work) == ["a untested", "b fine"]
}

test "a name that the page numbered isn't mixed up with one that the file did" {
  var work =
    started("Name,School,IP,GPU,Mark\npc,Gazi,1,AMD,\npc,Fatih,2,AMD,yes\npc (2),Fatih,3,AMD,no")
  expected: List<Text> = ["pc untested", "pc (2) needy", "pc (2) (2) fine"]
  expect marked_names(work) == expected
  update(edit work, writing.spreadsheet(work.inventory, rule_of([])))
  expect marked_names(work) == expected
  update(edit work, "Name,School,IP,GPU\npc (2),Fatih,4,AMD\npc,Fatih,5,AMD")
  expect marked_names(work) == ["pc (2) (2) fine", "pc (2) needy"]
}

test "an export's machines are known in the district's next file" {
  first = started("Name,School,IP,GPU,Mark\npc,Gazi,1,AMD,no\npc,Fatih,2,AMD,yes")
  var work = started(writing.spreadsheet(first.inventory, rule_of([])))
  update(edit work, "Name,School,IP,GPU\npc,Fatih,3,AMD\npc,Gazi,4,AMD")
  expect marked_names(work) == ["pc (2) needy", "pc fine"]
}

test "work that was saved without the given names is matched by school too" {
  name = each("pc", "pc (1)", "Machine 1")
  var saved =
    started("Name,School,IP,GPU,Mark\n{name},Gazi,1,AMD,no\n{name},Fatih,2,AMD,yes").inventory
  for edit machine in saved.machines { machine.given_name = none }
  var work = Project(saved)
  update(edit work, "Name,School,IP,GPU\n{name},Fatih,3,AMD\n{name},Gazi,4,AMD")
  expect marked_names(work) == ["{name} (2) needy", "{name} fine"]
}

test "machines that share a name are known by cells that have the same values" {
  var work = started("Name,RAM,Mark\npc,4,yes\npc,8,no")
  update(edit work, "Name,RAM\npc,8.0\npc,4.0")
  expect marked_names(work) == ["pc (2) fine", "pc needy"]
  expect work.inventory.machines.map(each => each.cell("RAM")) == ["8.0", "4.0"]
}

test "rows that differ only in their marks, or in how a value is written, are wholly alike" {
  var work = started("Name,GPU,Mark\npc,AMD,yes")
  update(edit work, "Name,GPU,RAM,Mark\npc,AMD,4,\nPC,amd,4.0,no")
  expect marked_names(work) == ["pc needy", "PC fine"]
}

test "work that was named by its row numbers loses its marks, unless an export carries them over" {
  // Ad stands in for Sıra No, which used to be taken for the names.
  var work = started("Ad,Okul,PC Adı,GPU,Mark\n1,Gazi,T1,AMD,\n2,Gazi,T2,AMD,yes")
  earlier = copy work.inventory
  is_carried_over = each(false, true)
  if is_carried_over {
    lines = writing.spreadsheet(earlier, rule_of([])).lines().map(line => Text(line))
    update(edit work, lines.filter_map(line => line.cut(',').1.map(rest => Text(rest))).join("\n"))
  }

  update(edit work, "Sıra No,Okul,PC Adı,GPU\n1,Gazi,YENI,AMD\n2,Gazi,T1,AMD\n3,Gazi,T2,AMD")
  expect marked_names(work)
    == ["YENI untested", "T1 untested", if is_carried_over { "T2 needy" } else { "T2 untested" }]
  expect carry_over.unkept_marks(earlier, work.inventory).lost.map(it => it.name) == ["2"]
}
