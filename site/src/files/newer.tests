import ../rules/carry_over
import ../rules/helpers { rule_of }
import ../rules/inventory { Mark }
import ../rules/project { Project }
import ./file_helpers { Style, marked_names, started, styled, update }
import ./writing

// A computer's room is its place in a list of these, so the room says which computer a row is.
type Name = blank | pc | tv
type Listed = earlier | newer | both
data Computer { name: Name, is_amd: Bool, mark: Mark, listed: Listed, newer_row: u8 }

fn file_of(computers: [Computer], rooms: [Int], has_marks: Bool) -> Text {
  rows = rooms.map(room => {
    each = computers[room]
    name = if each.name == :blank { "" } else { each.name.name }
    "{name},{room},{if each.is_amd { "AMD" } else { "Intel" }},{if has_marks { each.mark.name } else { "" }}"
  })

  "Name,Room,Graphics,Mark\n{rows.join("\n")}"
}

test "a mark stays with its computer, whatever it's called and wherever its row goes" (
  computers: List<Computer>,
) {
  rooms = List.filled_by(computers.size, room => Int(room))
  before = rooms.filter(room => computers[room].listed != :newer)
  after = rooms
    .filter(room => computers[room].listed != :earlier)
    .sorted_by(room => computers[room].newer_row)
  if before.is_empty() or after.is_empty() { return }

  var project = started(file_of(computers, before, true))
  update(edit project, file_of(computers, after, false))
  for row, room in after {
    now = computers[room]
    namesakes = before.map(it => computers[it]).filter(other => other.name == now.name)

    // A name that each file has just once is one computer, which has changed rooms.
    has_moved = now.name != :blank
      and namesakes.size == 1
      and after.count(it => computers[it].name == now.name) == 1
      and namesakes[0].is_amd == now.is_amd
    expected = if before.has(room) {
      now.mark
    } else if has_moved {
      namesakes[0].mark
    } else {
      Mark.untested
    }

    expect project.inventory.machines[row].mark == expected
  }
}

test "machines that nothing tells apart keep their marks in order, and a new one gets none" {
  var project = started("Graphics,Mark\nAMD,yes\nAMD,\nAMD,no\nVIA,no")
  update(edit project, "Graphics,Mark\nVIA,\nAMD,\nAMD,\nSiS,\nAMD,\nAMD,")
  expect marked_names(project) == [
    "Machine 4 fine", "Machine 1 needy", "Machine 2 untested", "Machine 4 (2) untested",
    "Machine 3 fine", "Machine 6 untested",
  ]
}

test "numbered names that the file itself gives are kept, even in another room" {
  var project = started("Name,Room,Graphics,Mark\npc,1,AMD,yes\npc,2,AMD,no\n,3,AMD,yes")
  update(edit project, "Name,Room,Graphics\nMachine 3,7,AMD\npc (2),8,AMD\npc,9,AMD")
  expect marked_names(project) == ["Machine 3 needy", "pc (2) fine", "pc needy"]
}

// The page never numbers a name with 1, so the last of these is always the file's own.
table Label | text: Str {
  blank     | ""
  pc        | "Pc 1"
  bracketed | "Pc 1 (1)"
}

type School = gazi | fatih

// A row of a file. Rows with the same name, school and room have all their cells alike, or differ
// in hardware.
data Row { label: Label, school: School, is_in_lab: Bool, is_amd: Bool, mark: Mark, style: Style }

fn district_file(rows: [Row], school_heading: Str) -> Text {
  lines = rows.map(row => {
    place =
      "{styled(row.label.text, row.style)};{styled(row.school.name, row.style)};{row.is_in_lab}"
    "{place};{if row.is_amd { "AMD" } else { "Intel" }};{row.mark.name}"
  })

  "Name;{school_heading};Room;Graphics;Mark\n{lines.join("\n")}"
}

fn Row.is_namesake_of(self, other: Row) -> Bool {
  @label == other.label and @school == other.school
}

fn Row.is_like(self, other: Row) -> Bool {
  @is_namesake_of(other) and @is_in_lab == other.is_in_lab and @is_amd == other.is_amd
}

// Returns the earlier row that's the same machine. Those that nothing tells apart go in order, but
// if one of them has gone, no row passes for one that was checked.
fn earlier_row(before: [Row], machines: [Machine], after: [Row], at: Int) -> Int? {
  now = after[at]
  rows = List.filled_by(before.size, row => Int(row)).filter(it => before[it].is_namesake_of(now))
  if now.label != :blank and rows.size == 1 and after.count(it => it.is_namesake_of(now)) == 1 {
    return rows[0]
  }

  alike = rows.filter(it => before[it].is_like(now))
  row = try alike.get(after[..at].count(it => it.is_like(now)))
  has_one_gone = after.count(it => it.is_like(now)) < alike.size
  if has_one_gone and machines[row].mark != :untested { none } else { row }
}

test "through any files, a machine is known by its name and school" (files: List<List<Row>>) {
  [first, ..] = files.filter(rows => not rows.is_empty()) else return
  var before = copy first, work = started(district_file(first, "School"))
  for after in files.first_items(5).map(rows => rows.first_items(8)) {
    if after.is_empty() { continue }
    earlier = copy work.inventory
    update(edit work, district_file(after, if after.size == 3 { "Okul Adı" } else { "School" }))

    var kept = List<Text>()
    for at, now in work.inventory.machines {
      var expected = after[at].mark
      if earlier_row(before, earlier.machines, after, at) is some(row) {
        known = earlier.machines[row]
        expect now.name == known.name
        if known.mark != :untested and before[row].is_amd == after[at].is_amd {
          expected = known.mark
        }

        if now.mark == known.mark { kept.push(known.name) }
      }

      expect now.mark == expected
    }

    expect carry_over.unkept_marks(earlier, work.inventory).lost.map(it => it.name)
      == earlier.machines
        .filter(it => it.mark != :untested and not kept.has(it.name))
        .map(it => it.name)
    before = after
  }
}

test "without a school in both files, a name is enough, in any case and spacing" {
  var work =
    started(each("Name,School,GPU,Mark\nIşık 1,Gazi,AMD,no", "Name,Room,GPU,Mark\nIşık 1,1,AMD,no"))
  update(edit work, "Name,Room,GPU\nIŞIK1,2,AMD")
  expect marked_names(work) == ["Işık 1 fine"]
}

test "the school is the first column whose heading has one of its words" {
  heading = each("School name", "OKUL", "Bağlı Olduğu Okulu", "Kurum Adı")
  var work =
    started("Name,Preschool,{heading},Okul Notu,GPU,Mark\na,x,Gazi,x,AMD,no\nb,x,Gazi,x,AMD,no")
  update(edit work, "Name,Preschool,{heading},Okul Notu,GPU\na,x,Fatih,x,AMD\nb,x,Gazi,y,AMD")
  expect marked_names(work) == ["a untested", "b fine"]
}

test "a name that the page numbered isn't mixed up with one that the file did" {
  var work =
    started("Name,School,IP,GPU,Mark\npc,Gazi,1,AMD,\npc,Fatih,2,AMD,yes\npc (2),Fatih,3,AMD,no")
  expected: List<Text> = ["pc untested", "pc (2) needy", "pc (2) (2) fine"]
  expect marked_names(work) == expected
  update(edit work, writing.spreadsheet(work.inventory, rule_of([])))
  expect marked_names(work) == expected
  update(edit work, "Name,School,IP,GPU\npc (2),Fatih,4,AMD\npc,Fatih,5,AMD")
  expect marked_names(work) == ["pc (2) (2) fine", "pc (2) needy"]
}

test "an export's machines are known in the district's next file" {
  first = started("Name,School,IP,GPU,Mark\npc,Gazi,1,AMD,no\npc,Fatih,2,AMD,yes")
  var work = started(writing.spreadsheet(first.inventory, rule_of([])))
  update(edit work, "Name,School,IP,GPU\npc,Fatih,3,AMD\npc,Gazi,4,AMD")
  expect marked_names(work) == ["pc (2) needy", "pc fine"]
}

test "work that was saved without the given names is matched by school too" {
  name = each("pc", "pc (1)", "Machine 1")
  var saved =
    started("Name,School,IP,GPU,Mark\n{name},Gazi,1,AMD,no\n{name},Fatih,2,AMD,yes").inventory
  for edit machine in saved.machines { machine.given_name = none }
  var work = Project(saved)
  update(edit work, "Name,School,IP,GPU\n{name},Fatih,3,AMD\n{name},Gazi,4,AMD")
  expect marked_names(work) == ["{name} (2) needy", "{name} fine"]
}

test "machines that share a name are known by cells that have the same values" {
  var work = started("Name,RAM,Mark\npc,4,yes\npc,8,no")
  update(edit work, "Name,RAM\npc,8.0\npc,4.0")
  expect marked_names(work) == ["pc (2) fine", "pc needy"]
  expect work.inventory.machines.map(each => each.cell("RAM")) == ["8.0", "4.0"]
}

// A real computer. The district either buys or scraps those that aren't in both of its lists.
data Desk { is_named: Bool, school: School, is_in_lab: Bool, is_amd: Bool, is_in_both: Bool }

table Rooms | heading: Str {
  english   | "Room"
  turkish   | "Sınıf"
  unlisted  | "Note"
}

// What one of the lists says of each computer.
data Layout { has_schools: Bool, rooms: Rooms }

fn Layout.row_for(self, desk: Desk) -> Text {
  school = if @has_schools { desk.school.name } else { "" }
  room = if @rooms == :unlisted { "" } else { "{desk.is_in_lab}" }
  "{if desk.is_named { "PC1" } else { "" }},{school},{room},{if desk.is_amd { "AMD" } else { "Intel" }}"
}

fn Layout.list_of(self, desks: [Desk]) -> Text {
  top = "Name,{if @has_schools { "School" } else { "City" }},{@rooms.heading},GPU"
  "{top}\n{desks.map(desk => @row_for(desk)).join("\n")}"
}

// Marks one machine and loads the newer list. Returns the row that has the mark, and expects the
// review to list it as lost just if there's none.
fn row_with_mark(earlier_list: Str, marked_row: Int, newer_list: Str) -> Int? {
  var work = started(earlier_list)
  name = copy work.inventory.machines[marked_row].name
  work.apply(:mark([name], :needy))
  earlier = copy work.inventory
  update(edit work, newer_list)

  row = work.inventory.machines.find_where(machine => machine.mark == :needy)
  lost = carry_over.unkept_marks(earlier, work.inventory).lost.map(machine => machine.name)
  expect lost.has(name) == (row is none) and work.inventory.count(:needy) + lost.size == 1
  row
}

test "a mark only goes to its computer's own row, or to one that's wholly alike" (
  drawn: List<Desk>,
  first: Layout,
  second: Layout,
  is_buying: Bool,
) {
  desks = drawn.first_items(6)
  kept = desks.filter(desk => desk.is_in_both)
  before = if is_buying { kept } else { desks.list() }
  after = if is_buying { desks.reversed() } else { kept.reversed() }
  if kept.is_empty() { return }

  for at, mine in before {
    row = row_with_mark(first.list_of(before), at, second.list_of(after)) else continue
    expect mine.is_in_both and second.row_for(after[row]) == second.row_for(mine)
  }
}

test "loading the same list again keeps every mark where it was" (
  desks: List<Desk>,
  layout: Layout,
) {
  list = layout.list_of(desks.first_items(6))
  for at in 0..min(desks.size, 6) { expect row_with_mark(list, at, list) == at }
}

test "rows that differ only in their marks, or in how a value is written, are wholly alike" {
  var work = started("Name,GPU,Mark\npc,AMD,yes")
  update(edit work, "Name,GPU,RAM,Mark\npc,AMD,4,\nPC,amd,4.0,no")
  expect marked_names(work) == ["pc needy", "PC fine"]
}

test "row numbers don't stand in for names when a new row has pushed them along" {
  earlier = "Sıra No,Okul,GPU\n1,Gazi,Intel\n2,Gazi,Intel"
  expect row_with_mark(earlier, 1, "Sıra No,Okul,GPU\n1,Gazi,AMD\n2,Gazi,Intel\n3,Gazi,Intel") != 1
}

fn numbered(list: Str, heading: Str) -> Text {
  lines = list.lines()
  List
    .filled_by(lines.size, at => "{if at == 0 { heading } else { "{at}" }},{lines[at]}")
    .join("\n")
}

test "in a numbered list, adding or deleting rows never moves a mark, even to a twin" (
  drawn: List<Desk>,
  layout: Layout,
  is_buying: Bool,
) {
  heading = each("Sıra No", "Row")
  desks = drawn.first_items(6)
  all = List.filled_by(desks.size, at => Int(at))
  kept = all.filter(at => desks[at].is_in_both)
  (before, after) = if is_buying { (kept, all) } else { (all, kept) }
  if kept.is_empty() { return }

  earlier = numbered(layout.list_of(before.map(at => desks[at])), heading)
  newer = numbered(layout.list_of(after.map(at => desks[at])), heading)
  for at, mine in before {
    if row_with_mark(earlier, at, newer) is some(row) { expect after[row] == mine }
    expect row_with_mark(earlier, at, earlier) == at
  }
}

test "a row that's added below a numbered list costs no mark on machines unlike it" {
  earlier = "No,GPU\n1,Intel\n2,Intel"
  expect row_with_mark(earlier, 1, "{earlier}\n3,AMD") == 1
}

test "work that was named by its row numbers loses its marks, unless an export carries them over" {
  // Ad stands in for Sıra No, which used to be taken for the names.
  var work = started("Ad,Okul,PC Adı,GPU,Mark\n1,Gazi,T1,AMD,\n2,Gazi,T2,AMD,yes")
  earlier = copy work.inventory
  is_carried_over = each(false, true)
  if is_carried_over {
    lines = writing.spreadsheet(earlier, rule_of([])).lines().map(line => Text(line))
    update(edit work, lines.filter_map(line => line.cut(',').1.map(rest => Text(rest))).join("\n"))
  }

  update(edit work, "Sıra No,Okul,PC Adı,GPU\n1,Gazi,YENI,AMD\n2,Gazi,T1,AMD\n3,Gazi,T2,AMD")
  expect marked_names(work)
    == ["YENI untested", "T1 untested", if is_carried_over { "T2 needy" } else { "T2 untested" }]
  expect carry_over.unkept_marks(earlier, work.inventory).lost.map(it => it.name) == ["2"]
}
