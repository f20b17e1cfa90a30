// No mark lands on the wrong computer. In this made-up fleet the test knows which computer each row
// is, while the lists may leave out what would tell the page. It knows nothing of how rows are
// matched, so it doesn't share a mistake in those rules, as newer_model.tests would.
import ../rules/carry_over
import ./file_helpers { School, started, update }

// A real computer. The district either buys or scraps those that aren't in both of its lists.
data Desk { is_named: Bool, school: School, is_in_lab: Bool, is_amd: Bool, is_in_both: Bool }

table Rooms | heading: Str {
  english   | "Room"
  turkish   | "Sınıf"
  unlisted  | "Note"
}

// What one of the lists says of each computer.
data Layout { has_schools: Bool, rooms: Rooms }

fn Layout.row_for(self, desk: Desk) -> Text {
  school = if @has_schools { desk.school.name } else { "" }
  room = if @rooms == :unlisted { "" } else { "{desk.is_in_lab}" }
  "{if desk.is_named { "PC1" } else { "" }},{school},{room},{if desk.is_amd { "AMD" } else { "Intel" }}"
}

fn Layout.list_of(self, desks: [Desk]) -> Text {
  top = "Name,{if @has_schools { "School" } else { "City" }},{@rooms.heading},GPU"
  "{top}\n{desks.map(desk => @row_for(desk)).join("\n")}"
}

// Marks one machine and loads the newer list. Returns the row that has the mark, and expects the
// review to list it as lost just if there's none.
fn row_with_mark(earlier_list: Str, marked_row: Int, newer_list: Str) -> Int? {
  var work = started(earlier_list)
  name = copy work.inventory.machines[marked_row].name
  work.apply(:mark([name], :needy))
  earlier = copy work.inventory
  update(edit work, newer_list)

  row = work.inventory.machines.find_where(machine => machine.mark == :needy)
  lost = carry_over.unkept_marks(earlier, work.inventory).lost.map(machine => machine.name)
  expect lost.has(name) == (row is none) and work.inventory.count(:needy) + lost.size == 1
  row
}

test "a mark only goes to its computer's own row, or to one that's wholly alike" (
  drawn: List<Desk>,
  first: Layout,
  second: Layout,
  is_buying: Bool,
) {
  desks = drawn.first_items(6)
  kept = desks.filter(desk => desk.is_in_both)
  before = if is_buying { kept } else { desks.list() }
  after = if is_buying { desks.reversed() } else { kept.reversed() }
  if kept.is_empty() { return }

  for at, mine in before {
    row = row_with_mark(first.list_of(before), at, second.list_of(after)) else continue
    expect mine.is_in_both and second.row_for(after[row]) == second.row_for(mine)
  }
}

test "loading the same list again keeps every mark where it was" (
  desks: List<Desk>,
  layout: Layout,
) {
  list = layout.list_of(desks.first_items(6))
  for at in 0..min(desks.size, 6) { expect row_with_mark(list, at, list) == at }
}

test "row numbers don't stand in for names when a new row has pushed them along" {
  earlier = "Sıra No,Okul,GPU\n1,Gazi,Intel\n2,Gazi,Intel"
  expect row_with_mark(earlier, 1, "Sıra No,Okul,GPU\n1,Gazi,AMD\n2,Gazi,Intel\n3,Gazi,Intel") != 1
}

fn numbered(list: Str, heading: Str) -> Text {
  lines = list.lines()
  List
    .filled_by(lines.size, at => "{if at == 0 { heading } else { "{at}" }},{lines[at]}")
    .join("\n")
}

test "in a numbered list, adding or deleting rows never moves a mark, even to a twin" (
  drawn: List<Desk>,
  layout: Layout,
  is_buying: Bool,
) {
  heading = each("Sıra No", "Row")
  desks = drawn.first_items(6)
  all = List.filled_by(desks.size, at => Int(at))
  kept = all.filter(at => desks[at].is_in_both)
  (before, after) = if is_buying { (kept, all) } else { (all, kept) }
  if kept.is_empty() { return }

  earlier = numbered(layout.list_of(before.map(at => desks[at])), heading)
  newer = numbered(layout.list_of(after.map(at => desks[at])), heading)
  for at, mine in before {
    if row_with_mark(earlier, at, newer) is some(row) { expect after[row] == mine }
    expect row_with_mark(earlier, at, earlier) == at
  }
}

test "a row that's added below a numbered list costs no mark on machines unlike it" {
  earlier = "No,GPU\n1,Intel\n2,Intel"
  expect row_with_mark(earlier, 1, "{earlier}\n3,AMD") == 1
}
