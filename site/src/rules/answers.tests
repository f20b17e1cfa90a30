import csv
import ../files/answer_rows
import ../files/reading
import ../files/writing
import ./helpers { district, inventory_in }
import ./inventory { Role }

fn answers_in(text: Str, inventory: Inventory) -> Answers {
  sort_out(answer_rows.rows_in(reading.read_answers("", text), inventory), inventory)
}

// Returns the marks, and then each unused row's line and reason.
fn sorted_out(text: Str, of: Str = district) -> Text {
  found = answers_in(text, inventory_in(of))
  marks = found.marks.map((name, mark) => "{name} {mark.name}")
  (marks + found.unused.map(row => "{row.line} {row.reason.name}")).join(", ")
}

test "a row is used, passed over, or given its reason" {
  expect sorted_out("""
    Name,School,GPU,Mark
    U1,ulus,,evet
    u2,Ulus,VIA,evet
    u3,Ulus,AMD,evet?
    zz,Ulus,AMD,evet
    f2,Fatih,Intel,evet
    f2,Fatih,Intel,hayır
    PC2,Gazi,Intel,
    yy,Gazi,Intel,untested
    """)
    == "u1 needy, 3 other_hardware, 4 unread_mark, 5 no_machine, 6 opposite, 7 opposite"
}

test "a machine is found by either name, and by its school if both sides give one" {
  expect sorted_out("Name,Mark\nPC1,hayır\npc1(2),evet") == "PC1 (2) needy, 2 several"
  expect sorted_out("Ad,Okul,Mark\npc 1,FATİH,evet\nPC1 (2),Gazi,no")
    == "PC1 (2) needy, 3 no_machine"
  expect sorted_out("Name,School,Mark\na,Gazi,no", of: "Name,GPU\na,AMD") == "a fine"
}

test "a blank school is a school, and a blank name isn't a name" {
  blanks = "Name,School,GPU\nPC1,Gazi,AMD\nPC1,,AMD\nPC2,Gazi,AMD\n,Gazi,VIA"
  expect sorted_out("Name,School,Mark\nPC1,,no\nPC2,,no\n,Gazi,no\nMachine 4,Gazi,yes", of: blanks)
    == "PC1 (2) fine, Machine 4 needy, 3 no_machine, 4 no_machine"
}

test "a second column about schools isn't compared with the first" {
  coded = "Name,Okul kodu,Okul adı,GPU\nPC1,7,Gazi,AMD\nPC1,8,Ulus,AMD"
  expect sorted_out("Name,Okul adı,Mark\nPC1,Ulus,no", of: coded) == "PC1 (2) fine"
  expect sorted_out("Name,Okul adı,Okul kodu,Mark\nPC1,Ulus,8,no", of: coded) == "PC1 (2) fine"
}

test "hardware is compared by its column's present use, unless a cell is blank" {
  var inventory = inventory_in("Name,Room,GPU,Panel,BIOS\na,1-A,,Full HD,1.1")
  text = "Name,Room,gpu,PANEL,Bios,Disk,Mark\na,9-Z,AMD,fullhd,1.10,SSD,yes"
  for role in [Role.number, :version, :category, :label] {
    inventory.set_role("BIOS", role)
    expect answers_in(text, inventory).marks.has("a") == (role is :number | :label)
  }
}

test "other cells single out one of several machines" {
  rooms = "Name,Room,RAM\nPC1,1-A,4\nPC1,1-B,4\nPC1,1-B,8"
  expect sorted_out(
    "Name,Room,RAM,Mark\nPC1,1-a,,no\nPC1,,8.0,yes\nPC1,1-B,,no\nPC1,1-A,8,no",
    of: rooms,
  ) == "PC1 fine, PC1 (3) needy, 4 several, 5 several"

  unplaced = "Name,Room,RAM\nPC1,1-A,4\nPC1,,4"
  expect sorted_out("Name,Room,Mark\nPC1,1-A,no\nPC1,1-C,yes\nPC1,,yes", of: unplaced)
    == "PC1 fine, PC1 (2) needy, 4 several"
}

test "only usable rows can oppose each other, by whichever name, and repeats count once" {
  expect sorted_out("Name,GPU,Mark\nu1,,evet\nu1,VIA,hayır\nU1,AMD,yes")
    == "u1 needy, 3 other_hardware"
  expect sorted_out("Name,RAM,Mark\nPC1,4,evet\nPC1 (2),,hayır\nPC1,4,evet")
    == "2 opposite, 3 opposite, 4 opposite"
}

// With so few values, machines often share a name, a school or both.
table Name | cell: Text {
  pc1      | "PC1"
  lower    | "pc 1"
  numbered | "PC1 (2)"
  blank    | ""
}

table Place | cell: Text {
  gazi      | "Gazi"
  listed    | "Ulus; Ankara, 2"
  blank     | ""
}

table Ram | cell: Text | size: Int? {
  four    | "4"        | 4
  pointed | "4.0"      | 4
  eight   | "8"        | 8
  blank   | ""         | none
}

// What a file says of one machine, in an inventory or in an answer. A Sketch from helpers.tests
// wouldn't do, since that always has a name of its own and is never read from a file.
data Cells { name: Name, school: Place, room: Place, ram: Ram }

fn written(rows: [(Cells, Text)], has_schools: Bool) -> Text {
  var writer = csv.Writer.for_programs(',')
  writer.write_row(["Name", if has_schools { "School" } else { "Other" }, "Room", "RAM", "Mark"])
  for (it, mark) in rows {
    school = if has_schools { it.school.cell } else { "" }
    writer.write_row([it.name.cell, school, it.room.cell, it.ram.cell, mark])
  }

  writer.take_text()
}

fn inventory_with(listed: [Cells]) -> Inventory {
  var inventory = inventory_in(written(listed.map(it => (it, Text("untested"))), true))
  inventory.set_role("RAM", :number)
  inventory
}

fn plainly(name: Str) -> Text { name.lower_ascii().replace(" ", "") }

// Returns the machine's position, or the reason that the row isn't used.
fn find_plainly(
  row: Cells,
  has_schools: Bool,
  listed: [Cells],
  machines: [Machine],
) -> (Int?, Reason) {
  var fitting = List<Int>()
  for at, it in listed {
    is_named = [plainly(it.name.cell), plainly(machines[at].name)].has(plainly(row.name.cell))
    if row.name != :blank and is_named and (not has_schools or it.school == row.school) {
      fitting.push(at)
    }
  }

  if fitting.is_empty() { return (none, :no_machine) }
  for allows_blanks in [true, false] {
    if fitting.size == 1 { break }
    fitting.retain(at => {
      it = listed[at]
      (row.room == :blank or row.room == it.room or (allows_blanks and it.room == :blank))
        and (row.ram == :blank
          or row.ram.size == it.ram.size
          or (allows_blanks and it.ram == :blank))
    })
  }

  [at] = fitting else return (none, :several)
  if row.ram.size is some(a) and listed[at].ram.size is some(b) and a != b {
    return (none, :other_hardware)
  }

  (at, :opposite)
}

test "answers are sorted out as a plain model would" (
  first: Cells,
  rest: List<Cells>,
  first_row: (Cells, Bool),
  other_rows: List<(Cells, Bool)>,
  has_schools: Bool,
) {
  (listed, rows) = ([first] + rest, [first_row] + other_rows)
  inventory = inventory_with(listed)
  findings = rows.map(row => (find_plainly(row.0, has_schools, listed, inventory.machines), row.1))
  var marks = Map<Text, Mark>(), unused = List<Unused>()
  for at, ((found, reason), is_needy) in findings {
    if found is some(place) and not findings.has(((found, reason), not is_needy)) {
      marks[inventory.machines[place].name] = if is_needy { :needy } else { :fine }
    } else {
      unused.push(Unused { line: at + 2, name: rows[at].0.name.cell, reason })
    }
  }

  text = written(rows.map(row => (row.0, Text(if row.1 { "evet" } else { "hayır" }))), has_schools)
  expect answers_in(text, inventory) == Answers { marks, unused }
}

test "an answer on a sheet never lands on another machine" (first: Cells, rest: List<Cells>) {
  inventory = inventory_with([first] + rest)
  separator: csv.Separator = each(',', ';', '\t')
  for machine in inventory.machines.first_items(5) {
    var rows = csv.rows(writing.check_sheet(inventory, [machine]), ',')
    rows[2][4] = "evet"
    var writer = csv.Writer.for_programs(separator)
    for row in rows { writer.write_row(row) }
    found = answers_in(writer.take_text(), inventory)
    expect found.marks.keys() == [machine.name] or found.unused.map(row => row.reason) == [:several]
  }
}

table Town | code: Text | title: Text | shouted: Text {
  gazi     | "701"      | "Gazi İlk"  | "GAZİİLK"
  ulus     | "702"      | "Ulus"      | "U LUS"
}

// The columns about schools that a file of answers may have.
table Naming | headings: Str {
  code       | "Kurum Kodu"
  title      | "KURUM ADI"
  both       | "Kurum Kodu;Kurum Adı"
  typed      | "Kurum Türü;Kurum Adı"
  reworded   | "Kurum Türü;Okul Adı"
  bare       | "Kurum Türü;Okulu"
  english    | "Kurum Türü;School name"
}

test "an answer that names a school marks that school's machine, or none" (
  first: Town,
  second: Town?,
  named: Town,
  naming: Naming,
  is_type_first: Bool,
) {
  towns: List<Town> = if second is some(other) and other != first {
    [first, other]
  } else {
    [first]
  }

  var rows: List<List<Text>> = [["Kurum Kodu", "Kurum Adı"]]
  for town in towns { rows.push([town.code, town.title]) }
  for at, edit row in rows {
    row.insert(if is_type_first { 0 } else { 2 }, if at == 0 { "Kurum Türü" } else { "İlkokul" })
    row.insert(0, if at == 0 { "Bilgisayar" } else { "PC1" })
  }

  inventory = inventory_in(rows.map(row => row.join(";")).join("\n"))
  cells = match naming {
    :code => named.code
    :title => named.shouted
    :both => "{named.code};{named.shouted}"
    :typed | :reworded | :bare | :english => "İlkokul;{named.shouted}"
  }

  found = answers_in("Bilgisayar;İşaret;{naming.headings}\nPC1;evet;{cells}", inventory)

  // A file that lacks the inventory's first school column has its own first new one taken for that.
  is_taken_for_code = not is_type_first and naming is :reworded | :bare | :english
  if towns.find(named) is some(at) and not is_taken_for_code {
    expect found.marks.keys() == [inventory.machines[at].name]
  } else {
    expect found.marks.is_empty() and found.unused.map(row => row.reason) == [:no_machine]
  }
}

test "a blank in a second column about schools fits anything, and one in the first doesn't" {
  coded = "Name,Okul kodu,Okul adı,GPU\na,7,Gazi,AMD\nb,8,,AMD\nc,9,Ulus,AMD"
  expect sorted_out("Name,Okul kodu,Okul adı,Mark\na,7,,no\nb,8,Ulus,no\nc,,Ulus,no", of: coded)
    == "a fine, b fine, 4 no_machine"
}

test "an answer's Okul Adı is compared with the inventory's Kurum Adı, behind another school column" {
  typed = "Ad;Kurum Türü;Kurum Adı;GPU\nPC1;İlkokul;Gazi;AMD\nPC2;İlkokul;Ulus;AMD"
  expect sorted_out(
    "Ad;Okul Türü;Okul Adı;İşaret\nPC1;İlkokul;Ulus;evet\nPC2;İlkokul;Ulus;hayır",
    of: typed,
  ) == "PC2 fine, 2 no_machine"
}

test "a note about the school isn't taken for its name" {
  typed = "Ad;Kurum Kodu;Kurum Adı;GPU\nPC1;701;Gazi;AMD"
  expect sorted_out("Ad;Kurum Kodu;Okul Notu;İşaret\nPC1;701;kapalı;evet", of: typed) == "PC1 needy"
}
