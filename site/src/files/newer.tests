import unicode
import ../rules/contradictions
import ../rules/helpers { graphics_is }
import ../rules/inventory { Mark }
import ../rules/project { Project }
import ./reading { read_inventory }

fn started(text: Str) -> Project { Project.of_sample(read_inventory("", text).inventory) }

// Loads a newer inventory as the dialog does.
fn update(edit project: Project, text: Str) {
  next = with_earlier_columns(read_inventory("", text), project.inventory, project.locked)
  project.apply(:update_inventory(fitted(next, project.inventory, project.locked), :mine))
}

test "a newer inventory takes the spellings of the same column, and of the locked clauses" {
  earlier = read_inventory("", "Name,Graphics,Board\na,Intel HD,Sis").inventory
  next = read_inventory("", "Name,Graphics,Board\nb,via,via\nc,SIS,\na,INTELHD,sis").inventory
  respelled = with_earlier_spellings(next, earlier, [graphics_is("VIA")])
  expect respelled.machines.map(each => each.cells.values().join("/"))
    == ["VIA/via", "SIS/", "Intel HD/Sis"]
}

// A computer's room is its place in a list of these, so the room says which computer a row is.
type Name = blank | pc | tv
type Listed = earlier | newer | both
data Computer { name: Name, is_amd: Bool, mark: Mark, listed: Listed, newer_row: u8 }

fn file_of(computers: [Computer], rooms: [Int], has_marks: Bool) -> Text {
  rows = rooms.map(room => {
    each = computers[room]
    name = if each.name == :blank { "" } else { each.name.name }
    "{name},{room},{if each.is_amd { "AMD" } else { "Intel" }},{if has_marks { each.mark.name } else { "" }}"
  })

  "Name,Room,Graphics,Mark\n{rows.join("\n")}"
}

test "a mark stays with its computer, whatever it's called and wherever its row goes" (
  computers: List<Computer>,
) {
  rooms = List.filled_by(computers.size, room => Int(room))
  before = rooms.filter(room => computers[room].listed != :newer)
  after = rooms
    .filter(room => computers[room].listed != :earlier)
    .sorted_by(room => computers[room].newer_row)
  if before.is_empty() or after.is_empty() { return }

  var project = started(file_of(computers, before, true))
  update(edit project, file_of(computers, after, false))
  for row, room in after {
    now = computers[room]
    namesakes = before.map(it => computers[it]).filter(other => other.name == now.name)

    // A name that each file has just once is one computer, which has changed rooms.
    has_moved = now.name != :blank
      and namesakes.size == 1
      and after.count(it => computers[it].name == now.name) == 1
      and namesakes[0].is_amd == now.is_amd
    expected = if before.has(room) {
      now.mark
    } else if has_moved {
      namesakes[0].mark
    } else {
      Mark.untested
    }

    expect project.inventory.machines[row].mark == expected
  }
}

fn marked_names(project: Project) -> List<Text> {
  project.inventory.machines.map(each => "{each.name} {each.mark.name}")
}

test "machines that nothing tells apart keep their marks in order, and a new one gets none" {
  var project = started("Graphics,Mark\nAMD,yes\nAMD,\nAMD,no\nVIA,no")
  update(edit project, "Graphics,Mark\nVIA,\nAMD,\nAMD,\nSiS,\nAMD,\nAMD,")
  expect marked_names(project) == [
    "Machine 4 fine", "Machine 1 needy", "Machine 2 untested", "Machine 4 (2) untested",
    "Machine 3 fine", "Machine 6 untested",
  ]
}

test "numbered names that the file itself gives are kept, even in another room" {
  var project = started("Name,Room,Graphics,Mark\npc,1,AMD,yes\npc,2,AMD,no\n,3,AMD,yes")
  update(edit project, "Name,Room,Graphics\nMachine 3,7,AMD\npc (2),8,AMD\npc,9,AMD")
  expect marked_names(project) == ["Machine 3 needy", "pc (2) fine", "pc needy"]
}

type Style = same | capitals | turkish_capitals | small | unspaced | decimal_comma

fn styled(text: Str, style: Style) -> Text {
  match style {
    :same => text
    :capitals => unicode.upper(text)
    :turkish_capitals => unicode.upper(text.replace("i", "İ"))
    :small => unicode.lower(text)
    :unspaced => text.replace(" ", "")
    :decimal_comma => text.replace(".", ",")
  }
}

test "how a newer inventory spells its headings and values changes nothing" (styles: List<Style>) {
  var project =
    started("Name;Sınıf;Ekran Kartı;Disk Tipi;Mark\na;1 A;Intel HD;SSD;no\nb;1 B;Via;SSD;yes")
  project.apply(:set_role("Disk Tipi", :label))
  project.apply(:lock([graphics_is("Via")]))
  rows: List<List<Text>> = [
    ["Sınıf", "Ekran Kartı", "Disk Tipi", "Graphics"],
    ["1 A", "Via", "SSD", "Via"],
    ["1 B", "Via", "SSD", "Via"],
  ]

  var plain = "", restyled = ""
  for row, name in ["Name", "a", "b"] {
    cells = List.filled_by(4, at => styled(rows[row][at], styles.get(4 * row + at) else Style.same))
    plain.add("{name};{rows[row].join(";")}\n")
    restyled.add("{name};{cells.join(";")}\n")
  }

  var expected = copy project
  update(edit expected, plain)
  update(edit project, restyled)
  expect project == expected and marked_names(project) == ["a untested", "b needy"]
}

test "a machine is identical to itself however it's written, in one file or two" (
  tenths: u8,
  first: Style,
  second: Style,
) {
  speed = "Intel {tenths / 10}.{tenths % 10} GHz"
  var project =
    started("Name;Speed;Mark\na;{styled(speed, first)};yes\nb;{styled(speed, second)};no")
  expect contradictions.find(project.inventory).size == 1
  update(edit project, "Name;Speed\na;{styled(speed, second)}\nb;{styled(speed, first)}")
  expect marked_names(project) == ["a needy", "b fine"]
}

test "two headings that are spelled nearly alike stay two columns" {
  var project = started("Name,Disk\na,SSD")
  update(edit project, each("Name,DISK,Disk\na,1,2", "Name,DISK,disk\na,1,2"))
  expect project.inventory.columns.map(it => project.inventory.machines[0].cell(it.name))
    == ["1", "2"]
}
