import ../rules/contradictions
import ../rules/helpers { graphics_is }
import ./file_helpers { Style, marked_names, started, styled, update }
import ./reading { read_inventory }

test "a newer inventory takes the spellings of the same column, and of the locked clauses" {
  earlier = read_inventory("", "Name,Graphics,Board\na,Intel HD,Sis").inventory
  next = read_inventory("", "Name,Graphics,Board\nb,via,via\nc,SIS,\na,INTELHD,sis").inventory
  respelled = with_earlier_spellings(next, earlier, [graphics_is("VIA")])
  expect respelled.machines.map(each => each.cells.values().join("/"))
    == ["VIA/via", "SIS/", "Intel HD/Sis"]
}

test "how a newer inventory spells its headings and values changes nothing" (styles: List<Style>) {
  var project =
    started("Name;Sınıf;Ekran Kartı;Disk Tipi;Mark\na;1 A;Intel HD;SSD;no\nb;1 B;Via;SSD;yes")
  project.apply(:set_role("Disk Tipi", :label))
  project.apply(:lock([graphics_is("Via")]))
  rows: List<List<Text>> = [
    ["Sınıf", "Ekran Kartı", "Disk Tipi", "Graphics"],
    ["1 A", "Via", "SSD", "Via"],
    ["1 B", "Via", "SSD", "Via"],
  ]

  var plain = "", restyled = ""
  for row, name in ["Name", "a", "b"] {
    cells = List.filled_by(4, at => styled(rows[row][at], styles.get(4 * row + at) else Style.same))
    plain.add("{name};{rows[row].join(";")}\n")
    restyled.add("{name};{cells.join(";")}\n")
  }

  var expected = copy project
  update(edit expected, plain)
  update(edit project, restyled)
  expect project == expected and marked_names(project) == ["a untested", "b needy"]
}

test "a machine is identical to itself however it's written, in one file or two" (
  tenths: u8,
  first: Style,
  second: Style,
) {
  speed = "Intel {tenths / 10}.{tenths % 10} GHz"
  var project =
    started("Name;Speed;Mark\na;{styled(speed, first)};yes\nb;{styled(speed, second)};no")
  expect contradictions.find(project.inventory).size == 1
  update(edit project, "Name;Speed\na;{styled(speed, second)}\nb;{styled(speed, first)}")
  expect marked_names(project) == ["a needy", "b fine"]
}

test "two headings that are spelled nearly alike stay two columns" {
  var project = started("Name,Disk\na,SSD")
  update(edit project, each("Name,DISK,Disk\na,1,2", "Name,DISK,disk\na,1,2"))
  expect project.inventory.columns.map(it => project.inventory.machines[0].cell(it.name))
    == ["1", "2"]
}
