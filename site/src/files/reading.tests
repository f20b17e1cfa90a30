import csv
import ../rules/inventory { Role }

fn names(reading: Reading) -> List<Text> { reading.inventory.machines.map(each => each.name) }

fn roles(reading: Reading) -> List<(Text, Role)> {
  reading.inventory.columns.map(column => (column.name, column.role))
}

test "a Turkish spreadsheet is understood" {
  text = """
    \u{feff}Sınıf;Cihaz Adı;Ekran Kartı;Bellek;BIOS Sürümü;İşaret
    5-A;pc1;Intel;2,5 GB;1.10;Evet
    5-B;pc2;AMD;4 GB;1.9;HAYIR
    5-C;pc3;AMD;;1.9;
    5-D;pc4;AMD;4 GB;1.9;belki
    """

  reading = read_inventory("okul", text)
  expect names(reading) == ["pc1", "pc2", "pc3", "pc4"] and reading.named_by == "Cihaz Adı"
  expect roles(reading) == [
    ("Sınıf", :label), ("Ekran Kartı", :category), ("Bellek", :number), ("BIOS Sürümü", :version),
  ]
  expect reading.inventory.machines.map(each => each.mark) == [:needy, :fine, :untested, :untested]
  expect reading.unread_marks == 1
}

test "a mark that's only a sign, or is in doubt, is counted as unread and isn't guessed" {
  cells: List<Text> = ["✓", "✗", "+", "-", "?", "yes?", "no?", "-1", "Evet.", " ", "0"]
  reading = read_inventory("", "Disk,Mark\n" + cells.map(cell => "SSD,{cell}").join("\n"))
  expect reading.unread_marks == 8
  expect reading.inventory.machines.map(each => each.mark)
    == List.filled(8, Mark.untested) + [Mark.needy, :untested, :fine]
}

test "values that differ only in case and spaces are spelled alike" {
  reading = read_inventory("", "Name,Maker\na, Arçelik  BİLİŞİM \nb,arçelik bilişim\nc,Vestel")
  expect reading.inventory.machines.map(each => each.cell("Maker"))
    == ["Arçelik BİLİŞİM", "Arçelik BİLİŞİM", "Vestel"]
}

test "blank and repeated names and headings are numbered" {
  reading = read_inventory("", "Name,Disk,Disk,\npc,a,b,c\n,,,\npc,a\n,a,b\npc (2),a")
  expect names(reading) == ["pc", "pc (2)", "Machine 3", "pc (2) (2)"]
  expect roles(reading).map(each => each.0) == ["Disk", "Disk (2)", "Column 4"]
}

test "a first column is taken for names only if it has many values and none repeats" {
  expect names(read_inventory("", "Panel\tDisk\n65\"\tSSD\n75\"\tSSD"))
    == ["Machine 1", "Machine 2"]
  many = read_inventory("", "Code,Disk,Key\n" + List.filled_by(20, n => "c{n},SSD,k{n}").join("\n"))
  expect many.named_by == "Code" and roles(many) == [("Disk", :category), ("Key", :label)]
}

test "a file that can't be trusted is refused, with its line" {
  expect read_inventory("", "") fails Problem.no_machines
  expect read_inventory("", "Name,Disk\n") fails Problem.no_machines
  expect read_inventory("", "Name,Mark\na,yes") fails Problem.no_hardware
  expect read_inventory("", "Name,Disk\na,SSD\n\nb,SSD,1 TB") fails Problem.extra_cells(4)
  expect read_inventory("", "Name,Disk\na,\"SSD\nb,SSD") fails Problem.broken(2)
}

test "any text gives machines with distinct names and every cell, or a reason" (
  rows: List<List<Text>>,
) {
  reading = read_inventory("", rows.map(row => row.join(",")).join("\n")) catch _ { return }
  expect Set.of(names(reading)).size == names(reading).size
  expect reading.inventory.machines.all(each => each.cells.size == roles(reading).size)
}

test "numbers that may have thousands separators aren't put in order" {
  reading = read_inventory("", "Name;Memory;Speed\na;1.024 MB;2.45\nb;512 MB;2.5")
  expect roles(reading) == [("Memory", :category), ("Speed", :number)]
}

table Title | text: Str {
  plain     | "Gazi İlkokulu envanteri"
  listing   | "Gazi, Ankara, 2026"
  semicolon | "Gazi; Ankara"
  heading   | "Bilgisayar"
  two_lines | "Gazi\nAnkara"
  blank     | ""
}

table Separator | sign: csv.Separator {
  comma         | ','
  semicolon     | ';'
  tab           | '\t'
  bar           | '|'
}

data TopRow { title: Title, is_indented: Bool, is_padded: Bool }

fn written(rows: [List<Text>], separator: Separator) -> Text {
  var writer = csv.Writer.for_programs(separator.sign)
  for row in rows { writer.write_row(row) }
  writer.take_text()
}

test "titles change nothing but the line numbers" (
  top: List<TopRow>,
  separator: Separator,
  has_names: Bool,
) {
  above = written(
    top.map(row => {
      List.filled(Int(row.is_indented), Text())
        + [Text(row.title.text)]
        + List.filled(3 * Int(row.is_padded), Text())
    }),
    separator,
  )
  rows: List<List<Text>> = [
    if has_names { ["Hız", "Cihaz Adı", "Disk"] } else { ["Hız", "Disk", "İşaret"] },
    ["2,5", "a", "yes"],
    ["3,1", "b", "no"],
  ]

  text = written(rows, separator)
  reading = read_inventory("", above + text)
  expect reading.inventory == read_inventory("", text).inventory
  expect reading.titles == top.filter(row => row.title != :blank).map(row => tidy(row.title.text))

  line = above.bytes.count(byte => byte == '\n') + 4
  expect read_inventory(
    "",
    above + text + written([["1", "2", "3", "4"]], separator),
  ) fails Problem.extra_cells(line)
  expect read_inventory("", above + text + "\"c") fails Problem.broken(line)
  expect read_inventory("", above + written(rows[..1], separator)) fails Problem.no_machines
}

test "a row isn't a title unless known headings follow it" {
  expect read_inventory("", "Gazi\nDisk,Panel\nSSD,4K") fails Problem.extra_cells(2)
  expect read_inventory("", "Gazi,2026\nName,Disk,Mark\na,SSD,yes") fails Problem.extra_cells(2)
  expect roles(read_inventory("", "Disk,\nSSD,4K\nName,Mark")).map(it => it.0)
    == ["Disk", "Column 2"]
  expect names(read_inventory("", "Disk\nSSD\nName")) == ["Machine 1", "Machine 2"]
}

test "ID is a known heading, so a title above it is skipped" {
  reading = read_inventory("", "Gazi\nID,Disk\n7,SSD")
  expect reading.titles == ["Gazi"] and names(reading) == ["7"]
}

test "titles are found whatever ends the lines, and however many there are" {
  text = "\u{feff}{"Gazi, Ankara\n".repeat(each(1, 30))}Ad;Disk\na;SSD\n".replace(
    "\n",
    each("\n", "\r\n", "\r"),
  )
  expect names(read_inventory("", text)) == ["a"]
}

test "a note that has another separator and a heading's word doesn't make titles of the rows above" {
  expect names(
    read_inventory("", "Disk,Panel,Note\nSSD,4K,\nHDD,4K,screen; computer\nSSD,HD,")
  ).size == 3
}

test "answers need a name column and a mark column, and no other" {
  expect read_answers("", "Name,GPU\nPC2,Intel") fails Problem.no_marks
  expect read_answers("", "GPU,Mark\nIntel,evet") fails Problem.no_names
  expect read_answers("", "GPU,RAM\nIntel,4") fails Problem.no_names_or_marks
  expect read_answers("", "Ad;İşaret\nPC2;evet").marks == [some(Mark.needy)]
}

test "an answer's line counts titles, blank lines and the lines within a cell" {
  reading = read_answers("", "Gazi\n\nName,Note,Mark\na,\"two\nlines\",no\n,,\nb,,evet?\nc")
  expect reading.lines == [4, 7, 8]
    and reading.marks == [some(Mark.fine), none, some(Mark.untested)]
}

// Every machine has the same hardware, and `heading` is over a column that counts the rows.
fn counted_file(heading: Str, at: Int, name_heading: Str, size: Int) -> Text {
  var rows: List<List<Text>> = [[name_heading, "GPU", "Mark"]]
  for row in 0..size { rows.push(["pc{row}", "Intel", ""]) }
  for row, edit cells in rows {
    cells.insert(at, if row == 0 { heading } else { "{row}" })
  }

  written(rows, :semicolon)
}

test "a column that counts the rows is neither the names nor hardware, wherever it stands" {
  heading = each("Sıra No", "SIRA NO.", "Sıra", "S.No", "s. no", "No", "Row", "ID")
  (at, size) = (each(0..=3), each(2, 20))
  for name_heading in ["Name", "PC Adı", "PC ADI", "PC Name", "Bilgisayar", "Demirbaş No"] {
    reading = read_inventory("", counted_file(heading, at, name_heading, size))
    expect names(reading) == List.filled_by(size, row => "pc{row}")
    expect reading.inventory.hardware_columns().map(it => it.name) == ["GPU"]
  }

  // With no heading for names, only an ID will do.
  unnamed = read_inventory("", counted_file(heading, at, "Room", size))
  expect (unnamed.named_by == heading) == (heading == "ID")
  expect unnamed.inventory.hardware_columns().map(it => it.name) == ["GPU"]
}

test "nor is it hardware if each school counts from 1" {
  heading = each("Sıra No", "Sıra", "S.No", "No", "Row", "ID")
  reading = read_inventory("", "{heading},Name,GPU\n1,a,AMD\n2,b,AMD\n1,c,AMD")
  expect names(reading) == ["a", "b", "c"]
  expect roles(reading) == [(heading, :label), ("GPU", :category)]
}
