import ../rules/contradictions
import ./reading

test "each word for a mark means what it says" {
  for word in ["Needs the fix", "needs fix", "needy", "Yes", "TRUE", "1", "EVET", "Gerekli"] {
    expect mark_for(word) == Mark.needy
  }

  for word in ["Works without it", "fine", "No", "FALSE", "0", "Hayır", "Sorunsuz"] {
    expect mark_for(word) == Mark.fine
  }

  expect mark_for("Untested") == Mark.untested and mark_for("gerekli değil") is none
}

// Of machines with the same hardware, the first is needy and the second is fine.
fn contradictions_beside(heading: Str, cells: [Text]) -> Int {
  marks: List<Text> = ["yes", "no"]
  rows = List.filled_by(cells.size, at => "pc{at},{marks.get(at) else ""},Intel,{cells[at]}")
  inventory =
    reading.read_inventory("", "Name,Mark,Graphics,{heading}\n{rows.join("\n")}").inventory
  contradictions.find(inventory).size
}

test "a column that names machines or marks them never hides a contradiction" {
  blanks = List.filled(each(0, 1, 2, 30), Text())
  for heading in name_headings.filter(it => it != "name") {
    expect contradictions_beside(heading, ["x1", "x2"] + blanks) == 1
  }

  for heading in mark_headings {
    expect contradictions_beside(heading, ["yes", "no", "no"] + blanks) == 1
  }

  expect contradictions_beside("Barkod", List.filled_by(20, n => "x{n}") + blanks) == 1
}

test "a column of models is hardware, even under a heading that could name a machine" {
  expect role_for("Cihaz", ["Faz 1", "Faz 2", "Faz 1"]) == :category
}
