import ./helpers { columns, graphics_is, machine }

test "a clause includes only the machines that meet all of its conditions" {
  var clause = graphics_is("Intel")
  clause.conditions.push(Condition { column: "Memory", test: :at_most(:number), value: "4" })
  expect clause.text(columns()) == "Graphics is Intel and Memory is at most 4"
  expect clause.includes(machine("a", "Intel", "4", :untested), columns())
  expect not clause.includes(machine("b", "Intel", "16", :untested), columns())
  expect not clause.includes(machine("c", "AMD", "4", :untested), columns())
}

test "each test accepts the cells that its words say" {
  cells: List<Text> = ["2", "4", "16", ""]
  cases: List<(Test, List<Text>)> = [
    (:equal, ["4"]),
    (:different, ["2", "16"]),
    (:at_most(:number), ["2", "4"]),
    (:at_least(:number), ["4", "16"]),
  ]

  for (kind, accepted) in cases {
    condition = Condition { column: "Memory", test: kind, value: "4" }
    expect cells.filter(cell => condition.accepts(cell, :number)) == accepted
  }
}

test "a blank cell can be asked for, but a missing column isn't blank" {
  blank = machine("a", "", "4", :untested)
  expect graphics_is("").includes(blank, columns())
    and graphics_is("").text(columns()) == "Graphics is blank"
  expect not Condition { column: "Cable", test: :equal, value: "" }.is_met_by(blank, columns())
  expect not Condition { column: "Cable", test: :different, value: "VGA" }.is_met_by(
    blank,
    columns(),
  )
}

test "what \"is\" and \"is not\" include follows the column's present use" {
  cells: List<Text> = ["1.1", "1.10", "1.1.0", "unknown"]
  cases: List<(Scale?, List<Text>)> = [
    (none, ["1.1"]),
    (Scale.number, ["1.1", "1.10"]),
    (Scale.version, ["1.1", "1.1.0"]),
  ]

  for (scale, same) in cases {
    condition = Condition { column: "Board", test: :equal, value: "1.1" }
    expect cells.filter(cell => condition.accepts(cell, scale)) == same
    expect cells.filter(
      cell => not Condition { ..condition, test: :different }.accepts(cell, scale)
    ) == same
  }
}

test "each bound names its own order, even if its column has gone" {
  conditions: List<Condition> = [
    Condition { column: "Memory", test: :at_least(:version), value: "4" },
    Condition { column: "Cable", test: :at_most(:number), value: "2" },
  ]

  expect Clause { conditions }.text(columns())
    == "Memory is at least 4 (as versions) and Cable is at most 2 (as numbers)"
}

test "conditions on different values never read alike, in any case" (a: Test, b: Test) {
  values: List<Text> = ["", "blank", "Blank", "BLANK", "bLaNk", "blanks", "blank 2", "AMD"]
  for first in values {
    for second in values.filter(it => it.lower_ascii() != first.lower_ascii()) {
      words = Condition { column: "Graphics", test: a, value: first }.text(columns())
      other = Condition { column: "Graphics", test: b, value: second }.text(columns())
      expect not words.equals_no_case_ascii(other)
    }
  }
}

test show_value {
  ""        => "blank"
  "blank"   => "\"blank\""
  "BLANK"   => "\"BLANK\""
  "blanks"  => "blanks"
  "blank 2" => "blank 2"
}
