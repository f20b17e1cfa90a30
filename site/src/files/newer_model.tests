// The page matches rows just as a plain model of README.md's rules does, through a series of files.
// This made-up fleet is only rows, with no real computers behind them, so it can have any mix of
// spellings, schools and twins. It tests the names and the review's lost marks too.
import ../rules/carry_over
import ../rules/inventory { Machine, Mark }
import ./file_helpers { School, Style, started, styled, update }

// The page never numbers a name with 1, so the last of these is always the file's own.
table Label | text: Str {
  blank     | ""
  pc        | "Pc 1"
  bracketed | "Pc 1 (1)"
}

// A row of a file. Rows with the same name, school and room have all their cells alike, or differ
// in hardware.
data Row { label: Label, school: School, is_in_lab: Bool, is_amd: Bool, mark: Mark, style: Style }

fn district_file(rows: [Row], school_heading: Str) -> Text {
  lines = rows.map(row => {
    place =
      "{styled(row.label.text, row.style)};{styled(row.school.name, row.style)};{row.is_in_lab}"
    "{place};{if row.is_amd { "AMD" } else { "Intel" }};{row.mark.name}"
  })

  "Name;{school_heading};Room;Graphics;Mark\n{lines.join("\n")}"
}

fn Row.is_namesake_of(self, other: Row) -> Bool {
  @label == other.label and @school == other.school
}

fn Row.is_like(self, other: Row) -> Bool {
  @is_namesake_of(other) and @is_in_lab == other.is_in_lab and @is_amd == other.is_amd
}

// Returns the earlier row that's the same machine. Those that nothing tells apart go in order, but
// if one of them has gone, no row passes for one that was checked.
fn earlier_row(before: [Row], machines: [Machine], after: [Row], at: Int) -> Int? {
  now = after[at]
  rows = List.filled_by(before.size, row => Int(row)).filter(it => before[it].is_namesake_of(now))
  if now.label != :blank and rows.size == 1 and after.count(it => it.is_namesake_of(now)) == 1 {
    return rows[0]
  }

  alike = rows.filter(it => before[it].is_like(now))
  row = try alike.get(after[..at].count(it => it.is_like(now)))
  has_one_gone = after.count(it => it.is_like(now)) < alike.size
  if has_one_gone and machines[row].mark != :untested { none } else { row }
}

test "through any files, a machine is known by its name and school" (files: List<List<Row>>) {
  [first, ..] = files.filter(rows => not rows.is_empty()) else return
  var before = copy first, work = started(district_file(first, "School"))
  for after in files.first_items(5).map(rows => rows.first_items(8)) {
    if after.is_empty() { continue }
    earlier = copy work.inventory
    update(edit work, district_file(after, if after.size == 3 { "Okul Adı" } else { "School" }))

    var kept = List<Text>()
    for at, now in work.inventory.machines {
      var expected = after[at].mark
      if earlier_row(before, earlier.machines, after, at) is some(row) {
        known = earlier.machines[row]
        expect now.name == known.name
        if known.mark != :untested and before[row].is_amd == after[at].is_amd {
          expected = known.mark
        }

        if now.mark == known.mark { kept.push(known.name) }
      }

      expect now.mark == expected
    }

    expect carry_over.unkept_marks(earlier, work.inventory).lost.map(it => it.name)
      == earlier.machines
        .filter(it => it.mark != :untested and not kept.has(it.name))
        .map(it => it.name)
    before = after
  }
}
