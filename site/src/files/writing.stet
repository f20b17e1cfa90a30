// Writes the results for other people: the rule as a note, and the machines as a spreadsheet.
import csv
import ../rules/findings { Findings }
import ../rules/inventory { Inventory, Machine }
import ../rules/names { own_names }
import ../rules/rule { Rule }
import ./headings

// The rule never travels without what it misses.
pub fn report(inventory: Inventory, found: Findings) -> Text {
  var lines: List<Text> = [
    "{inventory.title}: apply the display fix when",
    "",
    found.rule().text(),
    "",
    "Checked: {inventory.count(:needy)} needy and {inventory.count(:fine)} fine.",
    "Untested machines affected: {found.affected.size} of {inventory.count(:untested)}.",
  ]

  if not found.missed.is_empty() { lines.push("Needy machines missed: {names(found.missed)}.") }
  for each in found.contradictions {
    lines.push(
      "Contradiction: {names(each.needy)} (needy) and {names(each.fine)} (fine) are identical."
    )
  }

  "{lines.join("\n")}\n"
}

fn names(machines: [Machine]) -> Text { machines.map(machine => machine.name).join(", ") }

// The file can be loaded again, with its marks.
pub fn spreadsheet(inventory: Inventory, proposal: Rule) -> Text {
  columns = inventory.columns.map(column => column.name)
  own: List<Text> = [
    headings.name_heading_beside(columns),
    headings.mark_heading,
    headings.verdict_heading,
  ]

  rows = inventory.machines.map(machine => {
    verdict = if proposal.includes(machine) { "Included" } else { "Not included" }
    first: List<Text> = [machine.name, machine.mark.title, verdict]
    first + columns.map(name => machine.cell(name))
  })

  written([], own + columns, rows)
}

// It has no comma or semicolon, so it stays in one cell whichever a spreadsheet splits at.
pub const sheet_title: Text =
  "Bilgisayar ekran ayarını gerektiriyorsa Mark sütununa evet yazın. Gerektirmiyorsa hayır yazın."
    + " / In the Mark column write evet if the machine needs the display fix and hayır if not."

// It isn't given the rules, since knowing what they expect could sway whoever fills it in.
pub fn check_sheet(inventory: Inventory, machines: [Machine]) -> Text {
  columns = inventory.columns.map(column => column.name)
  names = own_names(inventory)

  // Marks are read from the first column that's headed like one.
  mark_at = columns.find_where(name => headings.is_mark(name)) else columns.size
  written(
    [sheet_title],
    sheet_row(headings.name_heading_beside(columns), columns, mark_at, headings.mark_heading),
    machines.map(machine => {
      sheet_row(names[machine.name], columns.map(name => machine.cell(name)), mark_at, "")
    }),
  )
}

fn sheet_row(name: Text, cells: [Text], mark_at: Int, mark: Text) -> List<Text> {
  [name] + cells[..mark_at] + [mark] + cells[mark_at..]
}

fn written(titles: [Text], top: [Text], rows: [List<Text>]) -> Text {
  // A spreadsheet would otherwise turn the version 1.10 into 1.1.
  var writer = csv.Writer.for_people(',', List.filled(top.size, csv.ColumnFormat.words))
  for title in titles { writer.write_row([title]) }
  writer.write_row(top)
  for row in rows { writer.write_row(row) }

  // Without this mark, Excel garbles Turkish letters.
  "\u{feff}{writer.take_text()}"
}
