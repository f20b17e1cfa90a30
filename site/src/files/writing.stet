// Writes the results for other people: the rule as a note, and the machines as a spreadsheet.
import csv
import ../rules/findings { Findings }
import ../rules/inventory { Inventory, Machine }
import ../rules/rule { Rule }
import ./headings

// The rule never travels without what it misses.
pub fn report(inventory: Inventory, found: Findings) -> Text {
  var lines: List<Text> = [
    "{inventory.title}: apply the display fix when",
    "",
    found.rule().text(),
    "",
    "Checked: {inventory.count(:needy)} needy and {inventory.count(:fine)} fine.",
    "Untested machines affected: {found.affected.size} of {inventory.count(:untested)}.",
  ]

  if not found.missed.is_empty() { lines.push("Needy machines missed: {names(found.missed)}.") }
  for each in found.contradictions {
    lines.push(
      "Contradiction: {names(each.needy)} (needy) and {names(each.fine)} (fine) are identical."
    )
  }

  "{lines.join("\n")}\n"
}

fn names(machines: [Machine]) -> Text { machines.map(machine => machine.name).join(", ") }

// The file can be loaded again, with its marks.
pub fn spreadsheet(inventory: Inventory, proposal: Rule) -> Text {
  columns = inventory.columns.map(column => column.name)
  own: List<Text> = [
    headings.name_heading_beside(columns),
    headings.mark_heading,
    headings.verdict_heading,
  ]

  // A spreadsheet would otherwise turn the version 1.10 into 1.1.
  var writer =
    csv.Writer.for_people(',', List.filled(own.size + columns.size, csv.ColumnFormat.words))
  writer.write_row(own + columns)
  for machine in inventory.machines {
    verdict = if proposal.includes(machine) { "Included" } else { "Not included" }
    first: List<Text> = [machine.name, machine.mark.title, verdict]
    writer.write_row(first + columns.map(name => machine.cell(name)))
  }

  // Without this mark, Excel garbles Turkish letters.
  "\u{feff}{writer.take_text()}"
}
