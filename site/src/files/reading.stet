// Reads an inventory from a spreadsheet's text, which has headings and then a row for each machine.
import csv
import unicode
import ../rules/inventory { Column, Inventory, Machine, Mark }
import ./headings
import ./numbering

// What a machine is called, with its row's number, if the file doesn't name it.
pub const nameless = "Machine"

pub type Problem = no_machines | no_hardware | broken(line: Int) | extra_cells(line: Int)

// `given_names` has each machine's name as the file wrote it, which may be blank or repeated.
// `unread_marks` counts the marks that weren't understood, whose machines are left untested.
// An export is a file that this page wrote, whose names are numbered already.
pub data Reading {
  inventory: Inventory,
  given_names: List<Text>,
  named_by: Text?,
  unread_marks: Int,
  is_export: Bool,
}

// One column of the file.
data Field { heading: Text, cells: List<Text> }

pub fn Problem.text(self) -> Text {
  match self {
    :no_machines =>
      "There are no machines here. It needs a row of headings, then a row for each machine."
    :no_hardware =>
      "There are no hardware columns here. Separate columns with commas, semicolons or tabs."
    :broken(line) => "Line {line} can't be read. Look for a quotation mark that isn't closed."
    :extra_cells(line) => "Line {line} has more cells than there are headings."
  }
}

pub fn read_inventory(title: Str, text: Str) -> Reading fails Problem {
  claim if succeeds { result.inventory.has_distinct_names() }

  var fields = fields_in(text)
  blanks = fields[0].cells.map(_ => Text())
  is_export = fields.any(field => field.heading == headings.verdict_heading)
  fields.retain(field => field.heading != headings.verdict_heading)
  marks = take_out(edit fields, fields.find_where(field => headings.is_mark(field.heading)))
  naming = take_out(edit fields, name_position(fields))
  if fields.is_empty() { fail Problem.no_hardware }

  for edit field in fields { field.cells = spelled_alike(field.cells) }
  given_names = naming?.cells else blanks
  names = numbering.distinct(given_names, nameless, (_, _) => true)
  read_marks = (marks?.cells else blanks).map(cell => headings.mark_for(cell))
  machines = List.filled_by(blanks.size, row => Machine {
    name: names[row],
    cells: Map.of(fields, field => (field.heading, field.cells[row])),
    mark: read_marks[row] else Mark.untested,
    given_name: if is_export { none } else { name_to_keep(given_names[row], names[row]) },
  })

  columns =
    fields.map(it => Column { name: it.heading, role: headings.role_for(it.heading, it.cells) })
  Reading {
    inventory: Inventory { title, columns, machines },
    given_names,
    named_by: naming?.heading,
    unread_marks: read_marks.count(mark => mark is none),
    is_export,
  }
}

// Returns the given name, unless the machine's name on the page leaves no doubt of it.
pub fn name_to_keep(given: Text, name: Text) -> Text? {
  if numbering.origins(name, nameless) == [given] { none } else { given }
}

fn name_position(fields: [Field]) -> Int? {
  if fields.find_where(field => headings.is_name(field.heading)) is some(at) { return at }
  if headings.are_names((try fields.first()).cells) { 0 } else { none }
}

fn take_out(edit fields: List<Field>, position: Int?) -> Field? { fields.remove(try position) }

fn fields_in(text: Str) -> List<Field> fails Problem {
  rows = rows_in(text) catch csv.ParseError(error) { fail Problem.broken(error.line) }
  if rows.size < 2 { fail Problem.no_machines }
  titles = numbering.distinct(rows[0], "Column", (_, _) => true)
  List.filled_by(titles.size, at => Field {
    heading: titles[at],
    cells: rows[1..].map(row => row.get(at) else ""),
  })
}

// A row may leave off its last cells. One with too many has had a cell split in two, which would
// put the rest under the wrong headings.
fn rows_in(text: Str) -> List<List<Text>> {
  separator = csv.guess_separator(text)

  // A size in inches, such as 65", has a quote that nothing closes.
  repaired = csv.repair(text, separator, csv.Leniency { quotes: :allow_bare })
  var reader = csv.reader(repaired, separator), rows = List<List<Text>>()
  while reader.next() {
    row = reader.row.map(cell => tidy(csv.unescape_formula(cell)))
    last_filled = row.find_last_where(cell => not cell.is_empty()) else continue
    if rows.first() is some(top) and last_filled >= top.size {
      fail Problem.extra_cells(reader.line)
    }

    rows.push(row)
  }

  rows
}

pub fn tidy(cell: Str) -> Text { unicode.words(cell).map(word => "{word}").join(" ") }

// Two values are the same if only their case, spaces and decimal signs differ, by English or by
// Turkish rules.
pub fn spelling_key(value: Str) -> Text {
  unicode.name_key(value.replace("İ", "i").replace("ı", "i")).replace(" ", "").replace(",", ".")
}

// Without this, "4 GB" and "4gb" would hide a contradiction. The first spelling wins.
pub fn spelled_alike(cells: [Text]) -> List<Text> {
  keys = Map.of(Set.of(cells).keys(), cell => (cell, spelling_key(cell)))
  var spellings = Map<Text, Text>()
  cells.map(cell => spellings.get_or_insert(keys[cell], cell))
}
