// Reads an inventory from a spreadsheet's text, which has headings and then a row for each machine.
import csv
import ../rules/inventory { Column, Inventory, Machine, Mark }
import ../rules/names { given_name_for, nameless }
import ../rules/numbering
import ../rules/spelling { spelled_alike, tidy }
import ./headings

const separators: List<csv.Separator> = [',', ';', '\t', '|']

pub type Problem =
  | no_machines
  | no_hardware
  | no_names
  | no_marks
  | no_names_or_marks
  | broken(line: Int)
  | extra_cells(line: Int)

// `given_names` has each machine's name as the file wrote it, which may be blank or repeated.
// `lines` has the line that each is on, and `marks` the mark that the file gives it.
// `unread_marks` counts the marks that weren't understood, whose machines are left untested.
// An export is a file that this page wrote, whose names are numbered already.
// `titles` were above the headings, and were skipped.
pub data Reading {
  inventory: Inventory,
  given_names: List<Text>,
  lines: List<Int>,
  marks: List<Mark?>,
  named_by: Text?,
  marked_by: Text?,
  unread_marks: Int,
  is_export: Bool,
  titles: List<Text>,
}

// One column of the file.
data Field { heading: Text, cells: List<Text> }

pub fn Problem.text(self) -> Text {
  match self {
    :no_machines =>
      "There are no machines here. It needs a row of headings, then a row for each machine."
    :no_hardware =>
      "There are no hardware columns here. Separate columns with commas, semicolons or tabs."
    :no_names => "There's no name column here. It needs a heading such as Name or Bilgisayar."
    :no_marks => "There's no mark column here. It needs a heading such as Mark or İşaret."
    :no_names_or_marks =>
      "There's no name column here, and no mark column. They need headings such as Name and Mark."
    :broken(line) => "Line {line} can't be read. Look for a quotation mark that isn't closed."
    :extra_cells(line) => "Line {line} has more cells than there are headings."
  }
}

pub fn read_inventory(title: Str, text: Str) -> Reading fails Problem {
  claim if succeeds { result.inventory.has_distinct_names() }

  reading = read_rows(title, text)
  if reading.inventory.columns.is_empty() { fail Problem.no_hardware }
  reading
}

// Answers are read as an inventory is, but they need names and marks, and no other column.
pub fn read_answers(title: Str, text: Str) -> Reading fails Problem {
  reading = read_rows(title, text)
  match (reading.named_by, reading.marked_by) {
    (none, none) => fail Problem.no_names_or_marks
    (none, _) => fail Problem.no_names
    (_, none) => fail Problem.no_marks
    else => reading
  }
}

fn read_rows(title: Str, text: Str) -> Reading fails Problem {
  claim if succeeds { result.inventory.has_distinct_names() }

  (titles, rows, lines) = rows_in(text) catch csv.ParseError(error) {
    fail Problem.broken(error.line)
  }

  var fields = fields_in(rows)
  blanks = fields[0].cells.map(_ => Text())
  is_export = fields.any(field => field.heading == headings.verdict_heading)
  fields.retain(field => field.heading != headings.verdict_heading)
  marks = take_out(edit fields, fields.find_where(field => headings.is_mark(field.heading)))
  naming = take_out(edit fields, name_position(fields))

  for edit field in fields { field.cells = spelled_alike(field.cells) }
  given_names = naming?.cells else blanks
  names = numbering.distinct(given_names, nameless, (_, _) => true)
  read_marks = (marks?.cells else blanks).map(cell => headings.mark_for(cell))
  machines = List.filled_by(blanks.size, row => Machine {
    name: names[row],
    cells: Map.of(fields, field => (field.heading, field.cells[row])),
    mark: read_marks[row] else Mark.untested,
    given_name: given_name_for(given_names[row], names[row], is_export),
  })

  columns =
    fields.map(it => Column { name: it.heading, role: headings.role_for(it.heading, it.cells) })
  Reading {
    inventory: Inventory { title, columns, machines },
    given_names,
    lines: lines[1..],
    marks: read_marks,
    named_by: naming?.heading,
    marked_by: marks?.heading,
    unread_marks: read_marks.count(mark => mark is none),
    is_export,
    titles,
  }
}

fn name_position(fields: [Field]) -> Int? {
  if fields.find_where(it => headings.is_name(it.heading)) is some(at) { return at }
  if fields.find_where(it => headings.is_id(it.heading)) is some(at) { return at }

  first = try fields.first()
  if headings.is_row_number(first.heading) { return none }
  if headings.are_names(first.cells) { 0 } else { none }
}

fn take_out(edit fields: List<Field>, position: Int?) -> Field? { fields.remove(try position) }

fn fields_in(rows: [List<Text>]) -> List<Field> fails Problem {
  if rows.size < 2 { fail Problem.no_machines }
  names = numbering.distinct(rows[0], "Column", (_, _) => true)
  List.filled_by(names.size, at => Field {
    heading: names[at],
    cells: rows[1..].map(row => row.get(at) else ""),
  })
}

// Returns any titles, the rows from the headings on, and their lines. A row may leave off its last
// cells. One with too many has had a cell split in two, which would put the rest under the wrong
// headings.
fn rows_in(text: Str) -> (List<Text>, List<List<Text>>, List<Int>) {
  (separator, titles) = layout_of(text)
  repaired = repair(text, separator)
  var reader = csv.reader(repaired, separator), rows = List<List<Text>>(), lines = List<Int>()
  for _ in titles { _ = next_row(edit reader) }
  while next_row(edit reader) is some(row) {
    if rows.first() is some(top)
        and row.find_last_where(cell => not cell.is_empty()) is some(last)
        and last >= top.size {
      fail Problem.extra_cells(reader.line)
    }

    rows.push(row)
    lines.push(reader.line)
  }

  (titles, rows, lines)
}

// A size in inches, such as 65", has a quote that nothing closes.
fn repair(text: Str, separator: csv.Separator) -> Text {
  csv.repair(text, separator, csv.Leniency { quotes: :allow_bare })
}

// Returns the next row that isn't blank.
fn next_row(edit reader: csv.Reader) -> List<Text>? {
  while reader.next() {
    row = reader.row.map(cell => tidy(csv.unescape_formula(cell)))
    if row.any(cell => not cell.is_empty()) { return row }
  }

  none
}

// Returns the file's separator and its titles. Titles can mislead the guess at the separator, so if
// that finds no known headings, another is taken that does and that suits the rows from there on.
fn layout_of(text: Str) -> (csv.Separator, List<Text>) {
  guess = csv.guess_separator(text)
  if titles_in(repair(text, guess), guess) is some((titles, _)) { return (guess, titles) }
  for other in separators.filter(each => each != guess) {
    repaired = repair(text, other)
    (titles, line) = titles_in(repaired, other) else continue
    if csv.guess_separator(repaired.lines()[line - 1..].join("\n")) == other {
      return (other, titles)
    }
  }

  (guess, [])
}

// If known headings follow the rows at the top that have just one filled cell, this returns those
// cells and the headings' line.
fn titles_in(text: Str, separator: csv.Separator) -> (List<Text>, Int)? {
  var reader = csv.reader(text, separator), titles = List<Text>()
  loop {
    // A row that can't be read is reported when the file is read in full.
    row = try (next_row(edit reader) catch _ { none })
    filled = row.filter(cell => not cell.is_empty())
    if filled.size > 1 {
      if not filled.any(cell => headings.is_known(cell)) { return none }
      return (titles, reader.line)
    }

    titles.extend(filled)
  }
}
