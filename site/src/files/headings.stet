// Guesses what a column is for, from its English or Turkish heading and from its values.
import unicode
import ../rules/dates
import ../rules/inventory { Mark, Role }
import ../rules/measure { Scale }
import ../rules/plain_words { mentions, plain }
import ../rules/schools { school_words }

// The headings that an exported file adds.
pub const mark_heading = "Mark"
pub const verdict_heading = "Rule says"

const name_headings: List<Text> = [
  "machine", "machine name", "computer name", "computer", "name", "hostname", "asset", "asset tag",
  "bilgisayar", "bilgisayar adi", "cihaz", "cihaz adi", "makine", "ad", "demirbas", "demirbas no",
  "pc adi", "pc name",
]

const row_number_headings: List<Text> = ["sira no", "sira", "s no", "no", "row"]

const mark_headings: List<Text> = ["mark", "needs fix", "needs the fix", "isaret", "ayar gerekli"]

const label_words: List<Text> = school_words + [
  "room", "classroom", "district", "city", "building", "floor", "location", "note",
  "notes", "comment", "serial", "mac", "ip", "sinif", "sinifi", "derslik",
  "il", "ilce", "bina", "kat", "not", "notlar", "aciklama", "seri", "demirbas",
]

const version_words: List<Text> = [
  "bios", "uefi", "kernel", "firmware", "driver", "version", "surum", "surumu", "surucu",
]

// With this many rows, a column in which no value repeats names machines and doesn't describe them.
const rows_to_trust_uniqueness = 20

pub fn is_name(heading: Str) -> Bool { name_headings.has(plain(heading)) }

// An ID often just counts the rows, so it only names machines if no column is headed as a name.
pub fn is_id(heading: Str) -> Bool { plain(heading) == "id" }

pub fn is_row_number(heading: Str) -> Bool { row_number_headings.has(plain(heading)) }

// Returns a heading for the machines' names that none of these columns has.
pub fn name_heading_beside(columns: [Text]) -> Text {
  if columns.has("Machine") { "Machine name" } else { "Machine" }
}

pub fn is_mark(heading: Str) -> Bool { mark_headings.has(plain(heading)) }

// A row with one of these is the row of headings, and not a title or a machine.
pub fn is_known(heading: Str) -> Bool { is_name(heading) or is_id(heading) or is_mark(heading) }

pub fn are_names(cells: [Text]) -> Bool {
  cells.size >= rows_to_trust_uniqueness and Set.of(cells).size == cells.size
}

// Returns none for a word that could mean either.
pub fn mark_for(cell: Str) -> Mark? {
  if cell.is_empty() { return Mark.untested }

  // `plain` drops signs, though "yes?" isn't a yes and <1 isn't 1.
  if cell.has('?') or has_outer_sign(cell) { return none }
  match plain(cell) {
    "needs the fix" | "needs fix" | "needy" | "yes" | "true" | "1" | "evet" | "gerekli" => :needy
    "works without it" | "fine" | "no" | "false" | "0" | "hayir" | "sorunsuz" => :fine
    "untested" => :untested
    else => none
  }
}

// Brackets, quotes and one closing full stop or exclamation mark don't count.
fn has_outer_sign(cell: Str) -> Bool {
  (before, rest) = unicode.split_prefix_where(cell, c => not is_in_word(c))
  (_, after) = unicode.split_suffix_where(rest, c => not is_in_word(c))
  not unicode.trim_where(before, is_harmless).is_empty()
    or unicode.trim_where(after, is_harmless) is not "" | "." | "!"
}

fn is_in_word(c: Char) -> Bool { unicode.is_letter(c) or unicode.is_digit(c) }

// An accent may be written after its letter, and some characters can't be seen.
fn is_harmless(c: Char) -> Bool {
  c is ' ' | '"' | '\'' or match unicode.category(c) {
    :open_punctuation | :close_punctuation | :initial_punctuation | :final_punctuation => true
    :nonspacing_mark | :format => true
    else => false
  }
}

// Taken for hardware, row numbers or a second column of names or of marks would hide every
// contradiction, as a place or a note might.
fn is_label(heading: Str, cells: [Text]) -> Bool {
  mentions(heading, label_words)
    or is_row_number(heading)
    or is_id(heading)
    or is_mark(heading)
    or is_second_name(heading, cells)
}

fn is_second_name(heading: Str, cells: [Text]) -> Bool {
  filled = cells.filter(cell => not cell.is_empty())
  (is_name(heading) and Set.of(filled).size == filled.size) or are_names(cells) or are_names(filled)
}

pub fn role_for(heading: Str, cells: [Text]) -> Role {
  values = Set.of(cells).keys().filter(cell => not cell.is_empty())
  looks_like_versions =
    mentions(heading, version_words) or values.any(it => it.bytes.count(b => b == '.') > 1)
  if is_label(heading, cells) or values.is_empty() {
    :label
  } else if values.any(value => dates.is_month_and_year(value)) {
    :category
  } else if looks_like_versions and Scale.version.orders(values) {
    :version
  } else if Scale.number.orders(values) {
    :number
  } else {
    :category
  }
}
