import unicode
import ../rules/contradictions
import ./reading

test "each word for a mark means what it says" {
  for word in ["Needs the fix", "needs fix", "needy", "Yes", "TRUE", "1", "EVET", "Gerekli"] {
    expect mark_for(word) == Mark.needy
  }

  for word in ["Works without it", "fine", "No", "FALSE", "0", "Hayır", "Sorunsuz"] {
    expect mark_for(word) == Mark.fine
  }

  expect mark_for("Untested") == Mark.untested and mark_for("gerekli değil") is none
}

// Of machines with the same hardware, the first is needy and the second is fine.
fn contradictions_beside(heading: Str, cells: [Text]) -> Int {
  marks: List<Text> = ["yes", "no"]
  rows = List.filled_by(cells.size, at => "pc{at},{marks.get(at) else ""},Intel,{cells[at]}")
  inventory =
    reading.read_inventory("", "Name,Mark,Graphics,{heading}\n{rows.join("\n")}").inventory
  contradictions.find(inventory).size
}

test "a column that names machines or marks them never hides a contradiction" {
  blanks = List.filled(each(0, 1, 2, 30), Text())
  for heading in name_headings.filter(it => it != "name") + [Text("id")] {
    expect contradictions_beside(heading, ["x1", "x2"] + blanks) == 1
  }

  for heading in mark_headings {
    expect contradictions_beside(heading, ["yes", "no", "no"] + blanks) == 1
  }

  expect contradictions_beside("Barkod", List.filled_by(20, n => "x{n}") + blanks) == 1
}

test "a column of models is hardware, even under a heading that could name a machine" {
  expect role_for("Cihaz", ["Faz 1", "Faz 2", "Faz 1"]) == :category
}

const brackets_and_quotes = "()[]\{}\"'‘’‚‛“”„\u{201f}«»‹›⁅⁆⁽⁾₍₎⌈⌉⌊⌋"

test "no sign can stand beside a mark, apart from brackets, quotes and a closing stop" {
  word = each("yes", "0", "Hayır")
  for code in 0x21..0x2768 {
    if code is 0x100..=0x200f | 0x2329..=0x25ff { continue }
    sign = Char.of(code) else panic("these are all characters")
    if not unicode.is_punctuation_or_symbol(sign) { continue }
    before = if brackets_and_quotes.contains("{sign}") { mark_for(word) } else { none }
    after = if sign is '.' | '!' { mark_for(word) } else { before }
    for gap in ["", " "] {
      expect mark_for("{sign}{gap}{word}") == before and mark_for("({sign}{gap}{word})") == before
      expect mark_for("{word}{gap}{sign}") == after and mark_for("({word}{gap}{sign})") == after
    }
  }
}

test mark_for {
  "“Evet!”"        => Mark.needy
  "[no]."          => Mark.fine
  "needs-fix"      => Mark.needy
  "GEREKLI\u{307}" => Mark.needy
  "\u{200e}yes"    => Mark.needy
  "yes..."         => none
  "yes ❌\u{fe0f}" => none
  "needs? fix"     => none
  "()"             => none
}

type Year = Int where 1970 <= it <= 2099
type Month = Int where 1 <= it <= 12

test "the use that's guessed for months never puts a later one before an earlier" (
  a: (Year, Month),
  b: (Year, Month),
  is_padded: Bool,
  is_year_first: Bool,
) {
  (heading, sign) = (each("BIOS date", "Bought"), each(".", ",", "-"))
  dates = [a, b].map(((year, month)) => {
    if is_year_first {
      "{year}{sign}{month.zero_pad(2)}"
    } else {
      "{month.zero_pad(if is_padded { 2 } else { 1 })}{sign}{year}"
    }
  })

  role = role_for(heading, dates)
  if role.scale is some(scale) { expect scale.is_at_most(dates[0], dates[1]) == (a <= b) }
  if not is_year_first { expect role == :category }
  if is_year_first and heading == "BIOS date" { expect role == :version }
}

test "one month and year is enough to leave a column without an order, and a near miss isn't" {
  for date in ["1.1970", "01,1970", "12.2099", "12-2099"] {
    expect role_for("BIOS", ["1.5", "", date]) == :category
    expect role_for("Speed", ["1.5", date]) == :category
  }

  for other in ["0.2016", "13.2016", "1.1969", "12.2100", "003.2016", "3.02016", "3.2016.1"] {
    expect role_for("BIOS", ["1.5", other]) == :version
  }

  expect role_for("BIOS", ["v1.5", "v3.2016"]) == :version
  expect role_for("Speed", ["1.5 GHz", "3.2016 GHz"]) == :number
}
