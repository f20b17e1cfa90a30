// Reads a cell such as "4 GB" or "v2.10" as something that can be put in order.
import unicode
import ./dates

// The two scales disagree: as a number 1.10 is below 1.9, and as a version it's above.
pub type Scale = number | version

pub table Scale.words(self) -> Str {
  :number  => "as numbers"
  :version => "as versions"
}

// `unit` is whatever stands before and after the digits. Measures in different units are never
// compared, so that 512 MB can't pass for more than 4 GB. Nor is a number that may have thousands
// compared with one that hasn't, since nothing says which way to read it.
pub data Measure { parts: List<Int>, unit: (Text, Text), may_have_thousands: Bool }

fn Measure.compares_with(self, other: Measure) -> Bool {
  @unit == other.unit and @may_have_thousands == other.may_have_thousands
}

type Quantity = Decimal(6)

// The proofs about identical machines need this to return for a text of any size, so it builds
// nothing that's longer than the text.
pub fn Scale.measure(self, text: Str) -> Measure? {
  (prefix, rest) = unicode.split_prefix_where(text, c => not c.is_digit())
  (digits, suffix) = unicode.split_prefix_where(rest, c => c is '0'..='9' | '.' | ',' | '-')
  parts = try match self {
    :number => if prefix is "" | "-" { number_parts(try text.strip_suffix(suffix)) } else { none }
    :version => version_parts(digits)
  }

  Measure {
    parts,
    unit: (if self == :number { "" } else { unit_key(prefix) }, unit_key(suffix)),
    may_have_thousands: self == :number and looks_grouped(digits),
  }
}

fn unit_key(text: Str) -> Text { text.replace(" ", "").lower_ascii() }

// 1.024 is a thousand and twenty-four in Turkey, and 1,024 is in England.
fn looks_grouped(digits: Str) -> Bool {
  pointed = digits.replace(",", ".")
  (whole, some(rest)) = pointed.cut('.') else return false
  rest.size == 3 and whole.size <= 3 and whole != "0"
}

// Turkish spreadsheets write a decimal comma.
fn number_parts(digits: Str) -> List<Int>? { [(try Quantity.read(digits.replace(",", "."))).units] }

// Zeros at the end are dropped, since 2.1 and 2.1.0 are the same version.
fn version_parts(digits: Str) -> List<Int>? {
  spaced = digits.replace("-", " ").replace(",", " ").replace(".", " ")
  var parts = spaced.words().list().filter_map(part => part.to_int())
  if parts.size != spaced.bytes.count(byte => byte == ' ') + 1 { return none }
  if dates.is_day_month_and_year(parts) { return none }

  while parts.last() == 0 { _ = parts.pop() }
  parts
}

// It's false if either text can't be read on this scale, or if the two can't be compared.
pub fn Scale.is_at_most(self, text: Str, bound: Str) -> Bool {
  low = @measure(text) else return false
  high = @measure(bound) else return false
  low.compares_with(high) and low.parts <= high.parts
}

// Whether all of these can be compared with each other on this scale.
pub fn Scale.orders(self, texts: [Text]) -> Bool {
  first = @measure(texts.first() else return false) else return false
  texts.all(text => @measure(text) is some(each) and each.compares_with(first))
}

// What a cell stands for. On a scale that's its measure, if it has one, so 4 and 4.0 are equal.
pub type Value = text(Text) | measure(Measure)

pub fn value_of(text: Str, scale: Scale?) -> Value {
  if scale is some(it) and it.measure(text) is some(found) { :measure(found) } else { :text(text) }
}

// Two texts are the same on a scale if each is at most the other.
pub fn are_same(a: Str, b: Str, scale: Scale?) -> Bool {
  claim result == (a == b or (scale is some(it) and it.is_at_most(a, b) and it.is_at_most(b, a)))
  claim result == (value_of(a, scale) == value_of(b, scale))

  a == b or (scale is not none and value_of(a, scale) == value_of(b, scale))
}
