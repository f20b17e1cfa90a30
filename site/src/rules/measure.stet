// Reads a cell such as "4 GB" or "v2.10" as something that can be put in order.
import unicode

// The two scales disagree: as a number 1.10 is below 1.9, and as a version it's above.
pub type Scale = number | version

// `unit` is whatever stands round the digits. Measures in different units are never compared, so
// that 512 MB can't pass for more than 4 GB.
pub data Measure { parts: List<Int>, unit: Text }

type Quantity = Decimal(6)

pub fn Scale.measure(self, text: Str) -> Measure? {
  (prefix, rest) = unicode.split_prefix_where(text, c => not c.is_digit())
  (digits, suffix) = unicode.split_prefix_where(rest, c => c is '0'..='9' | '.' | ',' | '-')
  parts = try match self {
    :number => if prefix is "" | "-" { number_parts("{prefix}{digits}") } else { none }
    :version => version_parts(digits)
  }

  unit = if self == :number { "{suffix}" } else { "{prefix}#{suffix}" }
  Measure { parts, unit: unit.replace(" ", "").lower_ascii() }
}

// Turkish spreadsheets write a decimal comma.
fn number_parts(digits: Str) -> List<Int>? { [(try Quantity.read(digits.replace(",", "."))).units] }

// Zeros at the end are dropped, since 2.1 and 2.1.0 are the same version.
fn version_parts(digits: Str) -> List<Int>? {
  var parts = List<Int>()
  for part in digits.replace("-", ".").split('.') { parts.push(try part.to_int()) }

  // A date that ends with its year would be put in order by its day, or by its month.
  if parts is [1..=31, 1..=31, 1970..=2099] { return none }
  while parts.last() == 0 { _ = parts.pop() }
  parts
}

// It's false if either text can't be read on this scale, or if their units differ.
pub fn Scale.is_at_most(self, text: Str, bound: Str) -> Bool {
  low = @measure(text) else return false
  high = @measure(bound) else return false
  low.unit == high.unit and low.parts <= high.parts
}

// Whether all of these can be compared with each other on this scale.
pub fn Scale.orders(self, texts: [Text]) -> Bool {
  first = @measure(texts.first() else return false) else return false
  texts.all(text => @measure(text)?.unit == first.unit)
}
