test "1.10 is below 1.9 as a number, and above it as a version" {
  expect Scale.number.is_at_most("1.10", "1.9") and not Scale.number.is_at_most("1.9", "1.10")
  expect Scale.version.is_at_most("1.9", "1.10") and not Scale.version.is_at_most("1.10", "1.9")
}

test "numbers may have a unit, a sign and a decimal comma" {
  expect Scale.number.is_at_most("4 GB", "16gb") and not Scale.number.is_at_most("16 GB", "4 GB")
  expect Scale.number.is_at_most("2,45 GHz", "2.5 GHz")
  expect Scale.number.is_at_most("-5", "-4") and not Scale.number.is_at_most("-4", "-5")
}

test "versions may have a prefix, a build number and zeros at the end" {
  expect Scale.version.is_at_most("F9", "F10") and not Scale.version.is_at_most("F10", "F9")
  expect Scale.version.is_at_most("5.10.0-9", "5.10.0-21")
  expect Scale.version.is_at_most("2.1.0", "2.1") and Scale.version.is_at_most("2.1", "2.1.0")
}

test "a unit is the same whatever its case and spaces" {
  expect Scale.version.is_at_most("V 1.0", "v1.1") and Scale.version.is_at_most("1.0 b", "1.1B")
}

test "different units are never compared" {
  expect not Scale.number.is_at_most("512 MB", "4 GB")
  expect not Scale.number.is_at_most("4 GB", "512 MB")
  expect not Scale.version.is_at_most("A7", "F9")
  expect not Scale.number.orders(["4 GB", "512 MB"]) and Scale.number.orders(["4 GB", "8 GB"])
}

test "what isn't a measure is neither above nor below anything" {
  for text in ["", "unknown", "1..2", "99999999999999999999999"] {
    for scale in Scale.all {
      expect not scale.is_at_most(text, "5") and not scale.is_at_most("5", text)
    }
  }
}

test "whole numbers compare as they do in arithmetic" (a: u16, b: u16, scale: Scale) {
  expect scale.is_at_most("{a}", "{b}") == (a <= b)
}

type Year = Int where 1990 <= it <= 2040
type Month = Int where 1 <= it <= 12
type Day = Int where 1 <= it <= 31
type DateStyle = dotted | unpadded | dashed | slashed | with_time | month_first | year_first

fn written(date: (Year, Month, Day), style: DateStyle) -> Text {
  (year, month, day) = (date.0, date.1.zero_pad(2), date.2.zero_pad(2))
  match style {
    :dotted => "{day}.{month}.{year}"
    :unpadded => "{date.2}.{date.1}.{year}"
    :dashed => "{day}-{month}-{year}"
    :slashed => "{day}/{month}/{year}"
    :with_time => "{day}.{month}.{year} 00:00"
    :month_first => "{month}-{day}-{year}"
    :year_first => "{year}-{month}-{day}"
  }
}

test "a later date is never at most an earlier one" (
  a: (Year, Month, Day),
  b: (Year, Month, Day),
  style: DateStyle,
  scale: Scale,
) {
  is_at_most = scale.is_at_most(written(a, style), written(b, style))
  expect not is_at_most or a <= b
  if style == :year_first and scale == :version { expect is_at_most == (a <= b) }
}

type Amount = Int where 0 <= it <= 999_999

test "numbers are never out of order, with or without a sign between the thousands" (
  a: Amount,
  b: Amount,
) {
  sign = each("", ".", ",")
  is_at_most = Scale.number.is_at_most(
    "{a.with_commas().replace(",", sign)} MB",
    "{b.with_commas().replace(",", sign)} MB",
  )

  expect not is_at_most or a <= b
  if sign.is_empty() or (a < 1000) == (b < 1000) { expect is_at_most == (a <= b) }
}

test "three decimals are a fraction where they can't be thousands" {
  expect Scale.number.is_at_most("0.125", "0.5") and Scale.number.is_at_most("512", "1333.333")
}

test "a version is the same with a decimal comma, since its values may be spelled either way" {
  expect Scale.version.is_at_most("1,9", "1.10") and not Scale.version.is_at_most("1,10", "1.9")
}
