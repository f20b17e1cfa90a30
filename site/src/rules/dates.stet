// Knows the dates that end with their year. As numbers or versions, they would be put in order by
// their day or their month.

fn is_year(number: Int) -> Bool { 1970 <= number <= 2099 }

// A date such as 20.01.2018 is never read as a version. Its month may come first.
pub fn is_day_month_and_year(parts: [Int]) -> Bool {
  parts is [1..=31, 1..=31, year] and is_year(year)
}

// One such as 03.2016 may really be a version, so it can be put in order. This only stops the page
// from guessing that its column has one.
pub fn is_month_and_year(text: Str) -> Bool {
  (month, some(year)) = text.replace(",", ".").replace("-", ".").cut('.') else return false
  month.size <= 2
    and year.size == 4
    and month.parse_digits(10) is some(1..=12)
    and year.parse_digits(10) is some(number)
    and is_year(number)
}
