// Turns a file's bytes into text. Excel on a Turkish computer saves CSV in Windows-1254.

// Returns none for a file that isn't text, such as a workbook.
pub fn decode(bytes: [u8]) -> Text? {
  if bytes.strip_prefix([0xff, 0xfe]) is some(pairs) { return from_utf16(pairs) }
  if bytes.has(0) { return none }
  if bytes.utf8() is some(text) { return text }

  var text = ""
  for byte in bytes { text.push_char(from_windows_1254(byte)) }
  text
}

fn from_utf16(pairs: [u8]) -> Text {
  var text = ""
  for at in 0..pairs.size / 2 {
    text.push_char(Char.of(Int(pairs[2 * at]) + 256 * Int(pairs[2 * at + 1])) else '\u{fffd}')
  }

  text
}

// The rest are as in Latin-1, apart from some signs that an inventory is unlikely to have.
table from_windows_1254(byte: u8) -> Char {
  0x91 => '‘'
  0x92 => '’'
  0x93 => '“'
  0x94 => '”'
  0x96 => '–'
  0x99 => '™'
  0xd0 => 'Ğ'
  0xdd => 'İ'
  0xde => 'Ş'
  0xf0 => 'ğ'
  0xfd => 'ı'
  0xfe => 'ş'
  else => Char(byte)
}

test "Turkish letters survive each encoding that Excel saves in" {
  expect decode("Işık Ğ".bytes) == "Işık Ğ"
  expect decode([0xd0, 0xdd, 0xde, 0xf0, 0xfd, 0xfe, 0xe7, 0xd6]) == "ĞİŞğışçÖ"
  expect decode([0xff, 0xfe, 0x49, 0x00, 0x5f, 0x01]) == "Iş"
}

test "a workbook isn't text" { expect decode([0x50, 0x4b, 0x03, 0x04, 0x14, 0x00]) is none }
