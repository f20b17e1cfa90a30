// Says when two texts are the same but for their spelling, and which spelling is then taken.
//
// Marks and locked clauses compare text exactly. So whatever comes in, from a file or a field,
// takes the spelling that's already in use. Otherwise "INTEL" would lose its marks, and meet "is
// not Intel". Each caller says what's in use, and of several spellings the first wins.
import unicode

// Leaves one space between words, and none around them.
pub fn tidy(text: Str) -> Text { unicode.words(text).map(word => "{word}").join(" ") }

// Two texts are the same if only their case, spaces and decimal signs differ, by English or by
// Turkish rules.
pub fn spelling_key(text: Str) -> Text {
  unicode.name_key(text.replace("İ", "i").replace("ı", "i")).replace(" ", "").replace(",", ".")
}

// Returns none if the text isn't in use in any spelling.
pub fn spelling_among(in_use: [Text], text: Str) -> Text? {
  wanted = spelling_key(text)
  try in_use.first_where(each => spelling_key(each) == wanted)
}

// Does the same for a whole column at once, whose cells are then in use too. Without that, "4 GB"
// and "4gb" would hide a contradiction.
pub fn spelled_alike(cells: [Text], in_use: [Text] = []) -> List<Text> {
  var firsts = Map<Text, Text>()
  spellings = Map.of(
    Set.of(in_use + cells).keys(),
    text => (text, firsts.get_or_insert(spelling_key(text), text)),
  )

  cells.map(cell => spellings[cell])
}
