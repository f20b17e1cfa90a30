// Looks for known words in a heading or a mark, however they're written.
import text_search
import unicode

// Returns the words in lower case, without accents or punctuation.
pub fn plain(text: Str) -> Text {
  folded = text_search.fold(text).replace("ı", "i")
  words = unicode.split_where(folded, c => not unicode.is_letter(c) and not c.is_digit())
  words.filter(word => not word.is_empty()).map(word => "{word}").join(" ")
}

pub fn mentions(heading: Str, words: [Text]) -> Bool {
  plain(heading).words().list().any(word => words.has(word))
}
