// Numbers the names that are blank or repeated, so that each can stand for one thing.

// A name is numbered too if `may_have` refuses it to the item at that place.
pub fn distinct(names: [Text], noun: Str, may_have: fn(Int, Text) -> Bool) -> List<Text> {
  claim result.all_distinct(name => name) and result.size == names.size

  var taken = Set<Text>(), repeats = Map<Text, Int>()
  for at, given in names {
    stem = if given.is_empty() { "{noun} {at + 1}" } else { given }
    var name = stem
    while not may_have(at, name) or taken.has(name) {
      repeats.get_or_insert(stem, 1) += 1
      name = "{stem} ({repeats[stem]})"
    }

    taken.add(name)
  }

  taken.keys()
}

// Returns the name from which `distinct` could have made this one.
pub fn unnumbered(name: Str, noun: Str) -> Text {
  var stem: Text = name
  while stem.cut_last_text(" (") is (before, some(rest)) and is_number(rest.strip_suffix(")")) {
    stem = before
  }

  if is_number(stem.strip_prefix("{noun} ")) { "" } else { stem }
}

fn is_number(text: Str?) -> Bool { text is some(digits) and digits.parse_digits(10) is not none }

test unnumbered {
  "pc (2) (12)", "Machine"   => "pc"
  "pc (old)", "Machine"      => "pc (old)"
  "Machine 3 (2)", "Machine" => ""
  "Machine room", "Machine"  => "Machine room"
}
