// Numbers the names that are blank or repeated, so that each can stand for one thing.

// A name is numbered too if `may_have` refuses it to the item at that place.
pub fn distinct(names: [Text], noun: Str, may_have: fn(Int, Text) -> Bool) -> List<Text> {
  claim result.all_distinct(name => name) and result.size == names.size

  var taken = Set<Text>(), repeats = Map<Text, Int>()
  for at, given in names {
    stem = if given.is_empty() { "{noun} {at + 1}" } else { given }
    var name = stem
    while not may_have(at, name) or taken.has(name) {
      repeats.get_or_insert(stem, 1) += 1
      name = "{stem} ({repeats[stem]})"
    }

    taken.add(name)
  }

  taken.keys()
}

// Returns this name, and then each from which `distinct` could have made the one before.
pub fn origins(name: Str, noun: Str) -> List<Text> {
  var stem: Text = name, found: List<Text> = [name]
  while stem.cut_last_text(" (") is (before, some(rest)) and is_number(rest.strip_suffix(")")) {
    stem = before
    found.push(stem)
  }

  if is_number(stem.strip_prefix("{noun} ")) { found.push("") }
  found
}

fn is_number(text: Str?) -> Bool { text is some(digits) and digits.parse_digits(10) is not none }

test origins {
  "pc (2) (12)", "Machine"   => ["pc (2) (12)", "pc (2)", "pc"]
  "pc (old)", "Machine"      => ["pc (old)"]
  "Machine 3 (2)", "Machine" => ["Machine 3 (2)", "Machine 3", ""]
  "Machine room", "Machine"  => ["Machine room"]
}
