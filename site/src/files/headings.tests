test "each word for a mark means what it says" {
  for word in ["Needs the fix", "needs fix", "needy", "Yes", "TRUE", "1", "EVET", "Gerekli"] {
    expect mark_for(word) == Mark.needy
  }

  for word in ["Works without it", "fine", "No", "FALSE", "0", "Hayır", "Sorunsuz"] {
    expect mark_for(word) == Mark.fine
  }

  expect mark_for("Untested") == Mark.untested and mark_for("gerekli değil") is none
}
