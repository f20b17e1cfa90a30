test spelling_among {
  ["AMD", "Intel HD", "INTEL HD"], "intelhd" => "Intel HD"
  ["Işık 2.5"], "IŞIK 2,5"                   => "Işık 2.5"
  ["4"], "4.0"                               => none
}

table Word | text: Text {
  blank    | ""
  plain    | "4 GB"
  squeezed | "4gb"
  pointed  | "4.0 GB"
  comma    | "4,0 gb"
}

test "a column is spelled as its cells would be one at a time" (
  cells: List<Word>,
  known: List<Word>,
) {
  (texts, in_use) = (cells.map(word => word.text), known.map(word => word.text))
  expect spelled_alike(texts, in_use: in_use)
    == texts.filter_map(text => spelling_among(in_use + texts, text))
}
