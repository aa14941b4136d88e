type Piece = Int where 0 <= it < 9

const pieces = [
  "a",
  "ap12>b",
  "é",
  "無線",
  "e\u{301}",
  "\u{301}",
  "👩\u{200d}🔧",
  "x\u{200e}",
  "1 2",
]

test "a table is laid out as the library lays it out" (
  rows: List<[(Piece, Piece); 3]>,
  is_right: [Bool; 3],
) {
  cells = rows.map(row => row.map(((a, b)) => "{pieces[a]}{pieces[b]}"))
  alignments: List<Align> = is_right.map(right => if right { Align.right } else { Align.left })
  var printed = List<u8>()
  print_table(
    ["one", "and two", "3"],
    alignments,
    rows.size,
    (row, column, edit cell) => cell.add(cells[row][column]),
    bytes => printed.extend(bytes),
  )

  headings: List<Text> = ["one", "and two", "3"]
  expect printed.utf8() == unicode.format_table([headings] + cells, alignments)
}

test "a row whose last cell is empty has no spaces at its end" {
  (alignment, last_row) = each((Align.left, "b    2"), (Align.right, "b      2"))
  cells = [["a", "1", "note"], ["b", "2", ""]]
  var printed = List<u8>()
  print_table(
    ["one", "two", "three"],
    [:left, alignment, :left],
    2,
    (row, column, edit cell) => cell.add(cells[row][column]),
    bytes => printed.extend(bytes),
  )

  expect printed.ends_with("  note\n{last_row}\n")
}
