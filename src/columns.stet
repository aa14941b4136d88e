// Prints a table a line at a time, laid out as `unicode.format_table` would lay out all of it. Each
// cell is worded once to be measured and once to be printed, so that none has to be kept.
import unicode { Align }

const gap = "  "

// `add_cell` takes a row and a column, and adds that cell to a text. A cell can't hold a control
// character, and only the last of a row can be empty.
pub fn print_table<E>(
  headings: [Str],
  alignments: [Align],
  row_count: Size,
  add_cell: fn(Size, Size, edit Text),
  print: fn([u8]) fails E,
) {
  require alignments.size == headings.size

  // Nothing follows the last column, so it only has a width if it's aligned to the right.
  measured = headings.size - Int(alignments.last() == :left)
  var widths = headings[..measured].map(heading => heading.size), cell = ""
  for row in 0..row_count {
    for column, edit width in widths {
      cell.clear()
      add_cell(row, column, edit cell)
      width = max(width, clean_and_measure(edit cell))
    }
  }

  var line = ""
  for row in -1..row_count {
    line.clear()
    for column, alignment in alignments {
      cell.clear()
      if row < 0 { cell.add(headings[column]) } else { add_cell(row, column, edit cell) }
      if cell.is_empty() {
        line.truncate(line.trim_end().size)
        break
      }

      width = clean_and_measure(edit cell)
      padding = if column < measured { widths[column] - width } else { 0 }
      if column > 0 { line.add(gap) }
      if alignment is :right { add_spaces(edit line, padding) }
      line.add(cell)
      if alignment is :left { add_spaces(edit line, padding) }
    }

    line.push('\n')
    print(line)
  }
}

// Takes out the invisible marks that `unicode.format_table` does, and returns the cell's width.
fn clean_and_measure(edit cell: Text) -> Int {
  if cell.is_ascii() { return cell.size }
  cell = unicode.format_table([[cell]], []).trim_suffix("\n")
  unicode.display_width(cell)
}

fn add_spaces(edit line: Text, count: Int) {
  for _ in 0..count { line.push(' ') }
}
