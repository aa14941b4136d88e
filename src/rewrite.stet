// Changes the thresholds in a scenario's text, and leaves every other byte as it was.
import ./layout { Line }
import ./threshold { Threshold }

// What to do with the `threshold` option of one line.
pub type Edit = keep | set(Threshold) | remove

// An edit for each of a scenario's radios, and for each of its links.
pub data Edits { radios: List<Edit>, links: List<Edit> }

// `text` is a scenario that has been read without a mistake.
pub fn apply(text: Str, edits: Edits) -> Text {
  (marks, lines) = layout.split(text)
  var output: Text = marks
  var radios_seen = 0, links_seen = 0
  for piece in lines {
    line = Line(piece)
    match line.item {
      some(:radio) => {
        output.add(edited(line, edits.radios[radios_seen]))
        radios_seen += 1
      }
      some(:link) => {
        output.add(edited(line, edits.links[links_seen]))
        links_seen += 1
      }
      else => output.add(piece)
    }
  }

  output
}

// In a line with no mistake, the word `threshold` is never another option's value.
fn edited(line: Line, change: Edit) -> Text {
  match (change, line.find_value("threshold")) {
    (:keep, _) | (:remove, none) => line.text
    (:remove, some(value)) => replaced(line, line.end_of(value - 2), line.end_of(value), "")
    (:set(new), some(value)) => {
      end = line.end_of(value)
      replaced(line, end - line.words[value].size, end, "{new}")
    }
    (:set(new), none) => {
      end = line.end_of(line.words.size - 1)
      replaced(line, end, end, " threshold {new}")
    }
  }
}

fn replaced(line: Line, start: Size, end: Size, by: Str) -> Text {
  "{line.text[..start]}{by}{line.text[end..]}"
}
