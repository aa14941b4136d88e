// Changes the thresholds in a scenario's text, and leaves every other byte as it was.
import ./threshold { Threshold }

// What to do with the `threshold` option of one line.
pub type Edit = keep | set(Threshold) | remove

// An edit for each of a scenario's radios, and for each of its links.
pub data Edits { radios: List<Edit>, links: List<Edit> }

// `text` is a scenario that has been read without a mistake.
pub fn apply(text: Str, edits: Edits) -> Text {
  var body = text
  while body.strip_prefix("\u{feff}") is some(rest) { body = rest }

  var output: Text = text[..text.size - body.size]
  var radios_seen = 0, links_seen = 0

  // The LF of a CR LF passes through as a blank line.
  for piece in body.split_inclusive('\n').flat_map(piece => piece.split_inclusive('\r')) {
    line = Line(piece)
    match line.keyword() {
      "radio" => {
        output.add(line.edited(edits.radios[radios_seen], first_option: 4))
        radios_seen += 1
      }
      "link" => {
        output.add(line.edited(edits.links[links_seen], first_option: 3))
        links_seen += 1
      }
      else => output.add(piece)
    }
  }

  output
}

// Where a word begins and ends in its line.
data Span { start: Size, end: Size }

// The words are those before any comment.
type Line { text: Str, words: List<Span> }

fn Line.new(text: Str) -> Line {
  (content, _) = text.cut('#')
  var words = List<Span>(), end = 0
  for word in content.words() {
    start = content.size - content[end..].trim_start().size
    end = start + word.size
    words.push(Span { start, end })
  }

  Line { text, words }
}

fn Line.word(self, span: Span) -> Str { @text[span.start..span.end] }

fn Line.keyword(self) -> Str {
  if @words.first() is some(span) { @word(span) } else { "" }
}

fn Line.replaced(self, start: Size, end: Size, by: Str) -> Text {
  "{@text[..start]}{by}{@text[end..]}"
}

// A radio may be named threshold, so the search begins at the first option. No value is that word.
fn Line.edited(self, change: Edit, first_option: Size) -> Text {
  option =
    @words[first_option..].find_where(span => @word(span) == "threshold").map(i => first_option + i)
  match (change, option) {
    (:keep, _) | (:remove, none) => @text
    (:remove, some(i)) => @replaced(@words[i - 1].end, @words[i + 1].end, "")
    (:set(value), some(i)) => @replaced(@words[i + 1].start, @words[i + 1].end, "{value}")
    (:set(value), none) => {
      end = @words[@words.size - 1].end
      @replaced(end, end, " threshold {value}")
    }
  }
}
