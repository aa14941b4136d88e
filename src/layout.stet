// How a scenario's text falls into lines, and a line into words. Reading a scenario and rewriting
// one both go by this.

// What a line describes, by its first word, and which word begins its options if it can have any.
pub table Item | first_option: Size? {
  radio        | 4
  wall         | none
  link         | 3
  noise        | none
  hearing      | none
  exponent     | none
}

const byte_order_mark = "\u{feff}"
const line_ends = ascii_set("\r\n")

// Returns the byte order marks, of which a file may begin with two, and then each line with its
// end. Together they make up the whole text.
pub fn split(text: Str) -> (Str, List<Str>) {
  var rest = text.trim_prefix(byte_order_mark).trim_prefix(byte_order_mark)
  marks = text[..text.size - rest.size]
  var lines = List<Str>()
  while rest.bytes.find_in(line_ends) is some(at) {
    end = at + if rest[at..].starts_with("\r\n") { 2 } else { 1 }
    lines.push(rest[..end])
    rest = rest[end..]
  }

  if not rest.is_empty() { lines.push(rest) }
  (marks, lines)
}

// The words are those before any comment. A line that's blank or unknown has no item.
pub type Line { pub readonly text: Str, pub readonly words: List<Str>, pub readonly item: Item? }

pub fn Line.new(text: Str) -> Line {
  (content, _) = text.cut('#')
  words = content.words().list()
  Line { text, item: if words.first() is some(word) { Item.from_name(word) } else { none }, words }
}

// A line that's too short has no options, and too few operands.
fn Line.first_option(self) -> Size {
  if @item?.first_option is some(at) and at < @words.size { at } else { @words.size }
}

// The words between an item's first and its options.
pub fn Line.operands(self) -> [Str] { @words[1..@first_option()] }

pub fn Line.options(self) -> [Str] { @words[@first_option()..] }

// Returns which word comes after `option`. A radio may be named after an option, so this doesn't
// look at the operands.
pub fn Line.find_value(self, option: Str) -> Size? {
  at = @first_option() + try @options().find(option)
  if at + 1 < @words.size { at + 1 } else { none }
}

// Returns where a word ends in the text.
pub fn Line.end_of(self, word: Size) -> Size {
  var rest = @text
  for each in @words[..word + 1] { rest = rest.trim_start()[each.size..] }
  @text.size - rest.size
}

test "the marks and the lines make up the whole text" (picks: List<u8>) {
  text = picks.map(pick => [byte_order_mark, "\r", "\n", "é"][pick % 4]).join("")
  (marks, lines) = split(text)
  expect "{marks}{lines.join("")}" == text
}
