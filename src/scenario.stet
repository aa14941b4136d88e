// Reads a scenario: where the radios and the walls are, and who sends what to whom. README.md
// describes the format.
import ./layout { Line }
import ./phy { Payload, Rate }
import ./threshold { Threshold }

// Positions are whole millimeters, so that whether a path crosses a wall has an exact answer.
type Millimeters = Int where -1_000_000_000 <= it <= 1_000_000_000
pub data Point { x: Millimeters, y: Millimeters }

pub data Radio {
  name: Text,
  place: Point,
  power_dbm: F64 = 15.0,
  threshold: Threshold = threshold.reserve_never,
  lowest: Threshold = threshold.reserve_always,  // The smallest threshold that it accepts.
  is_fixed: Bool = false,  // Whether it can't be set, so that its links keep their thresholds.
}

pub data Wall { from: Point, to: Point, loss_db: F64 }

pub type Sizes = List<Payload> where it.size > 0

// `from` and `to` are positions in the scenario's list of radios.
pub data Link {
  from: Size,
  to: Size,
  rate: Rate = :mbit24,
  sizes: Sizes = [1500],
  load_megabits: F64? = none,  // With none, the sender always has another packet.
  threshold: Threshold = threshold.reserve_never,  // Its sender's, unless it gives its own.
}

pub fn Link.mean_size(self) -> F64 { F64(@sizes.sum()) / F64(@sizes.size) }

pub data Scenario {
  radios: List<Radio> = [],
  walls: List<Wall> = [],
  links: List<Link> = [],
  noise_dbm: F64 = -94.0,
  hearing_dbm: F64 = -82.0,
  exponent: F64 = 3.0,
}

pub fn Scenario.is_link_fixed(self, link: Size) -> Bool { @radios[@links[link].from].is_fixed }

pub fn Scenario.lowest_for_link(self, link: Size) -> Threshold { @radios[@links[link].from].lowest }

pub fn Scenario.add_link_name(self, link: Size, edit text: Text) {
  text.add("{@radios[@links[link].from].name}>{@radios[@links[link].to].name}")
}

pub data BadLine { number: Int, message: Text }

pub fn parse(text: Str) -> Scenario {
  var reader = Reader {}
  (_, lines) = layout.split(text)
  for index, line in lines {
    reader.add_line(Line(line)) catch mistake {
      fail BadLine { number: index + 1, message: mistake.message }
    }
  }

  reader.scenario
}

type Mistake { message: Text }

type Reader {
  scenario: Scenario = Scenario {},
  radio_ids: Map<Text, Size> = Map(),
  linked: Set<(Size, Size)> = Set(),
  settings_given: Set<Text> = Set(),
}

fn Reader.add_line(edit self, line: Line) {
  keyword = line.words.first() else return
  item = line.item else fail Mistake {
    message: "expected radio, wall, link, noise, hearing or exponent, but found {keyword}",
  }

  match item {
    :radio => @add_radio(line)
    :wall => @add_wall(line.operands())
    :link => @add_link(line)
    :noise => @scenario.noise_dbm = @read_setting(line.words, -110.0, -30.0)
    :hearing => @scenario.hearing_dbm = @read_setting(line.words, -110.0, -30.0)
    :exponent => @scenario.exponent = @read_setting(line.words, 1.0, 10.0)
  }
}

fn Reader.read_setting(edit self, words: [Str], low: F64, high: F64) -> F64 {
  [name, value] = words else fail Mistake { message: "expected: {words[0]} NUMBER" }
  if not @settings_given.add(name) { fail Mistake { message: "{name} is given twice" } }
  read_number(name, value, low, high)
}

fn Reader.add_radio(edit self, line: Line) {
  [name, x, y] = line.operands()
    else fail Mistake { message: "expected: radio NAME X Y [power DBM]" }
  if name.has('>') or name.char_list().any(c => c.is_unsafe_to_print()) {
    fail Mistake { message: "a name can't hold > or a control character" }
  }

  if @radio_ids.has(name) {
    fail Mistake { message: "there's already a radio named {name}" }
  }

  // A threshold has to respect `lowest`, whichever comes first on the line.
  var radio = Radio { name, place: read_point(x, y) }
  read_options(line, flags: ["fixed"], first: "lowest", apply: (option, value) => match option {
    "power" => radio.power_dbm = read_number("power", value, -40.0, 40.0)
    "threshold" => radio.threshold = read_threshold(value, radio)
    "lowest" => radio.lowest = read_lowest(value)
    "fixed" => radio.is_fixed = true
    else => fail Mistake { message: "a radio has no option {option}" }
  })

  @radio_ids[name] = @scenario.radios.size
  @scenario.radios.push(radio)
}

fn Reader.add_wall(edit self, words: [Str]) {
  [x1, y1, x2, y2, loss] = words else fail Mistake { message: "expected: wall X1 Y1 X2 Y2 LOSS" }
  wall = Wall {
    from: read_point(x1, y1),
    to: read_point(x2, y2),
    loss_db: read_number("a wall's loss", loss, 0.0, 1000.0),
  }

  if wall.from == wall.to { fail Mistake { message: "a wall needs two different ends" } }
  @scenario.walls.push(wall)
}

fn Reader.add_link(edit self, line: Line) {
  [from, to] = line.operands()
    else fail Mistake { message: "expected: link FROM TO [OPTION VALUE]..." }
  var link = Link { from: @radio_id(from), to: @radio_id(to) }
  if link.from == link.to { fail Mistake { message: "a radio can't send to itself" } }
  if not @linked.add((link.from, link.to)) {
    fail Mistake { message: "there's already a link from {from} to {to}" }
  }

  link.threshold = @scenario.radios[link.from].threshold
  read_options(line, apply: (option, value) => match option {
    "rate" => link.rate = read_rate(value)
    "sizes" => link.sizes = read_sizes(value)
    "load" => link.load_megabits = read_number("load", value, 0.000001, 10_000.0)
    "threshold" => link.threshold = read_threshold(value, @scenario.radios[link.from])
    else => fail Mistake { message: "a link has no option {option}" }
  })

  @scenario.links.push(link)
}

fn Reader.radio_id(self, name: Str) -> Size {
  @radio_ids.get(name) else fail Mistake { message: "no radio named {name} is above this line" }
}

// Passes each option and its value to `apply`, in order. The one named `first` goes ahead of them,
// and ahead of the test that their words pair up, so a bad value there is the mistake that's
// reported.
fn read_options(
  line: Line,
  flags: [Str] = [],
  first: Str? = none,
  apply: fn(Str, Str) fails Mistake,
) {
  if first is some(option) and line.find_value(option) is some(at) { apply(option, line.words[at]) }
  for option, value in pair_up(line.options(), flags) {
    if first != option[..] { apply(option, value) }
  }
}

// `flags` are the options that take no value. They're given an empty one.
fn pair_up(words: [Str], flags: [Str]) -> Map<Text, Text> {
  var options = Map<Text, Text>(), at = 0
  while at < words.size {
    name = words[at]
    is_flag = flags.has(name)
    value = if is_flag {
      ""
    } else {
      words.get(at + 1) else fail Mistake { message: "{name} needs a value" }
    }

    if options.has(name) { fail Mistake { message: "{name} is given twice" } }
    options[name] = value
    at += if is_flag { 1 } else { 2 }
  }

  options
}

fn read_number(what: Str, word: Str, low: F64, high: F64) -> F64 {
  if word.to_float() is some(number) and low <= number <= high { return number }
  fail Mistake { message: "{what} must be a number from {low} to {high}, but is {word}" }
}

fn read_point(x: Str, y: Str) -> Point { Point { x: read_coordinate(x), y: read_coordinate(y) } }

fn read_coordinate(word: Str) -> Millimeters {
  meters = read_number("a coordinate", word, -1_000_000.0, 1_000_000.0)
  (meters * 1000.0).round().to_int(-1_000_000_000, 1_000_000_000) else panic("it was in range")
}

fn read_rate(word: Str) -> Rate {
  Rate.all.first_where(rate => word.to_int() == rate.megabits)
    else fail Mistake { message: "rate must be 6, 9, 12, 18, 24, 36, 48 or 54, but is {word}" }
}

fn read_threshold(word: Str, sender: Radio) -> Threshold {
  given = threshold.parse(word) else fail Mistake { message: "threshold {Threshold.misfit}" }
  if given.bytes < sender.lowest.bytes {
    fail Mistake {
      message: "threshold {word} is below {sender.name}'s lowest, which is {sender.lowest.bytes}",
    }
  }

  given
}

fn read_lowest(word: Str) -> Threshold {
  threshold.parse_number(word)
    else fail Mistake { message: "lowest must be a whole number from 0 to 2304, but is {word}" }
}

fn read_sizes(word: Str) -> Sizes {
  word.split(',').map(part => {
    if part.to_int() is some(bytes) and Payload.of(bytes) is some(payload) { return payload }
    fail Mistake { message: "sizes must be 1 to 2304 bytes, with commas between, but are {word}" }
  })
}
