const whole_format = """
  # Comments and blank lines are skipped.

  noise -90
  hearing -80.5
  exponent 3.5
  radio ap 0 0 power 20  # So is the end of this line.
  radio café -1.5 2.0004
  wall 1 -5 1 5 12
  link café ap
  link ap café threshold 500 load 2.5 sizes 100,1500,100 rate 54
  """

test "every kind of line is read" {
  expect parse(whole_format) == Scenario {
    radios: [
      Radio { name: "ap", place: Point { x: 0, y: 0 }, power_dbm: 20.0 },
      Radio { name: "café", place: Point { x: -1500, y: 2000 } },
    ],
    walls: [
      Wall { from: Point { x: 1000, y: -5000 }, to: Point { x: 1000, y: 5000 }, loss_db: 12.0 },
    ],
    links: [
      Link { from: 1, to: 0 },
      Link {
        from: 0,
        to: 1,
        rate: :mbit54,
        sizes: [100, 1500, 100],
        load_megabits: 2.5,
        threshold: Threshold { bytes: 500 },
      },
    ],
    noise_dbm: -90.0,
    hearing_dbm: -80.5,
    exponent: 3.5,
  }
}

test "a link that gives no threshold takes its sender's" {
  options = each("threshold 500 power 20", "power 20 threshold 500")
  parsed = parse(
    "radio a 0 0 {options}\nradio b 5 0\nradio c 9 0\n"
      + "link a b\nlink b a\nlink a c threshold never"
  )
  expect parsed.radios[0].power_dbm == 20.0
  expect parsed.links.map(link => "{link.threshold}") == ["500", "never", "never"]
}

test "fixed takes no value, and goes anywhere among a radio's options" {
  options =
    each("fixed power 9 threshold 5", "power 9 fixed threshold 5", "threshold 5 power 9 fixed")
  expect parse("radio fixed 0 0 {options}").radios == [
    Radio {
      name: "fixed",
      place: Point { x: 0, y: 0 },
      power_dbm: 9.0,
      threshold: Threshold { bytes: 5 },
      is_fixed: true,
    },
  ]
  expect not parse("radio fixed 0 0").radios[0].is_fixed
}

test "lowest goes anywhere among a radio's options, and is 0 by default" {
  options =
    each("lowest 5 fixed threshold 9", "fixed lowest 5 threshold 9", "threshold 9 fixed lowest 5")
  expect parse("radio lowest 0 0 {options}").radios == [
    Radio {
      name: "lowest",
      place: Point { x: 0, y: 0 },
      threshold: Threshold { bytes: 9 },
      lowest: Threshold { bytes: 5 },
      is_fixed: true,
    },
  ]
  expect parse("radio lowest 7 0").radios[0].lowest.bytes == 0
}

test "a threshold is refused on its own line just if it's below its sender's lowest" {
  lowest = each(0, 1, 255, 256, 257, 2304)
  (word, bytes) = each(("always", 0), ("0", 0), ("256", 256), ("2303", 2303), ("never", 2304))
  radio = "radio b 5 0 lowest 300\nradio a 0 0 {each("", "fixed")}"
  (text, line) = each(
    ("{radio} lowest {lowest} threshold {word}", 2),
    ("{radio} threshold {word} lowest {lowest}\nlink a b threshold never", 2),
    ("{radio} lowest {lowest}\nlink b a\nlink a b threshold {word}", 4),
  )
  if bytes >= lowest {
    expect parse(text).radios[1].lowest.bytes == lowest
  } else {
    expect parse(text) fails BadLine { number, message }
      and number == line
      and message == "threshold {word} is below a's lowest, which is {lowest}"
  }
}

test "a file from Windows reads the same" {
  expect parse("\u{feff}" + whole_format.replace("\n", "\r\n")) == parse(whole_format)
}

test "two byte order marks are skipped, but not three" {
  expect parse("\u{feff}".repeat(2) + whole_format) == parse(whole_format)
  expect parse("\u{feff}".repeat(3) + whole_format) fails BadLine { number: 1, .. }
}

table LineEnd | text: Str {
  lf          | "\n"
  cr_lf       | "\r\n"
  cr          | "\r"
}

test "a scenario means the same, whichever end each line has" (
  ends: [LineEnd; 10],
  has_last_end: Bool,
) {
  lines = whole_format.lines()
  var text = ""
  for i, line in lines {
    // An LF straight after a CR is part of that line end, so it needs a space to stand by itself.
    if line.is_empty() and text.ends_with("\r") and ends[i] is :lf { text.add(" ") }
    text.add("{line}{ends[i].text}")
  }

  expect parse(if has_last_end { text[..] } else { text.trim_end() }) == parse(whole_format)
  expect parse("{text}door") fails BadLine { number, .. } and number == lines.size + 1
}

test "every run of CRs and LFs is counted as the right number of lines" {
  for size in 0..=8 {
    for bits in 0..1 << size {
      ends = List.filled_by(size, i => if (bits >> i) % 2 == 0 { "\r" } else { "\n" }).join("")
      expected = 1 + size - ends.count("\r\n")
      expect parse("{ends}door") fails BadLine { number, .. } and number == expected
    }
  }
}

test "a mistake is refused, with its line" {
  (line, message) = each(
    ("door 1 2", "expected radio, wall, link, noise, hearing or exponent, but found door"),
    ("radio c 1", "expected: radio NAME X Y [power DBM]"),
    ("radio a 1 1", "there's already a radio named a"),
    ("radio c>d 1 1", "a name can't hold > or a control character"),
    ("radio c\u{1b} 1 1", "a name can't hold > or a control character"),
    ("radio c 1 nan", "a coordinate must be a number from -1000000 to 1000000, but is nan"),
    ("radio c 1 1 power 41", "power must be a number from -40 to 40, but is 41"),
    ("radio c 1 1 power", "power needs a value"),
    ("radio c 1 1 threshold 2305", "threshold must be always, never, or 0 to 2304 bytes"),
    ("radio c 1 1 threshold", "threshold needs a value"),
    ("radio c 1 1 threshold 5 power 9 threshold 5", "threshold is given twice"),
    ("radio c 1 1 fixed power 20 fixed", "fixed is given twice"),
    ("radio c 1 1 fixed 1", "1 needs a value"),
    ("radio c 1 1 power fixed", "power must be a number from -40 to 40, but is fixed"),
    ("radio c 1 1 lowest 2305", "lowest must be a whole number from 0 to 2304, but is 2305"),
    ("radio c 1 1 lowest -1", "lowest must be a whole number from 0 to 2304, but is -1"),
    ("radio c 1 1 lowest 2.5", "lowest must be a whole number from 0 to 2304, but is 2.5"),
    ("radio c 1 1 lowest never", "lowest must be a whole number from 0 to 2304, but is never"),
    ("radio c 1 1 lowest always", "lowest must be a whole number from 0 to 2304, but is always"),
    ("radio c 1 1 lowest power 9", "lowest must be a whole number from 0 to 2304, but is power"),
    ("radio c 1 1 lowest", "lowest needs a value"),
    ("radio c 1 1 lowest 5 fixed lowest 5", "lowest is given twice"),
    ("link a b lowest 5", "a link has no option lowest"),
    ("link a b fixed 1", "a link has no option fixed"),
    ("radio c 1 1 gain 3", "a radio has no option gain"),
    ("wall 0 0 1 1", "expected: wall X1 Y1 X2 Y2 LOSS"),
    ("wall 0 0 1 1 -3", "a wall's loss must be a number from 0 to 1000, but is -3"),
    ("wall 1 1 1 1 3", "a wall needs two different ends"),
    ("link a", "expected: link FROM TO [OPTION VALUE]..."),
    ("link a c", "no radio named c is above this line"),
    ("link a a", "a radio can't send to itself"),
    ("link b a", "there's already a link from b to a"),
    ("link a b rate 11", "rate must be 6, 9, 12, 18, 24, 36, 48 or 54, but is 11"),
    ("link a b rate 6 rate 9", "rate is given twice"),
    ("link a b sizes 5,", "sizes must be 1 to 2304 bytes, with commas between, but are 5,"),
    ("link a b sizes 0", "sizes must be 1 to 2304 bytes, with commas between, but are 0"),
    ("link a b load 0", "load must be a number from 0.000001 to 10000, but is 0"),
    ("link a b threshold x", "threshold must be always, never, or 0 to 2304 bytes"),
    ("link a b speed 6", "a link has no option speed"),
    ("noise -91", "noise is given twice"),
    ("hearing", "expected: hearing NUMBER"),
    ("exponent 0", "exponent must be a number from 1 to 10, but is 0"),
  )
  text = "noise -90\nradio a 0 0\nradio b 5 0\nlink b a\n{line}"
  expect parse(text) fails BadLine { number: 5, message: found } and found == message
}

test "of two mistakes, a bad lowest comes first, then a missing value or a repeat, then the rest" {
  (options, message) = each(
    ("power 99 lowest many", "lowest must be a whole number from 0 to 2304, but is many"),
    ("lowest many power", "lowest must be a whole number from 0 to 2304, but is many"),
    ("power 1 power 2 lowest many", "lowest must be a whole number from 0 to 2304, but is many"),
    ("power lowest fixed", "lowest must be a whole number from 0 to 2304, but is fixed"),
    ("power lowest 5", "5 needs a value"),
    ("gain 3 lowest", "lowest needs a value"),
    ("threshold 3 lowest 5 power", "power needs a value"),
    ("lowest 5 lowest many", "lowest is given twice"),
    ("threshold 3 power 99 lowest 5", "threshold 3 is below c's lowest, which is 5"),
    ("power 99 threshold 3 lowest 5", "power must be a number from -40 to 40, but is 99"),
  )
  expect parse("radio c 1 1 {options}") fails BadLine { message: found, .. } and found == message
}

test "a damaged file is read or refused, without a panic" (position: u16, new_byte: u8?) {
  var bytes = copy whole_format.bytes
  index = Int(position) % bytes.size
  if new_byte is some(byte) { bytes[index] = byte } else { bytes.truncate(index) }
  scenario = parse(bytes.utf8_lossy()) catch _ { return }
  expect scenario.links.all(link => max(link.from, link.to) < scenario.radios.size)
}
