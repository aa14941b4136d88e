import ./scenario

const to_60: Edit = :set(Threshold { bytes: 60 })

fn with_link(line: Str, change: Edit) -> Text {
  radios = "radio a 0 0\nradio threshold 5 0\n"
  apply(radios + line, Edits { radios: [:keep, :keep], links: [change] }).trim_prefix(radios)
}

test "a threshold is put after the last word, replaced, or taken out with the blanks before it" {
  (line, set, removed) = each(
    ("link a threshold", "link a threshold threshold 60", "link a threshold"),
    ("link threshold a#x", "link threshold a threshold 60#x", "link threshold a#x"),
    (
      "\tlink a threshold rate 6 \t# threshold 9\r\n",
      "\tlink a threshold rate 6 threshold 60 \t# threshold 9\r\n",
      "\tlink a threshold rate 6 \t# threshold 9\r\n",
    ),
    (
      "link a threshold\t threshold \u{c}+500  rate 6 \r",
      "link a threshold\t threshold \u{c}60  rate 6 \r",
      "link a threshold  rate 6 \r",
    ),
    ("link a threshold threshold 5#é", "link a threshold threshold 60#é", "link a threshold#é"),
  )
  expect with_link(line, :keep) == line
  expect with_link(line, to_60) == set
  expect with_link(line, :remove) == removed
}

// The reader takes a file with two byte order marks too.
test "the first line is found after a byte order mark, and a comment ends at any line end" {
  (start, end) = (each("", "\u{feff}", "\u{feff} ", "\u{feff}\u{feff}"), each("\n", "\r", "\r\n"))
  text = "{start}radio é 0 0 # radio{end}#radio b 1 1{end}{end}radio threshold 5 0{end}"
  expect scenario.parse(text).radios.size == 2
  expect apply(text, Edits { radios: [to_60, :set(threshold.reserve_always)], links: [] })
    == "{start}radio é 0 0 threshold 60 # radio{end}#radio b 1 1{end}{end}"
      + "radio threshold 5 0 threshold always{end}"
}
