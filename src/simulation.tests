const second = 1_000_000

fn tallies_of(text: Str, length: Micros) -> List<Tally> {
  parsed = scenario.parse(text)
  run(parsed, Channel(parsed), parsed.links.map(link => link.threshold), 1, length)
}

fn total_bytes(text: Str) -> Int { tallies_of(text, second).sum(tally => tally.bytes_delivered) }

test "a link by itself is as fast as the standard's timing allows" {
  // An idle gap, 7.5 slots on average, data and an ACK take 34 + 67.5 + 532 + 60 us. An RTS and a
  // CTS add 128 us.
  (threshold, packets) = each(("never", 1442), ("always", 1217))
  [tally] = tallies_of("radio a 0 0\nradio b 9 0\nlink a b threshold {threshold}", second) else {
    panic("there's one link")
  }

  expect (tally.packets_delivered - packets).abs() <= 7
  expect tally.bytes_delivered == 1500 * tally.packets_delivered
  expect tally.data_lost == 0 and tally.rts_unanswered == 0
}

fn two_uplinks(meters: Int, threshold: Str) -> Text {
  options = "rate 6 threshold {threshold}"
  "radio ap 0 0\nradio a -{meters} 0\nradio b {meters} 0\nlink a ap {options}\nlink b ap {options}"
}

test "reserving rescues hidden senders" {
  expect total_bytes(two_uplinks(30, "always")) > 2 * total_bytes(two_uplinks(30, "never"))
}

test "a link that's out of range drops each packet after seven tries" {
  tally = tallies_of("radio a 0 0\nradio b 900 0\nlink a b", second)[0]
  expect tally.packets_delivered == 0 and tally.packets_dropped > 0
  expect tally.packets_dropped == tally.data_sent / 7 and tally.data_lost == tally.data_sent
}

test "a packet whose ACKs are all lost is delivered once" {
  tally = tallies_of("radio a 0 0\nradio b 20 0 power -40\nlink a b", second)[0]
  expect tally.data_lost == 0 and tally.packets_dropped == 0
  expect tally.packets_delivered == tally.data_sent.ceil_div(7) and tally.data_sent > 100
}

test "a scenario with no links ends at once" {
  expect tallies_of(each("", "radio a 0 0"), Int.max_value()) == []
}
