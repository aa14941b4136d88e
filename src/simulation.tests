import ./channel { Channel }
import ./logs { all_frames }
import ./model
import ./samples { Sample }

const second = 1_000_000

// Runs of these lengths go on well after the origin of the ticks has moved once, or twice.
const past_one_move = epoch + 5_000
const past_two_moves = 2 * epoch + 5_000

fn tallies_of(text: Str, length: Micros) -> List<Tally> {
  parsed = scenario.parse(text)
  channel = Channel(parsed)
  run(parsed, Medium(channel, parsed.links), parsed.links.map(link => link.threshold), 1, length)
}

fn total_bytes(text: Str) -> Int { tallies_of(text, second).sum(tally => tally.bytes_delivered) }

test "a link by itself is as fast as the standard's timing allows" {
  // An idle gap, 7.5 slots on average, data and an ACK take 34 + 67.5 + 532 + 60 us. An RTS and a
  // CTS add 128 us.
  (threshold, packets) = each(("never", 1442), ("always", 1217))
  [tally] = tallies_of("radio a 0 0\nradio b 9 0\nlink a b threshold {threshold}", second) else {
    panic("there's one link")
  }

  expect (tally.packets_delivered - packets).abs() <= 7
  expect tally.bytes_delivered == 1500 * tally.packets_delivered
  expect tally.data_lost == 0 and tally.rts_unanswered == 0
}

fn two_uplinks(meters: Int, threshold: Str) -> Text {
  options = "rate 6 threshold {threshold}"
  "radio ap 0 0\nradio a -{meters} 0\nradio b {meters} 0\nlink a ap {options}\nlink b ap {options}"
}

test "reserving rescues hidden senders" {
  expect total_bytes(two_uplinks(30, "always")) > 2 * total_bytes(two_uplinks(30, "never"))
}

test "a link that's out of range drops each packet after seven tries" {
  tally = tallies_of("radio a 0 0\nradio b 900 0\nlink a b", second)[0]
  expect tally.packets_delivered == 0 and tally.packets_dropped > 0
  expect tally.packets_dropped == tally.data_sent / 7 and tally.data_lost == tally.data_sent
}

test "a packet whose ACKs are all lost is delivered once" {
  tally = tallies_of("radio a 0 0\nradio b 20 0 power -40\nlink a b", second)[0]
  expect tally.data_lost == 0 and tally.packets_dropped == 0
  expect tally.packets_delivered == tally.data_sent.ceil_div(7) and tally.data_sent > 100
}

test "a scenario with no links ends at once" {
  expect tallies_of(each("", "radio a 0 0"), Int.max_value()) == []
}

fn log_of(scenario: Scenario, channel: Channel, seed: Int, length: Micros) -> List<Logged> {
  plan = scenario.links.map(link => link.threshold)
  medium = Medium(channel, scenario.links)
  all_frames(Simulation(scenario, medium, plan, seed, length))
}

// Checks the spec's first two rules against a log, knowing nothing of how it was made. A frame that
// ends in the last millisecond may have met one that hasn't ended, and so isn't in the log.
fn audit(scenario: Scenario, seed: Int, length: Micros) {
  channel = Channel(scenario)
  log = log_of(scenario, channel, seed, length)
  for entry in log {
    if entry.frame.end < length - 1000 { audit_survival(channel, log, entry) }
    audit_reservation(log, entry)
  }
}

fn audit_survival(channel: Channel, log: [Logged], entry: Logged) {
  frame = entry.frame
  others = log
    .map(each => each.frame)
    .filter(other => other != frame and other.start < frame.end and frame.start < other.end)
  for radio in 0..channel.radio_count() {
    signal = channel.signal(frame.from, radio)
    var survives = signal >= channel.receiver.hearing
      and radio != frame.from
      and others.all(other => other.from != radio)

    // The interference only rises when a frame begins.
    for moment in [frame.start] + others.map(other => max(other.start, frame.start)) {
      if not survives { break }
      on_air = others.filter(other => other.start <= moment < other.end)
      rest = channel.receiver.noise + on_air.sum(other => channel.signal(other.from, radio))
      survives = signal * 1000 >= rest * frame.rate.margin
    }

    expect entry.decoded_by.has(radio) == survives
  }
}

fn audit_reservation(log: [Logged], heard: Logged) {
  for entry in log {
    frame = entry.frame
    if not heard.frame.end <= frame.start < heard.frame.reserved_until { continue }
    if not heard.decoded_by.has(frame.from) { continue }

    // All that it may send is the answer to a frame that has just reached it.
    expect frame.kind is not :rts
    expect log.any(cause => {
      cause.frame.end + 16 == frame.start
        and cause.frame.link == frame.link
        and Int(cause.frame.kind) + 1 == Int(frame.kind)
        and cause.decoded_by.has(frame.from)
    })
  }
}

test "frames survive just when they should, and reservations are kept" (sample: Sample) {
  audit(sample.scenario(), sample.seed, past_two_moves)
}

test "the same holds in a crowd" { audit(samples.crowd(), 1, past_one_move) }

fn compare_with_model(scenario: Scenario, seed: Int, length: Micros) {
  expected = model.run(scenario, seed, length)
  channel = Channel(scenario)
  plan = scenario.links.map(link => link.threshold)
  expect log_of(scenario, channel, seed, length) == expected.log
  expect run(scenario, Medium(channel, scenario.links), plan, seed, length) == expected.tallies
}

test "every frame and count is the plain model's" (sample: Sample) {
  compare_with_model(sample.scenario(), sample.seed, past_two_moves)
}

test "a crowd's frames are the plain model's" {
  compare_with_model(samples.crowd(), 1, past_one_move)
}

test "a run long enough to drop packets is the plain model's" {
  parsed = scenario.parse(two_uplinks(30, "never") + "\nlink ap a load 1 threshold 0\nlink a b")
  compare_with_model(parsed, each(1, 2), 400_000)
}

test "at extremes of power, distance and load, the frames are the plain model's" (seed: u16) {
  set_time_limit(120s)
  compare_with_model(samples.unusual(seed), seed, past_one_move)
}

// Here radios wait for packets through several moves of the origin, while others are sending.
test "drawn traffic with long pauses is the plain model's" (sample: Sample) {
  set_time_limit(120s)
  var sparse = sample.scenario()
  for i, edit link in sparse.links {
    link.sizes = [1, 2304]
    link.load_megabits = [0.1, 0.3, 1.0][(i + sample.seed) % 3]
  }

  compare_with_model(sparse, sample.seed, 6 * epoch)
}

test "long waits for packets, and the longest frames and counters, are the plain model's" {
  text = "radio a 0 0\nradio b 20 0\nradio c 40 0\nradio far 900 0\n"
    + "link a b rate 6 sizes 1,2304 load {each("0.05", "0.4")} threshold 1\n"
    + "link c b load 0.1\nlink c far rate 6 sizes 2304 load 0.08"
  compare_with_model(scenario.parse(text), 1, 500_000)
}

test "a run can end at any microsecond of an exchange that fails" {
  parsed = scenario.parse("radio a 0 0\nradio b 900 0\nlink a b threshold always")
  compare_with_model(parsed, 1, each(100..260))
}

test "years of the lightest load take no time" {
  year = 365 * 24 * 3600 * second
  tally = tallies_of("radio a 0 0\nradio b 9 0\nlink a b load 0.000001", 3 * year)[0]
  expect (tally.packets_delivered - 7_884).abs() < 300 and tally.data_lost == 0
}

test "a counter that's nearly out when the air gets busy runs on, even within one window" {
  // With this seed, the air clears at 12,224, a draws no slots, and c starts 31 us later.
  text = "radio a 0 0 power -20\nradio b 1 0 power -20\nradio c 30 0\nradio d 31 0\n"
    + "link a b rate 6 sizes 1\nlink c d rate 54 sizes 1 load 0.02"
  compare_with_model(scenario.parse(text), 2122, 13_000)
}

test "keeping faint signals in 8 bits changes no frame" {
  crowd = Scenario { ..samples.crowd(), exponent: 4.0, hearing_dbm: -98.0, noise_dbm: -110.0 }
  channel = Channel(crowd, 0)
  expect channel.rows.any(row => not row.faint.is_empty())
  expect log_of(crowd, channel, 1, 50_000) == log_of(crowd, Channel(crowd), 1, 50_000)
}
