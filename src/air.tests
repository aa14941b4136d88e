import random
import ./channel { Channel }
import ./samples
import ./scenario { Link, Scenario }

// Radios in a line, at these distances from its start.
fn along(meters: [Int]) -> Scenario {
  scenario.parse(List.filled_by(meters.size, i => "radio r{i} {meters[i]} 0").join("\n"))
}

// Gives each radio a link, with the same number, on which to send.
fn links_for(channel: Channel, rate: Rate) -> List<Link> {
  count = channel.radio_count()
  List.filled_by(count, from => Link { from, to: (from + 1) % count, rate })
}

fn Air.hop_of(self, sender: Size) -> Hop { @medium.routes[sender].hop(:data) }

fn Air.start(edit self, sender: Size, noticed_at: Tick = 0) {
  @begin(@hop_of(sender).from, noticed_at, @medium.has_faint())
}

// Returns the radios at which the frame survived.
fn Air.stop(edit self, sender: Size, now: Tick = 0) -> List<Int> {
  hop = @hop_of(sender)
  seats = @decoders(hop)
  ending = Ending { now, if_decoded: now + 2, if_garbled: now + 1 }
  expect @end(hop, ending, @medium.has_faint()).has_arrived == seats.has(hop.to)
  seats.map(seat => Int(@medium.channel.radios[seat])).sorted()
}

fn Air.is_busy(self, radio: Size) -> Bool {
  seat = @medium.channel.seats[radio]
  block = @listeners.blocks[seat / block_size]
  block.totals[seat % block_size] >= block.busy_from[seat % block_size]
}

test "interference that's harmless alone ruins a frame when it's summed, even for a moment" {
  channel = Channel(along([0, 20, -36, 36]))
  medium = Medium(channel, links_for(channel, :mbit6))
  var air = Air(medium)
  air.start(1)
  for other in [2, 3] {
    air.start(other)
    _ = air.stop(other)
  }

  expect air.stop(1).has(0)
  air.start(1)
  for other in [2, 3] { air.start(other) }
  for other in [2, 3] { _ = air.stop(other) }
  expect not air.stop(1).has(0)
}

test "signals too weak to hear can add up to busy air" {
  channel = Channel(along([0, -55, 55]))
  medium = Medium(channel, links_for(channel, :mbit6))
  var air = Air(medium)
  air.start(1)
  expect not air.is_busy(0)
  air.start(2)
  expect air.is_busy(0)
}

test "a short reservation doesn't cut a longer one short" {
  channel = Channel(along([0, 5, 10]))
  medium = Medium(channel, links_for(channel, :mbit6))
  var air = Air(medium)
  for until in [3000, 200] {
    air.start(0)
    ending = Ending { now: 100, if_decoded: i16(until), if_garbled: 160 }
    expect air.end(air.hop_of(0), ending, false).has_arrived
  }

  // Only the bystander takes it for a reservation between other radios.
  expect air.listeners.blocks[0].quiet_until[1..3] == [3000, 3000]
  expect air.listeners.blocks[0].reserved_until[1..3] == [0, 3000]
}

// Each step starts or stops one of six senders.
type Step = Int where 0 <= it < 6

fn compare_with_fresh_sums(scenario: Scenario, senders: [Int], rate: Rate) {
  channel = Channel(scenario)
  (count, receiver) = (channel.radio_count(), channel.receiver)
  medium = Medium(channel, links_for(channel, rate))
  var air = Air(medium)
  var intact = Map<Int, List<Int>>()  // For each sender, the radios that can still decode it.
  var was_busy = List.filled(count, false)
  for sender in senders {
    for edit block in air.listeners.blocks {
      (block.noticed_at, block.quiet_until) = ([not_due; block_size], [0; block_size])
    }

    decoders = intact.swap_remove(sender)
    if decoders is some(radios) {
      expect air.stop(sender, 7) == radios
    } else {
      intact[sender] = List.filled_by(count, i => i).filter(radio => radio != sender)
      air.start(sender, 5)
    }

    totals = List.filled_by(count, radio => intact.keys().sum(from => channel.signal(from, radio)))
    for radio, total in totals {
      seat = channel.seats[radio]
      (block, k) = (air.listeners.blocks[seat / block_size], seat % block_size)
      is_busy = total >= receiver.hearing
      expect block.totals[k] + air.listeners.excesses[seat].total == total
        // Then its own signal stays capped.
        or (intact.has(radio) and medium.beams[seat].loud.is_empty())
      expect air.is_busy(radio) == is_busy
      if is_busy and not was_busy[radio] { expect block.noticed_at[k] == 5 }
      if not is_busy { expect block.noticed_at[k] == not_due }
      if decoders is some(radios) and radio != sender and channel.hears(radio, sender) {
        expect block.quiet_until[k] == if radios.has(radio) { 9 } else { 8 }
      } else if is_busy != was_busy[radio] or not is_busy {
        expect block.quiet_until[k] == if was_busy[radio] { 7 } else { 0 }
      }

      was_busy[radio] = is_busy
    }

    for from, edit radios in intact {
      radios.retain(radio => {
        signal = channel.signal(from, radio)
        receiver.decodes(signal, totals[radio] - signal, rate)
      })
    }
  }
}

test "the running sums agree with adding everything up afresh" (steps: List<Step>, rate: Rate) {
  // The senders are spread over three blocks.
  line = along(List.filled_by(70, i => i * 37 % 150))
  compare_with_fresh_sums(line, steps.map(step => step * 13 + 1), rate)
}

test "the same holds where signals are too loud for 32 bits" (seed: u16, rate: Rate) {
  scenario = samples.unusual(seed)
  var rng = random.new(seed)
  senders = List.filled_by(60, _ => rng.below(min(scenario.radios.size, 2 + seed % 5)))
  compare_with_fresh_sums(scenario, senders, rate)
}
