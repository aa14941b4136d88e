import ./scenario

// Radios in a line, at these distances from its start.
fn channel_along(meters: [Int]) -> Channel {
  Channel(scenario.parse(List.filled_by(meters.size, i => "radio r{i} {meters[i]} 0").join("\n")))
}

fn Air.survives_at(self, channel: Channel, sender: Size, radio: Size, rate: Rate) -> Bool {
  @hearers[sender].any(
    hearer => hearer.radio == radio and @has_survived(channel, sender, hearer, rate)
  )
}

test "interference that's harmless alone ruins a frame when it's summed, even for a moment" {
  channel = channel_along([0, 20, -36, 36])
  var air = Air(channel)
  air.begin(channel, 1)
  for other in [2, 3] {
    air.begin(channel, other)
    air.end(channel, other)
  }

  expect air.survives_at(channel, 1, 0, :mbit6)
  for other in [2, 3] { air.begin(channel, other) }
  for other in [2, 3] { air.end(channel, other) }
  expect not air.survives_at(channel, 1, 0, :mbit6)
}

test "signals too weak to hear can add up to busy air" {
  channel = channel_along([0, -55, 55])
  var air = Air(channel)
  air.begin(channel, 1)
  expect not air.is_busy(0)
  air.begin(channel, 2)
  expect air.is_busy(0)
}

// Each step starts or stops one of six senders, which are spread over two blocks.
type Step = Int where 0 <= it < 6

test "the running sums agree with adding everything up afresh" (steps: List<Step>, rate: Rate) {
  channel = channel_along(List.filled_by(70, i => i * 37 % 150))
  var air = Air(channel)
  var intact = Map<Int, List<Int>>()  // For each sender, the radios that can still decode it.
  var was_busy = List.filled(70, false)
  for step in steps {
    sender = step * 13 + 1
    if intact.swap_remove(sender) is none {
      intact[sender] = List.filled_by(70, i => i).filter(radio => radio != sender)
      air.begin(channel, sender)
    } else {
      air.end(channel, sender)
    }

    totals = List.filled_by(70, radio => intact.keys().sum(from => channel.signal(from, radio)))
    for radio, total in totals {
      is_busy = total >= channel.receiver.hearing
      seat = Int(channel.seats[radio])
      expect air.totals[seat / 32][seat % 32] == total
      expect air.is_busy(seat) == is_busy
      expect ((air.changed[seat / 32] >> (seat % 32)) & 1) == u32(is_busy != was_busy[radio])
      was_busy[radio] = is_busy
    }

    for from, edit radios in intact {
      radios.retain(radio => {
        signal = channel.signal(from, radio)
        channel.receiver.decodes(signal, totals[radio] - signal, rate)
      })

      expect radios
        == air.hearers[from]
          .filter(hearer => air.has_survived(channel, from, hearer, rate))
          .map(hearer => hearer.radio)
    }
  }
}
