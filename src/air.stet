// What's on the air at each radio. When a frame begins or ends, its sender's row of signals is
// added to the running sums or taken from them, so the cost doesn't depend on how many others are
// sending.
import masks
import ./channel { Channel }
import ./phy { Power, Rate }
import ./seating { block_size }

const nobody = -1

type Sums = [Size; block_size]

// A radio at which some sender's signal is strong enough to hear.
pub data Hearer { radio: Size, seat: Size, signal: Power }

pub type Air {
  pub readonly hearers: List<List<Hearer>>,  // For each sender, the other radios that hear it.
  totals: List<Sums>,                        // The summed power at each radio.

  // A frame can only survive at a radio if it's stronger than all the rest together, so each radio
  // follows the last frame that began that way. Its peak is the highest total since then.
  following: List<Int>,
  peaks: List<Sums>,

  busy: List<u32>,                  // A bit for each radio whose total is enough to hear.
  pub readonly changed: List<u32>,  // The bits of `busy` that the last `begin` or `end` flipped.
}

pub fn Air.new(channel: Channel) -> Air {
  blocks = channel.block_count()
  Air {
    hearers: List.filled_by(channel.radio_count(), sender => hearers_of(channel, sender)),
    totals: List<Sums>.filled(blocks, [0; block_size]),
    following: List.filled(channel.radio_count(), nobody),
    peaks: List<Sums>.filled(blocks, [0; block_size]),
    busy: List.filled(blocks, u32(0)),
    changed: List.filled(blocks, u32(0)),
  }
}

fn hearers_of(channel: Channel, sender: Size) -> List<Hearer> {
  var hearers = List<Hearer>()
  channel.each_signal(sender, (radio, signal) => {
    if radio != sender and channel.receiver.hears(signal) {
      hearers.push(Hearer { radio, seat: channel.seats[radio], signal })
    }
  })

  hearers.sorted_by(hearer => hearer.radio)
}

pub fn Air.is_busy(self, seat: Size) -> Bool {
  ((@busy[seat / block_size] >> (seat % block_size)) & 1) == 1
}

pub simd fn Air.begin(edit self, channel: Channel, sender: Size) {
  @add_row(channel, sender, 1)
  for hearer in @hearers[sender] {
    (index, lane) = (hearer.seat / block_size, hearer.seat % block_size)
    total = @totals[index][lane]
    if 2 * hearer.signal > total {
      @following[hearer.radio] = sender
      @peaks[index][lane] = total
    }
  }
}

pub simd fn Air.end(edit self, channel: Channel, sender: Size) { @add_row(channel, sender, -1) }

// Whether the frame that `sender` is sending has been decodable at `hearer` ever since it began.
pub fn Air.has_survived(self, channel: Channel, sender: Size, hearer: Hearer, rate: Rate) -> Bool {
  peak = @peaks[hearer.seat / block_size][hearer.seat % block_size]
  @following[hearer.radio] == sender
    and channel.receiver.decodes(hearer.signal, peak - hearer.signal, rate)
}

inline fn Air.add_row(edit self, channel: Channel, sender: Size, sign: Int) {
  row = channel.rows[channel.seats[sender]]
  for loud in row.loud {
    excess = loud.signal - channel.cap(loud.seat)
    @totals[loud.seat / block_size][loud.seat % block_size] += sign * excess
  }

  @changed.fill(0)
  for i, block in row.blocks {
    edit totals = @totals[block]
    edit peaks = @peaks[block]
    if i < row.near.size {
      for k in 0..block_size { totals[k] += sign * Int(row.near[i][k]) }
    } else {
      for k in 0..block_size { totals[k] += sign * Int(row.far[i - row.near.size][k]) }
    }

    if sign > 0 {
      for k in 0..block_size { peaks[k] = max(peaks[k], totals[k]) }
    }

    busy = masks.bitmask_x32(k => totals[k] >= channel.receiver.hearing)
    @changed[block] = busy ^ replace(edit @busy[block], busy)
  }
}
