// What's on the air at each radio. When a frame begins or ends, its sender's row of signals is
// added to the running sums or taken from them, so the cost doesn't depend on how many others are
// sending.
import masks
import ./channel { Block, Channel, Hearer, block_size }
import ./phy { Power, Rate }

const nobody = -1

type Sums = [Size; block_size]

pub type Air {
  totals: List<Sums>,  // The summed power at each radio.

  // A frame can only survive at a radio if it's stronger than all the rest together, so each radio
  // follows the last frame that began that way. Its peak is the highest total since then.
  following: List<Int>,
  peaks: List<Sums>,

  busy: List<u64>,                  // A bit for each radio whose total is enough to hear.
  pub readonly changed: List<u64>,  // The bits of `busy` that the last `begin` or `end` flipped.
}

pub fn Air.new(channel: Channel) -> Air {
  blocks = channel.block_count()
  Air {
    totals: List<Sums>.filled(blocks, [0; block_size]),
    following: List.filled(channel.radio_count(), nobody),
    peaks: List<Sums>.filled(blocks, [0; block_size]),
    busy: List.filled(blocks, u64(0)),
    changed: List.filled(blocks, u64(0)),
  }
}

pub fn Air.is_busy(self, radio: Size) -> Bool {
  ((@busy[radio / block_size] >> (radio % block_size)) & 1) == 1
}

pub simd fn Air.begin(edit self, channel: Channel, sender: Size) {
  for index, signals in channel.rows[sender] {
    busy = add_signals(edit @totals[index], edit @peaks[index], signals, channel.receiver.hearing)
    @changed[index] = busy ^ replace(edit @busy[index], busy)
  }

  for hearer in channel.hearers[sender] {
    (index, lane) = (hearer.radio / block_size, hearer.radio % block_size)
    total = @totals[index][lane]
    if 2 * hearer.signal > total {
      @following[hearer.radio] = sender
      @peaks[index][lane] = total
    }
  }
}

pub simd fn Air.end(edit self, channel: Channel, sender: Size) {
  for index, signals in channel.rows[sender] {
    busy = remove_signals(edit @totals[index], signals, channel.receiver.hearing)
    @changed[index] = busy ^ replace(edit @busy[index], busy)
  }
}

// Whether the frame that `sender` is sending has been decodable at `hearer` ever since it began.
pub fn Air.has_survived(self, channel: Channel, sender: Size, hearer: Hearer, rate: Rate) -> Bool {
  peak = @peaks[hearer.radio / block_size][hearer.radio % block_size]
  @following[hearer.radio] == sender
    and channel.receiver.decodes(hearer.signal, peak - hearer.signal, rate)
}

// These two return a bit for each radio of the block at which the air is then busy.
inline fn add_signals(edit totals: Sums, edit peaks: Sums, signals: Block, hearing: Power) -> u64 {
  for k in 0..block_size {
    totals[k] += signals[k]
    peaks[k] = max(peaks[k], totals[k])
  }

  masks.bitmask_x64(k => totals[k] >= hearing)
}

inline fn remove_signals(edit totals: Sums, signals: Block, hearing: Power) -> u64 {
  for k in 0..block_size { totals[k] -= signals[k] }
  masks.bitmask_x64(k => totals[k] >= hearing)
}
