// How strongly each radio's signal arrives at each other radio. Every signal is exact, but a row
// leaves out the blocks that it doesn't reach, and has 16 or 8 bits a seat in those where it's
// weak.
import masks
import ./packed { Faint, Far, Wide }
import ./phy { Power, Receiver }
import ./propagation { Survey }
import ./scenario { Scenario }
import ./seating { block_size }
import ./shadows { Site }

const senders_per_task = 32

// The signals in the rows' blocks add up to no more than this at any seat.
pub const max_sum = u32.max_value() - 1

// A signal that's above its seat's cap. Its block only holds the cap.
pub data Loud { seat: u32, cap: u32, excess: Power }

pub inline fn Loud.signal(self) -> Power { @cap + @excess }

// One sender's signals. Whoever hears it is in a near block.
pub data Row {
  blocks: List<u32> = [],  // The number of each near block, then of each far one, and so on.
  near: List<Wide> = [],
  far: List<Far> = [],
  faint: List<Faint> = [],
  loud: List<Loud> = [],  // In order, and including the sender's own seat.
}

pub type Channel {
  pub readonly receiver: Receiver,
  pub readonly seats: List<u32>,   // For each radio.
  pub readonly radios: List<u32>,  // For each seat.
  pub readonly rows: List<Row>,    // For each seat.
  pub readonly caps: List<Wide>,   // For each block.
}

// Faint blocks take a loop of their own in each frame, which costs time unless the rows have
// outgrown the processor's cache. So they're kept apart if there are more than `many` radios.
pub fn Channel.new(scenario: Scenario, many: Size = 1024) -> Channel {
  receiver = Receiver {
    noise: phy.power_of(scenario.noise_dbm),
    hearing: phy.power_of(scenario.hearing_dbm),
  }

  count = scenario.radios.size
  radios = seating.arrange(scenario.radios.map(radio => radio.place))
  var seats = List.filled(count, u32(0))
  for seat, radio in radios { seats[radio] = u32(seat) }

  // Far signals can't be capped, so they're left half of the room in a sum.
  far_below = min(min(receiver.hearing, 1 << 16), Int(max_sum) / 2 / max(count, 1))
  faint_below = if count > many { 1 << 8 } else { 0 }
  site = Site(radios.map(radio => scenario.radios[radio].place), scenario.walls)
  var rows = List.filled(count, Row {})
  rows.parallel_chunks(senders_per_task, (first, edit part) => {
    var survey = Survey(site), signals = List.filled(count.round_up(block_size), 0)
    for i, edit row in part {
      survey.measure(scenario, site, scenario.radios[radios[first + i]], edit signals[..count])

      // A radio's own signal drowns anything else, which is why it can't receive while it sends.
      signals[first + i] = phy.one_milliwatt
      row = pack(signals, far_below, faint_below)
    }
  })

  caps = choose_caps(rows)
  rows.parallel_chunks(senders_per_task, (_, edit part) => {
    for edit row in part { row.apply(caps) }
  })

  Channel { receiver, seats, radios, rows, caps }
}

// Until the caps are known, a signal is loud if 32 bits can't hold it.
const too_loud = u32.max_value()

simd fn pack(signals: [Int], far_below: Int, faint_below: Int) -> Row {
  var near = List<u32>(), far = List<u32>(), faint = List<u32>()
  for block in 0..signals.size / block_size {
    var strongest = 0
    for signal in signals.chunk(block, block_size) { strongest = max(strongest, signal) }
    if strongest >= far_below {
      near.push(u32(block))
    } else if strongest >= max(faint_below, 1) {
      far.push(u32(block))
    } else if strongest > 0 {
      faint.push(u32(block))
    }
  }

  var row = Row {
    blocks: near + far + faint,
    near: List<Wide>.filled(near.size, [0; block_size]),
    far: far.map(block => Far.of(signals.chunk(block, block_size))),
    faint: faint.map(block => Faint.of(signals.chunk(block, block_size))),
  }

  row.blocks.shrink_to_fit()
  for i, block in near {
    for k, signal in signals.chunk(block, block_size) {
      row.near[i][k] = u32(min(signal, too_loud))
      if signal >= too_loud {
        row.loud.push(Loud { seat: block * block_size + u32(k), cap: 0, excess: signal })
      }
    }
  }

  row
}

// Returns what the row holds for `blocks[i]`.
pub inline fn Row.held(self, i: Size) -> Wide {
  if i < @near.size { return @near[i] }
  far = i - @near.size
  if far < @far.size { @far[far].widened() } else { @faint[far - @far.size].widened() }
}

// Halves each seat's cap until its sum would fit even if everyone sent at once.
simd fn choose_caps(rows: [Row]) -> List<Wide> {
  block_count = rows.size.ceil_div(block_size)
  var caps = List<Wide>.filled(block_count, [1 << 31; block_size])
  var far_sums = List.filled(block_count, [u32(0); block_size])
  for row in rows {
    for i in row.near.size..row.blocks.size {
      signals = row.held(i)
      edit sums = far_sums[row.blocks[i]]
      for k in 0..block_size { sums[k] += signals[k] }
    }
  }

  loop {
    var near_sums = List.filled(block_count, [0; block_size]), all_fit = true
    for row in rows {
      for i, signals in row.near {
        block = row.blocks[i]
        for k in 0..block_size { near_sums[block][k] += min(signals[k], caps[block][k]) }
      }
    }

    for block, sums in near_sums {
      for k, sum in sums {
        if sum + far_sums[block][k] <= max_sum { continue }
        caps[block][k] /= 2
        all_fit = false
      }
    }

    if all_fit { return caps }
  }
}

fn Row.apply(edit self, caps: [Wide]) {
  for i, edit signals in @near {
    block = Int(@blocks[i])
    for k, edit signal in signals {
      cap = caps[block][k]
      if cap < signal < too_loud {
        @loud.push(Loud { seat: u32(block * block_size + k), cap: 0, excess: signal })
      }

      signal = min(signal, cap)
    }
  }

  for edit loud in @loud {
    loud.cap = caps[loud.seat / block_size][loud.seat % block_size]
    loud.excess -= loud.cap
  }

  @loud.sort_by_int(loud => loud.seat)
  @loud.shrink_to_fit()
}

// Returns which of the near blocks holds a seat.
pub fn Row.find_near(self, seat: Size) -> Size? {
  @blocks[..@near.size].find(u32(seat / block_size))
}

pub fn Channel.radio_count(self) -> Size { @rows.size }

pub fn Channel.block_count(self) -> Size { @caps.size }

pub fn Channel.cap(self, seat: Size) -> u32 { @caps[seat / block_size][seat % block_size] }

// Returns the whole of a signal, given what a near block holds of it.
pub fn Channel.uncapped(self, row: Row, seat: Size, held: u32) -> Power {
  if held < @cap(seat) { return held }
  at = row.loud.partition_point(loud => loud.seat < seat)
  if row.loud.get(at) is some(loud) and loud.seat == seat { loud.signal() } else { held }
}

pub fn Channel.signal(self, from: Size, at: Size) -> Power {
  (row, seat) = (@rows[@seats[from]], Int(@seats[at]))
  if row.find_near(seat) is some(i) { return @uncapped(row, seat, row.near[i][seat % block_size]) }
  i = row.blocks.find(u32(seat / block_size)) else return 0
  row.held(i)[seat % block_size]
}

pub fn Channel.hears(self, listener: Size, sender: Size) -> Bool {
  @receiver.hears(@signal(sender, listener))
}

// For each seat, a strength below which signals are of no interest.
pub type Floors { blocks: List<Wide> }

// `weakest` has a strength for each radio.
pub fn Channel.floors(self, weakest: [Int]) -> Floors {
  var blocks = List<Wide>.filled(@block_count(), [u32.max_value(); block_size])
  for seat, radio in @radios {
    blocks[seat / block_size][seat % block_size] = u32(min(weakest[radio], @cap(seat)))
  }

  Floors { blocks }
}

// Visits the radios, itself included, at which the sender's signal is at least the floor, with its
// strength at each. It may also visit some where the signal is loud and yet below the floor.
pub inline fn Channel.each_signal(self, sender: Size, floors: Floors, visit: fn(Size, Power)) {
  row = @rows[@seats[sender]]
  for i, block in row.blocks {
    held = row.held(i)
    least = floors.blocks[block]
    var lanes: u64 = masks.bitmask_x32(k => held[k] >= least[k])
    while lanes != 0 {
      k = masks.first_set_bit(lanes)
      lanes = masks.clear_first_set_bit(lanes)
      seat = Int(block) * block_size + k
      visit(@radios[seat], @uncapped(row, seat, held[k]))
    }
  }
}
