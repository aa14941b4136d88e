// How strongly each radio's signal arrives at each other radio.
import masks
import ./packed { Wide }
import ./phy { Power, Receiver }
import ./propagation { Survey }
import ./row { Row, cap_at }
import ./scenario { Scenario }
import ./seating { block_size }
import ./shadows { Site }

const senders_per_task = 32

// The signals in the rows' blocks add up to no more than this at any seat.
pub const max_sum = u32.max_value() - 1

pub const max_cap = 1 << 31

pub type Channel {
  pub readonly receiver: Receiver,
  pub readonly seats: List<u32>,   // For each radio.
  pub readonly radios: List<u32>,  // For each seat.
  pub readonly rows: List<Row>,    // For each seat.
  pub readonly caps: List<Wide>,   // For each block.
}
  claim @receiver.hearing > 0 and @caps.size == @rows.size.ceil_div(block_size)
  claim are_low(@caps)
  claim every row in @rows {
    is_capped(row, @caps) and is_heard_near(row, @receiver, @caps.size)
  }

spec fn are_low(caps: [Wide]) -> Bool {
  every block in caps {
    every k in 0..block_size { block[k] <= max_cap }
  }
}

spec fn is_capped(row: Row, caps: [Wide]) -> Bool {
  every seat: Size { row.is_capped(seat, cap_at(caps, seat)) }
}

spec fn is_heard_near(row: Row, receiver: Receiver, block_count: Size) -> Bool {
  every seat: Size {
    seat >= block_count * block_size or row.is_near(seat) or row.signal_at(seat) < receiver.hearing
  }
}

// Faint blocks take a loop of their own in each frame, which costs time unless the rows have
// outgrown the processor's cache. So they're kept apart if there are more than `many` radios.
pub fn Channel.new(scenario: Scenario, many: Size = 1024) -> Channel {
  receiver = Receiver {
    noise: phy.power_of(scenario.noise_dbm),
    hearing: phy.power_of(scenario.hearing_dbm),
  }

  if receiver.hearing == 0 { panic("a scenario's hearing is at least -110 dBm") }
  count = scenario.radios.size
  radios = seating.arrange(scenario.radios.map(radio => radio.place))
  var seats = List.filled(count, u32(0))
  for seat, radio in radios { seats[radio] = u32(seat) }

  var rows = measure(scenario, radios, receiver, many)
  caps = choose_caps(rows)
  rows.parallel_chunks(senders_per_task, (first, edit part) => {
    invariant every row in rows { is_heard_near(row, receiver, caps.size) }
    invariant every i in 0..min(first, rows.size) { is_capped(rows[i], caps) }

    // allow(slow-guard): apply visits each loud signal anyway.
    for edit row in part { row.apply(caps) }
  })

  Channel { receiver, seats, radios, rows, caps }
}

fn measure(scenario: Scenario, radios: [u32], receiver: Receiver, many: Size) -> List<Row> {
  claim result.size == radios.size
  claim every row in result {
    is_heard_near(row, receiver, radios.size.ceil_div(block_size))
  }

  // Far signals can't be capped, so they're left half of the room in a sum.
  count = radios.size
  far_below = min(min(receiver.hearing, 1 << 16), Int(max_sum) / 2 / max(count, 1))
  faint_below = if count > many { 1 << 8 } else { 0 }
  site = Site(radios.map(radio => scenario.radios[radio].place), scenario.walls)
  var rows = List.filled(count, Row.empty())
  rows.parallel_chunks(senders_per_task, (first, edit part) => {
    invariant every i in 0..min(first, rows.size) {
      is_heard_near(rows[i], receiver, count.ceil_div(block_size))
    }

    var survey = Survey(site), signals = List.filled(count.round_up(block_size), 0)
    for i, edit row in part {
      invariant signals.size == count.ceil_div(block_size) * block_size
      invariant every j in 0..i { is_heard_near(part[j], receiver, count.ceil_div(block_size)) }

      survey.measure(scenario, site, scenario.radios[radios[first + i]], edit signals[..count])

      // A radio's own signal drowns anything else, which is why it can't receive while it sends.
      signals[first + i] = phy.one_milliwatt
      row = Row.pack(signals, far_below, faint_below)
    }
  })

  rows
}

// Halves each seat's cap until its sum would fit even if everyone sent at once.
simd fn choose_caps(rows: [Row]) -> List<Wide> {
  claim result.size == rows.size.ceil_div(block_size) and are_low(result)

  block_count = rows.size.ceil_div(block_size)
  var caps = List<Wide>.filled(block_count, [max_cap; block_size])
  var far_sums = List.filled(block_count, [u32(0); block_size])
  for row in rows {
    for i in row.near.size..row.blocks.size {
      signals = row.held(i)
      edit sums = far_sums[row.blocks[i]]
      for k in 0..block_size { sums[k] += signals[k] }
    }
  }

  loop {
    var near_sums = List.filled(block_count, [0; block_size]), all_fit = true
    for row in rows {
      for i, signals in row.near {
        block = row.blocks[i]
        for k in 0..block_size { near_sums[block][k] += min(signals[k], caps[block][k]) }
      }
    }

    for block, sums in near_sums {
      for k, sum in sums {
        if sum + far_sums[block][k] <= max_sum { continue }
        caps[block][k] /= 2
        all_fit = false
      }
    }

    if all_fit { return caps }
  }
}

pub fn Channel.radio_count(self) -> Size { @rows.size }

pub fn Channel.block_count(self) -> Size { @caps.size }

pub fn Channel.cap(self, seat: Size) -> u32 { @caps[seat / block_size][seat % block_size] }

pub fn Channel.signal(self, from: Size, at: Size) -> Power {
  claim result == @rows[@seats[from]].signal_at(@seats[at])

  @rows[@seats[from]].signal(@seats[at])
}

pub fn Channel.hears(self, listener: Size, sender: Size) -> Bool {
  @receiver.hears(@signal(sender, listener))
}

// For each seat, a strength below which signals are of no interest.
pub type Floors { blocks: List<Wide> }

// `weakest` has a strength for each radio.
pub fn Channel.floors(self, weakest: [Int]) -> Floors {
  var blocks = List<Wide>.filled(@block_count(), [u32.max_value(); block_size])
  for seat, radio in @radios {
    blocks[seat / block_size][seat % block_size] = u32(min(weakest[radio], @cap(seat)))
  }

  Floors { blocks }
}

// Visits the radios, itself included, at which the sender's signal is at least the floor, with its
// strength at each. It may also visit some where the signal is loud and yet below the floor.
pub inline fn Channel.each_signal(self, sender: Size, floors: Floors, visit: fn(Size, Power)) {
  row = @rows[@seats[sender]]
  for i, block in row.blocks {
    held = row.held(i)
    least = floors.blocks[block]
    var lanes: u64 = masks.bitmask_x32(k => held[k] >= least[k])
    while lanes != 0 {
      k = masks.first_set_bit(lanes)
      lanes = masks.clear_first_set_bit(lanes)
      seat = Int(block) * block_size + k
      visit(@radios[seat], if held[k] < @cap(seat) { held[k] } else { row.uncapped(seat, held[k]) })
    }
  }
}
