// How strongly each radio's signal arrives at each other radio.
import masks
import ./packed { Wide }
import ./phy { Power, Receiver }
import ./propagation { Survey }
import ./row { Row, cap_at, position }
import ./scenario { Scenario }
import ./seating { block_size }
import ./shadows { Site }

const senders_per_task = 32

// The signals in the rows' blocks add up to no more than this at any seat.
pub const max_sum = u32.max_value() - 1

pub const max_cap = 1 << 31

pub type Channel {
  pub readonly receiver: Receiver,
  pub readonly seats: List<u32>,   // For each radio.
  pub readonly radios: List<u32>,  // For each seat.
  pub readonly rows: List<Row>,    // For each seat.
  pub readonly caps: List<Wide>,   // For each block.
}
  claim @receiver.hearing > 0 and @caps.size == @rows.size.ceil_div(block_size)
  claim @rows.size <= u32.max_value()
  claim are_low(@caps)
  claim every seat in 0..@caps.size * block_size { sum_fits(@rows, seat) }
  claim every row in @rows {
    is_capped(row, @caps) and is_heard_near(row, @receiver, @caps.size)
  }

// The seat's 32 bits would do even if everyone sent at once.
pub spec fn sum_fits(rows: [Row], seat: Size) -> Bool {
  rows.sum(row => row.held_at(seat)) <= max_sum
}

spec fn are_low(caps: [Wide]) -> Bool {
  every block in caps {
    every k in 0..block_size { block[k] <= max_cap }
  }
}

spec fn is_capped(row: Row, caps: [Wide]) -> Bool {
  every seat: Size { row.is_capped(seat, cap_at(caps, seat)) }
}

spec fn is_lowered(row: Row, before: Row, caps: [Wide]) -> Bool {
  every seat: Size {
    row.held_at(seat) == before.held_under(seat, cap_at(caps, seat))
  }
}

// Whoever hears the row's sender is in one of its near blocks.
spec fn is_heard_near(row: Row, receiver: Receiver, block_count: Size) -> Bool {
  every seat: Size {
    seat >= block_count * block_size or row.is_near(seat) or row.signal_at(seat) < receiver.hearing
  }
}

// Faint blocks take a loop of their own in each frame, which costs time unless the rows have
// outgrown the processor's cache. So they're kept apart if there are more than `many` radios.
pub fn Channel.new(scenario: Scenario, many: Size = 1024) -> Channel {
  receiver = Receiver {
    noise: phy.power_of(scenario.noise_dbm),
    hearing: phy.power_of(scenario.hearing_dbm),
  }

  if receiver.hearing == 0 { panic("a scenario's hearing is at least -110 dBm") }
  count = scenario.radios.size
  radios = seating.arrange(scenario.radios.map(radio => radio.place))
  var seats = List.filled(count, u32(0))
  for seat, radio in radios { seats[radio] = u32(seat) }

  if radios.size > u32.max_value() { panic("a seat's number has 32 bits") }
  var rows = measure(scenario, radios, receiver, many)
  caps = choose_caps(rows)
  spec uncapped = rows
  rows.parallel_chunks(senders_per_task, (first, edit part) => {
    invariant every i in 0..min(first, rows.size) { is_lowered(rows[i], uncapped[i], caps) }
    invariant every row in rows { is_heard_near(row, receiver, caps.size) }
    invariant every i in 0..min(first, rows.size) { is_capped(rows[i], caps) }

    // allow(slow-guard): apply visits each loud signal anyway.
    for edit row in part { row.apply(caps) }
  })

  prove every seat in 0..caps.size * block_size {
    rows.map(row => row.held_at(seat))
      == uncapped.map(row => row.held_under(seat, cap_at(caps, seat)))
  }

  Channel { receiver, seats, radios, rows, caps }
}

fn measure(scenario: Scenario, radios: [u32], receiver: Receiver, many: Size) -> List<Row> {
  claim result.size == radios.size
  claim every row in result {
    is_heard_near(row, receiver, radios.size.ceil_div(block_size))
  }

  // Far signals can't be capped, so they're left half of the room in a sum.
  count = radios.size
  far_below = min(min(receiver.hearing, 1 << 16), Int(max_sum) / 2 / max(count, 1))
  faint_below = if count > many { 1 << 8 } else { 0 }
  site = Site(radios.map(radio => scenario.radios[radio].place), scenario.walls)
  var rows = List.filled(count, Row.empty())
  rows.parallel_chunks(senders_per_task, (first, edit part) => {
    invariant every i in 0..min(first, rows.size) {
      is_heard_near(rows[i], receiver, count.ceil_div(block_size))
    }

    var survey = Survey(site), signals = List.filled(count.round_up(block_size), 0)
    for i, edit row in part {
      invariant signals.size == count.ceil_div(block_size) * block_size
      invariant every j in 0..i { is_heard_near(part[j], receiver, count.ceil_div(block_size)) }

      survey.measure(scenario, site, scenario.radios[radios[first + i]], edit signals[..count])

      // A radio's own signal drowns anything else, which is why it can't receive while it sends.
      signals[first + i] = phy.one_milliwatt
      row = Row.pack(signals, far_below, faint_below)
    }
  })

  rows
}

// Halves each seat's cap until its sum would fit even if everyone sent at once.
simd fn choose_caps(rows: [Row]) -> List<Wide> {
  claim result.size == rows.size.ceil_div(block_size) and are_low(result)
  claim every seat in 0..result.size * block_size {
    rows.sum(row => row.held_under(seat, cap_at(result, seat))) <= max_sum
  }

  block_count = rows.size.ceil_div(block_size)
  var caps = List<Wide>.filled(block_count, [max_cap; block_size])
  far_sums = add_far(rows, block_count)
  loop {
    invariant caps.size == block_count and are_low(caps)

    near_sums = add_near(rows, caps)
    spec tried = caps
    var all_fit = true
    for block, sums in near_sums {
      invariant are_low(caps)
      invariant if all_fit {
        caps == tried and every b in 0..block {
          every k in 0..block_size { near_sums[b][k] + far_sums[b][k] <= max_sum }
        }
      }

      for k, sum in sums {
        if sum + far_sums[block][k] <= max_sum { continue }
        caps[block][k] /= 2
        all_fit = false
      }
    }

    prove every seat in 0..block_count * block_size {
      cap = cap_at(tried, seat)
      rows.sum(row => row.held_under(seat, cap))
        == rows.sum(row => near_part(row, seat, cap)) + rows.sum(row => far_part(row, seat))
    }

    if all_fit { return caps }
  }
}

spec fn far_part(row: Row, seat: Size) -> Int {
  if row.is_near(seat) { 0 } else { row.held_at(seat) }
}

spec fn near_part(row: Row, seat: Size, cap: Int) -> Int {
  if row.is_near(seat) { min(row.held_at(seat), cap) } else { 0 }
}

inline fn add_far(rows: [Row], block_count: Size) -> List<Wide> {
  claim result.size == block_count
  claim every seat in 0..block_count * block_size {
    result[seat / block_size][seat % block_size] == rows.sum(row => far_part(row, seat))
  }

  var sums = List.filled(block_count, [u32(0); block_size])
  for row in rows { add_far_row(row, edit sums) }

  sums
}

inline fn add_far_row(row: Row, edit sums: [Wide]) {
  claim every seat in 0..sums.size * block_size {
    (b, k) = (seat / block_size, seat % block_size)
    sums[b][k] == (old sums)[b][k] + far_part(row, seat)
  }

  for i in row.near.size..row.blocks.size {
    invariant every seat in 0..sums.size * block_size {
      (b, k) = (seat / block_size, seat % block_size)
      sums[b][k]
        == (old sums)[b][k] + if position(row.blocks, seat) < i { far_part(row, seat) } else { 0 }
    }

    signals = row.held(i)
    edit block = sums[row.blocks[i]]
    for k in 0..block_size { block[k] += signals[k] }
  }
}

inline fn add_near(rows: [Row], caps: [Wide]) -> List<[Int; block_size]> {
  claim result.size == caps.size
  claim every seat in 0..caps.size * block_size {
    result[seat / block_size][seat % block_size]
      == rows.sum(row => near_part(row, seat, cap_at(caps, seat)))
  }

  var sums = List.filled(caps.size, [0; block_size])
  for row in rows { add_near_row(row, edit sums, caps) }

  sums
}

inline fn add_near_row(row: Row, edit sums: [[Int; block_size]], caps: [Wide]) {
  claim every seat in 0..sums.size * block_size {
    (b, k) = (seat / block_size, seat % block_size)
    sums[b][k] == (old sums)[b][k] + near_part(row, seat, cap_at(caps, seat))
  }

  for i, signals in row.near {
    invariant every seat in 0..sums.size * block_size {
      (b, k) = (seat / block_size, seat % block_size)
      sums[b][k]
        == (old sums)[b][k]
          + if position(row.blocks, seat) < i {
            near_part(row, seat, cap_at(caps, seat))
          } else {
            0
          }
    }

    block = row.blocks[i]
    for k in 0..block_size { sums[block][k] += min(signals[k], caps[block][k]) }
  }
}

pub fn Channel.radio_count(self) -> Size { @rows.size }

pub fn Channel.block_count(self) -> Size { @caps.size }

pub fn Channel.cap(self, seat: Size) -> u32 { @caps[seat / block_size][seat % block_size] }

pub fn Channel.signal(self, from: Size, at: Size) -> Power {
  claim result == @rows[@seats[from]].signal_at(@seats[at])

  @rows[@seats[from]].signal(@seats[at])
}

pub fn Channel.hears(self, listener: Size, sender: Size) -> Bool {
  @receiver.hears(@signal(sender, listener))
}

// For each seat, a strength below which signals are of no interest.
pub type Floors { blocks: List<Wide> }

// `weakest` has a strength for each radio.
pub fn Channel.floors(self, weakest: [Int]) -> Floors {
  var blocks = List<Wide>.filled(@block_count(), [u32.max_value(); block_size])
  for seat, radio in @radios {
    blocks[seat / block_size][seat % block_size] = u32(min(weakest[radio], @cap(seat)))
  }

  Floors { blocks }
}

// Visits the radios, itself included, at which the sender's signal is at least the floor, with its
// strength at each. It may also visit some where the signal is loud and yet below the floor.
pub inline fn Channel.each_signal(self, sender: Size, floors: Floors, visit: fn(Size, Power)) {
  row = @rows[@seats[sender]]
  for i, block in row.blocks {
    held = row.held(i)
    least = floors.blocks[block]
    var lanes: u64 = masks.bitmask_x32(k => held[k] >= least[k])
    while lanes != 0 {
      k = masks.first_set_bit(lanes)
      lanes = masks.clear_first_set_bit(lanes)
      seat = Int(block) * block_size + k
      visit(@radios[seat], if held[k] < @cap(seat) { held[k] } else { row.uncapped(seat, held[k]) })
    }
  }
}
