// What's on the air at each seat, and what the radio there has made of it. When a frame begins or
// ends, its sender's row of signals is added to the running sums or taken from them, so the cost
// doesn't depend on how many others are sending.
import ./backoff { Due, Tick, not_due }
import ./channel { max_sum }
import ./medium { Beam, Hop, Medium, no_limit, unheard }
import ./packed { Faint, Packed, Wide }
import ./phy { Power, Rate }
import ./seating { block_size }

// The state of one block of seats.
pub data Block {
  totals: Wide,  // The summed power, with each signal capped.

  // A frame can only survive if it's stronger than all the rest together. So this is the highest
  // total since one began that way, and is too high for any other frame that's on the air.
  peaks: Wide,

  busy_from: Wide,  // The least total at which the air is busy.
  noticed_at: [Due; block_size],  // When busy air was first noticed since the counters settled.
  quiet_until: [Tick; block_size],  // The end of the last reservation, or of the last busy air.
  reserved_until: [Tick; block_size],  // The end of the last reservation between other radios.
}

// What the caps hide at one seat: the rest of its sum, and the true peak as far as it's known.
data Excess { total: Size = 0, peak: Size = 0 }

pub type Air {
  medium: read Medium,
  beams: [Beam],  // These three are the medium's, and save a load in each frame.
  faint: [[Faint]],
  limits: [Wide],
  pub blocks: List<Block>,
  excesses: List<Excess>,
}

pub fn Air.new(medium: Medium) -> Air {
  silent = Block {
    totals: [0; block_size],
    peaks: [0; block_size],
    busy_from: [busy_from(medium.channel.receiver.hearing, 0); block_size],
    noticed_at: [0; block_size],
    quiet_until: [0; block_size],
    reserved_until: [0; block_size],
  }

  Air {
    medium,
    beams: medium.beams,
    faint: medium.faint,
    limits: medium.limits,
    blocks: List.filled(medium.channel.block_count(), silent),
    excesses: List.filled(medium.channel.radio_count(), Excess {}),
  }
}

inline fn busy_from(hearing: Power, excess: Size) -> u32 {
  u32((hearing - excess).clamp(0, max_sum + 1))
}

pub inline fn Air.prefetch(self, sender: Int) { @beams.prefetch(sender) }

// `noticed_at` is when the radios at which this makes the air busy will notice. `has_faint` is
// the medium's, and is a parameter so that a caller can make it a constant.
pub inline fn Air.begin(edit self, sender: Size, noticed_at: Tick, has_faint: Bool) {
  beam = @beams[sender]
  if not beam.loud.is_empty() { @add_excesses(beam) }
  add_near(edit @blocks, beam.near_blocks(), beam.near, noticed_at)
  add_far(edit @blocks, beam.far_blocks(), beam.far, noticed_at)
  if has_faint {
    add_far(edit @blocks, beam.faint_blocks(), @faint[sender], noticed_at)
  }
}

// Returns whether a frame that's about to end has survived at the seat that it's meant for.
pub inline fn Air.judge(edit self, hop: Hop) -> Bool {
  if not @beams[hop.from].loud.is_empty() { @judge_loud(@beams[hop.from], hop.rate) }
  @blocks[hop.to / block_size].peaks[hop.to % block_size] < hop.limit
}

// Returns the seats at which a frame that has just been judged has survived.
pub fn Air.decoders(self, hop: Hop) -> List<Size> {
  beam = @beams[hop.from]
  var seats = List<Size>()
  for i, block in beam.near_blocks() {
    for k, limit in @limits[hop.limits + i] {
      if @blocks[block].peaks[k] < limit { seats.push(Int(block) * block_size + k) }
    }
  }

  seats
}

// The end of a frame, and how long those who decode it and those who only hear it keep quiet.
pub data Ending { now: Tick, if_decoded: Tick, if_garbled: Tick }

// Takes a frame that has just been judged off the air. Returns until when the air at its addressee
// is reserved by other radios.
pub inline fn Air.end(edit self, hop: Hop, ending: Ending, has_faint: Bool) -> Tick {
  beam = @beams[hop.from]
  reserved_until = @blocks[hop.to / block_size].reserved_until[hop.to % block_size]
  limits = @limits[hop.limits..][..beam.near.size]
  remove_near(edit @blocks, beam.near_blocks(), beam.near, limits, ending)
  remove_far(edit @blocks, beam.far_blocks(), beam.far, ending.now)
  if has_faint {
    remove_far(edit @blocks, beam.faint_blocks(), @faint[hop.from], ending.now)
  }

  if not beam.loud.is_empty() { @remove_excesses(beam) }
  @blocks[hop.to / block_size].reserved_until[hop.to % block_size] = reserved_until
  reserved_until
}

// Moves the origin of the ticks forward. A time before the new origin becomes the origin.
pub simd fn Air.shift(edit self, by: Tick) {
  for edit block in @blocks {
    for k in 0..block_size {
      noticed_at = block.noticed_at[k]
      block.noticed_at[k] = if noticed_at == not_due { not_due } else { max(noticed_at - by, 0) }
      block.quiet_until[k] = max(block.quiet_until[k] - by, 0)
      block.reserved_until[k] = max(block.reserved_until[k] - by, 0)
    }
  }
}

inline fn add_near(edit blocks: [Block], numbers: [u32], near: [Wide], noticed_at: Tick) {
  require numbers.size == near.size

  for i, signals in near {
    edit block = blocks[numbers[i]]
    var totals = copy block.totals, peaks = copy block.peaks
    for k in 0..block_size { totals[k] += signals[k] }
    for k in 0..block_size {
      peaks[k] = if signals[k] > block.totals[k] { totals[k] } else { max(peaks[k], totals[k]) }
    }

    block.rise(totals, peaks, noticed_at)
  }
}

inline fn add_far<T: Packed>(edit blocks: [Block], numbers: [u32], far: [T], noticed_at: Tick) {
  require numbers.size == far.size

  for i, packed in far {
    signals = packed.widened()
    edit block = blocks[numbers[i]]
    var totals = copy block.totals, peaks = copy block.peaks
    for k in 0..block_size { totals[k] += signals[k] }
    for k in 0..block_size { peaks[k] = max(peaks[k], totals[k]) }
    block.rise(totals, peaks, noticed_at)
  }
}

inline fn Block.rise(edit self, totals: Wide, peaks: Wide, noticed_at: Tick) {
  var noticed = @noticed_at
  for k in 0..block_size {
    noticed[k] = if totals[k] >= @busy_from[k] { min(noticed[k], noticed_at) } else { noticed[k] }
  }

  @totals = totals
  @peaks = peaks
  @noticed_at = noticed
}

inline fn remove_near(
  edit blocks: [Block],
  numbers: [u32],
  near: [Wide],
  limits: [Wide],
  ending: Ending,
) {
  require numbers.size == near.size, limits.size == near.size

  for i, signals in near {
    edit block = blocks[numbers[i]]
    var totals = block.totals, quiet = block.quiet_until, reserved = block.reserved_until
    for k in 0..block_size {
      is_decoded = block.peaks[k] < limits[i][k]
      if_busy: Tick = if totals[k] >= block.busy_from[k] { ending.now } else { 0 }
      if_heard = if limits[i][k] != unheard { ending.if_garbled } else { if_busy }
      quiet[k] = max(quiet[k], if is_decoded { ending.if_decoded } else { if_heard })
      reserved[k] = if is_decoded { max(reserved[k], ending.if_decoded) } else { reserved[k] }
    }

    for k in 0..block_size { totals[k] -= signals[k] }
    block.totals = totals
    block.quiet_until = quiet
    block.reserved_until = reserved
  }
}

inline fn remove_far<T: Packed>(edit blocks: [Block], numbers: [u32], far: [T], now: Tick) {
  require numbers.size == far.size

  for i, packed in far {
    signals = packed.widened()
    edit block = blocks[numbers[i]]
    var totals = block.totals, quiet = block.quiet_until
    for k in 0..block_size {
      quiet[k] = if totals[k] >= block.busy_from[k] { max(quiet[k], now) } else { quiet[k] }
    }

    for k in 0..block_size { totals[k] -= signals[k] }
    block.totals = totals
    block.quiet_until = quiet
  }
}

// The rest is for loud signals, which are rare. While one is on the air at a seat, nothing quieter
// can survive there, and its block's peak only covers the time since the excess last changed.

// This comes before the signals are added to the blocks, which then take their totals as peaks.
fn Air.add_excesses(edit self, beam: Beam) {
  hearing = @medium.channel.receiver.hearing
  for loud in beam.loud {
    edit block = @blocks[loud.seat / block_size]
    edit excess = @excesses[loud.seat]
    k = loud.seat % block_size
    is_strongest = loud.signal() > excess.total + block.totals[k]
    excess.peak = Int(not is_strongest) * max(excess.peak, excess.total + block.peaks[k])
    excess.total += loud.excess
    block.peaks[k] = 0
    block.busy_from[k] = busy_from(hearing, excess.total)
  }
}

// Where the frame is lost, this makes the block's peak too high for it.
fn Air.judge_loud(edit self, beam: Beam, rate: Rate) {
  receiver = @medium.channel.receiver
  for loud in beam.loud {
    edit peak = @blocks[loud.seat / block_size].peaks[loud.seat % block_size]
    edit excess = @excesses[loud.seat]
    excess.peak = max(excess.peak, excess.total + peak)
    if not receiver.decodes(loud.signal(), excess.peak - loud.signal(), rate) { peak = no_limit }
  }
}

fn Air.remove_excesses(edit self, beam: Beam) {
  hearing = @medium.channel.receiver.hearing
  for loud in beam.loud {
    edit block = @blocks[loud.seat / block_size]
    edit excess = @excesses[loud.seat]
    k = loud.seat % block_size
    excess.total -= loud.excess
    block.peaks[k] = if excess.total > 0 { block.totals[k] } else { block.peaks[k] }
    block.busy_from[k] = busy_from(hearing, excess.total)
  }
}
