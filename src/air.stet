// What's on the air at each seat, and what the radio there has made of it. When a frame begins or
// ends, its sender's row of signals is added to the running sums or taken from them, so the cost
// doesn't depend on how many others are sending.
import ./backoff { Due, Tick, not_due }
import ./block { Block, Ending, add_far, add_near, remove_far, remove_near }
import ./channel { max_sum }
import ./medium { Beam, Hop, Medium, no_limit }
import ./packed { Faint, Wide }
import ./phy { Power, Rate }
import ./seating { block_size }

// What the caps hide at one seat: the rest of its sum, and the true peak as far as it's known.
data Excess { total: Size = 0, peak: Size = 0 }

pub type Air {
  medium: read Medium,
  beams: [Beam],  // These three are the medium's, and save a load in each frame.
  faint: [[Faint]],
  limits: [Wide],
  pub blocks: List<Block>,
  excesses: List<Excess>,
}

pub fn Air.new(medium: Medium) -> Air {
  silent = Block {
    totals: [0; block_size],
    peaks: [0; block_size],
    busy_from: [busy_from(medium.channel.receiver.hearing, 0); block_size],
    noticed_at: [0; block_size],
    quiet_until: [0; block_size],
    reserved_until: [0; block_size],
  }

  Air {
    medium,
    beams: medium.beams,
    faint: medium.faint,
    limits: medium.limits,
    blocks: List.filled(medium.channel.block_count(), silent),
    excesses: List.filled(medium.channel.radio_count(), Excess {}),
  }
}

inline fn busy_from(hearing: Power, excess: Size) -> u32 {
  u32((hearing - excess).clamp(0, max_sum + 1))
}

pub inline fn Air.prefetch(self, sender: Int) { @beams.prefetch(sender) }

// `noticed_at` is when the radios at which this makes the air busy will notice. `has_faint` is
// the medium's, and is a parameter so that a caller can make it a constant.
pub inline fn Air.begin(edit self, sender: Size, noticed_at: Tick, has_faint: Bool) {
  beam = @beams[sender]
  if not beam.loud.is_empty() { @add_excesses(beam) }
  add_near(edit @blocks, beam.near_blocks(), beam.near, noticed_at)
  add_far(edit @blocks, beam.far_blocks(), beam.far, noticed_at)
  if has_faint {
    add_far(edit @blocks, beam.faint_blocks(), @faint[sender], noticed_at)
  }
}

// Returns whether a frame that's about to end has survived at the seat that it's meant for.
pub inline fn Air.judge(edit self, hop: Hop) -> Bool {
  if not @beams[hop.from].loud.is_empty() { @judge_loud(@beams[hop.from], hop.rate) }
  @blocks[hop.to / block_size].peaks[hop.to % block_size] < hop.limit
}

// Returns the seats at which a frame that has just been judged has survived.
pub fn Air.decoders(self, hop: Hop) -> List<Size> {
  beam = @beams[hop.from]
  var seats = List<Size>()
  for i, block in beam.near_blocks() {
    for k, limit in @limits[hop.limits + i] {
      if @blocks[block].peaks[k] < limit { seats.push(Int(block) * block_size + k) }
    }
  }

  seats
}

// Takes a frame that has just been judged off the air. Returns until when the air at its addressee
// is reserved by other radios.
pub inline fn Air.end(edit self, hop: Hop, ending: Ending, has_faint: Bool) -> Tick {
  beam = @beams[hop.from]
  reserved_until = @blocks[hop.to / block_size].reserved_until[hop.to % block_size]
  limits = @limits[hop.limits..][..beam.near.size]
  remove_near(edit @blocks, beam.near_blocks(), beam.near, limits, ending)
  remove_far(edit @blocks, beam.far_blocks(), beam.far, ending)
  if has_faint {
    remove_far(edit @blocks, beam.faint_blocks(), @faint[hop.from], ending)
  }

  if not beam.loud.is_empty() { @remove_excesses(beam) }
  @blocks[hop.to / block_size].reserved_until[hop.to % block_size] = reserved_until
  reserved_until
}

// Moves the origin of the ticks forward. A time before the new origin becomes the origin.
pub simd fn Air.shift(edit self, by: Tick) {
  for edit block in @blocks {
    for k in 0..block_size {
      noticed_at = block.noticed_at[k]
      block.noticed_at[k] = if noticed_at == not_due { not_due } else { max(noticed_at - by, 0) }
      block.quiet_until[k] = max(block.quiet_until[k] - by, 0)
      block.reserved_until[k] = max(block.reserved_until[k] - by, 0)
    }
  }
}

// The rest is for loud signals, which are rare. While one is on the air at a seat, nothing quieter
// can survive there, and its block's peak only covers the time since the excess last changed.

// This comes before the signals are added to the blocks, which then take their totals as peaks.
fn Air.add_excesses(edit self, beam: Beam) {
  hearing = @medium.channel.receiver.hearing
  for loud in beam.loud {
    edit block = @blocks[loud.seat / block_size]
    edit excess = @excesses[loud.seat]
    k = loud.seat % block_size
    is_strongest = loud.signal() > excess.total + block.totals[k]
    excess.peak = Int(not is_strongest) * max(excess.peak, excess.total + block.peaks[k])
    excess.total += loud.excess
    block.peaks[k] = 0
    block.busy_from[k] = busy_from(hearing, excess.total)
  }
}

// Where the frame is lost, this makes the block's peak too high for it.
fn Air.judge_loud(edit self, beam: Beam, rate: Rate) {
  receiver = @medium.channel.receiver
  for loud in beam.loud {
    edit peak = @blocks[loud.seat / block_size].peaks[loud.seat % block_size]
    edit excess = @excesses[loud.seat]
    excess.peak = max(excess.peak, excess.total + peak)
    if not receiver.decodes(loud.signal(), excess.peak - loud.signal(), rate) { peak = no_limit }
  }
}

fn Air.remove_excesses(edit self, beam: Beam) {
  hearing = @medium.channel.receiver.hearing
  for loud in beam.loud {
    edit block = @blocks[loud.seat / block_size]
    edit excess = @excesses[loud.seat]
    k = loud.seat % block_size
    excess.total -= loud.excess
    block.peaks[k] = if excess.total > 0 { block.totals[k] } else { block.peaks[k] }
    block.busy_from[k] = busy_from(hearing, excess.total)
  }
}
