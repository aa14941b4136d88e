// What the radio at each seat has made of the frames so far. When one begins or ends, its sender's
// row of signals is added to the running sums or taken from them, so the cost doesn't depend on how
// many others are sending.
import ./backoff { Tick }
import ./block { Block, Ending, Lane, add_far, add_near, lane, remove_far, remove_near }
import ./channel { max_sum }
import ./history { Signal }
import ./medium { Beam, Hop, no_limit, unheard }
import ./meter { Meter }
import ./packed { Faint, Wide }
import ./phy { Power, Rate, Receiver }
import ./row { Loud, Row, excess_at, position }
import ./seating { block_size }

// What the caps hide at one seat: the rest of its sum, and the true peak as far as it's known.
pub data Excess { total: Size = 0, peak: Size = 0 }

pub data Listeners { blocks: List<Block>, excesses: List<Excess> }

// All that's kept for one seat.
pub spec data Listener { lane: Lane, excess: Int, loud_peak: Int }

pub spec fn Listeners.size(self) -> Int { min(@blocks.size * block_size, @excesses.size) }

pub spec fn Listeners.at(self, seat: Int) -> Listener {
  require 0 <= seat < @size()

  Listener {
    lane: lane(@blocks, seat),
    excess: @excesses[seat].total,
    loud_peak: @excesses[seat].peak,
  }
}

pub spec fn Listener.meter(self) -> Meter {
  Meter { sum: @lane.total, peak: @lane.peak, excess: @excess, loud_peak: @loud_peak }
}

spec fn Listener.with_meter(self, meter: Meter) -> Listener {
  lane = Lane { ..@lane, total: meter.sum, peak: meter.peak }
  Listener { lane, excess: meter.excess, loud_peak: meter.loud_peak }
}

pub spec fn busy_level(hearing: Int, excess: Int) -> Int {
  max(min(hearing - excess, max_sum + 1), 0)
}

spec fn Listener.leveled(self, signal: Signal, hearing: Int) -> Listener {
  if signal.excess == 0 { return self }
  Listener { ..self, lane: Lane { ..@lane, busy_from: busy_level(hearing, @excess) } }
}

spec fn Listener.with_excess(self, signal: Signal, hearing: Int) -> Listener {
  @with_meter(@meter().with_excess(signal)).leveled(signal, hearing)
}

spec fn Listener.without_excess(self, signal: Signal, hearing: Int) -> Listener {
  @with_meter(@meter().without_excess(signal)).leveled(signal, hearing)
}

pub spec fn Listener.is_lost(self, signal: Signal, receiver: Receiver, rate: Rate) -> Bool {
  not history.is_clear(receiver, signal.strength(), @meter().whole_peak() - signal.strength(), rate)
}

pub spec fn Listener.judged(self, signal: Signal, receiver: Receiver, rate: Rate) -> Listener {
  @with_meter(@meter().judged(signal, @is_lost(signal, receiver, rate)))
}

pub spec fn Listener.begun(self, signal: Signal, hearing: Int, noticed_at: Int) -> Listener {
  next = @with_excess(signal, hearing)
  Listener { ..next, lane: raised(next.lane, signal, noticed_at) }
}

pub spec fn Listener.ended(
  self,
  signal: Signal,
  receiver: Receiver,
  rate: Rate,
  limit: Int,
  ending: Ending,
) -> Listener {
  next = @judged(signal, receiver, rate)
  Listener { ..next, lane: lowered(next.lane, signal, limit, ending) }.without_excess(
    signal, receiver.hearing,
  )
}

spec fn Listener.reserved(self, until: Int) -> Listener {
  Listener { ..self, lane: Lane { ..@lane, reserved_until: until } }
}

spec fn raised(lane: Lane, signal: Signal, noticed_at: Int) -> Lane {
  if signal.reach is :absent {
    lane
  } else {
    lane.raised(signal.held, signal.reach is :near, noticed_at)
  }
}

spec fn lowered(lane: Lane, signal: Signal, limit: Int, ending: Ending) -> Lane {
  if signal.reach is :absent { lane } else { lane.lowered(signal.held, limit, ending) }
}

// A beam's signal at a seat. `row` is the one that it was made from.
pub spec fn signal_of(row: Row, beam: Beam, seat: Size) -> Signal {
  Signal {
    held: row.held_at(seat),
    excess: excess_at(beam.loud, seat),
    reach: if row.is_near(seat) {
      :near
    } else if position(row.blocks, seat) < row.blocks.size {
      :far
    } else {
      :absent
    },
  }
}

// The beam and the faint blocks are the row's. The row itself is only passed for proofs.
pub spec fn is_whole(row: Row, beam: Beam, faint: [Faint]) -> Bool {
  beam.blocks == row.blocks
    and beam.near == row.near
    and beam.far == row.far
    and faint == row.faint
    and (beam.loud == row.loud or beam.loud.is_empty())
}

// Adding the row keeps every sum within 32 bits.
pub spec fn has_room(blocks: [Block], row: Row) -> Bool {
  every seat in 0..blocks.size * block_size {
    lane(blocks, seat).total + row.held_at(seat) <= max_sum
  }
}

// Taking the row out leaves no sum below zero.
pub spec fn has_row(blocks: [Block], row: Row) -> Bool {
  every seat in 0..blocks.size * block_size { row.held_at(seat) <= lane(blocks, seat).total }
}

pub spec fn limit_in(row: Row, limits: [Wide], seat: Size) -> Int {
  i = position(row.blocks, seat)
  if i < min(row.near.size, limits.size) { limits[i][seat % block_size] } else { unheard }
}

pub fn Listeners.new(block_count: Size, hearing: Power) -> Listeners {
  claim result.blocks.size == block_count and result.excesses.size == block_count * block_size
  claim every seat in 0..result.size() {
    result.at(seat).meter() == Meter {} and result.at(seat).lane.busy_from == busy_level(hearing, 0)
  }

  silent = Block {
    totals: [0; block_size],
    peaks: [0; block_size],
    busy_from: [busy_from(hearing, 0); block_size],
    noticed_at: [0; block_size],
    quiet_until: [0; block_size],
    reserved_until: [0; block_size],
  }

  Listeners {
    blocks: List.filled(block_count, silent),
    excesses: List.filled(block_count * block_size, Excess {}),
  }
}

inline fn busy_from(hearing: Power, excess: Size) -> u32 {
  u32((hearing - excess).clamp(0, max_sum + 1))
}

// `noticed_at` is when the radios at which this makes the air busy will notice.
pub inline fn Listeners.begin(
  edit self,
  row: ProofOnly<Row>,
  beam: Beam,
  faint: [Faint],
  receiver: Receiver,
  noticed_at: Tick,
) {
  proved require is_whole(row, beam, faint)
  proved require has_room(@blocks, row) and @size() == @blocks.size * block_size
  claim @excesses.size == old @excesses.size and @blocks.size == old @blocks.size
  claim every seat in 0..@size() {
    @at(seat) == (old self).at(seat).begun(signal_of(row, beam, seat), receiver.hearing, noticed_at)
  }

  if not beam.loud.is_empty() { @add_excesses(row, beam, receiver.hearing) }
  add_held(edit @blocks, row, beam, faint, noticed_at)
}

inline fn add_held(
  edit blocks: [Block],
  row: ProofOnly<Row>,
  beam: Beam,
  faint: [Faint],
  noticed_at: Tick,
) {
  proved require is_whole(row, beam, faint)
  proved require has_room(blocks, row)
  claim every seat in 0..blocks.size * block_size {
    lane(blocks, seat) == raised(lane(old blocks, seat), signal_of(row, beam, seat), noticed_at)
  }

  add_near(edit blocks, beam.near_blocks(), beam.near, noticed_at)
  add_far(edit blocks, beam.far_blocks(), beam.far, noticed_at)
  if not faint.is_empty() { add_far(edit blocks, beam.faint_blocks(), faint, noticed_at) }
}

// Whether a frame has survived at its addressee, and until when other radios have reserved the air
// there.
pub data Outcome { has_arrived: Bool, reserved_until: Tick }

// Judges a frame, and takes it off the air.
pub inline fn Listeners.end(
  edit self,
  row: ProofOnly<Row>,
  beam: Beam,
  faint: [Faint],
  receiver: Receiver,
  hop: Hop,
  limits: [Wide],
  ending: Ending,
) -> Outcome {
  proved require is_whole(row, beam, faint) and hop.to < @size()
  proved require has_row(@blocks, row) and @size() == @blocks.size * block_size
  claim @excesses.size == old @excesses.size and @blocks.size == old @blocks.size
  claim {
    before = (old self).at(hop.to)
    peak = before.judged(signal_of(row, beam, hop.to), receiver, hop.rate).lane.peak
    result.has_arrived == (peak < hop.limit) and result.reserved_until == before.lane.reserved_until
  }

  claim every seat in 0..@size() {
    (signal, limit) = (signal_of(row, beam, seat), limit_in(row, limits, seat))
    after = (old self).at(seat).ended(signal, receiver, hop.rate, limit, ending)
    @at(seat) == if seat == hop.to { after.reserved(result.reserved_until) } else { after }
  }

  if not beam.loud.is_empty() { @judge_loud(row, beam, receiver, hop.rate) }
  (block, k) = (hop.to / block_size, hop.to % block_size)
  outcome = Outcome {
    has_arrived: @blocks[block].peaks[k] < hop.limit,
    reserved_until: @blocks[block].reserved_until[k],
  }

  remove_held(edit @blocks, row, beam, faint, limits, ending)
  if not beam.loud.is_empty() { @remove_excesses(row, beam, receiver.hearing) }
  @blocks[block].reserved_until[k] = outcome.reserved_until
  outcome
}

inline fn remove_held(
  edit blocks: [Block],
  row: ProofOnly<Row>,
  beam: Beam,
  faint: [Faint],
  limits: [Wide],
  ending: Ending,
) {
  proved require is_whole(row, beam, faint)
  proved require has_row(blocks, row)
  claim every seat in 0..blocks.size * block_size {
    lane(blocks, seat) == lowered(
      lane(old blocks, seat),
      signal_of(row, beam, seat),
      limit_in(row, limits, seat),
      ending,
    )
  }

  remove_near(edit blocks, beam.near_blocks(), beam.near, limits, ending)
  remove_far(edit blocks, beam.far_blocks(), beam.far, ending)
  if not faint.is_empty() { remove_far(edit blocks, beam.faint_blocks(), faint, ending) }
}

// The rest is for loud signals, which are rare. While one is on the air at a seat, nothing quieter
// can survive there, and its block's peak only covers the time since the excess last changed.

// Whether the seat is one of the first few in the list.
spec fn is_done(loud: [Loud], done: Int, seat: Int) -> Bool {
  any i in 0..min(done, loud.size) { loud[i].seat == seat }
}

proof fn loud_signals(row: Row, beam: Beam) {
  require beam.loud == row.loud
  claim every loud in beam.loud {
    signal_of(row, beam, loud.seat) == Signal { held: loud.cap, excess: loud.excess, reach: :near }
  }
}

// This comes before the signals are added to the blocks, which then take their totals as peaks.
fn Listeners.add_excesses(edit self, row: ProofOnly<Row>, beam: Beam, hearing: Power) {
  proved require beam.loud == row.loud
  claim @excesses.size == old @excesses.size and @blocks.size == old @blocks.size
  claim every seat in 0..@size() {
    @at(seat) == (old self).at(seat).with_excess(signal_of(row, beam, seat), hearing)
  }

  for done, loud in beam.loud {
    invariant every seat in 0..@size() {
      before = (old self).at(seat)
      @at(seat)
        == if is_done(beam.loud, done, seat) {
          before.with_excess(signal_of(row, beam, seat), hearing)
        } else {
          before
        }
    }

    edit block = @blocks[loud.seat / block_size]
    edit excess = @excesses[loud.seat]
    k = loud.seat % block_size
    is_strongest = loud.signal() > excess.total + block.totals[k]
    excess.peak = Int(not is_strongest) * max(excess.peak, excess.total + block.peaks[k])
    excess.total += loud.excess
    block.peaks[k] = 0
    block.busy_from[k] = busy_from(hearing, excess.total)
  }
}

// Where the frame is lost, this makes the block's peak too high for it.
fn Listeners.judge_loud(
  edit self,
  row: ProofOnly<Row>,
  beam: Beam,
  receiver: Receiver,
  rate: Rate,
) {
  proved require beam.loud == row.loud
  claim @excesses.size == old @excesses.size and @blocks.size == old @blocks.size
  claim every seat in 0..@size() {
    @at(seat) == (old self).at(seat).judged(signal_of(row, beam, seat), receiver, rate)
  }

  proof loud_signals(row, beam)
  for done, loud in beam.loud {
    invariant every seat in 0..@size() {
      before = (old self).at(seat)
      @at(seat)
        == if is_done(beam.loud, done, seat) {
          before.judged(signal_of(row, beam, seat), receiver, rate)
        } else {
          before
        }
    }

    edit peak = @blocks[loud.seat / block_size].peaks[loud.seat % block_size]
    edit excess = @excesses[loud.seat]
    excess.peak = max(excess.peak, excess.total + peak)
    if not receiver.decodes(loud.signal(), excess.peak - loud.signal(), rate) { peak = no_limit }
  }
}

fn Listeners.remove_excesses(edit self, row: ProofOnly<Row>, beam: Beam, hearing: Power) {
  proved require beam.loud == row.loud
  claim @excesses.size == old @excesses.size and @blocks.size == old @blocks.size
  claim every seat in 0..@size() {
    @at(seat) == (old self).at(seat).without_excess(signal_of(row, beam, seat), hearing)
  }

  for done, loud in beam.loud {
    invariant every seat in 0..@size() {
      before = (old self).at(seat)
      @at(seat)
        == if is_done(beam.loud, done, seat) {
          before.without_excess(signal_of(row, beam, seat), hearing)
        } else {
          before
        }
    }

    edit block = @blocks[loud.seat / block_size]
    edit excess = @excesses[loud.seat]
    k = loud.seat % block_size
    excess.total -= loud.excess
    block.peaks[k] = if excess.total > 0 { block.totals[k] } else { block.peaks[k] }
    block.busy_from[k] = busy_from(hearing, excess.total)
  }
}
