// The frames that are on the air, and where they survive. The claims here tie the listeners'
// running sums and peaks to the whole history of frames, as history.stet adds it up afresh.
part proofs/air

import ./backoff { Due, Tick, not_due }
import ./block { Ending, Lane }
import ./channel { max_sum }
import ./counters { Counters, are_settled }
import ./history { Edge, Signal, has_stayed_clear, is_sending, total }
import ./listeners { Listener, Listeners, Outcome, busy_level, limit_in, signal_of }
import ./medium { Beam, Hop, Medium, is_hop, limit_at, no_limit }
import ./meter { are_capped }
import ./packed { Faint, Wide }
import ./phy { Rate }
import ./row { cap_at, position }
import ./seating { block_size }

pub type Air {
  pub readonly medium: read Medium,
  beams: [Beam],  // These three are the medium's, and save a load in each frame.
  faint: [[Faint]],
  limits: [Wide],
  pub readonly listeners: Listeners,

  // For each seat, when the frame that it's sending is noticed, or `not_due` if there's none.
  pub readonly noticed_at: List<Due>,
  pub readonly history: ProofOnly<List<Edge>>,
}
  claim identical(@beams, @medium.beams[..])
    and identical(@faint, @medium.faint[..])
    and @limits == @medium.limits
  claim @listeners.blocks.size == @medium.channel.caps.size and @listeners.excesses.size == @size()
  claim @noticed_at.size == @beams.size
  claim every sender, time in @noticed_at { (time != not_due) == is_sending(@history, sender) }

  // Each seat's sum and peak are right for the whole history, as `Meter.follows` says.
  claim every seat in 0..@size() { follows(@listeners.at(seat), @medium, seat, @history) }

// The last block is filled up with empty seats.
pub spec fn Air.size(self) -> Int { @listeners.blocks.size * block_size }

pub spec fn Air.lane(self, seat: Int) -> Lane {
  require 0 <= seat < @size()

  block.lane(@listeners.blocks, seat)
}

pub spec fn signal(medium: Medium, sender: Int, seat: Size) -> Signal {
  require 0 <= sender < medium.beams.size

  signal_of(medium.channel.rows[sender], medium.beams[sender], seat)
}

// Every sender's signal at a seat.
pub spec fn signals(medium: Medium, seat: Size) -> [Signal] {
  opaque

  claim result.size == medium.beams.size
  claim every sender in 0..result.size { result[sender] == signal(medium, sender, seat) }

  range_list(0, medium.beams.size).map(sender => signal(medium, sender, seat))
}

// They're the channel's own, but for a sender's signal at its own seat, which may stay capped.
pub proof fn signals_are_exact(medium: Medium, from: Size, at: Size) {
  claim if medium.channel.signal(from, at) returns exact {
    (sender, seat) = (medium.channel.seats[from], medium.channel.seats[at])
    sender == seat or signal(medium, sender, seat).strength() == exact
  }
}

pub spec fn hears(medium: Medium, sender: Int, seat: Size) -> Bool {
  0 <= sender < medium.beams.size
    and signal(medium, sender, seat).strength() >= medium.channel.receiver.hearing
}

// Whether the frame that's on the air on this hop has survived at a seat so far.
pub spec fn Air.has_survived(self, hop: Hop, seat: Size) -> Bool {
  hop.from < @medium.beams.size
    and seat != hop.from
    and has_stayed_clear(
      @medium.channel.receiver,
      signals(@medium, seat),
      @history,
      hop.from,
      hop.rate,
    )
}

// Rule 5: the running sum is what adding up every signal on the air would give, and the air is busy
// just when that can be heard.
pub proof fn sums_are_exact(air: Air, seat: Size) {
  require seat < air.size()
  claim {
    afresh = total(signals(air.medium, seat), air.history)
    air.lane(seat).total + air.listeners.at(seat).excess == afresh
      and air.lane(seat).is_busy() == (afresh >= air.medium.channel.receiver.hearing)
  }

  claim every sender in 0..air.noticed_at.size {
    if air.noticed_at[sender] != not_due and hears(air.medium, sender, seat) {
      air.lane(seat).is_busy()
    }
  }

  sums_at(air.listeners.at(seat), air.medium, seat, air.history)
}

pub fn Air.new(medium: Medium) -> Air {
  claim identical(result.medium, medium) and result.history == []

  listeners = Listeners(medium.channel.block_count(), medium.channel.receiver.hearing)

  Air {
    medium,
    beams: medium.beams,
    faint: medium.faint,
    limits: medium.limits,
    listeners,
    noticed_at: List.filled(medium.channel.radio_count(), not_due),
    history: proof_only([]),
  }
}

pub inline fn Air.prefetch(self, sender: Int) { @beams.prefetch(sender) }

// `noticed_at` is when the radios at which this makes the air busy will notice. `has_faint` is
// the medium's, and is a parameter so that a caller can make it a constant.
pub inline fn Air.begin(edit self, sender: Size, noticed_at: Tick, has_faint: Bool) {
  proved require has_faint == @medium.has_faint()
  claim @history == old @history + [Edge { sender, is_beginning: true }]
  claim sender < @noticed_at.size
    and @noticed_at == (old @noticed_at).with_item_at(sender, noticed_at)
  claim identical(@medium, old @medium)
  claim every seat in 0..@size() {
    (before, after) = ((old self).lane(seat), @lane(seat))
    after.quiet_until == before.quiet_until
      and after.noticed_at <= before.noticed_at
      and (not hears(@medium, sender, seat) or after.noticed_at <= noticed_at)
  }

  if @noticed_at[sender] != not_due { panic("a radio sends one frame at a time") }
  spec before = @listeners
  spec row = @medium.channel.rows[sender]
  faint = if has_faint { @faint[sender] } else { [] }
  prove every seat in 0..@size() { is_in_range(@lane(seat).total, row.held_at(seat), false) } by {
    range_at(before.at(seat), @medium, seat, @history, sender)
  }

  @listeners.begin(proof_only(row), @beams[sender], faint, @medium.channel.receiver, noticed_at)
  prove every seat in 0..before.size() {
    has_begun(before.at(seat), @listeners.at(seat), @medium, seat, @history, sender, noticed_at)
  } by {
    begin_at(before.at(seat), @medium, seat, @history, sender, noticed_at)
  }

  @noticed_at[sender] = noticed_at
  @history = proof_only(@history + [Edge { sender, is_beginning: true }])
}

// Takes a frame off the air.
pub inline fn Air.end(edit self, hop: Hop, ending: Ending, has_faint: Bool) -> Outcome {
  proved require has_faint == @medium.has_faint(), is_hop(@medium.channel, @medium.limits, hop)

  // Rule 1.
  claim result.has_arrived == (old self).has_survived(hop, hop.to)
  claim @history == old @history + [Edge { sender: hop.from, is_beginning: false }]
  claim hop.from < @noticed_at.size
    and (old @noticed_at)[hop.from] <= ending.now
    and @noticed_at == (old @noticed_at).with_item_at(hop.from, not_due)
  claim identical(@medium, old @medium)

  // Whoever decodes the frame keeps its reservation, and no earlier one is cut short.
  claim every seat in 0..@size() {
    (before, after) = ((old self).lane(seat), @lane(seat))
    after.noticed_at == before.noticed_at
      and after.quiet_until >= before.quiet_until
      and if (old self).has_survived(hop, seat) {
        hears(@medium, hop.from, seat)
          and after.quiet_until == max(before.quiet_until, ending.if_decoded)
      } else {
        after.quiet_until <= max(before.quiet_until, max(ending.now, ending.if_garbled))
      }
  }

  if @noticed_at[hop.from] > ending.now { panic("a frame ends after it has been noticed") }
  spec before = @listeners
  spec row = @medium.channel.rows[hop.from]
  beam = @beams[hop.from]
  faint = if has_faint { @faint[hop.from] } else { [] }
  limits = @limits[hop.limits..][..beam.near.size]
  prove every seat in 0..before.size() {
    limit_in(row, limits, seat) == limit_at(@medium.channel, hop.from, seat, hop.rate)
  }

  prove every seat in 0..@size() { is_in_range(@lane(seat).total, row.held_at(seat), true) } by {
    range_at(before.at(seat), @medium, seat, @history, hop.from)
  }

  outcome =
    @listeners.end(proof_only(row), beam, faint, @medium.channel.receiver, hop, limits, ending)
  prove every seat in 0..before.size() {
    has_ended(before.at(seat), @listeners.at(seat), @medium, seat, @history, hop, ending)
  } by {
    end_at(before.at(seat), @medium, seat, @history, hop, ending)
  }

  proof verdict_at(before.at(hop.to), @medium, hop.to, @history, hop)
  @noticed_at[hop.from] = not_due
  @history = proof_only(@history + [Edge { sender: hop.from, is_beginning: false }])
  outcome
}

// Returns the seats at which a frame that's about to end has survived.
pub fn Air.decoders(self, hop: Hop) -> List<Size> {
  require hop.from < @noticed_at.size, @noticed_at[hop.from] != not_due
  proved require is_hop(@medium.channel, @medium.limits, hop)
  claim every seat in 0..@size() { result.has(seat) == @has_survived(hop, seat) }

  row = @medium.channel.rows[hop.from]
  prove every seat in 0..@size() { row.is_near(seat) or not @has_survived(hop, seat) } by {
    verdict_at(@listeners.at(seat), @medium, seat, @history, hop)
  }

  var seats = List<Size>()
  for i in 0..row.near.size {
    first = Int(row.blocks[i]) * block_size
    for k, limit in @limits[hop.limits + i] {
      invariant every seat in 0..@size() {
        is_done = position(row.blocks, seat) < i or first <= seat < first + k
        seats.has(seat) == (is_done and @has_survived(hop, seat))
      }

      if @is_decoded(hop, first + k, limit) { seats.push(first + k) }
    }
  }

  seats
}

inline fn Air.is_decoded(self, hop: Hop, seat: Size, limit: u32) -> Bool {
  proved require hop.from < @noticed_at.size and @noticed_at[hop.from] != not_due
  proved require limit == limit_at(@medium.channel, hop.from, seat, hop.rate)
  claim seat < @size() and result == @has_survived(hop, seat)

  peak = @listeners.blocks[seat / block_size].peaks[seat % block_size]
  proof verdict_at(@listeners.at(seat), @medium, seat, @history, hop)
  if peak >= limit or limit != no_limit { return peak < limit }
  (excess, signal) = (@listeners.excesses[seat], @medium.channel.rows[hop.from].signal(seat))
  @medium.channel.receiver.decodes(signal, max(excess.peak, excess.total + peak) - signal, hop.rate)
}

// The radio has to wait, for a packet or for an answer that won't come.
pub inline fn Air.keep_quiet(edit self, seat: Size, until: Tick) {
  claim identical(self, Air { ..old self, listeners: @listeners }) and @size() == (old self).size()
  claim every each in 0..@size() {
    before = (old self).lane(each)
    @lane(each)
      == if each == seat {
        Lane { ..before, quiet_until: max(before.quiet_until, until) }
      } else {
        before
      }
  }

  edit quiet_until = @listeners.blocks[seat / block_size].quiet_until[seat % block_size]
  quiet_until = max(quiet_until, until)
}

// Brings the counters up to date with the air, as `Counters.settle` does.
pub inline fn Air.settle(edit self, edit counters: Counters, horizon: Tick) {
  claim identical(self, Air { ..old self, listeners: @listeners }) and @size() == (old self).size()
  claim are_settled(old counters, counters, old @listeners.blocks, @listeners.blocks)

  counters.settle(edit @listeners.blocks, horizon)
}

// Moves the origin of the ticks forward. A time before the new origin becomes the origin.
pub simd fn Air.shift(edit self, by: Tick) {
  claim identical(@medium, old @medium) and @history == old @history
  claim every sender, time in @noticed_at { time == backoff.shifted((old @noticed_at)[sender], by) }
  claim every seat in 0..@size() { @lane(seat) == (old self).lane(seat).shifted(by) }

  block.shift(edit @listeners.blocks, by)
  for edit time in @noticed_at { time = backoff.shifted(time, by) }
}
