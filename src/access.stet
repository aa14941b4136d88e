// Decides when a radio may start an exchange. It holds the air and the backoff counters together,
// so that its claims cover all that can happen to either.
import ./air { Air, hears }
import ./backoff { Counter, Due, Slots, Tick, max_tick, not_due, runs_out, switched_off }
import ./block { Ending }
import ./counters { Counters }
import ./history { Edge }
import ./listeners { Outcome }
import ./medium { Hop, Medium, is_hop }
import ./phy { idle_gap, sensing_delay, slot }
import ./seating { block_size }

// For each seat, when the last to end of all the reservations that it has heard does so. These
// count from the origin, as ticks do, but can be any time before it.
pub spec data Reservations { ends: List<Int> }

pub type Access {
  pub readonly air: Air,
  pub readonly counters: Counters,
  pub readonly now: Tick = 0,  // When the latest frame began or ended.
  pub readonly heard: ProofOnly<Reservations>,
}
  claim @counters.size() == @air.size() and @heard.ends.size == @air.size()
  claim every seat in 0..@air.size() { @heard.ends[seat] <= @air.lane(seat).quiet_until }

  // Rule 2: a counter that's still to run out started an idle gap or more after every reservation
  // that its radio has heard.
  claim every seat in 0..@air.size() {
    counter = @counters.counter(seat)
    not is_running(@air, @counters, seat)
      or counter.due < @now
      or (counter.slots >= 0 and counter.due - counter.slots * slot >= @heard.ends[seat] + idle_gap)
  }

  // Rule 4: no counter runs on once its radio has noticed a frame.
  claim every seat in 0..@air.size() {
    every sender, noticed_at in @air.noticed_at {
      if is_running(@air, @counters, seat)
          and noticed_at != not_due
          and hears(@air.medium, sender, seat) {
        @counters.counter(seat).due < noticed_at
      }
    }
  }

  claim every method { identical(@air.medium, old @air.medium) }
  claim every method except [end, shift] { @heard == old @heard }

// A counter that has been stopped keeps its `due` until it's next settled.
spec fn is_running(air: Air, counters: Counters, seat: Size) -> Bool {
  seat < min(air.size(), counters.size()) and counters.counter(seat).due < air.lane(seat).noticed_at
}

pub fn Access.new(medium: Medium) -> Access {
  claim identical(result.air.medium, medium)

  air = Air(medium)
  spec heard = Reservations { ends: range_list(0, air.size()).map(_ => 0) }
  Access { air, counters: Counters(medium.channel.block_count()), heard: proof_only(heard) }
}

// Starts a radio's wait for its turn, from the time `from` on.
pub inline fn Access.contend(edit self, seat: Size, slots: Slots, from: Tick) {
  @counters.wind_up(seat, slots)
  @air.keep_quiet(seat, from)
}

// Brings the counters up to date, and visits the seats and times of those that will run out before
// `horizon` unless they're stopped.
pub inline fn Access.settle(edit self, horizon: Tick, visit: fn(u32, Due)) {
  prove every seat in 0..@air.size() {
    every sender, noticed_at in @air.noticed_at {
      if noticed_at != not_due and hears(@air.medium, sender, seat) { @air.lane(seat).is_busy() }
    }
  } by {
    air.sums_are_exact(@air, seat)
  }

  @air.settle(edit @counters, horizon)
  @counters.each_found(visit)
}

// Puts a frame on the air, unless it would open an exchange and its sender's counter was stopped in
// time. Returns whether it did.
pub inline fn Access.begin(
  edit self,
  sender: Size,
  now: Tick,
  is_opening: Bool,
  has_faint: Bool,
) -> Bool {
  proved require has_faint == @air.medium.has_faint()
  claim @air.history
    == old @air.history + if result { [Edge { sender, is_beginning: true }] } else { [] }
  claim result == (not is_opening or now < (old @air).lane(sender).noticed_at)
  claim if result { @air.noticed_at[sender] == now + sensing_delay }
  claim if is_opening and result { now >= @heard.ends[sender] + idle_gap }

  if now < @now { panic("frames begin and end in the order of their times") }
  if is_opening {
    (block, k) = (sender / block_size, sender % block_size)
    if not runs_out(now, @air.listeners.blocks[block].noticed_at[k]) { return false }
    if now != @counters.at(sender).due { panic("an exchange starts as its counter runs out") }
    if now < @air.listeners.blocks[block].quiet_until[k] {
      panic("no counter runs out while its radio has to keep quiet")
    }

    @counters.switch_off(sender)
  }

  @air.begin(sender, now + sensing_delay, has_faint)
  @now = now
  true
}

// Takes a frame off the air.
pub inline fn Access.end(edit self, hop: Hop, ending: Ending, has_faint: Bool) -> Outcome {
  proved require has_faint == @air.medium.has_faint()
  proved require is_hop(@air.medium.channel, @air.medium.limits, hop)
  claim result.has_arrived == (old @air).has_survived(hop, hop.to)

  // A radio has heard the reservation if the frame survived there. It never shortens an older one.
  claim @heard.ends.size == (old @heard).ends.size
  claim every seat, before in (old @heard).ends {
    @heard.ends[seat]
      == if (old @air).has_survived(hop, seat) { max(before, ending.if_decoded) } else { before }
  }

  if ending.now < @now { panic("frames begin and end in the order of their times") }
  spec ends = range_list(0, @air.size()).map(seat => {
    if @air.has_survived(hop, seat) {
      max(@heard.ends[seat], ending.if_decoded)
    } else {
      @heard.ends[seat]
    }
  })

  outcome = @air.end(hop, ending, has_faint)
  @now = ending.now
  @heard = proof_only(Reservations { ends })
  outcome
}

// Moves the origin of the ticks forward, to no later than any counter is due.
pub fn Access.shift(edit self, by: Size) {
  claim @heard.ends == (old @heard).ends.map(end => end - by)

  // Only an idle network moves further than a tick can count, and then every tick is in the past.
  ticks = i16(min(by, max_tick))
  @air.shift(ticks)
  @counters.shift(ticks)
  @now = max(@now - ticks, 0)
  @heard = proof_only(Reservations { ends: @heard.ends.map(end => end - by) })
}
