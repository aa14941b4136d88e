// Every radio's backoff counter, by its seat.
import masks
import ./backoff { Counter, Due, Slots, Tick, not_due, switched_off }
import ./block { Block, Lane, lane }
import ./seating { block_size }

data Lanes { slots: [Slots; block_size], due: [Due; block_size] }

// Some seats of one block.
data Found { first_seat: u32 = 0, lanes: u32 = 0 }

pub type Counters { blocks: List<Lanes>, found: List<Found>, found_count: Size = 0 }

pub spec fn Counters.size(self) -> Int { @blocks.size * block_size }

pub spec fn Counters.counter(self, seat: Int) -> Counter {
  require 0 <= seat < @size()

  lanes = @blocks[seat / block_size]
  Counter { slots: lanes.slots[seat % block_size], due: lanes.due[seat % block_size] }
}

pub fn Counters.new(block_count: Size) -> Counters {
  claim result.size() == block_count * block_size
  claim every seat in 0..result.size() { result.counter(seat).due == not_due }

  off = Lanes { slots: [switched_off; block_size], due: [not_due; block_size] }
  Counters { blocks: List.filled(block_count, off), found: List.filled(block_count, Found {}) }
}

pub inline fn Counters.at(self, seat: Size) -> Counter {
  lanes = @blocks[seat / block_size]
  Counter { slots: lanes.slots[seat % block_size], due: lanes.due[seat % block_size] }
}

// The counter starts to run once it's settled on clear air.
pub inline fn Counters.wind_up(edit self, seat: Size, slots: Slots) {
  if @at(seat).due != not_due { panic("a counter stands still while it's wound up") }
  @blocks[seat / block_size].slots[seat % block_size] = slots
}

pub inline fn Counters.switch_off(edit self, seat: Size) {
  edit lanes = @blocks[seat / block_size]
  lanes.slots[seat % block_size] = switched_off
  lanes.due[seat % block_size] = not_due
}

// Each counter has been settled by what its own radio noted, which is all that has changed in the
// air.
pub spec fn are_settled(
  before: Counters,
  after: Counters,
  air_before: [Block],
  air_after: [Block],
) -> Bool {
  after.size() == before.size()
    and air_after.size == air_before.size
    and before.blocks.size == air_before.size
    and every seat in 0..before.size() {
      b = seat / block_size
      is_settled(before.blocks[b], after.blocks[b], air_before[b], air_after[b], seat % block_size)
    }
}

spec fn is_settled(
  before: Lanes,
  after: Lanes,
  block_before: Block,
  block_after: Block,
  k: Int,
) -> Bool {
  require 0 <= k < block_size

  counter = Counter { slots: before.slots[k], due: before.due[k] }.settled(
    block_before.noticed_at[k],
    block_before.lane(k).is_busy(),
    block_before.quiet_until[k],
  )
  noticed_at = if counter.due == not_due { 0 } else { Int(not_due) }
  after.slots[k] == counter.slots
    and after.due[k] == counter.due
    and block_after.lane(k) == Lane { ..block_before.lane(k), noticed_at }
}

// Brings every counter up to date with the air, and finds those that will run out before `horizon`
// unless they're stopped.
pub inline fn Counters.settle(edit self, edit air: [Block], horizon: Tick) {
  require air.size == @blocks.size
  claim are_settled(old self, self, old air, air)

  var count = 0
  for i, edit lanes in @blocks {
    soon = lanes.settle(edit air[i], horizon)
    @found[count] = Found { first_seat: u32(i * block_size), lanes: soon }
    count += Int(soon != 0)
  }

  @found_count = count
}

inline fn Lanes.settle(edit self, edit block: Block, horizon: Tick) -> u32 {
  claim every k in 0..block_size { is_settled(old self, self, old block, block, k) }

  var slots = @slots, due = @due, noticed_at = block.noticed_at
  for k in 0..block_size {
    is_busy = block.totals[k] >= block.busy_from[k]
    counter =
      Counter { slots: slots[k], due: due[k] }.settled(noticed_at[k], is_busy, block.quiet_until[k])
    slots[k] = counter.slots
    due[k] = counter.due

    // One that stands still counts as stopped already, so that it's looked at again next time.
    noticed_at[k] = if counter.due == not_due { 0 } else { not_due }
  }

  @slots = slots
  @due = due
  block.noticed_at = noticed_at
  masks.bitmask_x32(k => due[k] < horizon)
}

// Visits the seats and times of the counters that `settle` has just found.
pub inline fn Counters.each_found(edit self, visit: fn(u32, Due)) {
  claim @blocks == old @blocks

  // One loop for all the blocks mispredicts less than a loop for each.
  var at = 0
  while at < @found_count {
    edit found = @found[at]
    seat = found.first_seat + u32(found.lanes.trailing_zeros())
    found.lanes &= found.lanes - 1
    at += Int(found.lanes == 0)
    visit(seat, @blocks[seat / block_size].due[seat % block_size])
  }
}

pub simd fn Counters.soonest(self) -> Due {
  var soonest = [not_due; block_size]
  for lanes in @blocks {
    for k in 0..block_size { soonest[k] = min(soonest[k], lanes.due[k]) }
  }

  var first = not_due
  for due in soonest { first = min(first, due) }
  first
}

// Moves the origin of the ticks forward, to no later than any counter is due.
pub simd fn Counters.shift(edit self, by: Tick) {
  claim @size() == (old self).size()
  claim every seat in 0..@size() {
    (before, after) = ((old self).counter(seat), @counter(seat))
    after.slots == before.slots
      and after.due == if before.due == not_due { not_due } else { before.due - by }
  }

  for edit lanes in @blocks { lanes.shift(by) }
}

spec fn is_shifted(before: Lanes, after: Lanes, by: Int) -> Bool {
  after.slots == before.slots and every k in 0..block_size {
    after.due[k] == if before.due[k] == not_due { not_due } else { before.due[k] - by }
  }
}

inline fn Lanes.shift(edit self, by: Tick) {
  claim is_shifted(old self, self, by)

  for k in 0..block_size {
    @due[k] -= if @due[k] == not_due { 0 } else { by }
  }
}
