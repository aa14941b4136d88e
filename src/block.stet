// The vector passes that a frame makes over the blocks of seats that it reaches. Each is proved to
// take one plain step at each of those seats, and to leave the others alone. No sum ever wraps,
// as every caller has to prove, so `+%` and `-%` only save the guards.
import ./backoff { Due, Tick, not_due }
import ./channel { max_sum }
import ./medium { unheard }
import ./packed { Packed, Wide }
import ./row { has_no_repeats, position }
import ./seating { block_size }

// The state of one block of seats.
pub data Block {
  totals: Wide,  // The summed power, with each signal capped.

  // A frame can only survive if it's stronger than all the rest together. So this is the highest
  // total since one began that way, and is too high for any other frame that's on the air.
  peaks: Wide,

  busy_from: Wide,  // The least total at which the air is busy.
  noticed_at: [Due; block_size],  // When busy air was first noticed since the counters settled.
  quiet_until: [Tick; block_size],  // The end of the last reservation, or of the last busy air.
  reserved_until: [Tick; block_size],  // The end of the last reservation between other radios.
}

// The end of a frame, and how long those who decode it and those who only hear it keep quiet.
pub data Ending { now: Tick, if_decoded: Tick, if_garbled: Tick }

// One seat's part of a block.
pub spec data Lane {
  total: Int,
  peak: Int,
  busy_from: Int,
  noticed_at: Int,
  quiet_until: Int,
  reserved_until: Int,
}

pub spec fn Block.lane(self, k: Int) -> Lane {
  require 0 <= k < block_size

  Lane {
    total: @totals[k],
    peak: @peaks[k],
    busy_from: @busy_from[k],
    noticed_at: @noticed_at[k],
    quiet_until: @quiet_until[k],
    reserved_until: @reserved_until[k],
  }
}

pub spec fn lane(blocks: [Block], seat: Int) -> Lane {
  require 0 <= seat < blocks.size * block_size

  blocks[seat / block_size].lane(seat % block_size)
}

pub spec fn Lane.is_busy(self) -> Bool { @total >= @busy_from }

pub spec fn Lane.raised(self, signal: Int, is_near: Bool, noticed_at: Int) -> Lane {
  total = @total + signal
  Lane {
    ..self,
    total,
    peak: if is_near and signal > @total { total } else { max(@peak, total) },
    noticed_at: if total >= @busy_from { min(@noticed_at, noticed_at) } else { @noticed_at },
  }
}

pub spec fn Lane.lowered(self, signal: Int, limit: Int, ending: Ending) -> Lane {
  is_decoded = @peak < limit
  if_busy = if @is_busy() { Int(ending.now) } else { 0 }
  if_heard = if limit != unheard { Int(ending.if_garbled) } else { if_busy }
  Lane {
    ..self,
    total: @total - signal,
    quiet_until: max(@quiet_until, if is_decoded { Int(ending.if_decoded) } else { if_heard }),
    reserved_until: if is_decoded {
      max(@reserved_until, ending.if_decoded)
    } else {
      @reserved_until
    },
  }
}

pub spec fn Lane.shifted(self, by: Int) -> Lane {
  Lane {
    ..self,
    noticed_at: if @noticed_at == not_due { not_due } else { max(@noticed_at - by, 0) },
    quiet_until: max(@quiet_until - by, 0),
    reserved_until: max(@reserved_until - by, 0),
  }
}

// A row's block is the one that holds its seats.
proof fn block_is_at(blocks: [Block], numbers: [u32], i: Size) {
  require has_no_repeats(numbers), i < numbers.size
  claim if numbers[i] < blocks.size {
    every k in 0..block_size {
      seat = Int(numbers[i]) * block_size + k
      position(numbers, seat) == i and lane(blocks, seat).total == blocks[numbers[i]].totals[k]
    }
  }
}

pub inline fn add_near(edit blocks: [Block], numbers: [u32], near: [Wide], noticed_at: Tick) {
  require numbers.size == near.size
  proved require has_no_repeats(numbers)
  proved require every seat in 0..blocks.size * block_size {
    (i, k) = (position(numbers, seat), seat % block_size)
    i >= near.size or lane(blocks, seat).total + near[i][k] <= max_sum
  }

  claim every seat in 0..blocks.size * block_size {
    (i, before) = (position(numbers, seat), lane(old blocks, seat))
    lane(blocks, seat)
      == if i < near.size {
        before.raised(near[i][seat % block_size], true, noticed_at)
      } else {
        before
      }
  }

  for done, signals in near {
    invariant every seat in 0..blocks.size * block_size {
      (i, before) = (position(numbers, seat), lane(old blocks, seat))
      lane(blocks, seat)
        == if i < done {
          before.raised(near[i][seat % block_size], true, noticed_at)
        } else {
          before
        }
    }

    proof block_is_at(blocks, numbers, done)
    blocks[numbers[done]].add_near(signals, noticed_at)
  }
}

pub inline fn add_far<T: Packed>(edit blocks: [Block], numbers: [u32], far: [T], noticed_at: Tick) {
  require numbers.size == far.size
  proved require has_no_repeats(numbers)
  proved require every seat in 0..blocks.size * block_size {
    (i, k) = (position(numbers, seat), seat % block_size)
    i >= far.size or lane(blocks, seat).total + far[i].widened()[k] <= max_sum
  }

  claim every seat in 0..blocks.size * block_size {
    (i, before) = (position(numbers, seat), lane(old blocks, seat))
    lane(blocks, seat)
      == if i < far.size {
        before.raised(far[i].widened()[seat % block_size], false, noticed_at)
      } else {
        before
      }
  }

  for done, packed in far {
    invariant every seat in 0..blocks.size * block_size {
      (i, before) = (position(numbers, seat), lane(old blocks, seat))
      lane(blocks, seat)
        == if i < done {
          before.raised(far[i].widened()[seat % block_size], false, noticed_at)
        } else {
          before
        }
    }

    proof block_is_at(blocks, numbers, done)
    blocks[numbers[done]].add_far(packed.widened(), noticed_at)
  }
}

pub inline fn remove_near(
  edit blocks: [Block],
  numbers: [u32],
  near: [Wide],
  limits: [Wide],
  ending: Ending,
) {
  require numbers.size == near.size, limits.size == near.size
  proved require has_no_repeats(numbers)
  proved require every seat in 0..blocks.size * block_size {
    (i, k) = (position(numbers, seat), seat % block_size)
    i >= near.size or near[i][k] <= lane(blocks, seat).total
  }

  claim every seat in 0..blocks.size * block_size {
    (i, k, before) = (position(numbers, seat), seat % block_size, lane(old blocks, seat))
    lane(blocks, seat)
      == if i < near.size { before.lowered(near[i][k], limits[i][k], ending) } else { before }
  }

  for done, signals in near {
    invariant every seat in 0..blocks.size * block_size {
      (i, k, before) = (position(numbers, seat), seat % block_size, lane(old blocks, seat))
      lane(blocks, seat)
        == if i < done { before.lowered(near[i][k], limits[i][k], ending) } else { before }
    }

    proof block_is_at(blocks, numbers, done)
    blocks[numbers[done]].remove_near(signals, limits[done], ending)
  }
}

pub inline fn remove_far<T: Packed>(
  edit blocks: [Block],
  numbers: [u32],
  far: [T],
  ending: Ending,
) {
  require numbers.size == far.size
  proved require has_no_repeats(numbers)
  proved require every seat in 0..blocks.size * block_size {
    (i, k) = (position(numbers, seat), seat % block_size)
    i >= far.size or far[i].widened()[k] <= lane(blocks, seat).total
  }

  claim every seat in 0..blocks.size * block_size {
    (i, k, before) = (position(numbers, seat), seat % block_size, lane(old blocks, seat))
    lane(blocks, seat)
      == if i < far.size { before.lowered(far[i].widened()[k], unheard, ending) } else { before }
  }

  for done, packed in far {
    invariant every seat in 0..blocks.size * block_size {
      (i, k, before) = (position(numbers, seat), seat % block_size, lane(old blocks, seat))
      lane(blocks, seat)
        == if i < done { before.lowered(far[i].widened()[k], unheard, ending) } else { before }
    }

    proof block_is_at(blocks, numbers, done)
    blocks[numbers[done]].remove_far(packed.widened(), ending)
  }
}

pub inline fn shift(edit blocks: [Block], by: Tick) {
  claim every seat in 0..blocks.size * block_size {
    lane(blocks, seat) == lane(old blocks, seat).shifted(by)
  }

  for edit block in blocks { block.shift(by) }
}

inline fn Block.shift(edit self, by: Tick) {
  claim every k in 0..block_size { @lane(k) == (old self).lane(k).shifted(by) }

  for k in 0..block_size {
    @noticed_at[k] = backoff.shifted(@noticed_at[k], by)
    @quiet_until[k] = max(@quiet_until[k] - by, 0)
    @reserved_until[k] = max(@reserved_until[k] - by, 0)
  }
}

inline fn Block.add_near(edit self, signals: Wide, noticed_at: Tick) {
  proved require every k in 0..block_size { @totals[k] + signals[k] <= max_sum }
  claim every k in 0..block_size {
    @lane(k) == (old self).lane(k).raised(signals[k], true, noticed_at)
  }

  var totals = copy @totals, peaks = copy @peaks
  for k in 0..block_size { totals[k] = totals[k] +% signals[k] }
  for k in 0..block_size {
    peaks[k] = if signals[k] > @totals[k] { totals[k] } else { max(peaks[k], totals[k]) }
  }

  @rise(totals, peaks, noticed_at)
}

inline fn Block.add_far(edit self, signals: Wide, noticed_at: Tick) {
  proved require every k in 0..block_size { @totals[k] + signals[k] <= max_sum }
  claim every k in 0..block_size {
    @lane(k) == (old self).lane(k).raised(signals[k], false, noticed_at)
  }

  var totals = copy @totals, peaks = copy @peaks
  for k in 0..block_size { totals[k] = totals[k] +% signals[k] }
  for k in 0..block_size { peaks[k] = max(peaks[k], totals[k]) }
  @rise(totals, peaks, noticed_at)
}

inline fn Block.rise(edit self, totals: Wide, peaks: Wide, noticed_at: Tick) {
  var noticed = @noticed_at
  for k in 0..block_size {
    noticed[k] = if totals[k] >= @busy_from[k] { min(noticed[k], noticed_at) } else { noticed[k] }
  }

  @totals = totals
  @peaks = peaks
  @noticed_at = noticed
}

inline fn Block.remove_near(edit self, signals: Wide, limits: Wide, ending: Ending) {
  proved require every k in 0..block_size { signals[k] <= @totals[k] }
  claim every k in 0..block_size {
    @lane(k) == (old self).lane(k).lowered(signals[k], limits[k], ending)
  }

  var totals = @totals, quiet = @quiet_until, reserved = @reserved_until
  for k in 0..block_size {
    is_decoded = @peaks[k] < limits[k]
    if_busy: Tick = if totals[k] >= @busy_from[k] { ending.now } else { 0 }
    if_heard = if limits[k] != unheard { ending.if_garbled } else { if_busy }
    quiet[k] = max(quiet[k], if is_decoded { ending.if_decoded } else { if_heard })
    reserved[k] = if is_decoded { max(reserved[k], ending.if_decoded) } else { reserved[k] }
  }

  for k in 0..block_size { totals[k] = totals[k] -% signals[k] }
  @totals = totals
  @quiet_until = quiet
  @reserved_until = reserved
}

inline fn Block.remove_far(edit self, signals: Wide, ending: Ending) {
  proved require every k in 0..block_size { signals[k] <= @totals[k] }
  claim every k in 0..block_size {
    @lane(k) == (old self).lane(k).lowered(signals[k], unheard, ending)
  }

  var totals = @totals, quiet = @quiet_until
  for k in 0..block_size {
    quiet[k] = if totals[k] >= @busy_from[k] { max(quiet[k], ending.now) } else { quiet[k] }
  }

  for k in 0..block_size { totals[k] = totals[k] -% signals[k] }
  @totals = totals
  @quiet_until = quiet
}
