// One sender's signal at every seat. Each is exact, but a row leaves out the blocks that it doesn't
// reach, and has 16 or 8 bits a seat in those where it's weak.
import ./packed { Faint, Far, Wide }
import ./phy { Power }
import ./seating { block_size }

// A signal that's above its seat's cap. Its block only holds the cap.
pub data Loud { seat: u32, cap: u32, excess: Power }

pub inline fn Loud.signal(self) -> Power { @cap + @excess }

// Whoever hears the sender is in a near block.
pub type Row {
  // The number of each near block, then of each far one, and then of each faint one.
  pub readonly blocks: List<u32> = [],
  pub readonly near: List<Wide> = [],
  pub readonly far: List<Far> = [],
  pub readonly faint: List<Faint> = [],
  pub readonly loud: List<Loud> = [],  // They include the sender's own seat.
}
  claim @blocks.size == @near.size + @far.size + @faint.size
  claim has_no_repeats(@blocks) and is_rising(@blocks[..@near.size])
  claim is_in_order(@loud)
  claim every loud in @loud {
    loud.excess > 0 and (near_at(@blocks, @near, loud.seat) is some(held) and held == loud.cap)
  }

pub fn Row.empty() -> Row { Row {} }

pub spec fn has_no_repeats(blocks: [u32]) -> Bool {
  every j in 0..blocks.size {
    every i in 0..j { blocks[i] != blocks[j] }
  }
}

spec fn is_rising(blocks: [u32]) -> Bool {
  every j in 0..blocks.size {
    every i in 0..j { blocks[i] < blocks[j] }
  }
}

pub spec fn is_in_order(loud: [Loud]) -> Bool {
  every j in 0..loud.size {
    every i in 0..j { loud[i].seat < loud[j].seat }
  }
}

// Where a seat's block is among these, or their number if it isn't one of them.
pub spec fn position(blocks: [u32], seat: Int) -> Int {
  blocks.find_where(block => block == seat / block_size) else blocks.size
}

spec fn near_at(blocks: [u32], near: [Wide], seat: Size) -> Int? {
  i = position(blocks, seat)
  if i < near.size { Int(near[i][seat % block_size]) } else { none }
}

pub spec fn Row.is_near(self, seat: Size) -> Bool { position(@blocks, seat) < @near.size }

// What the row's blocks hold for a seat.
pub spec fn Row.held_at(self, seat: Size) -> Int {
  (i, k) = (position(@blocks, seat), seat % block_size)
  if i < @near.size { return @near[i][k] }
  far = i - @near.size
  if far < @far.size { return @far[far].widened()[k] }
  if far - @far.size < @faint.size { @faint[far - @far.size].widened()[k] } else { 0 }
}

// What the cap hides at a seat.
pub spec fn excess_at(loud: [Loud], seat: Int) -> Int {
  loud.first_where(each => each.seat == seat)?.excess else 0
}

pub spec fn Row.signal_at(self, seat: Size) -> Int { @held_at(seat) + excess_at(@loud, seat) }

// Until the caps are known, a signal is loud if 32 bits can't hold it.
const too_loud = u32.max_value()

// `signals` has one for each seat. A block is far if all of them are below `far_below`.
pub simd fn Row.pack(signals: [Int], far_below: Int, faint_below: Int) -> Row {
  require signals.size % block_size == 0
  claim every seat, signal in signals { result.signal_at(seat) == max(signal, 0) }
  claim every seat, signal in signals { result.is_near(seat) or max(signal, 0) < far_below }

  var near = List<u32>(), far = List<u32>(), faint = List<u32>()
  for block in 0..signals.size / block_size {
    invariant is_rising(near) and is_rising(far) and is_rising(faint)
    invariant every each in near { each < block and not far.has(each) and not faint.has(each) }
    invariant every each in far { each < block and not faint.has(each) }
    invariant every each in faint { each < block }
    invariant every seat in 0..block * block_size {
      is_kept = (far + faint).any(each => each == seat / block_size)
      near.any(each => each == seat / block_size)
        or (max(signals[seat], 0) < far_below and (is_kept or signals[seat] <= 0))
    }

    var strongest = 0
    for k, signal in signals.chunk(block, block_size) {
      invariant strongest >= 0
        and every seat in block * block_size..block * block_size + k { signals[seat] <= strongest }

      strongest = max(strongest, signal)
    }

    if strongest >= far_below {
      near.push(u32(block))
    } else if strongest >= max(faint_below, 1) {
      far.push(u32(block))
    } else if strongest > 0 {
      faint.push(u32(block))
    }
  }

  (held, loud) = clip(signals, near)
  var blocks = near + far + faint
  blocks.shrink_to_fit()
  Row {
    blocks,
    near: held,
    far: far.map(block => Far.of(signals.chunk(block, block_size))),
    faint: faint.map(block => Faint.of(signals.chunk(block, block_size))),
    loud,
  }
}

// Returns these blocks of the signals in 32 bits, and the signals that don't fit.
inline fn clip(signals: [Int], blocks: [u32]) -> (List<Wide>, List<Loud>) {
  proved require is_rising(blocks)
  proved require every block in blocks { (block + 1) * block_size <= signals.size }
  claim result.0.size == blocks.size and is_in_order(result.1)
  claim every i, block in blocks {
    every k in 0..block_size {
      result.0[i][k] == min(signals[block * block_size + k], too_loud)
        and excess_at(result.1, block * block_size + k)
          == max(signals[block * block_size + k] - too_loud, 0)
    }
  }

  claim every each in result.1 {
    each.excess > 0 and each.cap == too_loud and blocks.has(each.seat / block_size)
  }

  var held = List<Wide>.filled(blocks.size, [0; block_size]), loud = List<Loud>()
  for i, block in blocks {
    for k, signal in signals.chunk(block, block_size) {
      held[i][k] = u32(min(signal, too_loud))
      if signal > too_loud {
        loud.push(Loud {
          seat: block * block_size + u32(k),
          cap: too_loud,
          excess: signal - too_loud,
        })
      }
    }
  }

  (held, loud)
}

pub spec fn cap_at(caps: [Wide], seat: Size) -> Int {
  if seat / block_size < caps.size { caps[seat / block_size][seat % block_size] } else { 0 }
}

// A near block holds as much of the signal as the cap allows.
pub spec fn Row.is_capped(self, seat: Size, cap: Int) -> Bool {
  not @is_near(seat) or @held_at(seat) == min(@signal_at(seat), cap)
}

// What the blocks will hold for a seat once they're capped.
pub spec fn Row.held_under(self, seat: Size, cap: Int) -> Int {
  if @is_near(seat) { min(@held_at(seat), cap) } else { @held_at(seat) }
}

// Lowers each signal in the near blocks to its cap, and lists the rest of it as loud.
pub fn Row.apply(edit self, caps: [Wide]) {
  require every loud in @loud { loud.cap == too_loud }
  claim every seat: Size {
    @signal_at(seat) == (old self).signal_at(seat)
      and @is_near(seat) == (old self).is_near(seat)
      and @is_capped(seat, cap_at(caps, seat))
      and @held_at(seat) == (old self).held_under(seat, cap_at(caps, seat))
  }

  loud = @above(caps)
  lower(edit @near, @blocks, caps)
  @loud = loud
}

// Returns the signals that are above their caps.
fn Row.above(self, caps: [Wide]) -> List<Loud> {
  proved require every loud in @loud { loud.cap == too_loud }
  claim is_in_order(result) and every each in result { @is_above(caps, each) }
  claim every i in 0..@near.size {
    every k in 0..block_size { @is_listed(caps, result, Int(@blocks[i]) * block_size + k) }
  }

  var loud = List<Loud>()
  for i, signals in @near {
    invariant every j in 0..i {
      every k in 0..block_size { @is_listed(caps, loud, Int(@blocks[j]) * block_size + k) }
    }

    block = Int(@blocks[i])
    for k, held in signals {
      invariant is_in_order(loud) and every each in loud { @is_above(caps, each) }
      invariant every each in loud { each.seat < block * block_size + k }
      invariant every lane in 0..k { @is_listed(caps, loud, block * block_size + lane) }

      (seat, cap) = (block * block_size + k, caps[block][k])
      if held < cap { continue }
      excess = @uncapped(seat, held) - cap
      if excess > 0 { loud.push(Loud { seat: u32(seat), cap, excess }) }
    }
  }

  loud.shrink_to_fit()
  loud
}

spec fn Row.is_above(self, caps: [Wide], loud: Loud) -> Bool {
  @is_near(loud.seat)
    and loud.cap == cap_at(caps, loud.seat)
    and loud.excess > 0
    and loud.cap + loud.excess == @signal_at(loud.seat)
}

spec fn Row.is_listed(self, caps: [Wide], loud: [Loud], seat: Size) -> Bool {
  @signal_at(seat) <= cap_at(caps, seat) or loud.any(each => each.seat == seat)
}

fn lower(edit near: [Wide], blocks: [u32], caps: [Wide]) {
  claim every i in 0..near.size {
    i < blocks.size
      and blocks[i] < caps.size
      and every k in 0..block_size { near[i][k] == min((old near)[i][k], caps[blocks[i]][k]) }
  }

  for i, edit signals in near {
    for k in 0..block_size { signals[k] = min(signals[k], caps[blocks[i]][k]) }
  }
}

// Returns what the row holds for `blocks[i]`.
pub inline fn Row.held(self, i: Size) -> Wide {
  if i < @near.size { return @near[i] }
  far = i - @near.size
  if far < @far.size { @far[far].widened() } else { @faint[far - @far.size].widened() }
}

// Returns which of the near blocks holds a seat.
pub fn Row.find_near(self, seat: Size) -> Size? {
  claim result == if @is_near(seat) { position(@blocks, seat) } else { none }

  @blocks[..@near.size].find(u32(seat / block_size))
}

// Returns the whole of a signal, given what its block holds of it.
pub fn Row.uncapped(self, seat: Size, held: u32) -> Power {
  claim result == held + excess_at(@loud, seat)

  at = @loud.partition_point(loud => loud.seat < seat)
  if @loud.get(at) is some(loud) and loud.seat == seat { held + loud.excess } else { held }
}

pub fn Row.signal(self, seat: Size) -> Power {
  claim result == @signal_at(seat)

  i = @blocks.find(u32(seat / block_size)) else return 0
  k = seat % block_size
  @uncapped(seat, if i < @near.size { @near[i][k] } else { @held(i)[k] })
}
