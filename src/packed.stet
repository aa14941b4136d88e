// The signals at one block of seats, in as few bits as they need.
import ./seating { block_size }

pub type Wide = [u32; block_size]

pub trait Packed { widened(self) -> Wide }

const half_block = block_size / 2

// 16 bits each. The first half of the block is in the words' low bits and the rest in their high
// bits, which is quicker to widen than a row of u16s.
pub type Far { words: [u32; half_block] }

pub inline fn Far.of(signals: [Int]) -> Far {
  require signals.size == block_size
  claim result.widened() == signals

  var words = [u32(0); half_block]
  for k in 0..half_block {
    words[k] = u32(u16(signals[k])) | (u32(u16(signals[half_block + k])) << 16)
  }

  Far { words }
}

pub Far is Packed {
  inline fn widened(self) -> Wide {
    var wide: Wide = [0; block_size]
    for k in 0..half_block { wide[k] = @words[k] & 0xffff }
    for k in 0..half_block { wide[half_block + k] = @words[k] >> 16 }
    wide
  }
}

// 8 bits each.
pub type Faint { bytes: [u8; block_size] }

pub inline fn Faint.of(signals: [Int]) -> Faint {
  require signals.size == block_size
  claim result.widened() == signals

  var bytes = [u8(0); block_size]
  for k in 0..block_size { bytes[k] = u8(signals[k]) }
  Faint { bytes }
}

pub Faint is Packed {
  inline fn widened(self) -> Wide {
    var wide: Wide = [0; block_size]
    for k in 0..block_size { wide[k] = @bytes[k] }
    wide
  }
}

test "packing loses nothing" (far: [u16; block_size], faint: [u8; block_size]) {
  expect Far.of(far.map(signal => Int(signal))).widened()[..] == far.map(signal => u32(signal))
  expect Faint.of(faint.map(signal => Int(signal))).widened()[..]
    == faint.map(signal => u32(signal))
}
