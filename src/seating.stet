// The order in which vector code holds the radios. Each radio has a seat, and a block of seats
// holds radios that are close together, so a signal is strong in few blocks, and never reaches
// many.
import ./scenario { Point }

pub const block_size = 32

// Returns the radio in each seat.
pub fn arrange(places: [Point]) -> List<u32> {
  var radios = List.filled_by(places.size, radio => u32(radio))
  divide(places, edit radios)
  radios
}

// Cuts the radios in two across their longer side, between two blocks, and then cuts each half.
fn divide(places: [Point], edit radios: [u32]) {
  if radios.size <= block_size { return }
  is_wide = spread(radios, radio => places[radio].x) >= spread(radios, radio => places[radio].y)
  radios.sort_by_int(radio => if is_wide { places[radio].x } else { places[radio].y })
  middle = radios.size.ceil_div(block_size) / 2 * block_size
  divide(places, edit radios[..middle])
  divide(places, edit radios[middle..])
}

fn spread(radios: [u32], coordinate: fn(u32) -> Int) -> Int {
  var low = coordinate(radios[0]), high = low
  for radio in radios {
    (low, high) = (min(low, coordinate(radio)), max(high, coordinate(radio)))
  }

  high - low
}

test "each radio has one seat" (places: List<Point>) {
  expect arrange(places).sorted() == List.filled_by(places.size, radio => u32(radio))
}

test "a block holds one cluster" {
  places = List.filled_by(4 * block_size, i => Point { x: i % 2 * 900 + i, y: i / 2 % 2 * 800 })
  expect arrange(places).chunks(block_size).all(block => block.all(r => r % 4 == block[0] % 4))
}
