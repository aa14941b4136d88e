import random
import ./samples
import ./scenario { Point, Radio, Wall }

// Whether radio 0's signal reaches radio 1 with this strength.
fn arrives_at(dbm: F64, text: Str) -> Bool {
  (Channel(scenario.parse(text)).signal(0, 1) - phy.power_of(dbm)).abs() <= 1
}

test "a signal fades with distance" {
  expect arrives_at(-61.7, "radio a 0 0\nradio b 6 8")
  expect arrives_at(-91.7, "radio a 0 0\nradio b 100 0")
  expect arrives_at(-71.7, "exponent 2\nradio a 0 0\nradio b 100 0")
  expect arrives_at(-6.7, "radio a 0 0 power 40\nradio b 0 0")
}

test "each direction has its own sender's power" {
  channel = Channel(scenario.parse("radio loud 0 0 power 20\nradio soft 30 0 power 0"))
  expect channel.hears(1, 0) and not channel.hears(0, 1)
}

test "each wall in the way takes its loss" {
  (walls, loss) = each(
    ("wall 5 -1 5 1 7", 7.0),
    ("wall 5 -1 5 1 7\nwall 6 1 7 -1 4", 11.0),
    ("wall 5 1 5 2 7", 0.0),                   // Beside the path.
    ("wall 11 -1 11 1 7", 0.0),                // Behind a radio.
    ("wall 10 -1 10 1 7", 0.0),                // A radio is on it.
    ("wall 2 0 8 0 7", 0.0),                   // Along the path.
    ("wall 5 0 5 1 7", 3.5),                   // Touching its end.
    ("wall 5 -1 5 0 7\nwall 5 0 5 1 7", 7.0),  // Through a joint.
    ("wall 5 -1 5 0 7\nwall 5 0 5 1 3", 5.0),  // Through a joint of unlike walls.
    ("wall 5 -1000000 5 1000000 7", 7.0),
  )
  expect arrives_at(-61.7 - loss, "radio a 0 0\nradio b 10 0\n{walls}")
}

test "a path through a room's corner loses one wall's worth, whichever side the room is on" {
  y = each(4, -4)
  expect arrives_at(-68.7, "radio a 0 0\nradio b 10 0\nwall 5 0 1 {y} 7\nwall 5 0 9 {y} 7")
}

// On so coarse a grid, many paths touch a wall's end or run along it.
fn signals_on_grid(seed: Int, moved: fn(Point) -> Point) -> List<List<Int>> {
  var rng = random.new(seed)
  points =
    List.filled_by(24, _ => moved(Point { x: 5_000 * rng.below(5), y: 5_000 * rng.below(5) }))
  radios = points[..8].map(place => Radio { name: "", place })
  walls = points[8..].chunks(2).map(ends => {
    Wall { from: ends[0], to: ends[1], loss_db: F64(1 + rng.below(6)) }
  })

  channel = Channel(Scenario { radios, walls })
  List.filled_by(8, from => List.filled_by(8, at => Int(channel.signal(from, at))))
}

test "mirroring, turning or moving a floor plan changes no signal" (seed: u16) {
  signals = signals_on_grid(seed, point => point)
  expect signals_on_grid(seed, point => Point { x: point.x, y: -point.y }) == signals
  expect signals_on_grid(seed, point => Point { x: -point.y, y: point.x }) == signals
  expect signals_on_grid(seed, point => Point { x: 123 - point.x, y: -45 - point.y }) == signals
}

test "a path through a joint loses one wall's worth, at any angle" {
  (first, second) = ("{each(1, 5, 12)} {each(-3, 2)}", "{each(-2, 5, 9)} {each(-4, 1)}")
  expect arrives_at(-68.7, "radio a 0 0\nradio b 10 0\nwall 5 0 {first} 7\nwall {second} 5 0 7")
}

test "the farthest corners don't overflow" {
  text = "radio a -1e6 -1e6\nradio b 1e6 1e6\nwall -1e6 1e6 1e6 -1e6 1000"
  expect Channel(scenario.parse(text)).signal(0, 1) == 0
}

fn compare_with_plain(scenario: Scenario, many: Size) {
  channel = Channel(scenario, many)
  floors = channel.floors(List.filled(scenario.radios.size, 1))
  for from, sender in scenario.radios {
    var visited = List.filled(scenario.radios.size, 0)
    channel.each_signal(from, floors, (at, signal) => { visited[at] += signal })
    for at, radio in scenario.radios {
      signal = if at == from {
        phy.one_milliwatt
      } else {
        propagation.signal(scenario, sender, radio.place)
      }

      expect channel.signal(from, at) == signal and visited[at] == signal
    }
  }

  var sums = List.filled(channel.block_count() * block_size, 0)
  for row in channel.rows {
    for i, block in row.blocks {
      for k, held in row.held(i) { sums[Int(block) * block_size + k] += held }
    }
  }

  expect sums.all(sum => sum <= max_sum)
}

test "rows keep every signal exactly, and their sums fit" (seed: u16) {
  compare_with_plain(samples.unusual(seed), if seed % 2 == 0 { 0 } else { 1024 })
}

test "the same holds in a crowd" { compare_with_plain(samples.crowd(), each(0, 1024)) }
