// How strongly each radio's signal arrives at each other radio.
import ./phy { Power, Receiver }
import ./scenario { Point, Scenario, Wall }

const loss_at_one_meter_db = 46.7  // In free space, at 5.15 GHz.

// Radios are handled in blocks, each of which fills one word of a bit mask.
pub const block_size = 64
pub type Block = [Power; block_size]

// A radio at which some sender's signal is strong enough to hear.
pub data Hearer { radio: Size, signal: Power }

pub type Channel {
  pub readonly receiver: Receiver,
  pub readonly rows: List<List<Block>>,      // For each sender, its signal at each radio.
  pub readonly hearers: List<List<Hearer>>,  // For each sender, the other radios that hear it.
}

pub fn Channel.new(scenario: Scenario) -> Channel {
  count = scenario.radios.size

  var rows = List.filled(count, List<Block>.filled(count.ceil_div(block_size), [0; block_size]))
  for i, a in scenario.radios {
    // A radio's own signal drowns anything else, which is why it can't receive while it sends.
    rows[i][i / block_size][i % block_size] = phy.one_milliwatt
    for j, b in scenario.radios[..i] {
      loss = path_loss_db(scenario, a.place, b.place)
      rows[i][j / block_size][j % block_size] = phy.power_of(a.power_dbm - loss)
      rows[j][i / block_size][i % block_size] = phy.power_of(b.power_dbm - loss)
    }
  }

  receiver = Receiver {
    noise: phy.power_of(scenario.noise_dbm),
    hearing: phy.power_of(scenario.hearing_dbm),
  }

  hearers = List.filled_by(count, sender => hearers_of(sender, rows[sender], receiver))
  Channel { receiver, rows, hearers }
}

fn hearers_of(sender: Size, row: [Block], receiver: Receiver) -> List<Hearer> {
  var hearers = List<Hearer>()
  for index, block in row {
    for lane, signal in block {
      radio = index * block_size + lane
      if radio != sender and receiver.hears(signal) { hearers.push(Hearer { radio, signal }) }
    }
  }

  hearers
}

pub fn Channel.radio_count(self) -> Size { @rows.size }

pub fn Channel.block_count(self) -> Size { @rows.size.ceil_div(block_size) }

pub fn Channel.signal(self, from: Size, at: Size) -> Power {
  @rows[from][at / block_size][at % block_size]
}

pub fn Channel.hears(self, listener: Size, sender: Size) -> Bool {
  @receiver.hears(@signal(sender, listener))
}

// Radios that are less than a meter apart lose as much as at one meter.
fn path_loss_db(scenario: Scenario, a: Point, b: Point) -> F64 {
  meters = F64(a.x - b.x).hypot(F64(a.y - b.y)) / 1000.0
  var loss = loss_at_one_meter_db + 10.0 * scenario.exponent * max(meters, 1.0).log10()
  for wall in scenario.walls {
    if is_between(wall, a, b) { loss += wall.loss_db }
  }

  loss
}

// A path that touches the very end of a wall is taken to pass just to one side of that point. So
// where two walls are joined, it goes through one of them, and not through both or neither.
fn is_between(wall: Wall, a: Point, b: Point) -> Bool {
  (first, last) = if (a.x, a.y) <= (b.x, b.y) { (a, b) } else { (b, a) }
  (side(first, last, wall.from) > 0) != (side(first, last, wall.to) > 0)
    and side(wall.from, wall.to, first) * side(wall.from, wall.to, last) < 0
}

// Returns 1 if `point` is to the left of the line from `a` to `b`, -1 if to the right, or 0 if on
// it.
fn side(a: Point, b: Point, point: Point) -> Int {
  ((b.x - a.x) * (point.y - a.y) - (b.y - a.y) * (point.x - a.x)).sign()
}
