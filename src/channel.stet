// How strongly each radio's signal arrives at each other radio.
import ./phy { Power, Receiver }
import ./scenario { Point, Scenario, Wall }

const loss_at_one_meter_db = 46.7  // In free space, at 5.15 GHz.

pub type Channel {
  pub readonly receiver: Receiver,
  rows: List<List<Power>>,  // One for each sender, with its signal at each radio.
}

pub fn Channel.new(scenario: Scenario) -> Channel {
  count = scenario.radios.size

  // A radio's own signal drowns anything else, which is why it can't receive while it sends.
  var rows = List.filled(count, List<Power>.filled(count, phy.one_milliwatt))
  for i, a in scenario.radios {
    for j, b in scenario.radios[..i] {
      loss = path_loss_db(scenario, a.place, b.place)
      rows[i][j] = phy.power_of(a.power_dbm - loss)
      rows[j][i] = phy.power_of(b.power_dbm - loss)
    }
  }

  receiver = Receiver {
    noise: phy.power_of(scenario.noise_dbm),
    hearing: phy.power_of(scenario.hearing_dbm),
  }

  Channel { receiver, rows }
}

pub fn Channel.radio_count(self) -> Size { @rows.size }

pub fn Channel.signal(self, from: Size, at: Size) -> Power { @rows[from][at] }

pub fn Channel.hears(self, listener: Size, sender: Size) -> Bool {
  @receiver.hears(@signal(sender, listener))
}

// Radios that are less than a meter apart lose as much as at one meter.
fn path_loss_db(scenario: Scenario, a: Point, b: Point) -> F64 {
  meters = F64(a.x - b.x).hypot(F64(a.y - b.y)) / 1000.0
  var loss = loss_at_one_meter_db + 10.0 * scenario.exponent * max(meters, 1.0).log10()
  for wall in scenario.walls {
    if is_between(wall, a, b) { loss += wall.loss_db }
  }

  loss
}

// A path that touches the very end of a wall is taken to pass just to one side of that point. So
// where two walls are joined, it goes through one of them, and not through both or neither.
fn is_between(wall: Wall, a: Point, b: Point) -> Bool {
  (first, last) = if (a.x, a.y) <= (b.x, b.y) { (a, b) } else { (b, a) }
  (side(first, last, wall.from) > 0) != (side(first, last, wall.to) > 0)
    and side(wall.from, wall.to, first) * side(wall.from, wall.to, last) < 0
}

// Returns 1 if `point` is to the left of the line from `a` to `b`, -1 if to the right, or 0 if on
// it.
fn side(a: Point, b: Point, point: Point) -> Int {
  ((b.x - a.x) * (point.y - a.y) - (b.y - a.y) * (point.x - a.x)).sign()
}
