// How strongly a sender's signal arrives at each radio.
//
// `signal` defines it. `Survey` gives the same whole numbers much sooner: it estimates them eight
// at a time, and only asks `signal` where an estimate is too near a half to be sure of its
// rounding.
import cpu/simd512
import ./phy { Power }
import ./scenario { Point, Radio, Scenario, Wall }
import ./shadows { Shadows, Site }

const loss_at_one_meter_db = 46.7  // In free space, at 5.15 GHz.

pub fn signal(scenario: Scenario, sender: Radio, place: Point) -> Power {
  phy.power_of(sender.power_dbm - path_loss_db(scenario, sender.place, place))
}

// Radios that are less than a meter apart lose as much as at one meter.
fn path_loss_db(scenario: Scenario, a: Point, b: Point) -> F64 {
  meters = F64(a.x - b.x).hypot(F64(a.y - b.y)) / 1000.0
  var loss = loss_at_one_meter_db + 10.0 * scenario.exponent * max(meters, 1.0).log10()
  for wall in scenario.walls { loss += share_crossed(wall, a, b) * wall.loss_db }
  loss
}

// Returns how much of a wall's loss a path takes. One that touches the very end of the wall takes
// half, so a joint costs one wall's worth, whichever way the two walls lead from it.
fn share_crossed(wall: Wall, a: Point, b: Point) -> F64 {
  if side(wall.from, wall.to, a) * side(wall.from, wall.to, b) >= 0 { return 0.0 }
  F64((side(a, b, wall.from) - side(a, b, wall.to)).abs()) / 2.0
}

// Returns 1 if `point` is to the left of the line from `a` to `b`, -1 if to the right, or 0 if on
// it.
fn side(a: Point, b: Point, point: Point) -> Int {
  ((b.x - a.x) * (point.y - a.y) - (b.y - a.y) * (point.x - a.x)).sign()
}

pub type Survey { shadows: Shadows }

pub fn Survey.new(site: Site) -> Survey { Survey { shadows: Shadows(site) } }

// Fills `signals` with the sender's signal at each of the site's places.
pub fn Survey.measure(
  edit self,
  scenario: Scenario,
  site: Site,
  sender: Radio,
  edit signals: [Int],
) {
  require signals.size == site.places.size

  @shadows.cast(site, sender.place)
  if estimate(scenario, site, sender, @shadows.loss_db, edit signals) { return }
  for i, edit found in signals {
    if found == unsure { found = signal(scenario, sender, site.places[i]) }
  }
}

const unsure = -1

// Returns whether it's sure of every signal.
simd fn estimate(
  scenario: Scenario,
  site: Site,
  sender: Radio,
  walls_db: [F64],
  edit signals: [Int],
) -> Bool {
  require walls_db.size == signals.size

  simd512.enable()
  (xs, ys) = (site.points.x[..signals.size], site.points.y[..signals.size])
  (from_x, from_y) = (F64(sender.place.x), F64(sender.place.y))
  at_one_meter_db = sender.power_dbm - loss_at_one_meter_db + one_milliwatt_db
  fading = scenario.exponent / 2.0

  // As a share of the signal, this is far more than the estimate and `signal` can differ by. They
  // add the walls up in different ways, and each addition may be off by 1.5e-14 dB.
  error = 1e-11 + 1e-14 * F64(site.walls.size)
  var lowest = 0
  for i in 0..signals.size {
    (x, y) = (xs[i] - from_x, ys[i] - from_y)
    meters_squared = (x * x + y * y) * 1e-6
    octaves = (at_one_meter_db - walls_db[i]) * octaves_per_db
      - fading * rough_log2(if meters_squared > 1.0 { meters_squared } else { 1.0 })

    // Anything below a quarter rounds to zero.
    units = rough_exp2(if octaves > -2.0 { octaves } else { -2.0 })
    is_sure = (units - units.round_half_even()).abs() + units * error < 0.5
    signals[i] = if is_sure { Int(nearest_whole(units)) } else { unsure }
    lowest = min(lowest, signals[i])
  }

  lowest != unsure
}

// For `x` from 0 to 2^52. Adding 2^52 leaves the whole number in the low bits, which is quicker
// than a conversion.
inline fn nearest_whole(x: F64) -> u64 { (x + F64(1 << 52)).bits() & ((1 << 52) - 1) }

const one_milliwatt_db = 10.0 * F64(phy.one_milliwatt).log10()
const octaves_per_db = F64(10).log2() / 10.0
const ln_2 = F64(2).ln()

// These two have no branches or tables, so they vectorize. Both are good to 1e-13.

// For `x` of at least 1.
inline fn rough_log2(x: F64) -> F64 {
  // x is `fraction` times 2 to the `whole`, and the fraction is within a factor of √2 of 1.
  biased = (x * F64(2).sqrt()).bits() >> 52
  fraction = x * F64.from_bits((2047 - (biased & 2047)) << 52) * 0.5
  s = (fraction - 1.0) / (fraction + 1.0)
  var series = 0.0
  for k in reverse 0..9 { series = series.mul_add(s * s, 2.0 / ln_2 / F64(2 * k + 1)) }
  series.mul_add(s, F64(i32(biased) - 1023))
}

// For `x` from -1000 to 1000.
inline fn rough_exp2(x: F64) -> F64 {
  whole = x.round_half_even()
  rest = (x - whole) * ln_2
  var series = 0.0
  for k in reverse 0..12 { series = series.mul_add(rest, inverse_factorials[k]) }
  series * F64.from_bits((nearest_whole(whole + 1023.0) & 2047) << 52)
}

const inverse_factorials = [
  1.0,
  1.0,
  1.0 / 2.0,
  1.0 / 6.0,
  1.0 / 24.0,
  1.0 / 120.0,
  1.0 / 720.0,
  1.0 / 5_040.0,
  1.0 / 40_320.0,
  1.0 / 362_880.0,
  1.0 / 3_628_800.0,
  1.0 / 39_916_800.0,
]
