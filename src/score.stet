// How good a plan is: the geometric mean of what the links deliver. Doubling one link's throughput
// is worth just as much as halving another's costs, so fair shares score well.
import ./phy { Micros }
import ./scenario { Link }
import ./threshold { Threshold }

// A link that reserves for all its packets gives up this much of its logarithm, or about 2%.
// Without that, chance would pick the threshold wherever it makes no difference, as under a light
// load.
const reservation_charge = 0.02

// Each link is credited with this many Mbit/s more than it delivered, or a tenth of its load if
// that's less. Otherwise whether a starved link got one packet through or two would outweigh all
// the rest.
const credit = 0.1

// Returns the logarithm of a link's bits per second, after the credit and the charge.
pub fn merit(link: Link, threshold: Threshold, bytes_delivered: Int, length: Micros) -> F64 {
  megabits = 8.0 * F64(bytes_delivered) / F64(length)
  credited = if link.load_megabits is some(load) { min(credit, load / 10.0) } else { credit }
  reserved_share = F64(link.sizes.count(size => threshold.reserves(size))) / F64(link.sizes.size)
  (1e6 * (megabits + credited)).ln() - reservation_charge * reserved_share
}

// A score is a whole number, so that any two can be compared exactly. Its unit is small because
// links with very light loads pull the mean down to a few bits per second, where plans still have
// to differ.
const units_per_bit = 1_000_000

pub fn bits_per_second(score: Int) -> Int { (score + units_per_bit / 2) / units_per_bit }

pub fn of_merits(merits: [F64]) -> Int {
  if merits.is_empty() { return 0 }
  mean = (merits.sum() / F64(merits.size)).exp()
  (mean * F64(units_per_bit)).round().to_int() else panic("a merit is finite")
}
