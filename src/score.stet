// How good a plan is: the geometric mean of what the links deliver. Doubling one link's throughput
// is worth just as much as halving another's costs, so starving a link never pays.
import ./phy { Micros }
import ./scenario { Link }
import ./simulation { Tally }
import ./threshold { Threshold }

// A link that reserves for all its packets gives up this much of its logarithm, or about 2%.
// Without that, chance would pick the threshold wherever it makes no difference, as under a light
// load.
const reservation_charge = 0.02

// Returns the logarithm of a link's bits per second. It's credited with one packet more than it
// delivered, so that one dead link doesn't make every plan's score zero.
pub fn merit(link: Link, threshold: Threshold, tally: Tally, length: Micros) -> F64 {
  bytes = F64(tally.bytes_delivered) + link.mean_size()
  reserved_share = F64(link.sizes.count(size => threshold.reserves(size))) / F64(link.sizes.size)
  (8e6 * bytes / F64(length)).ln() - reservation_charge * reserved_share
}

// Returns whole bits per second, so that any two scores can be compared exactly.
pub fn of_merits(merits: [F64]) -> Int {
  if merits.is_empty() { return 0 }
  (merits.sum() / F64(merits.size)).exp().round().to_int() else panic("a merit is finite")
}
