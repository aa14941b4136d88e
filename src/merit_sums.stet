// Adds up links' merits for a whole round of runs at once, with a vector lane for each run.
import bitset { BitSet }
import cpu/simd512

pub const runs_per_round = 32

// A link's merit in each run of a round, or the sum of several links'.
pub type Merits = [F64; runs_per_round]

const sets_per_task = 64
const links_per_pass = 128  // Their merits fit in the nearest cache, for all a task's sets to use.

// Adds up the merits of each set's links. Another order would round differently, and change advice.
pub fn sums_over(sets: [BitSet], merits: [Merits]) -> List<Merits> {
  var sums = List<Merits>.filled(sets.size, [0.0; runs_per_round])
  sums.parallel_chunks(sets_per_task, (first, edit part) => {
    for start in 0..merits.size by links_per_pass {
      for i, edit sum in part { add_pass(sets[first + i], merits, start, edit sum) }
    }
  })

  sums
}

simd fn add_pass(links: BitSet, merits: [Merits], start: Size, edit sum: Merits) {
  simd512.enable()
  var found = sum
  links.each_in(start, start + links_per_pass, link => {
    for run in 0..runs_per_round { found[run] += merits[link][run] }
  })

  sum = found
}
