import random

test "each set's merits are added up in the order of its links" (seed: u16) {
  var rng = random.new(seed)
  var merits = List<Merits>.filled(rng.below(3 * links_per_pass), [0.0; runs_per_round])
  for edit by_run in merits {
    for edit merit in by_run { merit = rng.float() }
  }

  all = List<Size>.filled_by(merits.size, link => link)
  sets = List.filled_by(rng.below(2 * sets_per_task), _ => all.filter(_ => rng.chance(0.2)))
  run = rng.below(runs_per_round)
  expect sums_over(sets.map(links => BitSet.of(links)), merits).map(sums => sums[run])
    == sets.map(links => links.sum(link => merits[link][run]))
}
