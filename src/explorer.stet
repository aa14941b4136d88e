// Finds promising thresholds in a network of any size, a round of runs at a time.
//
// Changing one dial at a time would take a run for each dial, and in a large network the change
// would be lost in the noise. So each run varies all the dials at once, at random, and a dial
// judges its thresholds by how its links and their neighbors did over all the runs.
import bitset { BitSet }
import parallel
import random { Rng }
import ./candidates
import ./dials { Choices, Dials }
import ./merit_sums { Merits, runs_per_round, sums_over }
import ./neighbors { Neighbors }
import ./threshold { Threshold }

// Half of a round's runs have to be enough for all of a dial's candidates.
expect candidates.max_count <= runs_per_round / 2

// Each list has an item for each dial.
pub type Explorer {
  link_count: Size,
  rng: Rng,
  candidates: [List<Threshold>],
  neighborhoods: List<BitSet>,

  // For each candidate, the neighborhood's mean merit, summed over the rounds.
  evidence: List<List<F64>>,

  // The squares of how far that merit strayed from its round's mean, summed too.
  scatter: List<F64>,
}

pub fn Explorer.new(
  dials: Dials,
  by_dial: [List<Threshold>],
  neighbors: Neighbors,
  seed: Int,
) -> Explorer {
  from by_dial

  Explorer {
    link_count: dials.of_link.size,
    rng: random.new(seed),
    candidates: by_dial,

    // A dial with only one candidate has nothing to judge, and most of a mesh's are like that.
    neighborhoods: parallel.filled_by(by_dial.size, dial => {
      if by_dial[dial].size > 1 { neighbors.of(dials.all[dial].links) } else { BitSet() }
    }),
    evidence: by_dial.map(options => List.filled(options.size, 0.0)),
    scatter: List.filled(by_dial.size, 0.0),
  }
}

// Returns the choices for each run of a round, which vary the leader's.
pub fn Explorer.draw_round(edit self, leader: Choices) -> List<Choices> {
  schedules =
    List.filled_by(leader.size, dial => schedule(@candidates[dial], leader[dial], edit @rng))
  List.filled_by(runs_per_round, run => schedules.map(thresholds => thresholds[run]))
}

// Returns a dial's threshold in each run of a round. It keeps its favorite in half of them, so that
// the other dials are judged among likely neighbors.
fn schedule(options: [Threshold], favorite: Threshold, edit rng: Rng) -> List<Threshold> {
  var thresholds = List.filled_by(runs_per_round, run => {
    if run < runs_per_round / 2 { options[run % options.size] } else { favorite }
  })

  rng.shuffle(edit thresholds)
  thresholds
}

// Adds a round to the evidence. `merits_with` returns each link's merit in one of its runs.
pub fn Explorer.weigh(edit self, runs: [Choices], merits_with: fn(Choices) -> List<F64>) {
  var by_link = List<Merits>.filled(@link_count, [0.0; runs_per_round])
  for run, choices in runs {
    for link, merit in merits_with(choices) { by_link[link][run] = merit }
  }

  for dial, nearby in sums_over(@neighborhoods, by_link) {
    mean = nearby.sum() / F64(runs_per_round)
    @scatter[dial] += nearby.sum(merit => (merit - mean) * (merit - mean))
    for index, option in @candidates[dial] {
      @evidence[dial][index] += mean_where(nearby, run => runs[run][dial] == option)
    }
  }
}

fn mean_where(values: [F64], is_included: fn(Int) -> Bool) -> F64 {
  var sum = 0.0, count = 0
  for index, value in values {
    if is_included(index) { (sum, count) = (sum + value, count + 1) }
  }

  sum / F64(count)
}

// `certainty` is the gain for the dial's neighborhood, compared with how much that varies anyway.
data Change { dial: Size, threshold: Threshold, certainty: F64 }

const least_scatter = 1e-12  // Keeps a neighborhood that never varies from dividing by zero.

// A gain may be luck, so this proposes all the changes that seem to gain, and also just the most
// certain half, quarter and eighth of them.
pub fn Explorer.proposals(self, leader: Choices) -> List<Choices> {
  var changes = List<Change>()
  for dial, sums in @evidence {
    winner = sums.find_max_by(sum => sum) else panic("a dial has candidates")
    current = @candidates[dial].find(leader[dial]) else panic("every plan is made of candidates")
    if winner != current {
      changes.push(Change {
        dial,
        threshold: @candidates[dial][winner],
        certainty: (sums[winner] - sums[current]) / (@scatter[dial] + least_scatter).sqrt(),
      })
    }
  }

  changes.sort_by(change => -change.certainty)
  [1, 2, 4, 8].map(divisor => {
    var choices = copy leader
    for change in changes[..changes.size.ceil_div(divisor)] {
      choices[change.dial] = change.threshold
    }

    choices
  })
}
