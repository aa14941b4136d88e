// Proposes plans, and tries them.
//
// Changing one link at a time would take a run for each link, and in a large network the change
// would be lost in the noise. So each run varies all the links at once, at random, and a link
// judges its thresholds by how it and its neighbors did over all the runs.
import bitset { BitSet }
import leb128
import parallel
import random { Rng }
import ./candidates
import ./clean { CleanLinks }
import ./groups { Groups }
import ./medium { Medium }
import ./pairs
import ./phy { Micros }
import ./scenario { Scenario }
import ./score
import ./simulation { Plan }
import ./stations { Tally }
import ./threshold { Threshold, reserve_never }
import ./trials { Trial, Trials }

const runs_per_round = 32
const max_polishing_runs = 64

// Half of a round's runs have to be enough for all of a link's candidates.
expect candidates.max_count <= runs_per_round / 2

// What every run of a study has in common.
pub data Bench { scenario: read Scenario, medium: read Medium, seed: Int, length: Micros }

pub fn Bench.tallies(self, plan: [Threshold]) -> List<Tally> {
  simulation.run(@scenario, @medium, plan, @seed, @length)
}

// Returns the bytes that each link delivers.
pub fn Bench.run(self, plan: [Threshold]) -> List<Int> {
  @tallies(plan).map(tally => tally.bytes_delivered)
}

pub fn Bench.merits(self, plan: [Threshold], delivered: [Int]) -> List<F64> {
  List.filled_by(plan.size, i => score.merit(@scenario.links[i], plan[i], delivered[i], @length))
}

pub fn Bench.score(self, plan: [Threshold], delivered: [Int]) -> Int {
  score.of_merits(@merits(plan, delivered))
}

pub fn Bench.uniform_plan(self, threshold: Threshold) -> Plan {
  @scenario.links.map(link => candidates.usual_name(link, threshold))
}

pub type Search {
  bench: Bench,
  pub readonly clean: CleanLinks,
  candidates: List<List<Threshold>>,  // For each link.
  pub readonly trials: Trials,
  groups: Groups,
  results: Map<Plan, Packed>,  // For each plan that was tried, what each link delivered.
}
  claim every trial in @trials.all { @clean.are_spared_by(trial.plan) }
  claim every method { @clean == old @clean }

// Numbers in LEB128, which takes about a third of the room.
type Packed = List<u8>

pub fn search(bench: Bench, rounds: Size) -> Search {
  claim result.clean == CleanLinks(bench.tallies(bench.uniform_plan(reserve_never)))

  links = bench.scenario.links

  // Reserving nowhere comes first, since it shows which links are clean, and so that it wins a tie.
  nobody = bench.uniform_plan(reserve_never)
  tallies = bench.tallies(nobody)
  clean = CleanLinks(tallies)
  first = Run(bench, nobody, tallies.map(tally => tally.bytes_delivered))
  neighbors = pairs.neighbors(bench.medium.channel, links)
  var state = Search {
    bench,
    clean,
    candidates: List.filled_by(links.size, link => {
      if clean.is_clean[link] { [reserve_never] } else { candidates.for_link(links[link]) }
    }),
    trials: Trials(first.trial),
    groups: Groups(neighbors),
    results: Map(),
  }

  state.note_result(nobody, first.result)
  var first_plans =
    candidates.common.map(bytes => bench.uniform_plan(Threshold { bytes: u16(bytes) }))
  first_plans.push(links.map(link => candidates.usual_name(link, link.threshold)))
  state.try_plans(first_plans)
  state.explore(neighbors, rounds)
  state.try_plans([state.groups.best_plan])
  state.polish()
  state
}

// Returns the bytes that each link delivered under a plan that was tried.
pub fn Search.delivered(self, plan: Plan) -> List<Int> {
  packed = @results.get(plan) else panic("the plan was tried")
  var at = 0
  List.filled_by(plan.size, _ => Int(leb128.read(packed, edit at) else panic("each link has one")))
}

data Run { trial: Trial, result: Packed }

fn Run.new(bench: Bench, plan: Plan, delivered: [Int]) -> Run {
  var result = Packed()
  for bytes in delivered { leb128.put(edit result, u64(bytes)) }
  result.shrink_to_fit()
  Run { trial: Trial { plan, score: bench.score(plan, delivered) }, result }
}

fn run_side_by_side(bench: Bench, plans: [Plan]) -> List<Run> {
  claim every run in result { plans.has(run.trial.plan) }

  parallel.map(plans, plan => Run(bench, plan, bench.run(plan)))
}

fn Search.record(edit self, take run: Run) {
  proved require @clean.are_spared_by(run.trial.plan)

  Run { trial, result } = take run
  @note_result(trial.plan, result)
  @trials.record(trial)
}

fn Search.note_result(edit self, plan: Plan, take result: Packed) {
  @results[plan] = result
  @groups.record(plan, @bench.merits(plan, @delivered(plan)))
}

// Puts the clean links at never, runs the plans that are then new, and records them in order.
fn Search.try_plans(edit self, plans: [Plan]) {
  spared = plans.map(plan => @clean.spare(plan))
  fresh = Set.of(spared.filter(plan => not @results.has(plan))).keys()
  for run in take run_side_by_side(@bench, fresh) { @record(run) }
}

// Each round varies the groups' best thresholds so far, and then tries the changes that the
// evidence favors.
fn Search.explore(edit self, neighbors: [BitSet], rounds: Size) {
  var rng = random.new(@bench.seed)

  // For each link and candidate, the neighborhood's mean merit, summed over the rounds.
  var evidence = @candidates.map(options => List.filled(options.size, 0.0))

  // For each link, the squares of how far that merit strayed from its round's mean, summed too.
  var scatter = List.filled(@candidates.size, 0.0)
  for _ in 0..rounds {
    leader = copy @groups.best_plan
    schedules =
      List.filled_by(leader.size, link => schedule(@candidates[link], leader[link], edit rng))
    plans = List.filled_by(runs_per_round, run => schedules.map(thresholds => thresholds[run]))
    @try_plans(plans)
    merits = @merits_by_link(plans)
    for link, thresholds in schedules {
      var nearby = [0.0; runs_per_round]
      neighbors[link].each_in(0, merits.size, other => {
        for run in 0..runs_per_round { nearby[run] += merits[other][run] }
      })

      mean = nearby.sum() / F64(runs_per_round)
      scatter[link] += nearby.sum(merit => (merit - mean) * (merit - mean))
      for index, option in @candidates[link] {
        evidence[link][index] += mean_where(nearby, run => thresholds[run] == option)
      }
    }

    @try_plans(@proposals(leader, evidence, scatter))
  }
}

fn Search.merits_by_link(self, plans: [Plan]) -> List<[F64; runs_per_round]> {
  var merits = List.filled(@candidates.size, [0.0; runs_per_round])
  for run, plan in plans {
    for link, merit in @bench.merits(plan, @delivered(plan)) { merits[link][run] = merit }
  }

  merits
}

fn mean_where(values: [F64], is_included: fn(Int) -> Bool) -> F64 {
  var sum = 0.0, count = 0
  for index, value in values {
    if is_included(index) { (sum, count) = (sum + value, count + 1) }
  }

  sum / F64(count)
}

// `certainty` is the gain for the link's neighborhood, compared with how much that varies anyway.
data Change { link: Size, threshold: Threshold, certainty: F64 }

const least_scatter = 1e-12  // Keeps a neighborhood that never varies from dividing by zero.

// A gain may be luck, so this proposes all the changes that seem to gain, and also just the most
// certain half, quarter and eighth of them.
fn Search.proposals(self, leader: Plan, evidence: [List<F64>], scatter: [F64]) -> List<Plan> {
  var changes = List<Change>()
  for link, sums in evidence {
    winner = sums.find_max_by(sum => sum) else panic("a link has candidates")
    current = @candidates[link].find(leader[link]) else panic("every plan is made of candidates")
    if winner != current {
      changes.push(Change {
        link,
        threshold: @candidates[link][winner],
        certainty: (sums[winner] - sums[current]) / (scatter[link] + least_scatter).sqrt(),
      })
    }
  }

  changes.sort_by(change => -change.certainty)
  [1, 2, 4, 8].map(divisor => {
    var plan = copy leader
    for change in changes[..changes.size.ceil_div(divisor)] { plan[change.link] = change.threshold }
    plan
  })
}

// Returns a link's threshold in each run of a round. It keeps its favorite in half of them, so that
// the other links are judged among likely neighbors.
fn schedule(options: [Threshold], favorite: Threshold, edit rng: Rng) -> List<Threshold> {
  var thresholds = List.filled_by(runs_per_round, run => {
    if run < runs_per_round / 2 { options[run % options.size] } else { favorite }
  })

  rng.shuffle(edit thresholds)
  thresholds
}

// In a small network, tries every change of one link in the best plan, until none is better.
fn Search.polish(edit self) {
  if @candidates.sum(options => options.size - 1) > max_polishing_runs { return }
  loop {
    leader = @trials.best_index
    var plans = List<Plan>()
    for link, options in @candidates {
      for option in options {
        var plan = copy @trials.best().plan
        plan[link] = option
        plans.push(plan)
      }
    }

    @try_plans(plans)
    if @trials.best_index == leader { return }
  }
}
