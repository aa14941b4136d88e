// Proposes plans, and tries them.
//
// Changing one dial at a time would take a run for each dial, and in a large network the change
// would be lost in the noise. So each run varies all the dials at once, at random, and a dial
// judges its thresholds by how its links and their neighbors did over all the runs.
import bitset { BitSet }
import parallel
import random { Rng }
import cpu/simd512
import ./bench { Bench }
import ./bests { Bests }
import ./candidates
import ./clean { CleanDials, second_plan }
import ./dials { Choices, Dial, Dials, Scope, nobody_else_reserves }
import ./islands { Islands }
import ./medium { Medium }
import ./neighbors { Neighbors }
import ./outcome { Outcome }
import ./phy { Micros }
import ./scenario { Scenario }
import ./score
import ./simulation { Plan }
import ./stations { Tally }
import ./threshold { Threshold, reserve_never }
import ./trials { Trials }

const runs_per_round = 32
const max_polishing_runs = 64
const max_exhaustive_runs = 64  // By radio, all the possible plans are tried if there are so few.

// Half of a round's runs have to be enough for all of a dial's candidates.
expect candidates.max_count <= runs_per_round / 2

pub type Search {
  bench: Bench,
  pub readonly dials: Dials,
  pub readonly clean: CleanDials,
  candidates: List<List<Threshold>>,  // For each dial.
  pub readonly trials: Trials,
  groups: Bests,  // For each group of neighbors.
  islands: Islands,
}
  claim every i, dial in @dials.all { not dial.is_fixed or @clean.is_clean.get(i) == false }
  claim every trial in @trials.all { @dials.allow(trial.plan) }
  claim every trial in @trials.all { @clean.are_spared_in(@dials, trial.plan) }
  claim every trial in @trials.all { @bench.gives_score(trial) }
  claim every method {
    identical(@bench, old @bench) and @dials == old @dials and @clean == old @clean
  }

pub fn search(bench: Bench, scope: Scope, rounds: Size) -> Search {
  claim result.dials.belong_to(bench.scenario, scope)
  claim every trial in result.trials.all { bench.gives_score(trial) }
  claim {
    first = bench.run(nobody_else_reserves(bench.scenario))
    result.clean.follow_from(result.dials, first, bench.run(second_plan(result.dials, first)))
  }

  dials = Dials(bench.scenario, scope)

  // Never on every dial comes first, since the second plan needs it, and so that it wins a tie.
  nobody = dials.plan(dials.all_at(reserve_never))
  prove nobody == nobody_else_reserves(bench.scenario)
  tallies = bench.run(nobody)
  second = second_plan(dials, tallies)
  second_tallies = if second == nobody { copy tallies } else { bench.run(second) }
  clean = CleanDials(dials, tallies, second_tallies)
  first = bench.judge(nobody, tallies)
  neighbors = Neighbors(bench.medium.channel, bench.scenario.links)
  var state = Search {
    bench,
    dials,
    clean,
    candidates: List.filled_by(dials.all.size, dial => {
      if clean.is_clean[dial] { [reserve_never] } else { dials.all[dial].candidates() }
    }),
    trials: Trials(first),
    groups: Bests(neighbors.groups()),
    islands: Islands(bench.medium.channel, bench.scenario.links),
  }

  state.note_bests(first)
  if second != nobody { state.record(bench.judge(second, second_tallies)) }

  common = candidates.common.map(bytes => dials.all_at(Threshold { bytes: u16(bytes) }))
  state.try_choices(common + [dials.each_at_its_own()])
  if scope is :per_radio and combinations(state.candidates, max_exhaustive_runs) is some(all) {
    state.try_choices(all)
  } else {
    state.explore(neighbors, rounds)
    state.try_choices([dials.choices_in(state.groups.plan)])
  }

  loop {
    state.polish()
    leader = state.trials.best_index
    state.give_islands_their_best()
    if state.trials.best_index == leader { return state }
  }
}

// Returns the plan that's tried for these choices, in which the clean dials are at never.
fn Search.plan(self, choices: [Threshold]) -> Plan {
  claim @dials.allow(result) and @clean.are_spared_in(@dials, result)

  @dials.plan(@clean.spare(choices))
}

// Returns how the network did with this threshold, which is a common one, on every dial.
pub fn Search.outcome_with_all_at(self, common: Threshold) -> read Outcome {
  @trials.outcome_of(@plan(@dials.all_at(common)))
}

fn Search.record(edit self, take trial: Outcome) {
  proved require @dials.allow(trial.plan), @clean.are_spared_in(@dials, trial.plan)
  proved require @bench.gives_score(trial)

  @note_bests(trial)
  @trials.record(trial)
}

fn Search.note_bests(edit self, trial: Outcome) {
  merits = @bench.merits(trial)
  @groups.record(trial.plan, merits)
  @islands.record(trial.plan, merits)
}

// Runs the plans that are new side by side, and records them in order.
fn Search.try_choices(edit self, all: [Choices]) {
  plans = all.map(choices => @plan(choices))
  fresh = Set.of(plans.filter(plan => not @trials.has(plan))).keys()
  for trial in take try_side_by_side(@bench, fresh) { @record(trial) }
}

fn try_side_by_side(bench: Bench, plans: [Plan]) -> List<Outcome> {
  claim every trial in result { plans.has(trial.plan) and bench.gives_score(trial) }

  parallel.map(plans, plan => bench.try_out(plan))
}

// Returns every way to choose a candidate for each dial, or none if there are more than `limit`.
fn combinations(by_dial: [List<Threshold>], limit: Size) -> List<Choices>? {
  var all: List<Choices> = [Choices()]
  for options in by_dial {
    if all.size * options.size > limit { return none }
    all = all.flat_map(start => options.map(option => start + [option]))
  }

  all
}

// Each round varies the groups' best thresholds so far, and then tries the changes that the
// evidence favors.
fn Search.explore(edit self, neighbors: Neighbors, rounds: Size) {
  if rounds == 0 { return }
  var rng = random.new(@bench.seed)

  // A dial with only one candidate has nothing to judge, and most of a mesh's are like that.
  neighborhoods = parallel.filled_by(@candidates.size, dial => {
    if @candidates[dial].size > 1 { neighbors.of(@dials.all[dial].links) } else { BitSet() }
  })

  // For each dial and candidate, the neighborhood's mean merit, summed over the rounds.
  var evidence = @candidates.map(options => List.filled(options.size, 0.0))

  // For each dial, the squares of how far that merit strayed from its round's mean, summed too.
  var scatter = List.filled(@candidates.size, 0.0)
  for _ in 0..rounds {
    leader = @dials.choices_in(@groups.plan)
    schedules =
      List.filled_by(leader.size, dial => schedule(@candidates[dial], leader[dial], edit rng))
    runs = List.filled_by(runs_per_round, run => schedules.map(thresholds => thresholds[run]))
    @try_choices(runs)
    for dial, nearby in sums_over(neighborhoods, @merits_by_link(runs)) {
      mean = nearby.sum() / F64(runs_per_round)
      scatter[dial] += nearby.sum(merit => (merit - mean) * (merit - mean))
      for index, option in @candidates[dial] {
        evidence[dial][index] += mean_where(nearby, run => schedules[dial][run] == option)
      }
    }

    @try_choices(@proposals(leader, evidence, scatter))
  }
}

fn Search.merits_by_link(self, runs: [Choices]) -> List<Merits> {
  var merits = List.filled(@bench.scenario.links.size, [0.0; runs_per_round])
  for run, choices in runs {
    trial = @trials.outcome_of(@plan(choices))
    for link, merit in @bench.merits(trial) { merits[link][run] = merit }
  }

  merits
}

// A link's merit in each run of a round, or the sum of several links'.
type Merits = [F64; runs_per_round]

const sets_per_task = 64
const links_per_pass = 128  // Their merits fit in the nearest cache, for all a task's sets to use.

// Adds up the merits of each set's links. Another order would round differently, and change advice.
fn sums_over(sets: [BitSet], merits: [Merits]) -> List<Merits> {
  var sums = List<Merits>.filled(sets.size, [0.0; runs_per_round])
  sums.parallel_chunks(sets_per_task, (first, edit part) => {
    for start in 0..merits.size by links_per_pass {
      for i, edit sum in part { add_pass(sets[first + i], merits, start, edit sum) }
    }
  })

  sums
}

simd fn add_pass(links: BitSet, merits: [Merits], start: Size, edit sum: Merits) {
  simd512.enable()
  var found = sum
  links.each_in(start, start + links_per_pass, link => {
    for run in 0..runs_per_round { found[run] += merits[link][run] }
  })

  sum = found
}

fn mean_where(values: [F64], is_included: fn(Int) -> Bool) -> F64 {
  var sum = 0.0, count = 0
  for index, value in values {
    if is_included(index) { (sum, count) = (sum + value, count + 1) }
  }

  sum / F64(count)
}

// `certainty` is the gain for the dial's neighborhood, compared with how much that varies anyway.
data Change { dial: Size, threshold: Threshold, certainty: F64 }

const least_scatter = 1e-12  // Keeps a neighborhood that never varies from dividing by zero.

// A gain may be luck, so this proposes all the changes that seem to gain, and also just the most
// certain half, quarter and eighth of them.
fn Search.proposals(self, leader: Choices, evidence: [List<F64>], scatter: [F64]) -> List<Choices> {
  var changes = List<Change>()
  for dial, sums in evidence {
    winner = sums.find_max_by(sum => sum) else panic("a dial has candidates")
    current = @candidates[dial].find(leader[dial]) else panic("every plan is made of candidates")
    if winner != current {
      changes.push(Change {
        dial,
        threshold: @candidates[dial][winner],
        certainty: (sums[winner] - sums[current]) / (scatter[dial] + least_scatter).sqrt(),
      })
    }
  }

  changes.sort_by(change => -change.certainty)
  [1, 2, 4, 8].map(divisor => {
    var choices = copy leader
    for change in changes[..changes.size.ceil_div(divisor)] {
      choices[change.dial] = change.threshold
    }

    choices
  })
}

// Returns a dial's threshold in each run of a round. It keeps its favorite in half of them, so that
// the other dials are judged among likely neighbors.
fn schedule(options: [Threshold], favorite: Threshold, edit rng: Rng) -> List<Threshold> {
  var thresholds = List.filled_by(runs_per_round, run => {
    if run < runs_per_round / 2 { options[run % options.size] } else { favorite }
  })

  rng.shuffle(edit thresholds)
  thresholds
}

// This counts the changes link by link, even if the dials are radios. A large office may have few
// radios to set, but its runs are slow, and luck would keep the polishing going.
fn Search.is_small(self) -> Bool {
  var changes = 0
  for link, dial in @dials.of_link {
    if @candidates[dial].size == 1 { continue }
    changes += Dial(@bench.scenario, [link]).candidates().size - 1
  }

  changes <= max_polishing_runs
}

// In a small network, tries every change of one dial in the best plan, until none is better.
fn Search.polish(edit self) {
  if not @is_small() { return }
  loop {
    leader = @trials.best_index
    var changed = List<Choices>()
    for dial, options in @candidates {
      if options.size == 1 { continue }
      for option in options {
        var choices = @dials.choices_in(@trials.best().plan)
        choices[dial] = option
        changed.push(choices)
      }
    }

    @try_choices(changed)
    if @trials.best_index == leader { return }
  }
}

// An island does just as well with its thresholds in any plan, so this one beats the best so far.
// Its gain may be too small to show in the whole score, so it also wins a tie.
fn Search.give_islands_their_best(edit self) {
  best = @trials.best()
  choices = @dials.choices_in(@islands.improve(best.plan, @bench.merits(best)))
  @try_choices([choices])
  @trials.break_tie_for(@plan(choices))
}
