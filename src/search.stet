// Decides which plans to try, and in what order. The explorer, the groups and the islands only
// propose choices. `Search.plan` makes each into a plan, so they can't break a rule.
import parallel
import ./bench { Bench }
import ./bests { Bests }
import ./candidates
import ./clean { CleanDials, first_plan, second_plan }
import ./dials { Choices, Dials, Scope, nobody_else_reserves }
import ./exhaustive
import ./explorer { Explorer }
import ./islands { Islands }
import ./neighbors { Neighbors }
import ./outcome { Outcome }
import ./simulation { Plan }
import ./threshold { Threshold }
import ./trials { Trials }

pub type Search {
  bench: Bench,
  pub readonly dials: Dials,
  pub readonly clean: CleanDials,
  pub readonly trials: Trials,
  groups: Bests,  // For each group of neighbors.
  islands: Islands,
}
  claim every i, dial in @dials.all { not dial.is_fixed or @clean.is_clean.get(i) == false }
  claim every trial in @trials.all { @dials.allow(trial.plan) }
  claim every trial in @trials.all { @clean.are_spared_in(@dials, trial.plan) }
  claim every trial in @trials.all { @bench.gives_score(trial) }
  claim every method {
    identical(@bench, old @bench) and @dials == old @dials and @clean == old @clean
  }

pub fn search(bench: Bench, scope: Scope, rounds: Size) -> Search {
  claim result.dials.belong_to(bench.scenario, scope)
  claim every trial in result.trials.all { bench.gives_score(trial) }
  claim {
    first = bench.run(nobody_else_reserves(bench.scenario))
    result.clean.follow_from(result.dials, first, bench.run(second_plan(result.dials, first)))
  }

  dials = Dials(bench.scenario, scope)
  prove first_plan(dials) == nobody_else_reserves(bench.scenario)
  (clean, clean_runs) = CleanDials.find(bench, dials)
  neighbors = Neighbors(bench.medium.channel, bench.scenario.links)
  var state = Search {
    bench,
    dials,
    clean,
    trials: Trials(clean_runs),  // Never on every dial comes first, and so wins a tie.
    groups: Bests(neighbors.groups()),
    islands: Islands(bench.medium.channel, bench.scenario.links),
  }

  for trial in clean_runs { state.note_bests(trial) }

  common = candidates.common.map(bytes => dials.all_at(Threshold { bytes: u16(bytes) }))
  state.try_choices(common + [dials.each_at_its_own()])
  options = clean.options(dials)
  if scope is :per_radio and exhaustive.combinations(options) is some(all) {
    state.try_choices(all)
  } else {
    state.explore(options, neighbors, rounds)
    state.try_choices([dials.choices_in(state.groups.plan)])
  }

  state.finish(options)
  state
}

// Returns the plan that's tried for these choices, in which the clean dials are at never.
fn Search.plan(self, choices: [Threshold]) -> Plan {
  claim @dials.allow(result) and @clean.are_spared_in(@dials, result)

  @dials.plan(@clean.spare(choices))
}

// Returns how the network did with this threshold, which is a common one, on every dial.
pub fn Search.outcome_with_all_at(self, common: Threshold) -> read Outcome {
  @trials.outcome_of(@plan(@dials.all_at(common)))
}

fn Search.record(edit self, take trial: Outcome) {
  proved require @dials.allow(trial.plan), @clean.are_spared_in(@dials, trial.plan)
  proved require @bench.gives_score(trial)

  @note_bests(trial)
  @trials.record(trial)
}

fn Search.note_bests(edit self, trial: Outcome) {
  merits = @bench.merits(trial)
  @groups.record(trial.plan, merits)
  @islands.record(trial.plan, merits)
}

// Runs the plans that are new side by side, and records them in order.
fn Search.try_choices(edit self, all: [Choices]) {
  plans = all.map(choices => @plan(choices))
  fresh = Set.of(plans.filter(plan => not @trials.has(plan))).keys()
  for trial in take try_side_by_side(@bench, fresh) { @record(trial) }
}

fn try_side_by_side(bench: Bench, plans: [Plan]) -> List<Outcome> {
  claim every trial in result { plans.has(trial.plan) and bench.gives_score(trial) }

  parallel.map(plans, plan => bench.try_out(plan))
}

// Each round varies the groups' best thresholds so far, and then tries the changes that the
// evidence favors.
fn Search.explore(edit self, options: [List<Threshold>], neighbors: Neighbors, rounds: Size) {
  if rounds == 0 { return }
  var explorer = Explorer(@dials, options, neighbors, @bench.seed)
  for _ in 0..rounds {
    leader = @dials.choices_in(@groups.plan)
    runs = explorer.draw_round(leader)
    @try_choices(runs)
    explorer.weigh(runs, choices => @bench.merits(@trials.outcome_of(@plan(choices))))
    @try_choices(explorer.proposals(leader))
  }
}

// Polishes the best plan if the network is small, and gives the islands their best thresholds. Each
// of those can leave the other more to do. Polishing tries plans that may suit an island better,
// and the islands may make a plan that hasn't been polished. So they take turns until neither does.
fn Search.finish(edit self, options: [List<Threshold>]) {
  is_small = exhaustive.is_small(@bench.scenario, @dials, options)
  loop {
    if is_small { @polish(options) }
    leader = @trials.best_index
    @give_islands_their_best()
    if @trials.best_index == leader { return }
  }
}

// Tries every change of one dial in the best plan, until none is better.
fn Search.polish(edit self, options: [List<Threshold>]) {
  loop {
    leader = @trials.best_index
    @try_choices(exhaustive.single_changes(@dials.choices_in(@trials.best().plan), options))
    if @trials.best_index == leader { return }
  }
}

// The islands' gain is sure, but may be too small to show in the whole score, so it wins a tie too.
fn Search.give_islands_their_best(edit self) {
  best = @trials.best()
  choices = @dials.choices_in(@islands.improve(best.plan, @bench.merits(best)))
  @try_choices([choices])
  @trials.break_tie_for(@plan(choices))
}
