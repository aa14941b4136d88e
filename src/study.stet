// A recommendation, and what it takes to judge it.
import parallel
import ./bench { Bench }
import ./clean { second_plan, spares_what_loses_nothing }
import ./dials {
  Dials, Scope, has_nothing_below_lowest, has_one_threshold_per_radio, keeps_fixed_thresholds,
  nobody_else_reserves,
}
import ./outcome { Finalist, Outcome }
import ./search
import ./simulation
import ./threshold { reserve_always, reserve_never }
import ./trials { Trials }
import ./warnings { Warnings }

pub data Study {
  dials: Dials,
  trials: Trials,
  recommended: Finalist,
  none_reserve: Finalist,  // None but the fixed links.
  all_reserve: Finalist,   // All but the clean and the fixed links, as far as their radios allow.
  warnings: Warnings,
  clean_count: Size,
  fresh_seed: Int,
}

pub fn conduct(bench: Bench, scope: Scope, rounds: Size) -> Study {
  claim result.recommended.outcome == result.trials.best()
  claim every trial in result.trials.all { bench.gives_score(trial) }
  claim result.warnings.tell_harm_of(bench, result.recommended.outcome.plan)

  // A fixed link has its own threshold in every plan that's tried.
  claim every trial in result.trials.all { keeps_fixed_thresholds(bench.scenario, trial.plan) }

  // Any other link has a threshold that its radio accepts.
  claim every trial in result.trials.all { has_nothing_below_lowest(bench.scenario, trial.plan) }

  // By radio, none of them gives two thresholds to a radio that isn't fixed.
  claim if scope is :per_radio {
    every trial in result.trials.all { has_one_threshold_per_radio(bench.scenario, trial.plan) }
  }

  // A link that isn't fixed is at never in all of them, if it loses no data when nobody else
  // reserves, nor when those that did lose some reserve. By radio, that goes by its sender.
  claim {
    nobody = nobody_else_reserves(bench.scenario)
    first = simulation.run(bench.scenario, bench.medium, nobody, bench.seed, bench.length)
    others = second_plan(result.dials, first)
    second = simulation.run(bench.scenario, bench.medium, others, bench.seed, bench.length)
    every trial in result.trials.all {
      spares_what_loses_nothing(bench.scenario, scope, first, second, trial.plan)
    }
  }

  found = search.search(bench, scope, rounds)
  spec first = bench.run(nobody_else_reserves(bench.scenario))
  spec second = bench.run(second_plan(found.dials, first))
  prove every trial in found.trials.all {
    spares_what_loses_nothing(bench.scenario, scope, first, second, trial.plan)
  }

  fresh = Bench { ..bench, seed: bench.seed +% 1 }
  (recommended, (none_reserve, all_reserve)) = parallel.both_complete(
    () => retest(found.trials.best(), fresh),
    () => parallel.both_complete(
      () => retest(found.outcome_with_all_at(reserve_never), fresh),
      () => retest(found.outcome_with_all_at(reserve_always), fresh),
    ),
  )

  Study {
    warnings: Warnings(bench, recommended, simpler: [none_reserve, all_reserve]),
    recommended,
    none_reserve,
    all_reserve,
    clean_count: found.clean.count(),
    dials: found.dials,
    trials: found.trials,
    fresh_seed: fresh.seed,
  }
}

fn retest(outcome: Outcome, fresh: Bench) -> Finalist {
  Finalist { outcome, fresh_score: fresh.try_out(outcome.plan).score }
}
