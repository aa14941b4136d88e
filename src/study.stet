// A recommendation, and what it takes to judge it.
import parallel
import ./score
import ./search { Bench }
import ./simulation { Plan, Tally }
import ./threshold { reserve_always, reserve_never }
import ./trials { Trials }

// How a plan did. The best of many scores is partly luck, so `fresh_score` is from a seed that
// played no part in the choice.
pub data Outcome { plan: Plan, tallies: List<Tally>, score: Int, fresh_score: Int }

pub data Study {
  trials: Trials,
  recommended: Outcome,
  none_reserve: Outcome,
  all_reserve: Outcome,
  fresh_seed: Int,
}

pub fn conduct(bench: Bench, rounds: Size) -> Study {
  claim result.recommended.plan == result.trials.best().plan

  trials = search.search(bench, rounds)
  fresh = Bench { ..bench, seed: bench.seed +% 1 }
  Study {
    recommended: outcome_of(trials.best().plan, bench, fresh),
    none_reserve: outcome_of(bench.uniform_plan(reserve_never), bench, fresh),
    all_reserve: outcome_of(bench.uniform_plan(reserve_always), bench, fresh),
    trials,
    fresh_seed: fresh.seed,
  }
}

// Whether a simpler plan comes out ahead once the luck of the search is taken away.
pub fn Study.is_doubtful(self) -> Bool {
  @recommended.fresh_score < max(@none_reserve.fresh_score, @all_reserve.fresh_score)
}

fn outcome_of(plan: Plan, bench: Bench, fresh: Bench) -> Outcome {
  claim result.plan == plan

  (tallies, fresh_tallies) = parallel.both_complete(() => bench.run(plan), () => fresh.run(plan))
  Outcome {
    plan,
    score: score.of_merits(bench.merits(plan, tallies)),
    fresh_score: score.of_merits(fresh.merits(plan, fresh_tallies)),
    tallies,
  }
}
