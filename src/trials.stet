// The record of every plan that was tried. The recommendation is read from here and nowhere else,
// so the search that proposes plans can be as clever as it likes without breaking the rule.
import ./outcome { Outcome }
import ./simulation { Plan }
import ./threshold { Threshold }

pub type Trials {
  pub readonly all: List<Outcome>,
  pub readonly best_index: Size,
  positions: Map<Plan, Size>,  // Where each plan is in `all`.
}
  claim @best_index < @all.size
  claim every trial in @all { trial.score <= @all[@best_index].score }

pub fn Trials.new(first_runs: [Outcome]) -> Trials {
  require first_runs.size > 0
  claim result.all == first_runs

  var trials = Trials {
    all: [first_runs[0]],
    best_index: 0,
    positions: Map.of_pairs([(first_runs[0].plan, 0)]),
  }

  for trial in first_runs[1..] { trials.record(trial) }
  trials
}

pub fn Trials.record(edit self, take trial: Outcome) {
  claim @all == old @all + [old trial]

  // Of plans that tie, the first one wins.
  claim (@best_index == old @best_index) == ((old trial).score <= (old self).best().score)

  is_best = trial.score > @all[@best_index].score
  @positions[trial.plan] = @all.size
  @all.push(trial)
  if is_best { @best_index = @all.size - 1 }
}

pub fn Trials.has(self, plan: Plan) -> Bool { @positions.has(plan) }

pub fn Trials.outcome_of(self, plan: Plan) -> read Outcome {
  @all[@positions.get(plan) else panic("the plan was tried")]
}

// Makes this plan the best, if it was tried and ties with the best.
pub fn Trials.break_tie_for(edit self, plan: Plan) {
  claim @all == old @all

  best = @all[@best_index].score
  if @all.find_where(trial => trial.score == best and trial.plan == plan) is some(index) {
    @best_index = index
  }
}

pub fn Trials.best(self) -> read Outcome {
  claim @all.has(result)
  claim every trial in @all { trial.score <= result.score }

  @all[@best_index]
}

// Returns the best score of the plans in which `link` had `threshold`, or none if it never did.
pub fn Trials.best_score_with(self, link: Size, threshold: Threshold) -> Int? {
  claim every trial in @all {
    if trial.plan.get(link) == threshold { result is some(score) and trial.score <= score }
  }

  claim if result is some(score) {
    any trial in @all { trial.plan.get(link) == threshold and trial.score == score }
  }

  var best: Int? = none
  for trial in @all {
    if trial.plan.get(link) == threshold { best = max(best else trial.score, trial.score) }
  }

  best
}

// Link by link, the recommended threshold was tried, and no other that was tried did better.
pub proof fn recommended_scored_best(trials: Trials, link: Size, other: Threshold) {
  require link < trials.best().plan.size
  claim trials.best_score_with(link, trials.best().plan[link]) == trials.best().score
  claim if trials.best_score_with(link, other) is some(score) { score <= trials.best().score }
}

test "the first of the best plans is recommended" {
  (on, off) = (threshold.reserve_always, threshold.reserve_never)
  var trials = Trials([Outcome([off, off], 5, [0, 0])])
  expect trials.best_score_with(0, on) is none
  trials.record(Outcome([on, off], 9, [0, 0]))
  trials.record(Outcome([on, on], 9, [0, 0]))
  trials.record(Outcome([off, on], 7, [0, 0]))
  expect trials.best() == Outcome([on, off], 9, [0, 0])
  expect trials.best_score_with(0, off) == 7

  // Unless the search breaks the tie.
  for plan in [[on, on], [off, on]] { trials.break_tie_for(plan) }
  expect trials.best() == Outcome([on, on], 9, [0, 0])
}
