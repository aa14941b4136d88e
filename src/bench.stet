// Runs plans on one scenario, with one seed and for one length of time, and scores them.
import ./medium { Medium }
import ./outcome { Outcome }
import ./phy { Micros }
import ./scenario { Scenario }
import ./score
import ./simulation { Plan }
import ./stations { Tally }
import ./threshold { Threshold }

pub data Bench { scenario: read Scenario, medium: read Medium, seed: Int, length: Micros }

pub fn Bench.run(self, plan: [Threshold]) -> List<Tally> {
  simulation.run(@scenario, @medium, plan, @seed, @length)
}

// `tallies` are from a run of the plan.
pub fn Bench.judge(self, plan: Plan, tallies: [Tally]) -> Outcome {
  delivered = tallies.map(tally => tally.bytes_delivered)
  Outcome(plan, score.of_merits(@merits_for(plan, delivered)), delivered)
}

pub fn Bench.try_out(self, plan: Plan) -> Outcome { @judge(plan, @run(plan)) }

// Whether the outcome's score is what its plan gets on this bench.
pub spec fn Bench.gives_score(self, outcome: Outcome) -> Bool {
  outcome.score == @try_out(outcome.plan).score
}

// Returns each link's part in the score.
pub fn Bench.merits(self, outcome: Outcome) -> List<F64> {
  @merits_for(outcome.plan, outcome.delivered())
}

fn Bench.merits_for(self, plan: [Threshold], delivered: [Int]) -> List<F64> {
  List.filled_by(plan.size, i => score.merit(@scenario.links[i], plan[i], delivered[i], @length))
}
