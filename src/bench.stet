// Runs plans on one scenario, with one seed and for one length of time, and scores them.
import ./medium { Medium }
import ./phy { Micros }
import ./scenario { Scenario }
import ./score
import ./simulation
import ./stations { Tally }
import ./threshold { Threshold }

pub data Bench { scenario: read Scenario, medium: read Medium, seed: Int, length: Micros }

pub fn Bench.tallies(self, plan: [Threshold]) -> List<Tally> {
  simulation.run(@scenario, @medium, plan, @seed, @length)
}

// Returns the bytes that each link delivers.
pub fn Bench.run(self, plan: [Threshold]) -> List<Int> {
  @tallies(plan).map(tally => tally.bytes_delivered)
}

pub fn Bench.merits(self, plan: [Threshold], delivered: [Int]) -> List<F64> {
  List.filled_by(plan.size, i => score.merit(@scenario.links[i], plan[i], delivered[i], @length))
}

pub fn Bench.score(self, plan: [Threshold], delivered: [Int]) -> Int {
  score.of_merits(@merits(plan, delivered))
}
