// What the search can afford to try one by one, where there's little to choose from. `options` has
// the thresholds that it may choose for each dial.
import ./dials { Choices, Dial, Dials }
import ./scenario { Scenario }
import ./threshold { Threshold }

const max_combinations = 64
const max_changes = 64

// Returns every way to choose for all the dials, or none if there are too many.
pub fn combinations(options: [List<Threshold>]) -> List<Choices>? {
  var all: List<Choices> = [Choices()]
  for thresholds in options {
    if all.size * thresholds.size > max_combinations { return none }
    all = all.flat_map(start => thresholds.map(threshold => start + [threshold]))
  }

  all
}

// Whether the single changes are worth trying. They're counted link by link, even if the dials are
// radios. A large office may have few radios to set, but its runs are slow, and luck would keep
// finding a better change.
pub fn is_small(scenario: Scenario, dials: Dials, options: [List<Threshold>]) -> Bool {
  var changes = 0
  for link, dial in dials.of_link {
    if options[dial].size > 1 { changes += Dial(scenario, [link]).candidates().size - 1 }
  }

  changes <= max_changes
}

// Returns every way to choose again for just one dial.
pub fn single_changes(start: Choices, options: [List<Threshold>]) -> List<Choices> {
  var all = List<Choices>()
  for dial, thresholds in options {
    if thresholds.size == 1 { continue }
    for threshold in thresholds {
      var changed = copy start
      changed[dial] = threshold
      all.push(changed)
    }
  }

  all
}
