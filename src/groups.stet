// The best thresholds so far for each group of links. They're grouped so that what suits one group
// has little or no effect on another.
//
// In a whole plan's score, a small group's gain is lost in the luck of a large one. So each group
// remembers its own best, and they're put together into one plan.
import ./score
import ./simulation { Plan }
import ./threshold { Threshold }

data Group { links: List<Size> = [], best_score: Int? = none }

fn Group.score(self, merits: [F64]) -> Int { score.of_merits(@links.map(link => merits[link])) }

pub type Groups { all: List<Group>, pub readonly best_plan: Plan }

// `labels` has one for each link, and those with the same one form a group.
pub fn Groups.new(labels: [Size]) -> Groups {
  var by_label = Map<Size, Group>()
  for link, label in labels { by_label.get_or_insert(label, Group {}).links.push(link) }
  Groups { all: by_label.values(), best_plan: List.filled(labels.size, threshold.reserve_never) }
}

// Takes the plan's thresholds for each group that did better with them than ever before.
pub fn Groups.record(edit self, plan: [Threshold], merits: [F64]) {
  for edit group in @all {
    found = group.score(merits)
    if group.best_score is some(best) and found <= best { continue }
    group.best_score = found
    for link in group.links { @best_plan[link] = plan[link] }
  }
}

// Returns the plan with each group at its best thresholds, unless it did as well with the plan's.
pub fn Groups.improve(self, take plan: Plan, merits: [F64]) -> Plan {
  for group in @all {
    if group.best_score is some(best) and group.score(merits) < best {
      for link in group.links { plan[link] = @best_plan[link] }
    }
  }

  plan
}

test "each group keeps the first of its own best thresholds, even from a plan that's worse" {
  (on, off) = (threshold.reserve_always, threshold.reserve_never)
  var groups = Groups([0, 1, 0, 0])
  groups.record([on, on, on, on], [9.0, 5.0, 9.0, 9.0])
  groups.record([off, off, off, off], [10.0, 6.0, 9.0, 1.0])
  groups.record([on, on, off, on], [9.0, 6.0, 9.0, 9.0])
  expect groups.best_plan == [on, off, on, on]
  expect groups.improve([on, on, off, on], [9.0, 5.0, 9.0, 9.0]) == [on, off, off, on]
}
