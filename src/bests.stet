// Splits the links into sets, and remembers the thresholds with which each set has done best.
//
// In a whole plan's score, a small set's gain is lost in the luck of a large one, so each is scored
// by itself. The search uses this for its groups of neighbors, and again for its islands.
import ./score
import ./simulation { Plan }
import ./threshold { Threshold }

data LinkSet { links: List<Size> = [], best_score: Int? = none }

fn LinkSet.score(self, merits: [F64]) -> Int { score.of_merits(@links.map(link => merits[link])) }

// `plan` has each set at its best thresholds.
pub type Bests { sets: List<LinkSet>, pub readonly plan: Plan }

// `labels` has one for each link, and those with the same one form a set.
pub fn Bests.new(labels: [Size]) -> Bests {
  var by_label = Map<Size, LinkSet>()
  for link, label in labels { by_label.get_or_insert(label, LinkSet {}).links.push(link) }
  Bests { sets: by_label.values(), plan: List.filled(labels.size, threshold.reserve_never) }
}

// Takes the plan's thresholds for each set that did better with them than ever before.
pub fn Bests.record(edit self, plan: [Threshold], merits: [F64]) {
  for edit set in @sets {
    found = set.score(merits)
    if set.best_score is some(best) and found <= best { continue }
    set.best_score = found
    for link in set.links { @plan[link] = plan[link] }
  }
}

// Returns the links of the sets that have done better than these merits.
pub fn Bests.links_below_best(self, merits: [F64]) -> List<Size> {
  var links = List<Size>()
  for set in @sets {
    if set.best_score is some(best) and set.score(merits) < best { links.extend(set.links) }
  }

  links
}

test "each set keeps the first of its own best thresholds, even from a plan that's worse" {
  (on, off) = (threshold.reserve_always, threshold.reserve_never)
  var bests = Bests([0, 1, 0, 0])
  bests.record([on, on, on, on], [9.0, 5.0, 9.0, 9.0])
  bests.record([off, off, off, off], [10.0, 6.0, 9.0, 1.0])
  bests.record([on, on, off, on], [9.0, 6.0, 9.0, 9.0])
  expect bests.plan == [on, off, on, on]
}
