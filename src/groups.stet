// The best thresholds so far for each group of links. Links are in one group if a chain of
// neighbors joins them, so what suits one group has little or no effect on another.
//
// In a whole plan's score, a small group's gain is lost in the luck of a large one. So each group
// remembers its own best, and they're put together into one plan.
import bitset { BitSet }
import graph { UnionFind }
import ./score
import ./simulation { Plan }
import ./threshold { Threshold }

data Group { links: List<Size> = [], best_score: Int? = none }

pub type Groups { all: List<Group>, pub readonly best_plan: Plan }

// `neighbors` has a set for each link, and each of two neighbors is in the other's.
pub fn Groups.new(neighbors: [BitSet]) -> Groups {
  var joined = UnionFind()
  for link, others in neighbors {
    others.each_in(0, link, other => { _ = joined.union(link, other) })
  }

  var by_root = Map<Size, Group>()
  for link, root in joined.labels(neighbors.size) {
    by_root.get_or_insert(root, Group {}).links.push(link)
  }

  Groups { all: by_root.values(), best_plan: List.filled(neighbors.size, threshold.reserve_never) }
}

// Takes the plan's thresholds for each group that did better with them than ever before.
pub fn Groups.record(edit self, plan: [Threshold], merits: [F64]) {
  for edit group in @all {
    found = score.of_merits(group.links.map(link => merits[link]))
    if group.best_score is some(best) and found <= best { continue }
    group.best_score = found
    for link in group.links { @best_plan[link] = plan[link] }
  }
}

test "each group keeps the first of its own best thresholds, even from a plan that's worse" {
  (on, off) = (threshold.reserve_always, threshold.reserve_never)

  // The first and the last link are only joined through the third.
  var groups = Groups([BitSet.of([0, 2]), BitSet.of([1]), BitSet.of([0, 2, 3]), BitSet.of([2, 3])])
  groups.record([on, on, on, on], [9.0, 5.0, 9.0, 9.0])
  groups.record([off, off, off, off], [10.0, 6.0, 9.0, 1.0])
  groups.record([on, on, off, on], [9.0, 6.0, 9.0, 9.0])
  expect groups.best_plan == [on, off, on, on]
}
