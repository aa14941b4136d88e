// Decides which lines of a scenario have to change for it to follow a plan.
import ./dials { Scope, has_one_threshold_per_radio, keeps_fixed_thresholds }
import ./rewrite { Edit, Edits }
import ./scenario { Link, Radio, Scenario }
import ./threshold { Threshold }

pub fn edits(scenario: Scenario, scope: Scope, plan: [Threshold]) -> Edits {
  proved require keeps_fixed_thresholds(scenario, plan)
  proved require scope is :per_link or has_one_threshold_per_radio(scenario, plan)

  // Afterward, every link reserves for just the packets that it does in the plan.
  claim every i, link in scenario.links {
    edited =
      threshold_after(link, scenario.radios[link.from], result.links[i], result.radios[link.from])
    edited is some(found)
      and every size in link.sizes { found.reserves(size) == plan[i].reserves(size) }
  }

  // The lines of fixed radios and their links stay as they are.
  claim every i, radio in scenario.radios { not radio.is_fixed or result.radios[i] is :keep }
  claim every i, link in scenario.links {
    not scenario.radios[link.from].is_fixed or result.links[i] is :keep
  }

  var radios = List<Edit>.filled(scenario.radios.size, :keep)
  var links = List<Edit>.filled(scenario.links.size, :keep)
  for i, link in scenario.links {
    radio = scenario.radios[link.from]
    if radio.is_fixed { continue }
    match scope {
      :per_link => if differ_on(link, link.threshold, plan[i]) { links[i] = :set(plan[i]) }
      :per_radio => {
        links[i] = :remove
        if differ_on(link, radio.threshold, plan[i]) { radios[link.from] = :set(plan[i]) }
      }
    }
  }

  Edits { radios, links }
}

fn differ_on(link: Link, a: Threshold, b: Threshold) -> Bool {
  link.sizes.any(size => a.reserves(size) != b.reserves(size))
}

// A link's threshold once its line and its sender's have been edited. It's none if that depends on
// whether the link gave its own.
spec fn threshold_after(
  link: Link,
  sender: Radio,
  change: Edit,
  senders_change: Edit,
) -> Threshold? {
  match (change, senders_change) {
    (:set(value), _) | (:remove, :set(value)) => value
    (:remove, :keep) => sender.threshold
    (:remove, :remove) => threshold.reserve_never
    (:keep, :keep) => link.threshold
    (:keep, _) => none
  }
}
