// Decides which lines of a scenario have to change for it to follow a plan.
import ./dials {
  Scope, has_nothing_below_lowest, has_one_threshold_per_radio, keeps_fixed_thresholds,
}
import ./rewrite { Edit, Edits }
import ./scenario { Link, Radio, Scenario }
import ./threshold { Threshold }

pub fn edits(scenario: Scenario, scope: Scope, plan: [Threshold]) -> Edits {
  proved require keeps_fixed_thresholds(scenario, plan), has_nothing_below_lowest(scenario, plan)
  proved require scope is :per_link or has_one_threshold_per_radio(scenario, plan)

  // Afterward, every link reserves for just the packets that it does in the plan.
  claim every i, link in scenario.links {
    edited =
      threshold_after(link, scenario.radios[link.from], result.links[i], result.radios[link.from])
    edited is some(found)
      and every size in link.sizes { found.reserves(size) == plan[i].reserves(size) }
  }

  // The lines of fixed radios and their links stay as they are.
  claim every i, radio in scenario.radios { not radio.is_fixed or result.radios[i] is :keep }
  claim every i, link in scenario.links {
    not scenario.radios[link.from].is_fixed or result.links[i] is :keep
  }

  // No line is given a threshold that its radio would refuse.
  claim every i, radio in scenario.radios {
    if result.radios[i] is :set(value) { value.bytes >= radio.lowest.bytes }
  }

  claim every i, link in scenario.links {
    if result.links[i] is :set(value) { value.bytes >= scenario.radios[link.from].lowest.bytes }
  }

  Edits {
    radios: List.filled_by(scenario.radios.size, radio => {
      is_set = scope is :per_radio and not scenario.radios[radio].is_fixed
      if is_set { radio_edit(scenario, radio, plan) } else { :keep }
    }),
    links: List.filled_by(
      scenario.links.size,
      link => link_edit(scenario, scope, link, plan[link]),
    ),
  }
}

fn radio_edit(scenario: Scenario, radio: Size, plan: [Threshold]) -> Edit {
  claim match result {
    :keep => every i, link in scenario.links {
      link.from != radio or every size in link.sizes {
        scenario.radios[radio].threshold.reserves(size) == plan[i].reserves(size)
      }
    }
    :set(value) => any i, link in scenario.links { link.from == radio and plan.get(i) == value }
    :remove => false
  }

  current = scenario.radios[radio].threshold
  for i, link in scenario.links {
    if link.from == radio and differ_on(link, current, plan[i]) { return :set(plan[i]) }
  }

  :keep
}

fn link_edit(scenario: Scenario, scope: Scope, index: Size, advised: Threshold) -> Edit {
  if scenario.is_link_fixed(index) { return :keep }
  if scope is :per_radio { return :remove }
  link = scenario.links[index]
  if differ_on(link, link.threshold, advised) { :set(advised) } else { :keep }
}

fn differ_on(link: Link, a: Threshold, b: Threshold) -> Bool {
  link.sizes.any(size => a.reserves(size) != b.reserves(size))
}

// A link's threshold once its line and its sender's have been edited. It's none if that depends on
// whether the link gave its own.
spec fn threshold_after(
  link: Link,
  sender: Radio,
  change: Edit,
  senders_change: Edit,
) -> Threshold? {
  match (change, senders_change) {
    (:set(value), _) | (:remove, :set(value)) => value
    (:remove, :keep) => sender.threshold
    (:remove, :remove) => threshold.reserve_never
    (:keep, :keep) => link.threshold
    (:keep, _) => none
  }
}
