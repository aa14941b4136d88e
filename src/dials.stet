// What the advice can set. A dial is one threshold, which goes for each of its links. The search
// chooses a threshold for each dial, and only this module turns those choices into a plan.
import ./candidates
import ./scenario { Link, Scenario, Sizes }
import ./simulation { Plan }
import ./threshold { Threshold }

// Whether there's a dial for each link, or one for each radio that some link is from.
pub type Scope = per_link | per_radio

// A threshold for each dial.
pub type Choices = List<Threshold>

// `sizes` are those of all its links together, and `own` is its first link's threshold. No plan
// sets it below `floor`.
pub data Dial { links: List<Size>, sizes: Sizes, own: Threshold, floor: Threshold, is_fixed: Bool }

pub fn Dial.new(scenario: Scenario, take links: List<Size>) -> Dial {
  sizes = links.flat_map(link => scenario.links[link].sizes)
  Dial {
    sizes,
    own: scenario.links[links[0]].threshold,
    floor: candidates.floor_for(sizes, scenario.lowest_for_link(links[0])),
    is_fixed: scenario.is_link_fixed(links[0]),
    links,
  }
}

pub fn Dial.candidates(self) -> List<Threshold> {
  if @is_fixed { [@own] } else { candidates.for_sizes(@sizes, @own, @floor) }
}

pub fn Dial.threshold_in(self, plan: [Threshold]) -> Threshold { plan[@links[0]] }

pub type Dials {
  pub readonly scope: Scope,
  pub readonly all: List<Dial>,
  pub readonly of_link: List<Size>,
  kept: List<Threshold?>,  // For each link, its threshold if it's fixed.
}
  claim @kept.size == @of_link.size
  claim every link, dial in @of_link {
    dial < @all.size and @all[dial].is_fixed == (@kept[link] is not none)
  }

// The dials are in the order of the scenario's links, or of its radios.
pub fn Dials.new(scenario: Scenario, scope: Scope) -> Dials {
  claim result.belong_to(scenario, scope)

  links = scenario.links[..]
  indexes = List<Size>.filled_by(links.size, link => link)
  kept = indexes.map(i => if scenario.is_link_fixed(i) { some(links[i].threshold) } else { none })
  match scope {
    :per_link => Dials { scope, all: indexes.map(i => Dial(scenario, [i])), of_link: indexes, kept }
    :per_radio => {
      senders = Set.of(links.map(link => link.from)).keys().sorted()
      Dials {
        scope,
        all: senders.map(radio => Dial(scenario, indexes.filter(i => links[i].from == radio))),
        of_link: links.map(link => senders.find(link.from) else panic("it's a sender")),
        kept,
      }
    }
  }
}

pub fn Dials.all_at(self, threshold: Threshold) -> Choices {
  @all.map(dial => candidates.usual_name(dial.sizes, threshold))
}

pub fn Dials.each_at_its_own(self) -> Choices {
  @all.map(dial => candidates.usual_name(dial.sizes, dial.own))
}

// A fixed link keeps its threshold, whatever is chosen for its dial. A choice that's below its
// dial's floor is raised to that.
pub fn Dials.plan(self, choices: [Threshold]) -> Plan {
  claim @allow(result)

  List.filled_by(@of_link.size, link => {
    dial = @of_link[link]
    @kept[link] else choices[dial].raised_to(@all[dial].floor)
  })
}

pub fn Dials.choices_in(self, plan: [Threshold]) -> Choices {
  @all.map(dial => dial.threshold_in(plan))
}

// Whether the plan can be made by turning these dials.
pub spec fn Dials.allow(self, plan: [Threshold]) -> Bool {
  plan.size == @of_link.size and every i, dial in @of_link {
    if @kept[i] is some(own) {
      plan[i] == own
    } else {
      plan[i].bytes >= @all[dial].floor.bytes
        and every j, other in @of_link { other != dial or plan[j] == plan[i] }
    }
  }
}

pub spec fn Dials.belong_to(self, scenario: Scenario, scope: Scope) -> Bool {
  links = scenario.links
  @of_link.size == links.size and every i, link in links {
    members = @all[@of_link[i]].links
    is_grouped = match scope {
      :per_link => every j in members { j == i }
      :per_radio => every j in members { j < links.size and links[j].from == link.from }
        and every j, other in links { other.from != link.from or @of_link[j] == @of_link[i] }
    }

    is_grouped
      and is_accepted_by_sender(scenario, link, @all[@of_link[i]].floor)
      and @kept[i] == if is_from_fixed_radio(scenario, link) { some(link.threshold) } else { none }
  }
}

pub spec fn is_from_fixed_radio(scenario: Scenario, link: Link) -> Bool {
  scenario.radios.get(link.from)?.is_fixed == true
}

pub spec fn is_accepted_by_sender(scenario: Scenario, link: Link, given: Threshold) -> Bool {
  scenario.radios.get(link.from) is some(sender) and given.bytes >= sender.lowest.bytes
}

pub spec fn nobody_else_reserves(scenario: Scenario) -> [Threshold] {
  scenario.links.map(link => if is_from_fixed_radio(scenario, link) {
    link.threshold
  } else {
    threshold.reserve_never
  })
}

pub spec fn keeps_fixed_thresholds(scenario: Scenario, plan: [Threshold]) -> Bool {
  every i, link in scenario.links {
    not is_from_fixed_radio(scenario, link) or plan.get(i) == link.threshold
  }
}

// Apart from the fixed radios.
pub spec fn has_one_threshold_per_radio(scenario: Scenario, plan: [Threshold]) -> Bool {
  plan.size == scenario.links.size and every i, a in scenario.links {
    every j, b in scenario.links {
      a.from != b.from or is_from_fixed_radio(scenario, a) or plan[i] == plan[j]
    }
  }
}

// Apart from the fixed radios, which get no advice.
pub spec fn has_nothing_below_lowest(scenario: Scenario, plan: [Threshold]) -> Bool {
  plan.size == scenario.links.size and every i, link in scenario.links {
    is_from_fixed_radio(scenario, link) or is_accepted_by_sender(scenario, link, plan[i])
  }
}
