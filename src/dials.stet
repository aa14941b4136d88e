// What the advice can set. A dial is one threshold, which goes for each of its links. The search
// chooses a threshold for each dial, and only this module turns those choices into a plan.
import ./candidates
import ./scenario { Scenario, Sizes }
import ./simulation { Plan }
import ./threshold { Threshold }

// Whether there's a dial for each link, or one for each radio that some link is from.
pub type Scope = per_link | per_radio

// A threshold for each dial.
pub type Choices = List<Threshold>

// `sizes` are those of all its links together, and `own` is its first link's threshold.
pub data Dial { links: List<Size>, sizes: Sizes, own: Threshold, is_fixed: Bool }

fn Dial.new(scenario: Scenario, take links: List<Size>) -> Dial {
  Dial {
    sizes: links.flat_map(link => scenario.links[link].sizes),
    own: scenario.links[links[0]].threshold,
    is_fixed: scenario.is_link_fixed(links[0]),
    links,
  }
}

pub fn Dial.candidates(self) -> List<Threshold> {
  if @is_fixed { [@own] } else { candidates.for_sizes(@sizes, @own) }
}

pub fn Dial.threshold_in(self, plan: [Threshold]) -> Threshold { plan[@links[0]] }

pub type Dials {
  pub readonly scope: Scope,
  pub readonly all: List<Dial>,
  pub readonly of_link: List<Size>,
  kept: List<Threshold?>,  // For each link, its threshold if it's fixed.
}

// The dials are in the order of the scenario's links, or of its radios.
pub fn Dials.new(scenario: Scenario, scope: Scope) -> Dials {
  links = scenario.links[..]
  indexes = List<Size>.filled_by(links.size, link => link)
  kept = indexes.map(i => if scenario.is_link_fixed(i) { some(links[i].threshold) } else { none })
  match scope {
    :per_link => Dials { scope, all: indexes.map(i => Dial(scenario, [i])), of_link: indexes, kept }
    :per_radio => {
      senders = Set.of(links.map(link => link.from)).keys().sorted()
      Dials {
        scope,
        all: senders.map(radio => Dial(scenario, indexes.filter(i => links[i].from == radio))),
        of_link: links.map(link => senders.find(link.from) else panic("it's a sender")),
        kept,
      }
    }
  }
}

pub fn Dials.all_at(self, threshold: Threshold) -> Choices {
  @all.map(dial => candidates.usual_name(dial.sizes, threshold))
}

pub fn Dials.each_at_its_own(self) -> Choices {
  @all.map(dial => candidates.usual_name(dial.sizes, dial.own))
}

// A fixed link keeps its threshold, whatever is chosen for its dial.
pub fn Dials.plan(self, choices: [Threshold]) -> Plan {
  List.filled_by(@of_link.size, link => @kept[link] else choices[@of_link[link]])
}

pub fn Dials.choices_in(self, plan: [Threshold]) -> Choices {
  @all.map(dial => dial.threshold_in(plan))
}

pub spec fn keeps_fixed_thresholds(scenario: Scenario, plan: [Threshold]) -> Bool {
  every i, link in scenario.links {
    scenario.radios.get(link.from)?.is_fixed != true or plan.get(i) == link.threshold
  }
}

// Apart from the fixed radios.
pub spec fn has_one_threshold_per_radio(scenario: Scenario, plan: [Threshold]) -> Bool {
  plan.size == scenario.links.size and every i, a in scenario.links {
    every j, b in scenario.links {
      a.from != b.from or scenario.radios.get(a.from)?.is_fixed == true or plan[i] == plan[j]
    }
  }
}
