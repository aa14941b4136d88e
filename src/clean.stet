// The clean dials, which are those whose links lose no data in two runs: when nobody reserves, and
// when the dials that failed that test do. A reservation has no loss to prevent there, so they're
// left at never in every plan. A fixed dial is never clean.
import ./bench { Bench }
import ./dials { Choices, Dial, Dials, Scope, is_from_fixed_radio }
import ./outcome { Outcome }
import ./scenario { Scenario }
import ./simulation { Plan }
import ./stations { Tally }
import ./threshold { Threshold, reserve_always, reserve_never }

pub data CleanDials { is_clean: List<Bool> }

// Makes the two runs, or just one if they'd be the same. Also returns how each did, in order.
pub fn CleanDials.find(bench: Bench, dials: Dials) -> (CleanDials, List<Outcome>) {
  claim result.0.are_found_on(bench, dials)
  claim result.1.size > 0
  claim every run in result.1 { dials.allow(run.plan) }
  claim every run in result.1 { result.0.are_spared_in(dials, run.plan) }
  claim every run in result.1 { bench.gives_score(run) }

  nobody = first_plan(dials)
  first = bench.run(nobody)
  others = second_plan(dials, first)
  if others == nobody {
    return (CleanDials(dials, first, first), [bench.judge(nobody, first)])
  }

  second = bench.run(others)
  (CleanDials(dials, first, second), [bench.judge(nobody, first), bench.judge(others, second)])
}

fn CleanDials.new(dials: Dials, first: [Tally], second: [Tally]) -> CleanDials {
  claim result.follow_from(dials, first, second)

  CleanDials { is_clean: dials.all.map(dial => passes(dial, first) and passes(dial, second)) }
}

// Nobody reserves, apart from the fixed links.
pub fn first_plan(dials: Dials) -> Plan { dials.plan(dials.all_at(reserve_never)) }

// The dials that passed the first run stay at never, and the others reserve as much as they can.
pub fn second_plan(dials: Dials, first: [Tally]) -> Plan {
  claim dials.allow(result)
  claim every link, dial in dials.of_link {
    setting = dials.all[dial]
    setting.is_fixed
      or result[link] == if has_no_loss(setting, first) { reserve_never } else { setting.floor }
  }

  dials.plan(dials.all.map(dial => if passes(dial, first) {
    reserve_never
  } else {
    reserve_always
  }))
}

fn passes(dial: Dial, tallies: [Tally]) -> Bool {
  not dial.is_fixed and dial.links.all(link => tallies[link].data_lost == 0)
}

pub fn CleanDials.count(self) -> Size { @is_clean.count(is_clean => is_clean) }

// Returns the thresholds that the search may choose for each dial.
pub fn CleanDials.options(self, dials: Dials) -> List<List<Threshold>> {
  List.filled_by(@is_clean.size, dial => {
    if @is_clean[dial] { [reserve_never] } else { dials.all[dial].candidates() }
  })
}

// Returns the choices with the clean dials at never.
pub fn CleanDials.spare(self, choices: [Threshold]) -> Choices {
  claim @are_spared_by(result)

  List.filled_by(@is_clean.size, dial => if @is_clean[dial] {
    reserve_never
  } else {
    choices[dial]
  })
}

pub spec fn CleanDials.are_found_on(self, bench: Bench, dials: Dials) -> Bool {
  first = bench.run(first_plan(dials))
  @follow_from(dials, first, bench.run(second_plan(dials, first)))
}

pub spec fn CleanDials.follow_from(self, dials: Dials, first: [Tally], second: [Tally]) -> Bool {
  @is_clean.size == dials.all.size and every i, dial in dials.all {
    @is_clean[i] == (not dial.is_fixed and has_no_loss(dial, first) and has_no_loss(dial, second))
  }
}

pub spec fn has_no_loss(dial: Dial, tallies: [Tally]) -> Bool {
  every link in dial.links { tallies.get(link)?.data_lost == 0 }
}

pub spec fn CleanDials.are_spared_by(self, choices: [Threshold]) -> Bool {
  every dial, is_clean in @is_clean { not is_clean or choices.get(dial) == reserve_never }
}

// Whether the links of the clean dials are at never.
pub spec fn CleanDials.are_spared_in(self, dials: Dials, plan: [Threshold]) -> Bool {
  every link, dial in dials.of_link {
    @is_clean.get(dial) != true or plan.get(link) == reserve_never
  }
}

// The rule in a scenario's own terms: a link that isn't fixed is at never if it loses no data in
// either run.
pub spec fn spares_what_loses_nothing(
  scenario: Scenario,
  scope: Scope,
  first: [Tally],
  second: [Tally],
  plan: [Threshold],
) -> Bool {
  every i, link in scenario.links {
    is_clean =
      loses_nothing(scenario, scope, first, i) and loses_nothing(scenario, scope, second, i)
    not is_clean or is_from_fixed_radio(scenario, link) or plan.get(i) == reserve_never
  }
}

// By radio, that has to be so of all its sender's links.
spec fn loses_nothing(scenario: Scenario, scope: Scope, tallies: [Tally], link: Size) -> Bool {
  require link < scenario.links.size

  match scope {
    :per_link => tallies.get(link)?.data_lost == 0
    :per_radio => every j, other in scenario.links {
      other.from != scenario.links[link].from or tallies.get(j)?.data_lost == 0
    }
  }
}
