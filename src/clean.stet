// The clean dials, which are those whose links lose no data when nobody reserves. A reservation has
// no loss to prevent there, so they're left at never in every plan. A fixed dial is never clean.
import ./dials { Choices, Dials, Scope, is_from_fixed_radio }
import ./scenario { Scenario }
import ./stations { Tally }
import ./threshold { Threshold, reserve_never }

pub data CleanDials { is_clean: List<Bool> }

// `tallies` are from the run in which nobody reserves.
pub fn CleanDials.new(dials: Dials, tallies: [Tally]) -> CleanDials {
  claim result.follow_from(dials, tallies)

  CleanDials {
    is_clean: dials.all.map(dial => {
      not dial.is_fixed and dial.links.all(link => tallies[link].data_lost == 0)
    }),
  }
}

pub fn CleanDials.count(self) -> Size { @is_clean.count(is_clean => is_clean) }

// Returns the choices with the clean dials at never.
pub fn CleanDials.spare(self, choices: [Threshold]) -> Choices {
  claim @are_spared_by(result)

  List.filled_by(@is_clean.size, dial => if @is_clean[dial] {
    reserve_never
  } else {
    choices[dial]
  })
}

pub spec fn CleanDials.follow_from(self, dials: Dials, tallies: [Tally]) -> Bool {
  @is_clean.size == dials.all.size and every i, dial in dials.all {
    @is_clean[i]
      == (not dial.is_fixed and every link in dial.links { tallies.get(link)?.data_lost == 0 })
  }
}

pub spec fn CleanDials.are_spared_by(self, choices: [Threshold]) -> Bool {
  every dial, is_clean in @is_clean { not is_clean or choices.get(dial) == reserve_never }
}

// Whether the links of the clean dials are at never.
pub spec fn CleanDials.are_spared_in(self, dials: Dials, plan: [Threshold]) -> Bool {
  every link, dial in dials.of_link {
    @is_clean.get(dial) != true or plan.get(link) == reserve_never
  }
}

// The rule in a scenario's own terms: a link that isn't fixed is at never if it loses no data, or
// by radio, if none of its sender's links do.
pub spec fn spares_what_loses_nothing(
  scenario: Scenario,
  scope: Scope,
  tallies: [Tally],
  plan: [Threshold],
) -> Bool {
  every i, link in scenario.links {
    loses_nothing = match scope {
      :per_link => tallies.get(i)?.data_lost == 0
      :per_radio => every j, other in scenario.links {
        other.from != link.from or tallies.get(j)?.data_lost == 0
      }
    }

    not loses_nothing or is_from_fixed_radio(scenario, link) or plan.get(i) == reserve_never
  }
}
