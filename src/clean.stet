// The clean dials, which are those whose links lose no data when nobody reserves. A reservation has
// no loss to prevent there, so they're left at never in every plan. A fixed dial is never clean.
import ./dials { Choices, Dials }
import ./stations { Tally }
import ./threshold { Threshold, reserve_never }

pub data CleanDials { is_clean: List<Bool> }

// `tallies` are from the run in which nobody reserves.
pub fn CleanDials.new(dials: Dials, tallies: [Tally]) -> CleanDials {
  CleanDials {
    is_clean: dials.all.map(dial => {
      not dial.is_fixed and dial.links.all(link => tallies[link].data_lost == 0)
    }),
  }
}

pub fn CleanDials.count(self) -> Size { @is_clean.count(is_clean => is_clean) }

// Returns the choices with the clean dials at never.
pub fn CleanDials.spare(self, choices: [Threshold]) -> Choices {
  claim @are_spared_by(result)

  List.filled_by(@is_clean.size, dial => if @is_clean[dial] {
    reserve_never
  } else {
    choices[dial]
  })
}

pub spec fn CleanDials.are_spared_by(self, choices: [Threshold]) -> Bool {
  every dial, is_clean in @is_clean { not is_clean or choices.get(dial) == reserve_never }
}

// Whether the links of the clean dials are at never.
pub spec fn CleanDials.are_spared_in(self, dials: Dials, plan: [Threshold]) -> Bool {
  every link, dial in dials.of_link {
    @is_clean.get(dial) != true or plan.get(link) == reserve_never
  }
}
