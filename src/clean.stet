// The clean links, which are those that lose no data when nobody reserves. A reservation has no
// loss to prevent there, so they're left at never in every plan.
import ./simulation { Plan }
import ./stations { Tally }
import ./threshold { Threshold, reserve_never }

pub data CleanLinks { is_clean: List<Bool> }

// `tallies` are from the run in which nobody reserves.
pub fn CleanLinks.new(tallies: [Tally]) -> CleanLinks {
  CleanLinks { is_clean: tallies.map(tally => tally.data_lost == 0) }
}

pub fn CleanLinks.count(self) -> Size { @is_clean.count(is_clean => is_clean) }

// Returns the plan with the clean links at never.
pub fn CleanLinks.spare(self, plan: [Threshold]) -> Plan {
  claim @are_spared_by(result)

  List.filled_by(@is_clean.size, link => if @is_clean[link] { reserve_never } else { plan[link] })
}

pub spec fn CleanLinks.are_spared_by(self, plan: [Threshold]) -> Bool {
  every link, is_clean in @is_clean { not is_clean or plan.get(link) == reserve_never }
}
