// An island is some radios that are cut off from the rest, so that no signal at all passes. Its
// links do just the same with their thresholds, whatever the others have. So giving an island its
// best thresholds is a sure gain. That isn't so of a group of neighbors, which others may still
// reach faintly.
import bitset { BitSet }
import graph { UnionFind }
import ./bests { Bests }
import ./channel { Channel }
import ./scenario { Link }
import ./simulation { Plan }
import ./threshold { Threshold }

pub type Islands { bests: Bests }

pub fn Islands.new(channel: Channel, links: [Link]) -> Islands {
  Islands { bests: Bests(label_links(channel, links)) }
}

pub fn Islands.record(edit self, plan: [Threshold], merits: [F64]) { @bests.record(plan, merits) }

// Returns the plan with each island at its best thresholds, unless it did as well with the plan's.
pub fn Islands.improve(self, take plan: Plan, merits: [F64]) -> Plan {
  for link in @bests.links_below_best(merits) { plan[link] = @bests.plan[link] }
  plan
}

// Returns a label for each link. Two have different ones if no signal at all passes between their
// senders, even by way of other links' ends.
fn label_links(channel: Channel, links: [Link]) -> List<Size> {
  ends = BitSet.of(links.map(link => link.from) + links.map(link => link.to))
  any_signal = channel.floors(List.filled(channel.radio_count(), 1))
  var joined = UnionFind()
  for talker in ends.iter() {
    channel.each_signal(talker, any_signal, (radio, _) => {
      if ends.has(radio) { _ = joined.union(talker, radio) }
    })
  }

  links.map(link => joined.find(link.from))
}
