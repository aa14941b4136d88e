// A link's neighbors are the links that its threshold is likely to matter to. Those are the ones
// that it silences or disturbs, or that do so to it, and they include itself. The search judges a
// threshold by how they do. A group is all the links that a chain of neighbors joins.
import bitset { BitSet }
import graph { UnionFind }
import ./channel { Channel }
import ./network { Network }
import ./scenario { Link }

// A mesh has far too many pairs of links to list, so they're kept by the radio that does the
// silencing or disturbing.
pub type Neighbors { link_count: Size, talkers: List<Talker> }

// Each link that a radio is an end of is a neighbor of each that it affects.
data Talker { own: BitSet, affected: BitSet }

pub fn Neighbors.new(channel: Channel, links: [Link]) -> Neighbors {
  network = Network(channel, links)
  var talkers = List<Talker>()
  for radio, own in network.links_at {
    var affected = BitSet()
    network.each_link_reached(radio, (link, end, signal) => {
      keeps_quiet = end == links[link].from and channel.receiver.hears(signal)
      if keeps_quiet or network.is_ruined(link, end, signal) { affected.add(link) }
    })

    if not own.is_empty() and not affected.is_empty() {
      talkers.push(Talker { own: BitSet.of(own), affected })
    }
  }

  Neighbors { link_count: links.size, talkers }
}

// Returns the neighbors of any of these links.
pub fn Neighbors.of(self, links: [Size]) -> BitSet {
  var found = BitSet()
  for talker in @talkers {
    if links.any(link => talker.own.has(link)) { found.add_all(talker.affected) }
    if links.any(link => talker.affected.has(link)) { found.add_all(talker.own) }
  }

  found
}

// Returns a label for each link. Two have the same one if a chain of neighbors joins them.
pub fn Neighbors.groups(self) -> List<Size> {
  var joined = UnionFind()
  for talker in @talkers {
    first = talker.own.first_from(0) else panic("a talker has a link")
    for link in talker.own.iter() { _ = joined.union(first, link) }
    for link in talker.affected.iter() { _ = joined.union(first, link) }
  }

  joined.labels(@link_count)
}
