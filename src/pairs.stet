// Finds, from signal strengths alone, where listening before sending gives the wrong answer.
//
// Most signals are too weak to matter where they arrive. So this follows each radio's stronger ones
// to the links that they reach, and never looks at the other pairs.
import bitset { BitSet }
import graph { UnionFind }
import parallel
import ./channel { Channel, Floors }
import ./phy
import ./scenario { Link }

fn task_count(channel: Channel) -> Size { min(16, 1 + channel.radio_count() / 32) }

// A link that suffers because one at least of two senders can't hear the other. `is_warned` says
// whether the other sender is near enough to decode this link's CTS.
pub data Victim { radios: (u32, u32), link: u32, is_warned: Bool }

// Two links that could both be in use at once, though `listener`, which is the sender of one, keeps
// quiet for `talker`, which is an end of the other.
pub data Silenced { links: (u32, u32), listener: u32, talker: u32 }

// The most interference at each end with which a link's data gets there and its ACK gets back.
data Tolerance { at_sender: Int, at_receiver: Int }

fn tolerance_of(channel: Channel, link: Link) -> Tolerance {
  Tolerance {
    at_sender: channel.receiver.tolerance(channel.signal(link.to, link.from), phy.control_rate),
    at_receiver: channel.receiver.tolerance(channel.signal(link.from, link.to), link.rate),
  }
}

fn Tolerance.is_in_range(self) -> Bool { @at_sender >= 0 and @at_receiver >= 0 }

// Whether the link works when nobody else sends.
pub fn is_in_range(channel: Channel, link: Link) -> Bool {
  tolerance_of(channel, link).is_in_range()
}

type Network {
  channel: read Channel,
  links: [Link],
  tolerances: List<Tolerance>,  // For each link.
  links_at: List<List<Size>>,   // For each radio, the links that it's an end of.
  floors: Floors,               // The weakest signal that each radio hears or suffers from.
}

fn Network.new(channel: Channel, links: [Link]) -> Network {
  tolerances = links.map(link => tolerance_of(channel, link))
  var links_at = List.filled(channel.radio_count(), List<Size>())
  var floors = List<Int>.filled(channel.radio_count(), channel.receiver.hearing)
  for index, link in links {
    links_at[link.from].push(index)
    links_at[link.to].push(index)
    if not tolerances[index].is_in_range() { continue }
    floors[link.from] = min(floors[link.from], tolerances[index].at_sender + 1)
    floors[link.to] = min(floors[link.to], tolerances[index].at_receiver + 1)
  }

  Network { channel, links, tolerances, links_at, floors: channel.floors(floors) }
}

// Visits each link that the talker's signal may matter to, with the end that it reaches and its
// strength there.
inline fn Network.each_link_reached(self, talker: Size, visit: fn(Size, Size, Int)) {
  @channel.each_signal(talker, @floors, (radio, signal) => {
    for link in @links_at[radio] { visit(link, radio, signal) }
  })
}

// Whether a link that works in silence fails with this much interference at one of its ends.
fn Network.is_ruined(self, link: Size, end: Size, interference: Int) -> Bool {
  tolerance = @tolerances[link]
  most = if end == @links[link].from { tolerance.at_sender } else { tolerance.at_receiver }
  tolerance.is_in_range() and interference > most
}

// Returns the victims in the order of their pairs of radios.
pub fn hidden(channel: Channel, links: [Link]) -> List<Victim> {
  network = Network(channel, links)
  var victims = parallel.fold(
    channel.radio_count(),
    task_count(channel),
    List<Victim>(),
    (edit found, radio) => network.add_victims(radio, edit found),
    (edit found, take later) => found.append(later),
  )

  victims.sort_by(victim => (victim.radios.0, victim.radios.1, victim.link))
  victims
}

simd fn Network.add_victims(self, other: Size, edit victims: List<Victim>) {
  if not @links_at[other].any(link => @links[link].from == other) { return }
  @each_link_reached(other, (index, end, signal) => {
    link = @links[index]
    if end != link.to or not @is_ruined(index, end, signal) { return }
    if @channel.hears(other, link.from) and @channel.hears(link.from, other) { return }
    victims.push(Victim {
      radios: (u32(min(link.from, other)), u32(max(link.from, other))),
      link: u32(index),
      is_warned: @channel.receiver.decodes(@channel.signal(link.to, other), 0, phy.control_rate),
    })
  })
}

pub fn silenced(channel: Channel, links: [Link]) -> List<Silenced> {
  network = Network(channel, links)
  var pairs = parallel.fold(
    channel.radio_count(),
    task_count(channel),
    List<Silenced>(),
    (edit found, radio) => network.add_silenced(radio, edit found),
    (edit found, take later) => found.append(later),
  )

  pairs.sort_by(pair => pair.links)
  pairs
}

simd fn Network.add_silenced(self, talker: Size, edit pairs: List<Silenced>) {
  @each_link_reached(talker, (quiet, listener, signal) => {
    if listener != @links[quiet].from or not @channel.receiver.hears(signal) { return }
    if @is_ruined(quiet, listener, signal) { return }
    for busy in @links_at[talker] {
      if not (@works_beside(quiet, busy) and @works_beside(busy, quiet)) { continue }

      // A pair can be found in up to four ways, and is listed for the first.
      (a, b) = (min(quiet, busy), max(quiet, busy))
      if who_keeps_quiet(@channel, @links[a], @links[b]) == (listener, talker) {
        pairs.push(Silenced {
          links: (u32(a), u32(b)),
          listener: u32(listener),
          talker: u32(talker),
        })
      }
    }
  })
}

// A sender keeps quiet for the other link's data, or else for its receiver's CTS and ACK.
fn who_keeps_quiet(channel: Channel, a: Link, b: Link) -> (Size, Size)? {
  [(a.from, b.from), (b.from, a.from), (a.from, b.to), (b.from, a.to)].first_where(
    ((listener, talker)) => channel.hears(listener, talker)
  )
}

// Whether a link works whichever end of `other` is sending. It never does if they share a radio.
fn Network.works_beside(self, index: Size, other: Size) -> Bool {
  (link, tolerance) = (@links[index], @tolerances[index])
  [@links[other].from, @links[other].to].all(radio => {
    @channel.signal(radio, link.to) <= tolerance.at_receiver
      and @channel.signal(radio, link.from) <= tolerance.at_sender
  })
}

// A link's neighbors are the links that its threshold is likely to matter to. Those are the ones
// that it silences or disturbs, or that do so to it, and they include itself. A mesh has far too
// many pairs of links to list, so they're kept by the radio that does the silencing or disturbing.
pub type Neighbors { link_count: Size, talkers: List<Talker> }

// Each link that a radio is an end of is a neighbor of each that it affects.
data Talker { own: BitSet, affected: BitSet }

pub fn Neighbors.new(channel: Channel, links: [Link]) -> Neighbors {
  network = Network(channel, links)
  var talkers = List<Talker>()
  for radio, own in network.links_at {
    var affected = BitSet()
    network.each_link_reached(radio, (link, end, signal) => {
      keeps_quiet = end == links[link].from and channel.receiver.hears(signal)
      if keeps_quiet or network.is_ruined(link, end, signal) { affected.add(link) }
    })

    if not own.is_empty() and not affected.is_empty() {
      talkers.push(Talker { own: BitSet.of(own), affected })
    }
  }

  Neighbors { link_count: links.size, talkers }
}

// Returns the neighbors of any of these links.
pub fn Neighbors.of(self, links: [Size]) -> BitSet {
  var found = BitSet()
  for talker in @talkers {
    if links.any(link => talker.own.has(link)) { found.add_all(talker.affected) }
    if links.any(link => talker.affected.has(link)) { found.add_all(talker.own) }
  }

  found
}

// Returns a label for each link. Two have the same one if a chain of neighbors joins them.
pub fn Neighbors.groups(self) -> List<Size> {
  var joined = UnionFind()
  for talker in @talkers {
    first = talker.own.first_from(0) else panic("a talker has a link")
    for link in talker.own.iter() { _ = joined.union(first, link) }
    for link in talker.affected.iter() { _ = joined.union(first, link) }
  }

  joined.labels(@link_count)
}

// Returns a label for each link. Two have different ones if no signal at all passes between their
// senders, even by way of other links' ends. Neither can then have any effect on the other.
pub fn islands(channel: Channel, links: [Link]) -> List<Size> {
  ends = BitSet.of(links.map(link => link.from) + links.map(link => link.to))
  any_signal = channel.floors(List.filled(channel.radio_count(), 1))
  var joined = UnionFind()
  for talker in ends.iter() {
    channel.each_signal(talker, any_signal, (radio, _) => {
      if ends.has(radio) { _ = joined.union(talker, radio) }
    })
  }

  links.map(link => joined.find(link.from))
}
