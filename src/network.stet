// Which links each radio's signal matters to, going by signal strengths alone.
//
// Most signals are too weak to matter where they arrive. So this follows each radio's stronger ones
// to the links that they reach, and never looks at the other pairs.
import ./channel { Channel, Floors }
import ./phy
import ./scenario { Link }

// The most interference at each end with which a link's data gets there and its ACK gets back.
pub data Tolerance { at_sender: Int, at_receiver: Int }

pub fn tolerance_of(channel: Channel, link: Link) -> Tolerance {
  Tolerance {
    at_sender: channel.receiver.tolerance(channel.signal(link.to, link.from), phy.control_rate),
    at_receiver: channel.receiver.tolerance(channel.signal(link.from, link.to), link.rate),
  }
}

pub fn Tolerance.is_in_range(self) -> Bool { @at_sender >= 0 and @at_receiver >= 0 }

pub type Network {
  pub readonly channel: read Channel,
  pub readonly links: [Link],
  tolerances: List<Tolerance>,  // For each link.
  pub readonly links_at: List<List<Size>>,  // For each radio, the links that it's an end of.
  floors: Floors,  // The weakest signal that each radio hears or suffers from.
}

pub fn Network.new(channel: Channel, links: [Link]) -> Network {
  tolerances = links.map(link => tolerance_of(channel, link))
  var links_at = List.filled(channel.radio_count(), List<Size>())
  var floors = List<Int>.filled(channel.radio_count(), channel.receiver.hearing)
  for index, link in links {
    links_at[link.from].push(index)
    links_at[link.to].push(index)
    if not tolerances[index].is_in_range() { continue }
    floors[link.from] = min(floors[link.from], tolerances[index].at_sender + 1)
    floors[link.to] = min(floors[link.to], tolerances[index].at_receiver + 1)
  }

  Network { channel, links, tolerances, links_at, floors: channel.floors(floors) }
}

// Visits each link that the talker's signal may matter to, with the end that it reaches and its
// strength there.
pub inline fn Network.each_link_reached(self, talker: Size, visit: fn(Size, Size, Int)) {
  @channel.each_signal(talker, @floors, (radio, signal) => {
    for link in @links_at[radio] { visit(link, radio, signal) }
  })
}

// Whether a link that works in silence fails with this much interference at one of its ends.
pub fn Network.is_ruined(self, link: Size, end: Size, interference: Int) -> Bool {
  tolerance = @tolerances[link]
  most = if end == @links[link].from { tolerance.at_sender } else { tolerance.at_receiver }
  tolerance.is_in_range() and interference > most
}

// Whether a link works whichever end of `other` is sending. It never does if they share a radio.
pub fn Network.works_beside(self, index: Size, other: Size) -> Bool {
  (link, tolerance) = (@links[index], @tolerances[index])
  [@links[other].from, @links[other].to].all(radio => {
    @channel.signal(radio, link.to) <= tolerance.at_receiver
      and @channel.signal(radio, link.from) <= tolerance.at_sender
  })
}
