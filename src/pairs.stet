// Finds, from signal strengths alone, where listening before sending gives the wrong answer.
import parallel
import ./channel { Channel }
import ./network { Network, tolerance_of }
import ./phy
import ./scenario { Link }

fn task_count(channel: Channel) -> Size { min(16, 1 + channel.radio_count() / 32) }

// A link that suffers because one at least of two senders can't hear the other. `is_warned` says
// whether the other sender is near enough to decode this link's CTS.
pub data Victim { radios: (u32, u32), link: u32, is_warned: Bool }

// Two links that could both be in use at once, though `listener`, which is the sender of one, keeps
// quiet for `talker`, which is an end of the other.
pub data Silenced { links: (u32, u32), listener: u32, talker: u32 }

// Whether the link works when nobody else sends.
pub fn is_in_range(channel: Channel, link: Link) -> Bool {
  tolerance_of(channel, link).is_in_range()
}

// Returns the victims in the order of their pairs of radios.
pub fn hidden(channel: Channel, links: [Link]) -> List<Victim> {
  network = Network(channel, links)
  var victims = parallel.fold(
    channel.radio_count(),
    task_count(channel),
    List<Victim>(),
    (edit found, radio) => add_victims(network, radio, edit found),
    (edit found, take later) => found.append(later),
  )

  victims.sort_by(victim => (victim.radios.0, victim.radios.1, victim.link))
  victims
}

simd fn add_victims(network: Network, other: Size, edit victims: List<Victim>) {
  (channel, links) = (network.channel, network.links)
  if not network.links_at[other].any(link => links[link].from == other) { return }
  network.each_link_reached(other, (index, end, signal) => {
    link = links[index]
    if end != link.to or not network.is_ruined(index, end, signal) { return }
    if channel.hears(other, link.from) and channel.hears(link.from, other) { return }
    victims.push(Victim {
      radios: (u32(min(link.from, other)), u32(max(link.from, other))),
      link: u32(index),
      is_warned: channel.receiver.decodes(channel.signal(link.to, other), 0, phy.control_rate),
    })
  })
}

pub fn silenced(channel: Channel, links: [Link]) -> List<Silenced> {
  network = Network(channel, links)
  var pairs = parallel.fold(
    channel.radio_count(),
    task_count(channel),
    List<Silenced>(),
    (edit found, radio) => add_silenced(network, radio, edit found),
    (edit found, take later) => found.append(later),
  )

  pairs.sort_by(pair => pair.links)
  pairs
}

simd fn add_silenced(network: Network, talker: Size, edit pairs: List<Silenced>) {
  (channel, links) = (network.channel, network.links)
  network.each_link_reached(talker, (quiet, listener, signal) => {
    if listener != links[quiet].from or not channel.receiver.hears(signal) { return }
    if network.is_ruined(quiet, listener, signal) { return }
    for busy in network.links_at[talker] {
      if not (network.works_beside(quiet, busy) and network.works_beside(busy, quiet)) { continue }

      // A pair can be found in up to four ways, and is listed for the first.
      (a, b) = (min(quiet, busy), max(quiet, busy))
      if who_keeps_quiet(channel, links[a], links[b]) == (listener, talker) {
        pairs.push(Silenced {
          links: (u32(a), u32(b)),
          listener: u32(listener),
          talker: u32(talker),
        })
      }
    }
  })
}

// A sender keeps quiet for the other link's data, or else for its receiver's CTS and ACK.
fn who_keeps_quiet(channel: Channel, a: Link, b: Link) -> (Size, Size)? {
  [(a.from, b.from), (b.from, a.from), (a.from, b.to), (b.from, a.to)].first_where(
    ((listener, talker)) => channel.hears(listener, talker)
  )
}
