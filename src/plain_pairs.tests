// The plain way to find pairs, which tries every one, to compare the real one with.
import ./channel { Channel }
import ./pairs { Silenced, Victim }
import ./phy
import ./scenario { Link }

// Whether the link's data gets there and its ACK gets back, with this much interference at each
// end.
fn works_despite(channel: Channel, link: Link, at_sender: Size, at_receiver: Size) -> Bool {
  channel.receiver.decodes(channel.signal(link.from, link.to), at_receiver, link.rate)
    and channel.receiver.decodes(channel.signal(link.to, link.from), at_sender, phy.control_rate)
}

// Whether the link works when nobody else sends.
pub fn is_in_range(channel: Channel, link: Link) -> Bool { works_despite(channel, link, 0, 0) }

pub fn hidden(channel: Channel, links: [Link]) -> List<Victim> {
  senders = Set.of(links.map(link => link.from))
  var victims = List<Victim>()
  for index, link in links {
    if not is_in_range(channel, link) { continue }
    for other in senders {
      if channel.hears(other, link.from) and channel.hears(link.from, other) { continue }
      if works_despite(channel, link, 0, channel.signal(other, link.to)) { continue }
      is_warned = channel.receiver.decodes(channel.signal(link.to, other), 0, phy.control_rate)
      radios = (u32(min(link.from, other)), u32(max(link.from, other)))
      victims.push(Victim { radios, link: u32(index), is_warned })
    }
  }

  victims.sorted_by(victim => victim.radios)
}

pub fn silenced(channel: Channel, links: [Link]) -> List<Silenced> {
  var found = List<Silenced>()
  for i, a in links {
    for j in i + 1..links.size {
      b = links[j]
      (listener, talker) = who_keeps_quiet(channel, a, b) else continue
      if works_beside(channel, a, b) and works_beside(channel, b, a) {
        found.push(Silenced {
          links: (u32(i), u32(j)),
          listener: u32(listener),
          talker: u32(talker),
        })
      }
    }
  }

  found
}

// Returns, for each link, the links that its threshold is likely to matter to, including itself.
pub fn neighbors(channel: Channel, links: [Link]) -> List<List<Size>> {
  links.map(a => {
    List<Size>.filled_by(links.size, index => index).filter(index => {
      b = links[index]
      a == b
        or who_keeps_quiet(channel, a, b) is not none
        or disturbs(channel, a, b)
        or disturbs(channel, b, a)
    })
  })
}

// Returns the links that a chain of neighbors joins to `link`.
pub fn group_of(link: Size, by_link: [List<Size>]) -> Set<Size> {
  var group = Set.of([link]), waiting: List<Size> = [link]
  while waiting.pop() is some(next) {
    for other in by_link[next] {
      if group.add(other) { waiting.push(other) }
    }
  }

  group
}

fn disturbs(channel: Channel, other: Link, link: Link) -> Bool {
  is_in_range(channel, link) and not works_beside(channel, link, other)
}

// A sender keeps quiet for the other link's data, or else for its receiver's CTS and ACK.
fn who_keeps_quiet(channel: Channel, a: Link, b: Link) -> (Size, Size)? {
  [(a.from, b.from), (b.from, a.from), (a.from, b.to), (b.from, a.to)].first_where(
    ((listener, talker)) => channel.hears(listener, talker)
  )
}

// Whether `link` works whichever end of `other` is sending. It never does if they share a radio.
fn works_beside(channel: Channel, link: Link, other: Link) -> Bool {
  [other.from, other.to].all(radio => {
    works_despite(channel, link, channel.signal(radio, link.from), channel.signal(radio, link.to))
  })
}
