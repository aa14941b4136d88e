// What every run of a scenario needs to know of its channel, worked out once.
//
// A frame survives at a seat if the summed signals there, its own among them, stay below its limit.
// So deciding who decodes it takes one comparison for a whole block.
import arrays
import ./channel { Channel, Wide }
import ./frame { Kind }
import ./phy { Power, Rate, Receiver }
import ./scenario { Link }
import ./seating { block_size }

pub const unheard: u32 = 0

// No sum reaches this, so a loud signal is judged in another way.
pub const no_limit = channel.max_sum + 1

// One kind of frame on one link.
pub data Hop {
  from: u32,  // These two are seats.
  to: u32,
  limits: u32,  // Where its limits start. There's a block of them for each of the row's near ones.
  limit: u32,   // The one at `to`.
  rate: Rate,
}

pub data Route { hops: [Hop; Kind.all.size] }

pub type Medium {
  pub readonly channel: read Channel,
  pub readonly limits: List<Wide>,
  pub readonly routes: List<Route>,  // For each link.

  // For each seat, whether the caps hide anything that matters of its signals.
  pub readonly is_loud: List<Bool>,
}

pub fn Medium.new(channel: Channel, links: [Link]) -> Medium {
  var starts = Map<(u32, Rate), u32>(), size = 0
  for link in links {
    for kind in Kind.all {
      (from, _, rate) = frame.direction(link, kind)
      if starts.has((channel.seats[from], rate)) { continue }
      starts[(channel.seats[from], rate)] = u32(size)
      size += channel.rows[channel.seats[from]].near.size
    }
  }

  var limits = List<Wide>.filled(size, [unheard; block_size])
  for (seat, rate), start in starts { find_limits(channel, seat, rate, edit limits[start..]) }

  routes = links.map(link => Route {
    hops: arrays.map(Kind.all, kind => {
      (sender, addressee, rate) = frame.direction(link, kind)
      (from, to) = (channel.seats[sender], channel.seats[addressee])
      start = starts.get((from, rate)) else panic("each sender and rate was given a start")
      limit = channel.rows[from].find_near(to).map(i => limits[Int(start) + i][to % block_size])
      Hop { from, to, limits: start, limit: limit else unheard, rate }
    }),
  })

  Medium { channel, limits, routes, is_loud: find_loud(channel) }
}

fn find_limits(channel: Channel, sender: Size, rate: Rate, edit limits: [Wide]) {
  row = channel.rows[sender]
  for i, signals in row.near {
    for k, held in signals {
      seat = Int(row.blocks[i]) * block_size + k
      signal = channel.uncapped(row, seat, held)
      if seat == sender or not channel.receiver.hears(signal) { continue }
      limits[i][k] = if signal > held {
        no_limit
      } else {
        u32(limit_of(channel.receiver, signal, rate))
      }
    }
  }
}

pub fn limit_of(receiver: Receiver, signal: Power, rate: Rate) -> Int {
  claim every interference: Size {
    (signal + interference < result) == receiver.decodes(signal, interference, rate)
  }

  signal + receiver.tolerance(signal, rate) + 1
}

// A radio's own signal is always above its cap. But the cap alone keeps it busy and deaf, unless
// that's too weak to hear or another loud signal has to be drowned.
fn find_loud(channel: Channel) -> List<Bool> {
  var is_loud =
    List.filled_by(channel.radio_count(), seat => { not channel.receiver.hears(channel.cap(seat)) })

  for sender, row in channel.rows {
    for loud in row.loud {
      if loud.seat != sender { (is_loud[sender], is_loud[loud.seat]) = (true, true) }
    }
  }

  is_loud
}
