// What every run of a scenario needs to know of its channel, worked out once.
//
// A frame survives at a seat if the summed signals there, its own among them, stay below its limit.
// So deciding who decodes it takes one comparison for a whole block.
import ./channel { Channel }
import ./frame { Kind }
import ./packed { Faint, Far, Wide }
import ./phy { Power, Rate, Receiver }
import ./row { Loud }
import ./scenario { Link }
import ./seating { block_size }

pub const unheard: u32 = 0

// No sum reaches this, so a loud signal is judged in another way.
pub const no_limit = channel.max_sum + 1

// A sender's row, in one cache line, apart from its faint signals. `loud` is empty if the caps hide
// nothing that matters.
pub data Beam { blocks: [u32], near: [Wide], far: [Far], loud: [Loud] }
  where blocks.size >= near.size + far.size

pub inline fn Beam.near_blocks(self) -> [u32] { @blocks[..@near.size] }
pub inline fn Beam.far_blocks(self) -> [u32] { @blocks[@near.size..@near.size + @far.size] }
pub inline fn Beam.faint_blocks(self) -> [u32] { @blocks[@near.size + @far.size..] }

// One kind of frame on one link.
pub data Hop {
  from: u32,  // These two are seats.
  to: u32,
  limits: u32,  // Where its limits start. There's a block of them for each of the row's near ones.
  limit: u32,   // The one at `to`.
  rate: Rate,
}

// A link's hops, by their kinds.
pub data Route {
  ends: [u32; 2] = [0; 2],
  limits: [u32; Kind.all.size] = [0; Kind.all.size],
  limit: [u32; Kind.all.size] = [unheard; Kind.all.size],
  data_rate: Rate = phy.control_rate,
}

// The two ends take turns to send.
pub inline fn Route.sender(self, kind: Kind) -> u32 { @ends[Int(kind) % 2] }

pub inline fn Route.hop(self, kind: Kind) -> Hop {
  Hop {
    from: @sender(kind),
    to: @ends[1 - Int(kind) % 2],
    limits: @limits[Int(kind)],
    limit: @limit[Int(kind)],
    rate: if kind is :data { @data_rate } else { phy.control_rate },
  }
}

pub type Medium {
  pub readonly channel: read Channel,
  pub readonly beams: List<Beam>,     // For each seat.
  pub readonly faint: List<[Faint]>,  // For each seat, or empty if no row has any.
  pub readonly limits: List<Wide>,
  pub readonly routes: List<Route>,  // For each link.
}

pub fn Medium.new(channel: Channel, links: [Link]) -> Medium {
  var starts = Map<(u32, Rate), u32>(), size = 0
  for link in links {
    for kind in Kind.all {
      (from, _, rate) = frame.direction(link, kind)
      if starts.has((channel.seats[from], rate)) { continue }
      starts[(channel.seats[from], rate)] = u32(size)
      size += channel.rows[channel.seats[from]].near.size
    }
  }

  var limits = List<Wide>.filled(size, [unheard; block_size])
  for (seat, rate), start in starts { find_limits(channel, seat, rate, edit limits[start..]) }

  routes = links.map(link => {
    var route = Route {
      ends: [channel.seats[link.from], channel.seats[link.to]],
      data_rate: link.rate,
    }

    for i, kind in Kind.all {
      hop = route.hop(kind)
      start = starts.get((hop.from, hop.rate)) else panic("each sender and rate was given a start")
      route.limits[i] = start
      if channel.rows[hop.from].find_near(hop.to) is some(near) {
        route.limit[i] = limits[Int(start) + near][hop.to % block_size]
      }
    }

    route
  })

  has_faint = channel.rows.any(row => not row.faint.is_empty())
  var beams = List<Beam>(), faint = List<[Faint]>()
  for seat, is_loud in find_loud(channel) {
    row = channel.rows[seat]
    loud = row.loud[..if is_loud { row.loud.size } else { 0 }]
    if has_faint { faint.push(row.faint) }
    beams.push(Beam { blocks: row.blocks, near: row.near, far: row.far, loud })
  }

  Medium { channel, beams, faint, limits, routes }
}

pub fn Medium.has_faint(self) -> Bool { not @faint.is_empty() }

fn find_limits(channel: Channel, sender: Size, rate: Rate, edit limits: [Wide]) {
  row = channel.rows[sender]
  for i, signals in row.near {
    for k, held in signals {
      seat = Int(row.blocks[i]) * block_size + k
      signal = if held < channel.cap(seat) { Int(held) } else { row.uncapped(seat, held) }
      if seat == sender or not channel.receiver.hears(signal) { continue }
      limits[i][k] = if signal > held {
        no_limit
      } else {
        u32(limit_of(channel.receiver, signal, rate))
      }
    }
  }
}

pub fn limit_of(receiver: Receiver, signal: Power, rate: Rate) -> Int {
  claim every interference: Size {
    (signal + interference < result) == receiver.decodes(signal, interference, rate)
  }

  signal + receiver.tolerance(signal, rate) + 1
}

// A radio's own signal is always above its cap. But the cap alone keeps it busy and deaf, unless
// that's too weak to hear or another loud signal has to be drowned.
fn find_loud(channel: Channel) -> List<Bool> {
  var is_loud =
    List.filled_by(channel.radio_count(), seat => { not channel.receiver.hears(channel.cap(seat)) })

  for sender, row in channel.rows {
    for loud in row.loud {
      if loud.seat != sender { (is_loud[sender], is_loud[loud.seat]) = (true, true) }
    }
  }

  is_loud
}
