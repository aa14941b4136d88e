// What every run of a scenario needs to know of its channel, worked out once.
//
// A frame survives at a seat if the summed signals there, its own among them, stay below its limit.
// So deciding who decodes it takes one comparison for a whole block.
import ./channel { Channel }
import ./frame { Kind }
import ./packed { Faint, Far, Wide }
import ./phy { Power, Rate, Receiver }
import ./row { Loud, Row, excess_at, position }
import ./scenario { Link }
import ./seating { block_size }

pub const unheard: u32 = 0

// No sum reaches this, so a loud signal is judged in another way.
pub const no_limit = channel.max_sum + 1

// A sender's row, in one cache line, apart from its faint signals. `loud` is empty if the caps hide
// nothing that matters.
pub data Beam { blocks: [u32], near: [Wide], far: [Far], loud: [Loud] }
  where blocks.size >= near.size + far.size

pub inline fn Beam.near_blocks(self) -> [u32] { @blocks[..@near.size] }
pub inline fn Beam.far_blocks(self) -> [u32] { @blocks[@near.size..@near.size + @far.size] }
pub inline fn Beam.faint_blocks(self) -> [u32] { @blocks[@near.size + @far.size..] }

// One kind of frame on one link.
pub data Hop {
  from: u32,  // These two are seats.
  to: u32,
  limits: u32,  // Where its limits start. There's a block of them for each of the row's near ones.
  limit: u32,   // The one at `to`.
  rate: Rate,
}

// A link's hops, by their kinds.
pub data Route {
  ends: [u32; 2] = [u32.max_value(); 2],  // No seat has this number.
  limits: [u32; Kind.all.size] = [0; Kind.all.size],
  limit: [u32; Kind.all.size] = [unheard; Kind.all.size],
  data_rate: Rate = phy.control_rate,
}

// The two ends take turns to send.
pub inline fn Route.sender(self, kind: Kind) -> u32 { @ends[Int(kind) % 2] }

pub inline fn Route.hop(self, kind: Kind) -> Hop {
  Hop {
    from: @sender(kind),
    to: @ends[1 - Int(kind) % 2],
    limits: @limits[Int(kind)],
    limit: @limit[Int(kind)],
    rate: if kind is :data { @data_rate } else { phy.control_rate },
  }
}

pub type Medium {
  pub readonly channel: read Channel,
  pub readonly beams: List<Beam>,     // For each seat.
  pub readonly faint: List<[Faint]>,  // For each seat, or empty if no row has any.
  pub readonly limits: List<Wide>,
  pub readonly routes: List<Route>,  // For each link.
}
  claim @beams.size == @channel.rows.size
  claim every sender, row in @channel.rows { is_beam_of(@beams[sender], row, sender) }
  claim if @faint.is_empty() {
    every row in @channel.rows { row.faint.is_empty() }
  } else {
    @faint.size == @beams.size
      and every sender, row in @channel.rows { @faint[sender] == row.faint }
  }

  claim every route in @routes { is_route(@channel, @limits, route) }

// All that a beam may leave out is what the cap hides of the sender's signal at its own seat.
pub spec fn is_beam_of(beam: Beam, row: Row, sender: Int) -> Bool {
  beam.blocks == row.blocks
    and beam.near == row.near
    and beam.far == row.far
    and (beam.loud == row.loud
      or (beam.loud.is_empty() and row.loud.all(loud => loud.seat == sender)))
}

spec fn is_for(channel: Channel, route: Route, link: Link) -> Bool {
  channel.seats.get(link.from) == route.ends[0]
    and channel.seats.get(link.to) == route.ends[1]
    and route.data_rate == link.rate
}

pub spec fn is_route(channel: Channel, limits: [Wide], route: Route) -> Bool {
  every kind: Kind { is_hop(channel, limits, route.hop(kind)) }
}

// The hop has the limits of its own sender and rate, unless it's a blank one with no sender.
pub spec fn is_hop(channel: Channel, limits: [Wide], hop: Hop) -> Bool {
  hop.from >= channel.rows.size
    or (hop.to < channel.rows.size
      and hop.limit == limit_at(channel, hop.from, hop.to, hop.rate)
      and are_limits(channel, hop.from, hop.rate, limits, hop.limits))
}

pub spec fn are_limits(
  channel: Channel,
  sender: Size,
  rate: Rate,
  limits: [Wide],
  start: Size,
) -> Bool {
  require sender < channel.rows.size

  row = channel.rows[sender]
  start + row.near.size <= limits.size and every i in 0..row.near.size {
    every k in 0..block_size {
      limits[start + i][k] == limit_at(channel, sender, Int(row.blocks[i]) * block_size + k, rate)
    }
  }
}

// The least sum that ruins the sender's frame at a seat.
pub spec fn limit_at(channel: Channel, sender: Size, seat: Size, rate: Rate) -> Int {
  require sender < channel.rows.size

  row = channel.rows[sender]
  if seat == sender or row.signal_at(seat) < channel.receiver.hearing { return unheard }
  if excess_at(row.loud, seat) > 0 {
    no_limit
  } else {
    limit_of(channel.receiver, row.held_at(seat), rate)
  }
}

pub fn Medium.new(channel: Channel, links: [Link]) -> Medium {
  claim result.routes.size == links.size
  claim every i, link in links { is_for(channel, result.routes[i], link) }

  (limits, starts) = find_limits(channel, links)
  routes = links.map(link => find_route(channel, link, limits, starts))
  has_faint = channel.rows.any(row => not row.faint.is_empty())
  var beams = List<Beam>(), faint = List<[Faint]>()
  for seat, is_loud in find_loud(channel) {
    row = channel.rows[seat]
    loud = row.loud[..if is_loud { row.loud.size } else { 0 }]
    if has_faint { faint.push(row.faint) }
    beams.push(Beam { blocks: row.blocks, near: row.near, far: row.far, loud })
  }

  Medium { channel, beams, faint, limits, routes }
}

pub fn Medium.has_faint(self) -> Bool { not @faint.is_empty() }

// Where the limits start, for each seat and each rate at which it sends.
type Starts = Map<(u32, Rate), u32>

spec fn are_starts(channel: Channel, limits: [Wide], starts: Starts) -> Bool {
  every key, start in starts {
    key.0 < channel.rows.size and are_limits(channel, key.0, key.1, limits, start)
  }
}

fn find_limits(channel: Channel, links: [Link]) -> (List<Wide>, Starts) {
  claim are_starts(channel, result.0, result.1)

  var uses = Set<(u32, Rate)>(), size = 0
  for link in links {
    for kind in Kind.all {
      (from, _, rate) = frame.direction(link, kind)
      if uses.add((channel.seats[from], rate)) {
        size += channel.rows[channel.seats[from]].near.size
      }
    }
  }

  var limits = List<Wide>(), starts = Starts()
  limits.reserve(size)
  for (seat, rate) in uses {
    start = u32(limits.size)
    add_limits(channel, seat, rate, edit limits)
    starts[(seat, rate)] = start
  }

  (limits, starts)
}

fn add_limits(channel: Channel, sender: Size, rate: Rate, edit limits: List<Wide>) {
  require sender < channel.rows.size
  claim (old limits).is_prefix_of(limits)
    and are_limits(channel, sender, rate, limits, old limits.size)

  row = channel.rows[sender]
  for i, signals in row.near {
    var block = [unheard; block_size]
    for k, held in signals {
      seat = Int(row.blocks[i]) * block_size + k
      signal = if held < channel.cap(seat) { Int(held) } else { row.uncapped(seat, held) }
      if seat == sender or not channel.receiver.hears(signal) { continue }
      block[k] = if signal > held {
        no_limit
      } else {
        u32(limit_of(channel.receiver, signal, rate))
      }
    }

    limits.push(block)
  }
}

fn find_route(channel: Channel, link: Link, limits: [Wide], starts: Starts) -> Route {
  proved require are_starts(channel, limits, starts)
  claim is_route(channel, limits, result) and is_for(channel, result, link)

  var route = Route {
    ends: [channel.seats[link.from], channel.seats[link.to]],
    data_rate: link.rate,
  }

  for i, kind in Kind.all {
    hop = route.hop(kind)
    start = starts.get((hop.from, hop.rate)) else panic("each sender and rate was given a start")
    route.limits[i] = start
    if channel.rows[hop.from].find_near(hop.to) is some(near) {
      route.limit[i] = limits[Int(start) + near][hop.to % block_size]
    }
  }

  route
}

pub fn limit_of(receiver: Receiver, signal: Power, rate: Rate) -> Int {
  claim every interference: Size {
    (signal + interference < result) == receiver.decodes(signal, interference, rate)
  }

  signal + receiver.tolerance(signal, rate) + 1
}

// A radio's own signal is always above its cap. But the cap alone keeps it busy and deaf, unless
// that's too weak to hear or another loud signal has to be drowned.
fn find_loud(channel: Channel) -> List<Bool> {
  claim result.size == channel.rows.size
  claim every sender, row in channel.rows {
    result[sender] or row.loud.all(loud => loud.seat == sender)
  }

  var is_loud =
    List.filled_by(channel.radio_count(), seat => { not channel.receiver.hears(channel.cap(seat)) })

  for sender, row in channel.rows {
    for loud in row.loud {
      if loud.seat != sender { (is_loud[sender], is_loud[loud.seat]) = (true, true) }
    }
  }

  is_loud
}
