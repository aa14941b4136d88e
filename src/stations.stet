// Each radio's packet in hand, and what has become of the earlier ones.
import ./frame { Kind }
import ./medium { Medium, Route, is_route }
import ./phy { Micros }
import ./scenario { Link }
import ./threshold { Threshold }
import ./traffic { Packet, Traffic }

const max_attempts = 7

pub const longest_data_time = phy.data_time(phy.max_payload, phy.control_rate)

type DataTime = u16 where it <= longest_data_time

// What has happened on one link.
pub data Tally {
  packets_delivered: Int = 0,
  bytes_delivered: Int = 0,
  packets_dropped: Int = 0,  // Those that the sender gave up on, and that never arrived.
  rts_sent: Int = 0,
  rts_unanswered: Int = 0,
  data_sent: Int = 0,
  data_lost: Int = 0,
}

// A radio, and the packet that it's trying to get through. It fills one cache line.
pub data Station {
  route: Route = Route {},
  link: u32 = 0,
  payload: u16 = 0,
  data_time: DataTime = 0,
  opener: Kind = :data,
  kind: Kind = :data,  // Of the exchange's frame that's on the air, or is next.
  failures: u8 = 0,
  has_arrived: Bool = false,  // If only the ACK is lost, the packet is sent again but counts once.

  // The packet's frames by their kinds, and those of them that ended an attempt.
  sent: [u8; Kind.all.size] = [0; Kind.all.size],
  failed: [u8; Kind.all.size] = [0; Kind.all.size],
}

// For proofs: a packet that was taken from the traffic, and how many times its data has arrived.
spec data Fate { link: Int = 0, payload: Int = 0, arrivals: Int = 0 }

// A seat that has had no packet yet holds a blank one, which never arrives.
spec data Fates { in_hand: List<Fate>, finished: List<Fate> = [] }

spec fn Fates.after_taking(self, seat: Int, packet: Packet) -> Fates {
  require 0 <= seat < @in_hand.size

  Fates {
    in_hand: @in_hand.with_item_at(seat, Fate { link: packet.link, payload: packet.payload }),
    finished: @finished + [@in_hand[seat]],
  }
}

spec fn Fates.after_arrivals(self, seat: Int, count: Int) -> Fates {
  require 0 <= seat < @in_hand.size

  fate = Fate { ..@in_hand[seat], arrivals: @in_hand[seat].arrivals + count }
  Fates { ..self, in_hand: @in_hand.with_item_at(seat, fate) }
}

// A packet counts once for its own link if it has arrived, however often, and otherwise not at all.
spec fn Fate.count(self, link: Int) -> Int { Int(@link == link and @arrivals > 0) }

spec fn counts_each_once(tallies: [Tally], packets: [Fate]) -> Bool {
  every link, tally in tallies {
    tally.packets_delivered == packets.sum(packet => packet.count(link))
      and tally.bytes_delivered == packets.sum(packet => packet.count(link) * packet.payload)
  }
}

pub type Stations {
  pub readonly all: List<Station>,  // For each seat.
  pub readonly medium: read Medium,
  plan: [Threshold],     // For each link, as are the tallies.
  tallies: List<Tally>,  // They leave out the packets in hand.
  traffic: Traffic,
  fates: ProofOnly<Fates>,
}
  claim @tallies.size == @medium.routes.size
  claim counts_each_once(@tallies, @fates.finished)
  claim every station in @all { is_route(@medium.channel, @medium.limits, station.route) }
  claim @fates.in_hand.size == @all.size
  claim every seat, station in @all {
    Fate { link, payload, arrivals } = @fates.in_hand[seat]
    link == station.link
      and payload == station.payload
      and arrivals >= 0
      and station.has_arrived == (arrivals > 0)
  }

  claim every method {
    identical(@medium, old @medium) and @all.size == old @all.size
  }

pub fn Stations.new(links: [Link], medium: Medium, plan: [Threshold], seed: Int) -> Stations {
  require plan.size == links.size, medium.routes.size == links.size
  claim identical(result.medium, medium)

  count = medium.channel.radio_count()
  Stations {
    all: List.filled(count, Station {}),
    medium,
    plan,
    tallies: List.filled(links.size, Tally {}),
    traffic: Traffic(links, medium.channel.seats, seed),
    fates: proof_only(Fates { in_hand: range_list(0, count).map(_ => Fate {}) }),
  }
}

// Counts the packet in hand, and takes the next in its place. Returns when that one arrives, or
// none if the radio has no links.
pub inline fn Stations.take_next(edit self, seat: Size, now: Micros) -> Micros? {
  (packet, time) = try @traffic.take_next(seat, now)
  @tallies[@all[seat].link].add_packet(@all[seat])
  route = @medium.routes[packet.link]
  opener: Kind = if @plan[packet.link].reserves(packet.payload) { :rts } else { :data }
  @all[seat] = Station {
    route,
    link: u32(packet.link),
    payload: u16(packet.payload),
    data_time: u16(phy.data_time(packet.payload, route.data_rate)),
    opener,
    kind: opener,
  }

  @fates = proof_only(@fates.after_taking(seat, packet))
  time
}

// The exchange's current frame has ended.
pub inline fn Stations.note_frame(edit self, seat: Size, has_arrived: Bool) {
  edit station = @all[seat]
  is_delivery = (station.kind is :data) & has_arrived
  station.sent[Int(station.kind)] += 1
  station.has_arrived |= is_delivery
  @fates = proof_only(@fates.after_arrivals(seat, Int(is_delivery)))
}

pub inline fn Stations.go_to_next_frame(edit self, seat: Size) {
  @all[seat].kind = Kind.all[Int(@all[seat].kind) + 1]
}

// The exchange has failed. Returns whether the packet gets another try. The sender finds that out a
// little later, so giving up only counts if the run gets that far. Lost data counts at once.
pub inline fn Stations.note_failure(edit self, seat: Size, is_in_time: Bool) -> Bool {
  edit station = @all[seat]
  station.failed[Int(station.kind)] += u8(is_in_time | (station.kind is :data))
  station.failures += 1
  station.kind = station.opener
  if station.failures < max_attempts { return true }
  @tallies[station.link].packets_dropped += Int(is_in_time and not station.has_arrived)
  false
}

// What has happened on each link, counting the packets in hand.
pub fn Stations.totals(self) -> List<Tally> {
  // Rule 6, for every link.
  claim result.size == @medium.routes.size
  claim counts_each_once(result, @fates.finished + @fates.in_hand)

  if @tallies.is_empty() { return [] }
  var tallies = copy @tallies
  for seat, station in @all {
    invariant counts_each_once(tallies, @fates.finished + @fates.in_hand[..seat])

    tallies[station.link].add_packet(station)
  }

  tallies
}

inline fn Tally.add_packet(edit self, station: Station) {
  @packets_delivered += Int(station.has_arrived)
  @bytes_delivered += Int(station.has_arrived) * station.payload
  @rts_sent += station.sent[Int(Kind.rts)]
  @rts_unanswered += Int(station.failed[Int(Kind.rts)]) + station.failed[Int(Kind.cts)]
  @data_sent += station.sent[Int(Kind.data)]
  @data_lost += station.failed[Int(Kind.data)]
}
