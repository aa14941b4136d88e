// The packets that each radio has to send. A queue is never stored: a link only draws its next
// packet when the last is taken, so an overloaded one costs no memory.
import random { Rng }
import ./phy { Micros, Payload }
import ./scenario { Link }

pub data Packet { link: Size, payload: Payload }

pub type Next = send(Packet) | wait_until(Micros) | nothing

// Each link and each radio draws from a stream of its own. So a change of threshold leaves the
// offered traffic as it was, and two plans are compared on the same packets.
fn link_stream(seed: Int, link: Size) -> Rng { random.stream(seed, 2 * link) }
pub fn radio_stream(seed: Int, radio: Size) -> Rng { random.stream(seed, 2 * radio + 1) }

// One link's packets. It fills one cache line.
type Source {
  sizes: [Payload],
  mean_gap: F64,       // In microseconds. It's zero for a link that always has a packet.
  arrival: F64 = 0.0,  // When the packet at the head of the queue arrives.
  rng: Rng,
}

fn Source.new(index: Size, link: Link, seed: Int) -> Source {
  mean_gap = if link.load_megabits is some(load) { 8.0 * link.mean_size() / load } else { 0.0 }
  var source = Source { sizes: link.sizes, mean_gap, rng: link_stream(seed, index) }
  source.draw_arrival()
  source
}

// Packets arrive independently of one another, so the gaps between them are exponential.
fn Source.draw_arrival(edit self) {
  if @mean_gap > 0.0 { @arrival -= @mean_gap * (1.0 - @rng.float()).ln() }
}

fn Source.ready_at(self) -> Micros {
  @arrival.ceil().to_int() else panic("the lightest load has gaps of days at most")
}

fn Source.take_payload(edit self) -> Payload {
  @draw_arrival()
  @sizes[@rng.below(@sizes.size)]
}

// One radio's sources, which take turns.
data Outbox { first: u32 = 0, end: u32 = 0, turn: u32 = 0 }

pub type Traffic {
  outboxes: List<Outbox>,  // For each seat.
  sources: List<Source>,
  links: List<u32>,  // For each source.
}

// `seats` has each radio's seat.
pub fn Traffic.new(links: [Link], seats: [u32], seed: Int) -> Traffic {
  from links

  var order = List.filled_by(links.size, link => u32(link))
  order.sort_by_int(link => seats[links[link].from])
  var outboxes = List.filled(seats.size, Outbox {}), sources = List<Source>()
  sources.reserve(links.size)
  for i, link in order {
    edit outbox = outboxes[seats[links[link].from]]
    if outbox.end == 0 { (outbox.first, outbox.turn) = (u32(i), u32(i)) }
    outbox.end = u32(i + 1)
    sources.push(Source(link, links[link], seed))
  }

  Traffic { outboxes, sources, links: order }
}

pub inline fn Traffic.next(edit self, seat: Size, now: Micros) -> Next {
  edit outbox = @outboxes[seat]
  if outbox.end == 0 { return :nothing }
  var soonest = Int.max_value()
  for _ in outbox.first..outbox.end {
    index = outbox.turn
    outbox.turn = if index + 1 == outbox.end { outbox.first } else { index + 1 }
    ready_at = @sources[index].ready_at()
    if ready_at <= now {
      return :send(Packet { link: @links[index], payload: @sources[index].take_payload() })
    }

    soonest = min(soonest, ready_at)
  }

  :wait_until(soonest)
}

// Waits for the next packet if there's none yet, and returns it with the time at which it's taken.
pub inline fn Traffic.take_next(edit self, seat: Size, now: Micros) -> (Packet, Micros)? {
  var time = now
  loop {
    match @next(seat, time) {
      :send(packet) => return (packet, time)
      :wait_until(arrival) => time = arrival
      :nothing => return none
    }
  }
}
