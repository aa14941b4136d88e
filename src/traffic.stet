// The packets that each radio has to send. A queue is never stored: a link only draws its next
// packet when the last is taken, so an overloaded one costs no memory.
import random { Rng }
import ./phy { Micros, Payload }
import ./scenario { Link, Scenario, Sizes }

pub data Packet { link: Size, payload: Payload }

pub type Next = send(Packet) | wait_until(Micros) | nothing

// Each link and each radio draws from a stream of its own. So a change of threshold leaves the
// offered traffic as it was, and two plans are compared on the same packets.
fn link_stream(seed: Int, link: Size) -> Rng { random.stream(seed, 2 * link) }
pub fn radio_stream(seed: Int, radio: Size) -> Rng { random.stream(seed, 2 * radio + 1) }

type Source {
  link: Size,
  sizes: Sizes,
  mean_gap: F64,       // In microseconds. It's zero for a link that always has a packet.
  arrival: F64 = 0.0,  // When the packet at the head of the queue arrives.
  rng: Rng,
}

fn Source.new(index: Size, link: Link, seed: Int) -> Source {
  mean_gap = if link.load_megabits is some(load) { 8.0 * link.mean_size() / load } else { 0.0 }
  var source = Source { link: index, sizes: link.sizes, mean_gap, rng: link_stream(seed, index) }
  source.draw_arrival()
  source
}

// Packets arrive independently of one another, so the gaps between them are exponential.
fn Source.draw_arrival(edit self) {
  if @mean_gap > 0.0 { @arrival -= @mean_gap * (1.0 - @rng.float()).ln() }
}

fn Source.ready_at(self) -> Micros {
  @arrival.ceil().to_int() else panic("the lightest load has gaps of days at most")
}

fn Source.take_packet(edit self) -> Packet {
  @draw_arrival()
  Packet { link: @link, payload: @sizes[@rng.below(@sizes.size)] }
}

// One radio's links, which take turns.
pub type Outbox { sources: List<Source> = [], turn: Size = 0 }

// Returns an outbox for each radio.
pub fn outboxes(scenario: Scenario, seed: Int) -> List<Outbox> {
  var all = List.filled(scenario.radios.size, Outbox {})
  for index, link in scenario.links { all[link.from].sources.push(Source(index, link, seed)) }
  all
}

pub fn Outbox.next(edit self, now: Micros) -> Next {
  if @sources.is_empty() { return :nothing }
  var soonest = Int.max_value()
  for _ in 0..@sources.size {
    index = @turn
    @turn = if index + 1 == @sources.size { 0 } else { index + 1 }
    ready_at = @sources[index].ready_at()
    if ready_at <= now { return :send(@sources[index].take_packet()) }
    soonest = min(soonest, ready_at)
  }

  :wait_until(soonest)
}

// Waits for the next packet if there's none yet, and returns it with the time at which it's taken.
pub inline fn Outbox.take_next(edit self, now: Micros) -> (Packet, Micros)? {
  var time = now
  loop {
    match @next(time) {
      :send(packet) => return (packet, time)
      :wait_until(arrival) => time = arrival
      :nothing => return none
    }
  }
}
