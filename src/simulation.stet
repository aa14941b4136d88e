// Runs a scenario, a window of a few microseconds at a time.
//
// A window is shorter than an idle gap, so the only counters that can run out in it are those that
// were running as it opened. A radio has one event in the calendar at most: the end of its counter,
// or the next edge of the exchange that it started. Nothing else needs an event. A radio that has
// to wait for a packet, or for an answer that won't come, just keeps quiet until then.
import random { Rng }
import ./air { Air, Ending }
import ./backoff { Tick, max_tick, not_due, switched_off }
import ./calendar { Calendar, Event, Time, window_length }
import ./counters { Counters }
import ./frame { Frame, Kind, answer_time }
import ./medium { Hop, Medium }
import ./phy { Micros, reply_gap, sensing_delay, slot }
import ./scenario { Scenario }
import ./seating { block_size }
import ./threshold { Threshold }
import ./traffic { Outbox }

const first_slot_choices = 16
const max_attempts = 7

// How far the simulation gets from the origin of the ticks before it moves that.
const epoch = 1 << 14

const longest_data_time = phy.data_time(phy.max_payload, phy.control_rate)

// Between a window's first end and its last beginning, no counter can get too near zero to be
// stopped. Counters that are settled once a window would miss that.
expect window_length - 2 + sensing_delay <= phy.idle_gap
expect longest_data_time <= calendar.reach
expect epoch + window_length + frame.reservation(:rts, u16(longest_data_time)) <= max_tick

// A threshold for each of a scenario's links.
pub type Plan = List<Threshold>

// What has happened on one link.
pub data Tally {
  packets_delivered: Int = 0,
  bytes_delivered: Int = 0,
  packets_dropped: Int = 0,  // Those that the sender gave up on, and that never arrived.
  rts_sent: Int = 0,
  rts_unanswered: Int = 0,
  data_sent: Int = 0,
  data_lost: Int = 0,
}

// A frame, and the radios at which it survived.
pub data Logged { frame: Frame, decoded_by: List<Size> }

// A radio, and the packet that it's trying to get through.
type Station {
  rng: Rng,
  link: u32 = 0,
  payload: u16 = 0,
  data_time: u16 = 0,
  failures: u8 = 0,
  opener: Kind = :data,
  kind: Kind = :data,         // Of the exchange's frame that's on the air, or is next.
  has_arrived: Bool = false,  // If only the ACK is lost, the packet is sent again but counts once.
}

// A radio whose packet arrives too late for a tick to say when.
data Sleeper { seat: Size, until: Micros }

pub type Simulation {
  scenario: read Scenario,
  medium: read Medium,
  plan: [Threshold],
  length: Micros,
  window: Time = 0,  // When the next one opens.
  origin: Time = 0,
  air: Air,
  counters: Counters,
  calendar: Calendar,
  stations: List<Station>,  // For each seat.
  outboxes: List<Outbox>,   // For each radio.
  sleepers: List<Sleeper> = [],
  tallies: List<Tally>,
  log: List<Logged>? = none,
}

pub fn Simulation.new(
  scenario: Scenario,
  medium: Medium,
  plan: [Threshold],
  seed: Int,
  length: Micros,
) -> Simulation {
  require plan.size == scenario.links.size, medium.routes.size == scenario.links.size

  var simulation = Simulation {
    scenario,
    medium,
    plan,
    length,
    air: Air(medium),
    counters: Counters(medium.channel.block_count()),
    calendar: Calendar(medium.channel.radio_count()),
    stations: medium.channel.radios.map(radio => Station {
      rng: traffic.radio_stream(seed, radio),
    }),
    outboxes: traffic.outboxes(scenario, seed),
    tallies: List.filled(plan.size, Tally {}),
  }

  for seat in 0..simulation.stations.size { simulation.take_next_packet(seat, 0) }
  simulation
}

pub fn run(
  scenario: Scenario,
  medium: Medium,
  plan: [Threshold],
  seed: Int,
  length: Micros,
) -> List<Tally> {
  var simulation = Simulation(scenario, medium, plan, seed, length)
  simulation.advance()
  simulation.tallies
}

// Returns the next few frames to end, in the order of their ends and then their senders. There are
// none once the time has run out.
pub fn Simulation.next_frames(edit self) -> List<Logged> {
  @log = List<Logged>()
  @advance()
  var log = @log.take() else panic("the log is kept until now")
  log.sort_by(entry => (entry.frame.end, entry.frame.from))
  log
}

// Runs until the time is up, or a window has put something in the log.
simd fn Simulation.advance(edit self) {
  while @window < @length {
    if @window - @origin > epoch { @move_origin() }
    (window, origin) = (@window, @origin)
    @counters.settle(edit @air.blocks, @tick(window + window_length), (seat, due) => {
      @calendar.add(Event { time: origin + due, edge: :begin, owner: u32(seat) })
    })

    if not @calendar.has_any(window) {
      @window = @next_eventful_window()
      continue
    }

    while @calendar.take_first(window) is some(event) and event.time < @length {
      match event.edge {
        :begin => @begin_frame(event.owner, event.time)
        :end => @end_frame(event.owner, event.time)
      }
    }

    @window += window_length
    if @log is some(log) and not log.is_empty() { return }
  }
}

inline fn Simulation.tick(self, time: Micros) -> Tick { i16(time - @origin) }

fn Simulation.next_eventful_window(self) -> Time {
  due = @counters.soonest()
  horizon = @origin + min(Int(due), epoch + window_length)
  if @calendar.next_window(@window, horizon) is some(window) { return window }
  if due != not_due or @calendar.next_window(@window, Int.max_value()) is not none {
    return horizon.round_down(window_length)
  }

  first = @sleepers.min_by(sleeper => sleeper.until) else return @length
  first.until.round_down(window_length)
}

// The new origin is a window ago, since the counters haven't been settled for that one yet.
fn Simulation.move_origin(edit self) {
  by = i16(min(@window - window_length - @origin, max_tick))
  @air.shift(by)
  @counters.shift(by)
  @origin = @window - window_length
  for sleeper in replace(edit @sleepers, []) { @contend_from(sleeper.seat, sleeper.until) }
}

// `sender` started the exchange, or does so now if its counter wasn't stopped in time.
inline fn Simulation.begin_frame(edit self, sender: u32, now: Time) {
  tick = @tick(now)
  (block, k) = (sender / block_size, sender % block_size)
  is_opening = @counters.at(sender).slots != switched_off
  if is_opening & (not backoff.runs_out(tick, @air.blocks[block].noticed_at[k])) { return }
  if is_opening & (tick < @air.blocks[block].quiet_until[k]) {
    panic("no counter runs out during a reservation")
  }

  @counters.switch_off(sender)
  station = @stations[sender]
  end = now + frame.length(station.kind, station.data_time)
  @calendar.add(Event { time: end, edge: :end, owner: sender })
  @air.begin(@hop_of(station).from, @tick(now + sensing_delay))
}

inline fn Simulation.hop_of(self, station: Station) -> Hop {
  @medium.routes[station.link].hops[Int(station.kind)]
}

inline fn Simulation.end_frame(edit self, sender: u32, now: Time) {
  hop = @hop_of(@stations[sender])
  has_arrived = @air.judge(hop)
  if @log is not none { @write_log(sender, now) }
  (kind, data_time) = (@stations[sender].kind, @stations[sender].data_time)
  ending = Ending {
    now: @tick(now),
    if_decoded: @tick(now + frame.reservation(kind, data_time)),

    // EIFS: a radio that can't tell what the frame was leaves room for an answer.
    if_garbled: @tick(now + answer_time),
  }

  is_refused = (kind is :rts) & (ending.now < @air.end(hop, ending))

  edit station = @stations[sender]
  edit tally = @tallies[station.link]
  is_delivery = (kind is :data) & has_arrived & (not station.has_arrived)
  station.has_arrived |= is_delivery
  tally.rts_sent += Int(kind is :rts)
  tally.data_sent += Int(kind is :data)
  tally.data_lost += Int((kind is :data) & (not has_arrived))
  tally.packets_delivered += Int(is_delivery)
  tally.bytes_delivered += Int(is_delivery) * station.payload

  if (not has_arrived) | is_refused {
    // The sender gives up one slot after the answer that it's waiting for would have ended.
    @retry(sender, now + Int(hop.from == sender) * answer_time + slot)
  } else if kind is :ack {
    @take_next_packet(sender, now)
  } else {
    // The next frame is sent without listening first.
    station.kind = Kind.all[Int(kind) + 1]
    @calendar.add(Event { time: now + reply_gap, edge: :begin, owner: sender })
  }
}

fn Simulation.write_log(edit self, sender: Size, now: Micros) {
  station = @stations[sender]
  start = now - frame.length(station.kind, station.data_time)
  decoders = @air.decoders(@hop_of(station))
  entry = Logged {
    frame: Frame(
      station.link,
      @scenario.links[station.link],
      station.kind,
      station.data_time,
      start,
    ),
    decoded_by: decoders.map(seat => Size(@medium.channel.radios[seat])).sorted(),
  }

  if edit @log is some(log) { log.push(entry) }
}

// `time` is still to come, so what happens then only counts if the run gets that far.
inline fn Simulation.retry(edit self, seat: Size, time: Micros) {
  edit station = @stations[seat]
  edit tally = @tallies[station.link]
  counts = time < @length
  tally.rts_unanswered += Int(counts & (Int(station.kind) < Int(Kind.data)))
  station.failures += 1
  if station.failures == max_attempts {
    tally.packets_dropped += Int(counts & (not station.has_arrived))
    @take_next_packet(seat, time)
  } else {
    @contend_from(seat, time)
  }
}

fn Simulation.take_next_packet(edit self, seat: Size, now: Micros) {
  (packet, time) = @outboxes[@medium.channel.radios[seat]].take_next(now) else return
  edit station = @stations[seat]
  station.link = u32(packet.link)
  station.payload = u16(packet.payload)
  station.data_time = u16(phy.data_time(packet.payload, @scenario.links[packet.link].rate))
  station.opener = if @plan[packet.link].reserves(packet.payload) { :rts } else { :data }
  station.failures = 0
  station.has_arrived = false
  @contend_from(seat, time)
}

inline fn Simulation.contend_from(edit self, seat: Size, time: Micros) {
  if time - @origin > max_tick { return @sleepers.push(Sleeper { seat, until: time }) }
  edit station = @stations[seat]
  station.kind = station.opener
  @counters.wind_up(seat, i16(station.rng.below(first_slot_choices << station.failures)))
  edit quiet_until = @air.blocks[seat / block_size].quiet_until[seat % block_size]
  quiet_until = max(quiet_until, i16(time - @origin))
}
