// Runs a scenario, a window of a few microseconds at a time.
//
// A window is shorter than an idle gap, so the only counters that can run out in it are those that
// were running as it opened. A radio has one event in the calendar at most: the end of its counter,
// or the next edge of the exchange that it started. Nothing else needs an event. A radio that has
// to wait for a packet, or for an answer that won't come, just keeps quiet until then.
import random { Rng }
import cpu/simd512
import ./air { Air, Ending }
import ./backoff { max_tick, not_due, switched_off }
import ./calendar { Calendar, Event, window_length }
import ./counters { Counters }
import ./frame { Frame, Kind, answer_time }
import ./medium { Hop, Medium, Route }
import ./phy { Micros, reply_gap, sensing_delay, slot }
import ./scenario { Scenario }
import ./seating { block_size }
import ./threshold { Threshold }
import ./traffic { Traffic }

const first_slot_choices = 16
const max_attempts = 7

// How far the simulation gets from the origin of the ticks before it moves that.
pub const epoch = 1 << 14

type Window = Int where 0 <= it <= epoch

const longest_data_time = phy.data_time(phy.max_payload, phy.control_rate)

// Between a window's first end and its last beginning, no counter can get too near zero to be
// stopped. Counters that are settled once a window would miss that.
expect window_length - 2 + sensing_delay <= phy.idle_gap
expect longest_data_time <= calendar.reach
expect epoch + window_length + frame.reservation(:rts, u16(longest_data_time)) <= max_tick

// A threshold for each of a scenario's links.
pub type Plan = List<Threshold>

// What has happened on one link.
pub data Tally {
  packets_delivered: Int = 0,
  bytes_delivered: Int = 0,
  packets_dropped: Int = 0,  // Those that the sender gave up on, and that never arrived.
  rts_sent: Int = 0,
  rts_unanswered: Int = 0,
  data_sent: Int = 0,
  data_lost: Int = 0,
}

// A frame, and the radios at which it survived.
pub data Logged { frame: Frame, decoded_by: List<Size> }

// A radio, and the packet that it's trying to get through. It fills one cache line.
type Station {
  route: Route = Route {},
  link: u32 = 0,
  payload: u16 = 0,
  data_time: DataTime = 0,
  opener: Kind = :data,
  kind: Kind = :data,  // Of the exchange's frame that's on the air, or is next.
  failures: u8 = 0,
  has_arrived: Bool = false,  // If only the ACK is lost, the packet is sent again but counts once.

  // The packet's frames by their kinds, and those of them that ended an attempt.
  sent: [u8; Kind.all.size] = [0; Kind.all.size],
  failed: [u8; Kind.all.size] = [0; Kind.all.size],
}

type DataTime = u16 where it <= longest_data_time

inline fn Tally.add_packet(edit self, station: Station) {
  @packets_delivered += Int(station.has_arrived)
  @bytes_delivered += Int(station.has_arrived) * station.payload
  @rts_sent += station.sent[Int(Kind.rts)]
  @rts_unanswered += Int(station.failed[Int(Kind.rts)]) + station.failed[Int(Kind.cts)]
  @data_sent += station.sent[Int(Kind.data)]
  @data_lost += station.failed[Int(Kind.data)]
}

// A radio whose packet arrives too late for a tick to say when.
data Sleeper { seat: u32, until: Micros }

pub type Simulation {
  scenario: read Scenario,
  medium: read Medium,
  plan: [Threshold],
  origin: Micros = 0,
  window: Window = 0,  // When the next one opens. This and `stop` count from the origin.
  stop: Micros,
  air: Air,
  counters: Counters,
  calendar: Calendar,
  stations: List<Station>,  // For each seat.
  rngs: List<Rng>,          // For each seat.
  traffic: Traffic,
  sleepers: List<Sleeper> = [],
  tallies: List<Tally>,
  log: List<Logged>? = none,
}

pub fn Simulation.new(
  scenario: Scenario,
  medium: Medium,
  plan: [Threshold],
  seed: Int,
  length: Micros,
) -> Simulation {
  require plan.size == scenario.links.size, medium.routes.size == scenario.links.size

  var simulation = Simulation {
    scenario,
    medium,
    plan,
    stop: length,
    air: Air(medium),
    counters: Counters(medium.channel.block_count()),
    calendar: Calendar(medium.channel.radio_count()),
    stations: List.filled(medium.channel.radio_count(), Station {}),
    rngs: medium.channel.radios.map(radio => traffic.radio_stream(seed, radio)),
    traffic: Traffic(scenario.links, medium.channel.seats, seed),
    tallies: List.filled(plan.size, Tally {}),
  }

  for seat in 0..simulation.stations.size { simulation.take_next_packet(u32(seat), 0) }
  simulation
}

pub fn run(
  scenario: Scenario,
  medium: Medium,
  plan: [Threshold],
  seed: Int,
  length: Micros,
) -> List<Tally> {
  var simulation = Simulation(scenario, medium, plan, seed, length)
  simulation.advance()
  for station in simulation.stations {
    if station.sent.any(count => count > 0) { simulation.tallies[station.link].add_packet(station) }
  }

  simulation.tallies
}

// Returns the next few frames to end, in the order of their ends and then their senders. There are
// none once the time has run out.
pub fn Simulation.next_frames(edit self) -> List<Logged> {
  @log = List<Logged>()
  @advance()
  var log = @log.take() else panic("the log is kept until now")
  log.sort_by(entry => (entry.frame.end, entry.frame.from))
  log
}

// Runs until the time is up, or a window has put something in the log.
fn Simulation.advance(edit self) {
  if @medium.has_faint() { @advance_with_faint() } else { @advance_without_faint() }
}

// Each of these is a copy of the event loop, since even skipping the faint blocks would slow it.
simd fn Simulation.advance_with_faint(edit self) { @run_windows(has_faint: true) }
simd fn Simulation.advance_without_faint(edit self) { @run_windows(has_faint: false) }

inline fn Simulation.run_windows(edit self, has_faint: Bool) {
  simd512.enable()
  while @window < @stop {
    window = @window
    @calendar.prefetch(window)
    @counters.settle(edit @air.blocks, i16(window + window_length), (seat, due) => {
      @stations.prefetch(seat)
      @calendar.add(Event { time: due, edge: :begin, owner: seat, sender: seat })
    })

    if not @calendar.has_any(window) {
      @skip_idle_windows()
      continue
    }

    var next = @calendar.take_before(window, @stop)
    while next is some(event) {
      // An event adds none within a reply gap, so the next one can be fetched while it's handled.
      next = @calendar.take_before(window, min(event.time + reply_gap, @stop))
      if next is some(later) {
        @stations.prefetch(later.owner)
        @air.prefetch(later.sender)
      }

      match event.edge {
        :begin => @begin_frame(event, has_faint)
        :end => @end_frame(event, has_faint)
      }

      if next is none { next = @calendar.take_before(window, @stop) }
    }

    @go_to(window + window_length)
    if @log is some(log) and not log.is_empty() { return }
  }
}

fn Simulation.skip_idle_windows(edit self) {
  due = @counters.soonest()
  horizon = min(Int(due), epoch + window_length)
  if @calendar.next_window(@window, horizon) is some(window) {
    @go_to(window)
  } else if due != not_due or not @calendar.is_empty() {
    @go_to(horizon.round_down(window_length))
  } else if @sleepers.min_by(sleeper => sleeper.until) is some(first) {
    @go_to((first.until - @origin).round_down(window_length))
  } else {
    @stop = @window
  }
}

inline fn Simulation.go_to(edit self, window: Micros) {
  if window <= epoch { @window = window } else { @move_origin(window) }
}

// The new origin is at least a window ago, since the counters haven't been settled for that one.
fn Simulation.move_origin(edit self, window: Micros) {
  by = (window - window_length).round_down(calendar.period)

  // Only an idle network moves further than a tick can count, and then every tick is in the past.
  ticks = i16(min(by, max_tick))
  @air.shift(ticks)
  @counters.shift(ticks)
  @origin += by
  @window = window - by
  @stop -= by
  for sleeper in replace(edit @sleepers, []) {
    @contend_from(sleeper.seat, sleeper.until - @origin)
  }
}

// The event's owner has started an exchange, or does so now if its counter wasn't stopped in time.
inline fn Simulation.begin_frame(edit self, event: Event, has_faint: Bool) {
  (seat, now) = (event.owner, i16(event.time))
  (block, k) = (seat / block_size, seat % block_size)
  is_opening = @counters.at(seat).slots != switched_off
  if is_opening & (not backoff.runs_out(now, @air.blocks[block].noticed_at[k])) { return }
  if is_opening & (now < @air.blocks[block].quiet_until[k]) {
    panic("no counter runs out during a reservation")
  }

  @counters.switch_off(seat)
  @air.begin(event.sender, now + sensing_delay, has_faint)
  end = event.time + frame.length(@stations[seat].kind, @stations[seat].data_time)
  @calendar.add(Event { ..event, time: end, edge: :end })
}

inline fn Simulation.end_frame(edit self, event: Event, has_faint: Bool) {
  (seat, now) = (event.owner, event.time)
  (kind, data_time) = (@stations[seat].kind, @stations[seat].data_time)
  hop = Hop { ..@stations[seat].route.hop(kind), from: event.sender }
  has_arrived = @air.judge(hop)
  if @log is not none { @write_log(seat, now) }
  ending = Ending {
    now: i16(now),
    if_decoded: i16(now + frame.reservation(kind, data_time)),

    // EIFS: a radio that can't tell what the frame was leaves room for an answer.
    if_garbled: i16(now + answer_time),
  }

  is_refused = (kind is :rts) & (ending.now < @air.end(hop, ending, has_faint))

  edit station = @stations[seat]
  station.sent[Int(kind)] += 1
  station.has_arrived |= (kind is :data) & has_arrived
  if (not has_arrived) | is_refused {
    // The sender gives up one slot after the answer that it's waiting for would have ended.
    @retry(seat, now + Int(hop.from == seat) * answer_time + slot)
  } else if kind is :ack {
    @finish_packet(seat, now)
  } else {
    // The next frame is sent without listening first.
    station.kind = Kind.all[Int(kind) + 1]
    @air.prefetch(hop.to)
    @calendar.add(Event { time: now + reply_gap, edge: :begin, owner: seat, sender: hop.to })
  }
}

fn Simulation.write_log(edit self, seat: Size, now: Micros) {
  station = @stations[seat]
  (link, kind) = (@scenario.links[station.link], station.kind)
  start = @origin + now - frame.length(kind, station.data_time)
  decoders = @air.decoders(station.route.hop(kind))
  entry = Logged {
    frame: Frame(station.link, link, kind, station.data_time, start),
    decoded_by: decoders.map(decoder => Size(@medium.channel.radios[decoder])).sorted(),
  }

  if edit @log is some(log) { log.push(entry) }
}

// `time` is still to come, so giving up only counts if the run gets that far. Lost data counts now.
inline fn Simulation.retry(edit self, seat: u32, time: Micros) {
  edit station = @stations[seat]
  station.failed[Int(station.kind)] += u8((time < @stop) | (station.kind is :data))
  station.failures += 1
  if station.failures < max_attempts { return @contend_from(seat, time) }
  @tallies[station.link].packets_dropped += Int(time < @stop and not station.has_arrived)
  @finish_packet(seat, time)
}

// This has to stay a call. Inlined, it would cost the event loop its version for AVX-512, as
// `stet build -v` would say.
simd fn Simulation.finish_packet(edit self, seat: u32, now: Micros) {
  @tallies[@stations[seat].link].add_packet(@stations[seat])
  @take_next_packet(seat, now)
}

inline fn Simulation.take_next_packet(edit self, seat: u32, now: Micros) {
  (packet, time) = @traffic.take_next(seat, @origin + now) else return
  route = @medium.routes[packet.link]
  @stations[seat] = Station {
    route,
    link: u32(packet.link),
    payload: u16(packet.payload),
    data_time: u16(phy.data_time(packet.payload, route.data_rate)),
    opener: if @plan[packet.link].reserves(packet.payload) { :rts } else { :data },
  }

  @contend_from(seat, time - @origin)
}

inline fn Simulation.contend_from(edit self, seat: u32, time: Micros) {
  if time > max_tick {
    return @sleepers.push(Sleeper { seat, until: @origin + time })
  }

  edit station = @stations[seat]
  station.kind = station.opener
  @counters.wind_up(seat, i16(@rngs[seat].below(first_slot_choices << station.failures)))
  edit quiet_until = @air.blocks[seat / block_size].quiet_until[seat % block_size]
  quiet_until = max(quiet_until, i16(time))
}
