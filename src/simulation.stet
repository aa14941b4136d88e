// Runs a scenario, a window of a few microseconds at a time.
//
// A window is shorter than an idle gap, so the only counters that can run out in it are those that
// were running as it opened. A radio has one event in the calendar at most: the end of its counter,
// or the next edge of the exchange that it started. Nothing else needs an event. A radio that has
// to wait for a packet, or for an answer that won't come, just keeps quiet until then.
import random { Rng }
import cpu/simd512
import ./access { Access }
import ./backoff { max_tick, not_due }
import ./block { Ending }
import ./calendar { Calendar, Event, window_length }
import ./frame { Frame, answer_time }
import ./listeners { Outcome }
import ./medium { Medium }
import ./phy { Micros, idle_gap, reply_gap, sensing_delay, slot }
import ./scenario { Scenario }
import ./stations { Stations, Tally, longest_data_time }
import ./threshold { Threshold }
import ./traffic

const first_slot_choices = 16

// How far the simulation gets from the origin of the ticks before it moves that.
pub const epoch = 1 << 14

type Window = Int where 0 <= it <= epoch

// Between a window's first end and its last beginning, no counter can get too near zero to be
// stopped. Counters that are settled once a window would miss that.
expect window_length - 2 + sensing_delay <= idle_gap
expect longest_data_time <= calendar.reach
expect epoch + window_length + frame.reservation(:rts, u16(longest_data_time)) <= max_tick

// A threshold for each of a scenario's links.
pub type Plan = List<Threshold>

// A frame, and the radios at which it survived.
pub data Logged { frame: Frame, decoded_by: List<Size> }

// A radio whose packet arrives too late for a tick to say when.
data Sleeper { seat: u32, until: Micros }

pub type Simulation {
  scenario: read Scenario,
  origin: Micros = 0,
  window: Window = 0,  // When the next one opens. This and `stop` count from the origin.
  stop: Micros,
  access: Access,
  calendar: Calendar,
  stations: Stations,
  rngs: List<Rng>,  // For each seat.
  sleepers: List<Sleeper> = [],
  log: List<Logged>? = none,
}
  claim identical(@stations.medium, @access.air.medium)
  claim every method { identical(@access.air.medium, old @access.air.medium) }

pub fn Simulation.new(
  scenario: Scenario,
  medium: Medium,
  plan: [Threshold],
  seed: Int,
  length: Micros,
) -> Simulation {
  var simulation = Simulation {
    scenario,
    stop: length,
    access: Access(medium),
    calendar: Calendar(medium.channel.radio_count()),
    stations: Stations(scenario.links, medium, plan, seed),
    rngs: medium.channel.radios.map(radio => traffic.radio_stream(seed, radio)),
  }

  for seat in 0..simulation.stations.all.size { simulation.take_next_packet(u32(seat), 0) }
  simulation
}

pub fn run(
  scenario: Scenario,
  medium: Medium,
  plan: [Threshold],
  seed: Int,
  length: Micros,
) -> List<Tally> {
  var simulation = Simulation(scenario, medium, plan, seed, length)
  simulation.advance()
  simulation.stations.totals()
}

// Returns the next few frames to end, in the order of their ends and then their senders. There are
// none once the time has run out.
pub fn Simulation.next_frames(edit self) -> List<Logged> {
  @log = List<Logged>()
  @advance()
  var log = @log.take() else panic("the log is kept until now")
  log.sort_by(entry => (entry.frame.end, entry.frame.from))
  log
}

// Runs until the time is up, or a window has put something in the log.
fn Simulation.advance(edit self) {
  if @access.air.medium.has_faint() { @advance_with_faint() } else { @advance_without_faint() }
}

// Each of these is a copy of the event loop, since even skipping the faint blocks would slow it.
simd fn Simulation.advance_with_faint(edit self) {
  proved require @access.air.medium.has_faint()

  @run_windows(has_faint: true)
}

simd fn Simulation.advance_without_faint(edit self) {
  proved require not @access.air.medium.has_faint()

  @run_windows(has_faint: false)
}

inline fn Simulation.run_windows(edit self, has_faint: Bool) {
  proved require has_faint == @access.air.medium.has_faint()

  simd512.enable()
  while @window < @stop {
    window = @window
    @calendar.prefetch(window)
    @access.settle(i16(window + window_length), (seat, due) => {
      @stations.all.prefetch(seat)
      @calendar.add(Event { time: due, edge: :begin, owner: seat, sender: seat })
    })

    if not @calendar.has_any(window) {
      @skip_idle_windows()
      continue
    }

    var next = @calendar.take_before(window, @stop)
    while next is some(event) {
      // An event adds none within a reply gap, so the next one can be fetched while it's handled.
      next = @calendar.take_before(window, min(event.time + reply_gap, @stop))
      if next is some(later) {
        @stations.all.prefetch(later.owner)
        @access.air.prefetch(later.sender)
      }

      match event.edge {
        :begin => @begin_frame(event, has_faint)
        :end => @end_frame(event, has_faint)
      }

      if next is none { next = @calendar.take_before(window, @stop) }
    }

    @go_to(window + window_length)
    if @log is some(log) and not log.is_empty() { return }
  }
}

fn Simulation.skip_idle_windows(edit self) {
  due = @access.counters.soonest()
  horizon = min(Int(due), epoch + window_length)
  if @calendar.next_window(@window, horizon) is some(window) {
    @go_to(window)
  } else if due != not_due or not @calendar.is_empty() {
    @go_to(horizon.round_down(window_length))
  } else if @sleepers.min_by(sleeper => sleeper.until) is some(first) {
    @go_to((first.until - @origin).round_down(window_length))
  } else {
    @stop = @window
  }
}

inline fn Simulation.go_to(edit self, window: Micros) {
  if window <= epoch { @window = window } else { @move_origin(window) }
}

// The new origin is at least a window ago, since the counters haven't been settled for that one.
fn Simulation.move_origin(edit self, window: Micros) {
  // Each reservation still ends when it did.
  claim @access.heard.ends == (old @access).heard.ends.map(end => end + old @origin - @origin)

  by = (window - window_length).round_down(calendar.period)
  @access.shift(by)
  @origin += by
  @window = window - by
  @stop -= by
  for sleeper in replace(edit @sleepers, []) {
    @contend_from(sleeper.seat, sleeper.until - @origin)
  }
}

// The event's owner has started an exchange, or does so now if its counter wasn't stopped in time.
inline fn Simulation.begin_frame(edit self, event: Event, has_faint: Bool) {
  proved require has_faint == @access.air.medium.has_faint()

  // Rule 2: an exchange's first frame only goes on the air after all that its sender has heard.
  claim {
    station = (old @stations).all[event.owner]
    station.kind != station.opener
      or @access.air.history == old @access.air.history
      or event.time >= @access.heard.ends[event.sender] + idle_gap
  }

  station = @stations.all[event.owner]
  is_opening = station.kind == station.opener
  if not @access.begin(event.sender, i16(event.time), is_opening, has_faint) { return }
  end = event.time + frame.length(station.kind, station.data_time)
  @calendar.add(Event { ..event, time: end, edge: :end })
}

inline fn Simulation.end_frame(edit self, event: Event, has_faint: Bool) {
  proved require has_faint == @access.air.medium.has_faint()

  // Whoever decodes the frame has heard a reservation that lasts to the end of the exchange.
  claim every seat, until in @access.heard.ends {
    station = (old @stations).all[event.owner]
    if (old @access.air).has_survived(station.route.hop(station.kind), seat) {
      until >= event.time + frame.reservation(station.kind, station.data_time)
    }
  }

  (seat, now) = (event.owner, event.time)
  (kind, data_time) = (@stations.all[seat].kind, @stations.all[seat].data_time)
  hop = @stations.all[seat].route.hop(kind)
  if @log is not none { @write_log(seat, now) }
  ending = Ending {
    now: i16(now),
    if_decoded: i16(now + frame.reservation(kind, data_time)),

    // EIFS: a radio that can't tell what the frame was leaves room for an answer.
    if_garbled: i16(now + answer_time),
  }

  Outcome { has_arrived, reserved_until } = @access.end(hop, ending, has_faint)
  is_refused = (kind is :rts) & (ending.now < reserved_until)
  @stations.note_frame(seat, has_arrived)
  if (not has_arrived) | is_refused {
    // The sender gives up one slot after the answer that it's waiting for would have ended.
    @retry(seat, now + Int(hop.from == seat) * answer_time + slot)
  } else if kind is :ack {
    @take_next_packet(seat, now)
  } else {
    // The next frame is sent without listening first.
    @stations.go_to_next_frame(seat)
    @access.air.prefetch(hop.to)
    @calendar.add(Event { time: now + reply_gap, edge: :begin, owner: seat, sender: hop.to })
  }
}

fn Simulation.write_log(edit self, seat: Size, now: Micros) {
  station = @stations.all[seat]
  (link, kind) = (@scenario.links[station.link], station.kind)
  start = @origin + now - frame.length(kind, station.data_time)
  decoders = @access.air.decoders(station.route.hop(kind))
  entry = Logged {
    frame: Frame(station.link, link, kind, station.data_time, start),
    decoded_by: decoders.map(decoder => Size(@access.air.medium.channel.radios[decoder])).sorted(),
  }

  if edit @log is some(log) { log.push(entry) }
}

inline fn Simulation.retry(edit self, seat: u32, time: Micros) {
  if @stations.note_failure(seat, is_in_time: time < @stop) {
    @contend_from(seat, time)
  } else {
    @take_next_packet(seat, time)
  }
}

// This has to stay a call. Inlined, it would cost the event loop its version for AVX-512, as
// `stet build -v` would say.
simd fn Simulation.take_next_packet(edit self, seat: u32, now: Micros) {
  time = @stations.take_next(seat, @origin + now) else return
  @contend_from(seat, time - @origin)
}

inline fn Simulation.contend_from(edit self, seat: u32, time: Micros) {
  if time > max_tick {
    return @sleepers.push(Sleeper { seat, until: @origin + time })
  }

  failures = @stations.all[seat].failures
  @access.contend(seat, i16(@rngs[seat].below(first_slot_choices << failures)), i16(time))
}
