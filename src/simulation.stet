// Runs a scenario, from one event to the next.
import masks
import random { Rng }
import ./air { Air }
import ./backoff { Backoff, Slots }
import ./channel { Channel }
import ./frame { Exchange, Frame, Kind, answer_time }
import ./phy { Micros, Payload, reply_gap, slot }
import ./scenario { Scenario }
import ./seating { block_size }
import ./threshold { Threshold }
import ./timers { Timers }
import ./traffic { Outbox }

const min_window = 15
const max_attempts = 7

// A threshold for each of a scenario's links.
pub type Plan = List<Threshold>

// What has happened on one link.
pub data Tally {
  packets_delivered: Int = 0,
  bytes_delivered: Int = 0,
  packets_dropped: Int = 0,  // Those that the sender gave up on, and that never arrived.
  rts_sent: Int = 0,
  rts_unanswered: Int = 0,
  data_sent: Int = 0,
  data_lost: Int = 0,
}

// The packet that a radio is trying to get through.
type Job {
  exchange: Exchange,
  payload: Payload,
  opener: Kind,
  window: Slots = min_window,
  attempts: Int = 0,
  has_arrived: Bool = false,  // If only the ACK is lost, the packet is sent again but counts once.
}

// The phase says what it means when the radio's `:turn` timer fires.
type Phase =
  | no_packet     // A packet has arrived.
  | contending    // The backoff counter has reached zero.
  | awaiting_cts  // No answer came.
  | awaiting_ack

type Station {
  phase: Phase = :no_packet,
  backoff: Backoff = Backoff(),
  others_reserved_until: Micros = 0,  // Until then, it doesn't answer an RTS.
  job: Job? = none,
  frame: Frame? = none,  // What it's sending, or will send after the reply gap.
  outbox: Outbox,
  rng: Rng,
}

// Each radio has these timers. At the same moment they fire in this order, so a frame that ends
// just as another begins doesn't overlap it.
type Alarm = frame_end | reply | turn

pub type Simulation {
  scenario: read Scenario,
  channel: read Channel,
  plan: [Threshold],
  air: Air,
  timers: Timers,
  stations: List<Station>,
  contenders: List<u32>,  // A bit for each seat whose phase is `:contending`.
  pub readonly tallies: List<Tally>,
  pub readonly decoded_by: List<Size>,  // The radios at which the last frame survived.
}

pub fn Simulation.new(
  scenario: Scenario,
  channel: Channel,
  plan: [Threshold],
  seed: Int,
) -> Simulation {
  require plan.size == scenario.links.size, channel.radio_count() == scenario.radios.size

  var stations = List<Station>()
  for radio, outbox in take traffic.outboxes(scenario, seed) {
    stations.push(Station { outbox, rng: traffic.radio_stream(seed, radio) })
  }

  var simulation = Simulation {
    scenario,
    channel,
    plan,
    air: Air(channel),
    timers: Timers(3 * stations.size),
    stations,
    contenders: List.filled(channel.block_count(), u32(0)),
    tallies: List.filled(plan.size, Tally {}),
    decoded_by: [],
  }

  for radio in 0..channel.radio_count() { simulation.take_next_packet(radio, 0) }
  simulation
}

// Runs until the next frame ends and returns it, unless none does before `limit`.
pub fn Simulation.next_frame(edit self, limit: Micros) -> Frame? {
  count = @stations.size
  loop {
    fired = try @timers.pop_before(limit)
    if fired.timer < count { return @end_frame(fired.timer) }
    if fired.timer < 2 * count {
      @begin_frame(fired.timer - count)
    } else {
      @take_turn(fired.timer - 2 * count, fired.time)
    }
  }
}

pub fn run(
  scenario: Scenario,
  channel: Channel,
  plan: [Threshold],
  seed: Int,
  length: Micros,
) -> List<Tally> {
  var simulation = Simulation(scenario, channel, plan, seed)
  while simulation.next_frame(length) is not none {}
  simulation.tallies
}

fn Simulation.timer(self, alarm: Alarm, radio: Size) -> Size { Int(alarm) * @stations.size + radio }

fn Station.current_job(self) -> edit Job { @job else panic("only an idle radio has no job") }

fn Simulation.take_turn(edit self, radio: Size, now: Micros) {
  match @stations[radio].phase {
    :no_packet => @take_next_packet(radio, now)
    :contending => @start_exchange(radio, now)
    :awaiting_cts | :awaiting_ack => @retry(radio, now)
  }
}

fn Simulation.take_next_packet(edit self, radio: Size, now: Micros) {
  edit station = @stations[radio]
  station.phase = :no_packet
  station.job = none
  match station.outbox.next(now) {
    :nothing => {}
    :wait_until(arrival) => @timers.set(@timer(:turn, radio), arrival)
    :send(packet) => {
      link = @scenario.links[packet.link]
      exchange = Exchange {
        link: packet.link,
        sender: radio,
        receiver: link.to,
        rate: link.rate,
        data_time: phy.data_time(packet.payload, link.rate),
      }

      opener: Kind = if @plan[packet.link].reserves(packet.payload) { :rts } else { :data }
      station.job = Job { exchange, payload: packet.payload, opener }
      @contend(radio, now)
    }
  }
}

fn Simulation.contend(edit self, radio: Size, now: Micros) {
  edit station = @stations[radio]
  station.phase = :contending
  station.backoff.wind_up(station.rng.below(station.current_job().window + 1))
  seat = Int(@channel.seats[radio])
  @contenders[seat / block_size] |= u32(1) << (seat % block_size)
  if not @air.is_busy(seat) { @resume_counter(radio, now) }
}

fn Simulation.start_exchange(edit self, radio: Size, now: Micros) {
  edit station = @stations[radio]
  station.backoff.expire(now)
  station.current_job().attempts += 1
  job = station.current_job()
  station.frame = job.exchange.frame(job.opener, now)
  station.phase = if job.opener is :rts { :awaiting_cts } else { :awaiting_ack }
  seat = Int(@channel.seats[radio])
  @contenders[seat / block_size] &= ~(u32(1) << (seat % block_size))
  @begin_frame(radio)
}

fn Simulation.retry(edit self, radio: Size, now: Micros) {
  is_unanswered = @stations[radio].phase is :awaiting_cts
  edit job = @stations[radio].current_job()
  edit tally = @tallies[job.exchange.link]
  tally.rts_unanswered += Int(is_unanswered)
  if job.attempts == max_attempts {
    tally.packets_dropped += Int(not job.has_arrived)
    @take_next_packet(radio, now)
  } else {
    job.window = 2 * job.window + 1
    @contend(radio, now)
  }
}

fn Simulation.begin_frame(edit self, radio: Size) {
  frame = @stations[radio].frame else panic("a frame is made before it begins")
  @timers.set(@timer(:frame_end, radio), frame.end)
  @air.begin(@channel, radio)
  @follow_the_air(frame.start)
}

fn Simulation.end_frame(edit self, radio: Size) -> Frame {
  frame = @stations[radio].frame.take() else panic("a frame is kept until it ends")
  has_arrived = @tell_hearers(frame)
  @air.end(@channel, radio)
  @follow_the_air(frame.end)
  @count(frame, has_arrived)
  @continue_exchange(frame, has_arrived)
  frame
}

// Returns whether the frame survived at the radio that it was meant for.
fn Simulation.tell_hearers(edit self, frame: Frame) -> Bool {
  @decoded_by.clear()
  var has_arrived = false
  for hearer in @air.hearers[frame.from] {
    edit station = @stations[hearer.radio]
    if @air.has_survived(@channel, frame.from, hearer, frame.rate) {
      @decoded_by.push(hearer.radio)
      station.backoff.keep_quiet(frame.reserved_until)
      if hearer.radio == frame.to {
        has_arrived = true
      } else {
        station.others_reserved_until = max(station.others_reserved_until, frame.reserved_until)
      }
    } else {
      // EIFS: it can't tell what the frame was, so it leaves room for an answer.
      station.backoff.keep_quiet(frame.end + answer_time)
    }
  }

  has_arrived
}

// Freezes or resumes the counter of each contender at which the air has just become busy or clear.
fn Simulation.follow_the_air(edit self, now: Micros) {
  for index in 0..@contenders.size {
    var seats: u64 = @air.changed[index] & @contenders[index]
    while seats != 0 {
      seat = index * block_size + masks.first_set_bit(seats)
      seats = masks.clear_first_set_bit(seats)
      radio = @channel.radios[seat]
      if not @air.is_busy(seat) {
        @resume_counter(radio, now)
      } else if @stations[radio].backoff.freeze(now) {
        @timers.cancel(@timer(:turn, radio))
      }
    }
  }
}

fn Simulation.resume_counter(edit self, radio: Size, now: Micros) {
  due = @stations[radio].backoff.resume(now)
  @timers.set(@timer(:turn, radio), due)
}

fn Simulation.count(edit self, frame: Frame, has_arrived: Bool) {
  edit tally = @tallies[frame.link]
  if frame.kind is :rts { tally.rts_sent += 1 }
  if frame.kind is not :data { return }
  tally.data_sent += 1
  edit job = @stations[frame.from].current_job()
  if not has_arrived {
    tally.data_lost += 1
  } else if not replace(edit job.has_arrived, true) {
    tally.packets_delivered += 1
    tally.bytes_delivered += job.payload
  }
}

fn Simulation.continue_exchange(edit self, frame: Frame, has_arrived: Bool) {
  sender = @scenario.links[frame.link].from
  is_refused = frame.kind is :rts and frame.end < @stations[frame.to].others_reserved_until
  if not has_arrived or is_refused {
    // The sender gives up one slot after the answer that it's waiting for would have ended.
    answer_end = if frame.from == sender { frame.end + answer_time } else { frame.end }
    @timers.set(@timer(:turn, sender), answer_end + slot)
    return
  }

  match frame.kind {
    :rts => @reply(sender, :cts, frame.end)
    :cts => {
      @stations[sender].phase = :awaiting_ack
      @reply(sender, :data, frame.end)
    }
    :data => @reply(sender, :ack, frame.end)
    :ack => @take_next_packet(sender, frame.end)
  }
}

// Schedules the next frame of the exchange that `sender` started. It's sent without listening
// first.
fn Simulation.reply(edit self, sender: Size, kind: Kind, now: Micros) {
  frame = @stations[sender].current_job().exchange.frame(kind, now + reply_gap)
  @stations[frame.from].frame = frame
  @timers.set(@timer(:reply, frame.from), frame.start)
}
