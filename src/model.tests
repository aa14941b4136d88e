// A plain simulator to compare the real one with. It visits every microsecond, adds up the
// interference afresh each time, and counts slots off one by one. It shares only its inputs with
// the real one: the signal strengths, the rates' margins, the packets and the random numbers.
import random { Rng }
import ./channel { Channel }
import ./frame { Frame, Kind }
import ./scenario { Scenario }
import ./simulation { Logged }
import ./stations { Tally }
import ./traffic { Packet, Traffic }

type Node {
  rng: Rng,
  packet: Packet? = none,
  failures: Int = 0,
  has_arrived: Bool = false,
  slots: Int? = none,  // None unless it's waiting for a turn.
  waiting_since: Int = 0,
  gives_up_at: Int = -1,
  last_sent: Kind = :data,
  quiet_until: Int = 0,
  no_cts_until: Int = 0,
  was_busy: [Bool; 4] = [false; 4],  // In the last four microseconds, by the time modulo 4.
  noticed_busy_until: Int = 0,
}

pub data Model {
  scenario: Scenario,
  channel: Channel,
  traffic: Traffic,
  nodes: List<Node>,
  pending: List<Logged> = [],  // Frames that are on the air, or about to be.
  log: List<Logged> = [],
  tallies: List<Tally>,
}

pub fn run(scenario: Scenario, seed: Int, length: Int) -> Model {
  count = scenario.radios.size
  var model = Model {
    scenario,
    channel: Channel(scenario),
    traffic: Traffic(scenario.links, List.filled_by(count, radio => u32(radio)), seed),
    nodes: List.filled_by(count, radio => { Node { rng: traffic.radio_stream(seed, radio) } }),
    tallies: List.filled(scenario.links.size, Tally {}),
  }

  for now in 0..length {
    ended = model.pending.filter(each => each.frame.end == now).sorted_by(each => each.frame.from)
    model.pending.retain(each => each.frame.end != now)
    for entry in ended { model.finish(entry) }
    for radio in 0..count { model.act(radio, now) }
    for radio in 0..count { model.listen(radio, now) }
  }

  model
}

fn Model.act(edit self, radio: Size, now: Int) {
  edit node = @nodes[radio]
  if node.was_busy[now % 4] { node.noticed_busy_until = now - 3 }
  if node.gives_up_at == now and node.packet is some(packet) {
    node.failures += 1
    if node.last_sent is :rts { @tallies[packet.link].rts_unanswered += 1 }
    if node.failures == 7 {
      if not node.has_arrived { @tallies[packet.link].packets_dropped += 1 }
      node.packet = none
    } else {
      node.slots = node.rng.below(16 << node.failures)
      node.waiting_since = now
    }
  }

  if node.packet is none and @traffic.next(radio, now) is :send(packet) {
    (node.packet, node.failures, node.has_arrived) = (packet, 0, false)
    node.slots = node.rng.below(16)
    node.waiting_since = now
  }

  slots = node.slots else return
  clear_for = now - max(node.waiting_since, max(node.noticed_busy_until, node.quiet_until))
  if clear_for < 34 or (clear_for - 34) % 9 != 0 { return }
  left = if clear_for == 34 { slots } else { slots - 1 }
  node.slots = if left > 0 { left } else { none }
  if left == 0 and node.packet is some(packet) {
    is_long = packet.payload > @scenario.links[packet.link].threshold.bytes
    @send(if is_long { :rts } else { :data }, packet.link, now)
  }
}

fn Model.send(edit self, kind: Kind, link_index: Size, start: Int) {
  link = @scenario.links[link_index]
  edit sender = @nodes[link.from]
  packet = sender.packet else panic("an exchange has a packet")
  bits = 22 + 8 * (28 + packet.payload)
  lengths = [52, 44, 20 + 4 * bits.ceil_div(4 * link.rate.megabits), 44]
  end = start + lengths[Int(kind)]
  is_forward = kind is :rts | :data
  frame = Frame {
    kind,
    link: link_index,
    from: if is_forward { link.from } else { link.to },
    to: if is_forward { link.to } else { link.from },
    rate: if kind is :data { link.rate } else { :mbit6 },
    start,
    end,
    reserved_until: end + lengths[Int(kind) + 1..].sum(length => 16 + length),
  }

  if is_forward {
    (sender.last_sent, sender.gives_up_at) = (kind, end + 16 + 44 + 9)
  }

  decoded_by = List<Size>
    .filled_by(@nodes.size, radio => radio)
    .filter(radio => radio != frame.from and @is_loud(frame, radio))
  @pending.push(Logged { frame, decoded_by })
}

fn Model.is_loud(self, frame: Frame, radio: Size) -> Bool {
  @channel.signal(frame.from, radio) >= @channel.receiver.hearing
}

fn Model.listen(edit self, radio: Size, now: Int) {
  var total = 0, is_sending = false
  for entry in @pending {
    if entry.frame.start > now { continue }
    if entry.frame.from == radio {
      is_sending = true
    } else {
      total += @channel.signal(entry.frame.from, radio)
    }
  }

  @nodes[radio].was_busy[now % 4] = is_sending or total >= @channel.receiver.hearing
  for edit entry in @pending {
    if entry.frame.start > now or not entry.decoded_by.has(radio) { continue }
    signal = @channel.signal(entry.frame.from, radio)
    rest = @channel.receiver.noise + total - signal
    if is_sending or signal * 1000 < rest * entry.frame.rate.margin {
      entry.decoded_by.retain(each => each != radio)
    }
  }
}

fn Model.finish(edit self, entry: Logged) {
  @log.push(entry)
  frame = entry.frame
  for radio in 0..@nodes.size {
    if radio == frame.from or not @is_loud(frame, radio) { continue }
    edit node = @nodes[radio]
    is_decoded = entry.decoded_by.has(radio)
    until = if is_decoded { frame.reserved_until } else { frame.end + 60 }
    node.quiet_until = max(node.quiet_until, until)
    if is_decoded and radio != frame.to { node.no_cts_until = max(node.no_cts_until, until) }
  }

  has_arrived = entry.decoded_by.has(frame.to)
  edit tally = @tallies[frame.link]
  if frame.kind is :rts { tally.rts_sent += 1 }
  if frame.kind is :data { tally.data_sent += 1 }
  if frame.kind is :data and not has_arrived { tally.data_lost += 1 }
  if not has_arrived { return }
  match frame.kind {
    :rts => if frame.end >= @nodes[frame.to].no_cts_until {
      @send(:cts, frame.link, frame.end + 16)
    }
    :cts => @send(:data, frame.link, frame.end + 16)
    :data => {
      edit sender = @nodes[frame.from]
      if not sender.has_arrived and sender.packet is some(packet) {
        tally.packets_delivered += 1
        tally.bytes_delivered += packet.payload
      }

      sender.has_arrived = true
      @send(:ack, frame.link, frame.end + 16)
    }
    :ack => (@nodes[frame.to].packet, @nodes[frame.to].gives_up_at) = (none, -1)
  }
}
