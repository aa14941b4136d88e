// The lemmas for air.stet. Each is about one seat.
part of air

spec fn follows(listener: Listener, medium: Medium, seat: Size, history: [Edge]) -> Bool {
  listener.meter().follows(signals(medium, seat), history)
    and listener.lane.busy_from == busy_level(medium.channel.receiver.hearing, listener.excess)
}

spec fn is_seat(medium: Medium, seat: Int) -> Bool {
  0 <= seat < medium.channel.caps.size * block_size
}

proof fn caps_at(medium: Medium, seat: Size) {
  require is_seat(medium, seat)
  claim are_capped(signals(medium, seat), cap_at(medium.channel.caps, seat))

  (all, cap) = (signals(medium, seat), cap_at(medium.channel.caps, seat))
  prove every sender in 0..all.size { meter.is_capped(all[sender], cap) }

  prove all.map(each => each.held) == medium.channel.rows.map(row => row.held_at(seat))
  prove channel.sum_fits(medium.channel.rows, seat)
}

proof fn signal_at(medium: Medium, sender: Size, seat: Size) {
  require is_seat(medium, seat), sender < medium.beams.size
  claim meter.is_capped(signal(medium, sender, seat), cap_at(medium.channel.caps, seat))
  claim if hears(medium, sender, seat) { signal(medium, sender, seat).reach is :near }
  claim seat == sender
    or signal(medium, sender, seat).excess == row.excess_at(medium.channel.rows[sender].loud, seat)
}

proof fn sums_at(listener: Listener, medium: Medium, seat: Size, history: [Edge]) {
  require is_seat(medium, seat), follows(listener, medium, seat, history)
  claim listener.lane.total + listener.excess == total(signals(medium, seat), history)
  claim listener.lane.is_busy()
    == (listener.lane.total + listener.excess >= medium.channel.receiver.hearing)
  claim every sender in 0..medium.beams.size {
    if is_sending(history, sender) and hears(medium, sender, seat) { listener.lane.is_busy() }
  }

  caps_at(medium, seat)
  meter.sums_are_exact(
    listener.meter(),
    signals(medium, seat),
    cap_at(medium.channel.caps, seat),
    history,
  )
}

spec fn is_in_range(total: Int, held: Int, is_on_air: Bool) -> Bool {
  if is_on_air { held <= total } else { total + held <= max_sum }
}

proof fn range_at(listener: Listener, medium: Medium, seat: Size, history: [Edge], sender: Size) {
  require is_seat(medium, seat),
    follows(listener, medium, seat, history),
    sender < medium.beams.size
  claim is_in_range(
    listener.lane.total,
    medium.channel.rows[sender].held_at(seat),
    is_sending(history, sender),
  )

  caps_at(medium, seat)
  meter.sum_stays_in_range(
    listener.meter(),
    signals(medium, seat),
    cap_at(medium.channel.caps, seat),
    history,
    sender,
  )
}

spec fn has_begun(
  before: Listener,
  after: Listener,
  medium: Medium,
  seat: Size,
  history: [Edge],
  sender: Size,
  noticed_at: Int,
) -> Bool {
  follows(after, medium, seat, history + [Edge { sender, is_beginning: true }])
    and after.lane.quiet_until == before.lane.quiet_until
    and after.lane.noticed_at <= before.lane.noticed_at
    and (not hears(medium, sender, seat) or after.lane.noticed_at <= noticed_at)
}

proof fn begin_at(
  before: Listener,
  medium: Medium,
  seat: Size,
  history: [Edge],
  sender: Size,
  noticed_at: Int,
) {
  require is_seat(medium, seat), follows(before, medium, seat, history)
  require sender < medium.beams.size, not is_sending(history, sender)
  claim {
    after = before.begun(signal(medium, sender, seat), medium.channel.receiver.hearing, noticed_at)
    has_begun(before, after, medium, seat, history, sender, noticed_at)
  }

  (all, cap) = (signals(medium, seat), cap_at(medium.channel.caps, seat))
  after = before.begun(all[sender], medium.channel.receiver.hearing, noticed_at)
  caps_at(medium, seat)
  meter.beginning_follows(before.meter(), all, cap, history, sender)
  sums_at(after, medium, seat, history + [Edge { sender, is_beginning: true }])
}

spec fn survives(medium: Medium, seat: Size, history: [Edge], hop: Hop) -> Bool {
  hop.from < medium.beams.size
    and seat != hop.from
    and has_stayed_clear(
      medium.channel.receiver,
      signals(medium, seat),
      history,
      hop.from,
      hop.rate,
    )
}

// The one comparison that the code makes gives the rule's answer.
proof fn verdict_at(listener: Listener, medium: Medium, seat: Size, history: [Edge], hop: Hop) {
  require is_seat(medium, seat), follows(listener, medium, seat, history)
  require hop.from < medium.beams.size, is_sending(history, hop.from), listener.lane.peak >= 0
  claim {
    judged = listener.judged(signal(medium, hop.from, seat), medium.channel.receiver, hop.rate)
    (judged.lane.peak < limit_at(medium.channel, hop.from, seat, hop.rate))
      == survives(medium, seat, history, hop)
  }

  claim if survives(medium, seat, history, hop) {
    hears(medium, hop.from, seat)
      and medium.channel.rows[hop.from].is_near(seat)
      and listener.lane.peak <= max_sum
  }

  caps_at(medium, seat)
  signal_at(medium, hop.from, seat)
  meter.peak_decides(
    listener.meter(),
    signals(medium, seat),
    cap_at(medium.channel.caps, seat),
    history,
    hop.from,
    medium.channel.receiver,
    hop.rate,
  )
}

spec fn has_ended(
  before: Listener,
  after: Listener,
  medium: Medium,
  seat: Size,
  history: [Edge],
  hop: Hop,
  ending: Ending,
) -> Bool {
  (was, now) = (before.lane, after.lane)
  follows(after, medium, seat, history + [Edge { sender: hop.from, is_beginning: false }])
    and now.noticed_at == was.noticed_at
    and now.quiet_until >= was.quiet_until
    and if survives(medium, seat, history, hop) {
      hears(medium, hop.from, seat) and now.quiet_until == max(was.quiet_until, ending.if_decoded)
    } else {
      now.quiet_until <= max(was.quiet_until, max(ending.now, ending.if_garbled))
    }
}

proof fn end_at(
  before: Listener,
  medium: Medium,
  seat: Size,
  history: [Edge],
  hop: Hop,
  ending: Ending,
) {
  require is_seat(medium, seat), follows(before, medium, seat, history)
  require hop.from < medium.beams.size, is_sending(history, hop.from), before.lane.peak >= 0
  claim {
    limit = limit_at(medium.channel, hop.from, seat, hop.rate)
    after =
      before.ended(signal(medium, hop.from, seat), medium.channel.receiver, hop.rate, limit, ending)
    has_ended(before, after, medium, seat, history, hop, ending)
  }

  (all, cap, receiver) =
    (signals(medium, seat), cap_at(medium.channel.caps, seat), medium.channel.receiver)
  is_lost = before.is_lost(all[hop.from], receiver, hop.rate)
  caps_at(medium, seat)
  verdict_at(before, medium, seat, history, hop)
  meter.end_follows(before.meter(), all, cap, history, hop.from, is_lost)
}
