// For proofs: the four numbers that are kept for one seat, how a frame changes them, and why
// they're enough to tell which frames have survived there. listeners.stet is proved to take these
// steps at every seat.
import ./channel { max_cap, max_sum }
import ./history {
  Edge, Signal, has_stayed_clear, highest, highest_decides, is_clear, is_sending, total,
}
import ./phy { Rate, Receiver }

// The first two are the block's, and the others are what the caps hide.
pub spec data Meter { sum: Int = 0, peak: Int = 0, excess: Int = 0, loud_peak: Int = 0 }

// The peak starts again with a frame that's stronger than all the rest together, since it ruins
// them. While a loud signal is on the air, the block's peak only goes back to the excess's last
// change.
pub spec fn Meter.with_excess(self, signal: Signal) -> Meter {
  if signal.excess == 0 { return self }
  is_strongest = signal.strength() > @sum + @excess
  loud_peak = if is_strongest { 0 } else { @whole_peak() }
  Meter { sum: @sum, peak: 0, excess: @excess + signal.excess, loud_peak }
}

pub spec fn Meter.with_held(self, signal: Signal) -> Meter {
  if signal.reach is :absent { return self }
  sum = @sum + signal.held
  is_strongest = signal.reach is :near and signal.held > @sum
  Meter { ..self, sum, peak: if is_strongest { sum } else { max(@peak, sum) } }
}

pub spec fn Meter.whole_peak(self) -> Int { max(@loud_peak, @excess + @peak) }

// The peak by which a frame with this signal is judged.
pub spec fn Meter.peak_for(self, signal: Signal) -> Int {
  if signal.excess > 0 { @whole_peak() } else { @peak }
}

pub spec fn Meter.judged(self, signal: Signal, is_lost: Bool) -> Meter {
  if signal.excess == 0 { return self }
  Meter { ..self, loud_peak: @whole_peak(), peak: if is_lost { max_sum + 1 } else { @peak } }
}

pub spec fn Meter.without_held(self, signal: Signal) -> Meter {
  Meter { ..self, sum: @sum - signal.held }
}

pub spec fn Meter.without_excess(self, signal: Signal) -> Meter {
  if signal.excess == 0 { return self }
  excess = @excess - signal.excess
  Meter { ..self, excess, peak: if excess > 0 { @sum } else { @peak } }
}

pub spec fn Meter.begun(self, signal: Signal) -> Meter { @with_excess(signal).with_held(signal) }

pub spec fn Meter.ended(self, signal: Signal, is_lost: Bool) -> Meter {
  @judged(signal, is_lost).without_held(signal).without_excess(signal)
}

// What a channel guarantees of all the signals at a seat.
pub spec fn are_capped(signals: [Signal], cap: Int) -> Bool {
  opaque

  0 <= cap <= max_cap
    and signals.sum(signal => signal.held) <= max_sum
    and every signal in signals { is_capped(signal, cap) }
}

pub spec fn is_capped(signal: Signal, cap: Int) -> Bool {
  signal.held >= 0 and signal.excess >= 0 and match signal.reach {
    :near => signal.held == min(signal.strength(), cap)
    :far => signal.excess == 0
    :absent => signal.strength() == 0
  }
}

spec fn held_sum(signals: [Signal], history: [Edge]) -> Int {
  range_list(0, signals.size).sum(i => if is_sending(history, i) { signals[i].held } else { 0 })
}

spec fn excess_sum(signals: [Signal], history: [Edge]) -> Int {
  range_list(0, signals.size).sum(i => if is_sending(history, i) { signals[i].excess } else { 0 })
}

// No rate survives a total that's over 4/3 of its signal.
pub spec fn is_ruinous(total: Int, signal: Signal) -> Bool { 3 * total > 4 * signal.strength() }

// The meter has the frame's highest total exactly, or else both of them ruin it.
pub spec fn Meter.has_peak(self, signal: Signal, highest: Int) -> Bool {
  if signal.reach is not :near or signal.strength() == 0 { return true }
  is_exact = @peak_for(signal) == highest and @peak <= max_sum
  is_ruined = is_ruinous(@peak_for(signal), signal) and is_ruinous(highest, signal)
  highest >= @sum + @excess and (is_exact or is_ruined)
}

// The meter is right for this history: its sums are exact, and it has a peak for each frame.
pub spec fn Meter.follows(self, signals: [Signal], history: [Edge]) -> Bool {
  opaque

  @sum == held_sum(signals, history)
    and @excess == excess_sum(signals, history)
    and every sender, signal in signals {
      if is_sending(history, sender) { @has_peak(signal, highest(signals, history, sender)) }
    }
}

proof fn sums_step(signals: [Signal], history: [Edge], edge: Edge) {
  require 0 <= edge.sender < signals.size, is_sending(history, edge.sender) != edge.is_beginning
  claim {
    (signal, sign) = (signals[edge.sender], if edge.is_beginning { 1 } else { -1 })
    held_sum(signals, history + [edge]) == held_sum(signals, history) + sign * signal.held
      and excess_sum(signals, history + [edge])
        == excess_sum(signals, history) + sign * signal.excess
  }

  after = history + [edge]
  sum_differs_at(
    range_list(0, signals.size),
    edge.sender,
    i => if is_sending(after, i) { signals[i].held } else { 0 },
    i => if is_sending(history, i) { signals[i].held } else { 0 },
  )
  sum_differs_at(
    range_list(0, signals.size),
    edge.sender,
    i => if is_sending(after, i) { signals[i].excess } else { 0 },
    i => if is_sending(history, i) { signals[i].excess } else { 0 },
  )
}

// An excess comes with a whole cap in the block's sum.
spec fn are_sums(held: Int, excess: Int, cap: Int) -> Bool {
  0 <= held <= max_sum and excess >= 0 and (excess == 0 or held >= cap)
}

proof fn sums_are_bounded(signals: [Signal], history: [Edge], cap: Int) {
  require are_capped(signals, cap)
  claim are_sums(held_sum(signals, history), excess_sum(signals, history), cap)
  claim total(signals, history) == held_sum(signals, history) + excess_sum(signals, history)

  unfold are_capped(signals, cap)
  prove held_sum(signals, history) <= range_list(0, signals.size).sum(i => signals[i].held)
  prove range_list(0, signals.size).map(i => signals[i].held) == signals.map(signal => signal.held)
}

// The same goes for what would be left without any one frame.
proof fn others_are_bounded(signals: [Signal], history: [Edge], cap: Int) {
  require are_capped(signals, cap)
  claim every sender, signal in signals {
    if is_sending(history, sender) {
      are_sums(
        held_sum(signals, history) - signal.held,
        excess_sum(signals, history) - signal.excess,
        cap,
      )
    }
  } by {
    edge = Edge { sender, is_beginning: false }
    sums_step(signals, history, edge)
    sums_are_bounded(signals, history + [edge], cap)
  }
}

// A frame that isn't the strongest is ruined from the start. One that is ruins all the others, so
// starting the peak again loses nothing.
pub proof fn beginning_follows(
  meter: Meter,
  signals: [Signal],
  cap: Int,
  history: [Edge],
  sender: Int,
) {
  require are_capped(signals, cap), meter.follows(signals, history)
  require 0 <= sender < signals.size, not is_sending(history, sender)
  claim meter.begun(signals[sender])
    .follows(signals, history + [Edge { sender, is_beginning: true }])

  edge = Edge { sender, is_beginning: true }
  (after, next) = (history + [edge], meter.begun(signals[sender]))
  sums_step(signals, history, edge)
  sums_are_bounded(signals, history, cap)
  sums_are_bounded(signals, after, cap)
  others_are_bounded(signals, history, cap)
}

// A loud frame's end disturbs the peak, but only for the quieter frames that it has ruined.
pub proof fn end_follows(
  meter: Meter,
  signals: [Signal],
  cap: Int,
  history: [Edge],
  sender: Int,
  is_lost: Bool,
) {
  require are_capped(signals, cap), meter.follows(signals, history)
  require 0 <= sender < signals.size, is_sending(history, sender)
  claim meter.ended(signals[sender], is_lost)
    .follows(signals, history + [Edge { sender, is_beginning: false }])

  edge = Edge { sender, is_beginning: false }
  (after, next) = (history + [edge], meter.ended(signals[sender], is_lost))
  sums_step(signals, history, edge)
  sums_are_bounded(signals, after, cap)
  others_are_bounded(signals, after, cap)
  prove after[..history.size] == history
}

pub proof fn sums_are_exact(meter: Meter, signals: [Signal], cap: Int, history: [Edge]) {
  require are_capped(signals, cap), meter.follows(signals, history)
  claim meter.sum + meter.excess == total(signals, history)
  claim 0 <= meter.sum <= max_sum and meter.excess >= 0
  claim every sender, signal in signals {
    if is_sending(history, sender) { signal.strength() <= meter.sum + meter.excess }
  }

  sums_are_bounded(signals, history, cap)
}

// Judging a frame by the meter's peak is the same as judging it at every moment.
pub proof fn peak_decides(
  meter: Meter,
  signals: [Signal],
  cap: Int,
  history: [Edge],
  sender: Int,
  receiver: Receiver,
  rate: Rate,
) {
  require are_capped(signals, cap), meter.follows(signals, history), receiver.hearing > 0
  require 0 <= sender < signals.size, is_sending(history, sender)
  require signals[sender].reach is :near or signals[sender].strength() < receiver.hearing
  claim {
    (signal, peak) = (signals[sender].strength(), meter.peak_for(signals[sender]))
    survives = has_stayed_clear(receiver, signals, history, sender, rate)
    survives == is_clear(receiver, signal, peak - signal, rate)
      and (signal < receiver.hearing or peak >= signal)
      and (not survives or meter.peak <= max_sum)
  }

  highest_decides(receiver, signals, history, sender, rate)
  sums_are_exact(meter, signals, cap, history)
}

// A frame that begins has room in the sum, and one that ends is part of it.
pub proof fn sum_stays_in_range(
  meter: Meter,
  signals: [Signal],
  cap: Int,
  history: [Edge],
  sender: Int,
) {
  require are_capped(signals, cap), meter.follows(signals, history), 0 <= sender < signals.size
  claim if is_sending(history, sender) {
    signals[sender].held <= meter.sum
  } else {
    meter.sum + signals[sender].held <= max_sum
  }

  edge = Edge { sender, is_beginning: not is_sending(history, sender) }
  sums_step(signals, history, edge)
  sums_are_bounded(signals, history + [edge], cap)
}
