// For proofs: what has been on the air, and what the rules make of that at one seat. Everything
// here is added up afresh, and none of it is ever run.
import ./phy { Rate, Receiver }

// A frame's beginning or its end. A history lists them in the order that they happened.
pub spec data Edge { sender: Int, is_beginning: Bool }

// One sender's signal at the seat. A block holds as much as the seat's cap allows, and the rest is
// the excess.
pub spec data Signal { held: Int, excess: Int, reach: Reach }

// The kind of block that the seat is in, for that sender. Faint ones count as far.
pub spec type Reach = near | far | absent

pub spec fn Signal.strength(self) -> Int { @held + @excess }

pub spec fn is_sending(history: [Edge], sender: Int) -> Bool {
  last = history.last() else return false
  if last.sender == sender {
    last.is_beginning
  } else {
    is_sending(history[..history.size - 1], sender)
  }
}

// Where in the history the sender's latest frame began.
pub spec fn beginning(history: [Edge], sender: Int) -> Int {
  claim 0 <= result <= history.size

  last = history.last() else return 0
  if last.sender == sender {
    history.size - 1
  } else {
    beginning(history[..history.size - 1], sender)
  }
}

// `signals` has one for each sender.
pub spec fn total(signals: [Signal], history: [Edge]) -> Int {
  range_list(0, signals.size)
    .sum(i => if is_sending(history, i) { signals[i].strength() } else { 0 })
}

// Whether a signal can be heard, and is its rate's margin above the noise and the interference.
pub spec fn is_clear(receiver: Receiver, signal: Int, interference: Int, rate: Rate) -> Bool {
  signal >= receiver.hearing and signal * 1000 >= (receiver.noise + interference) * rate.margin
}

// Rule 1: the sender's frame has been clear of all the others at every moment since it began.
pub spec fn has_stayed_clear(
  receiver: Receiver,
  signals: [Signal],
  history: [Edge],
  sender: Int,
  rate: Rate,
) -> Bool {
  opaque

  require 0 <= sender < signals.size

  signal = signals[sender].strength()
  every moment in beginning(history, sender)..history.size {
    is_clear(receiver, signal, total(signals, history[..moment + 1]) - signal, rate)
  }
}

// The highest total since the sender's frame began.
pub spec fn highest(signals: [Signal], history: [Edge], sender: Int) -> Int {
  last = history.last() else return 0
  now = total(signals, history)
  if last.sender == sender {
    now
  } else {
    max(highest(signals, history[..history.size - 1], sender), now)
  }
}

// A frame has stayed clear just if it was clear of the highest total.
pub proof fn highest_decides(
  receiver: Receiver,
  signals: [Signal],
  history: [Edge],
  sender: Int,
  rate: Rate,
) {
  require 0 <= sender < signals.size, is_sending(history, sender)
  claim {
    signal = signals[sender].strength()
    has_stayed_clear(receiver, signals, history, sender, rate)
      == is_clear(receiver, signal, highest(signals, history, sender) - signal, rate)
  }

  earlier = history[..history.size - 1]
  if history[history.size - 1].sender != sender {
    highest_decides(receiver, signals, earlier, sender, rate)
  }
}
