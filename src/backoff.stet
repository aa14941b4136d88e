// One radio's wait for its turn: a counter of slots that only runs while the air is clear and no
// reservation is in force.
//
// A counter doesn't run until the air has been clear for an idle gap. So for less time than that,
// it's enough to note when the air first became busy and when it was last clear, and then to settle
// every counter at once. Times are in 16 bits, so that a vector holds many.
import ./phy { idle_gap, slot }

// Microseconds since an origin, which the simulation moves forward from time to time.
pub const max_tick = 20_000
pub type Tick = i16 where 0 <= it <= max_tick

pub const not_due: i16 = i16.max_value()
pub type Due = i16 where it >= 0

// A time after the origin has moved forward. One before the new origin becomes the origin.
pub inline fn shifted(time: Due, by: Tick) -> Due {
  if time == not_due { not_due } else { max(time - by, 0) }
}

pub const max_slots = 1023
pub const switched_off: i16 = -1  // The slots of a radio that isn't waiting for a turn.
pub type Slots = i16 where switched_off <= it <= max_slots

pub data Counter {
  slots: Slots,  // What was left when it last stood still.
  due: Due,      // When it reaches zero, or `not_due` while it stands still.
}

// Whether the counter reaches zero before the radio notices that the air has become busy.
pub inline fn runs_out(due: Due, noticed_at: Due) -> Bool { due < noticed_at }

// Takes off the slots that ended before the radio noticed the busy air. If it's clear again, the
// counter goes on from there, an idle gap after `quiet_until`.
pub inline fn Counter.settled(self, noticed_at: Due, is_busy: Bool, quiet_until: Tick) -> Counter {
  claim if runs_out(@due, noticed_at) { result == self }
  claim result.slots <= @slots and (result.slots == switched_off) == (@slots == switched_off)
  claim if @due == not_due and noticed_at <= max_tick { result.slots == @slots }
  claim if not runs_out(@due, noticed_at) {
    every k in 1..=@slots {
      (k <= @slots - result.slots) == (@due - (@slots - k) * slot < noticed_at)
    }
  }

  claim if not runs_out(@due, noticed_at) {
    if is_busy or @slots == switched_off {
      result.due == not_due
    } else {
      result.due == quiet_until + idle_gap + result.slots * slot
    }
  }

  // A counter that has been stopped never runs out while its radio has to keep quiet.
  claim runs_out(@due, noticed_at) or result.due > quiet_until

  // How long before zero the counter was stopped. It has one slot more left than fit in that.
  is_stopped = not runs_out(@due, noticed_at)
  early = u16(max(@due - noticed_at, 0))
  slots = if is_stopped { min(@slots, i16(early / slot) + 1) } else { @slots }
  resumed = if is_busy | (slots == switched_off) {
    not_due
  } else {
    quiet_until + idle_gap + slots * slot
  }

  Counter { slots, due: if is_stopped { resumed } else { @due } }
}
