// One radio's wait for its turn: a counter of slots that only runs while the air is clear and no
// reservation is in force.
import ./phy { Micros, idle_gap, sensing_delay, slot }

pub const max_slots = 1023
pub type Slots = Int where 0 <= it <= max_slots

pub type Backoff {
  pub readonly slots: Slots = 0,           // What was left when the counter last stood still.
  pub readonly runs_from: Micros? = none,  // None while it stands still.
  pub readonly quiet_until: Micros = 0,    // The end of the latest reservation.
}
  claim if @runs_from is some(start) { start >= @quiet_until + idle_gap }

pub fn Backoff.new() -> Backoff { Backoff {} }

pub fn Backoff.wind_up(edit self, slots: Slots) {
  require @runs_from is none
  claim self == Backoff { ..old self, slots }

  @slots = slots
}

// A radio learns of a reservation from a frame that it has been hearing, so its counter is frozen.
pub fn Backoff.keep_quiet(edit self, until: Micros) {
  require @runs_from is none
  claim self == Backoff { ..old self, quiet_until: max(old @quiet_until, until) }

  @quiet_until = max(@quiet_until, until)
}

// The air is clear. Returns when the counter will reach zero, if it stays so.
pub fn Backoff.resume(edit self, now: Micros) -> Micros {
  claim @slots == old @slots and @quiet_until == old @quiet_until
  claim @runs_from is some(start) and result == start + @slots * slot
  claim if old @runs_from is none { result == max(now, @quiet_until) + idle_gap + @slots * slot }

  start = @runs_from else (max(now, @quiet_until) + idle_gap)
  @runs_from = start
  start + @slots * slot
}

// The air has become busy. Returns false if the counter will reach zero before the radio notices,
// in which case it runs on.
pub fn Backoff.freeze(edit self, now: Micros) -> Bool {
  claim @quiet_until == old @quiet_until and @slots <= old @slots
  claim if result { @runs_from is none } else { self == old self }
  claim if old @runs_from is some(start) {
    result == (start + old @slots * slot >= now + sensing_delay)
  } else {
    result and @slots == old @slots
  }

  // The slots that are counted off are just those that end before the radio notices.
  claim if result and old @runs_from is some(start) {
    every k in 1..=old @slots {
      (k <= old @slots - @slots) == (start + k * slot < now + sensing_delay)
    }
  }

  start = @runs_from else return true
  elapsed = now + sensing_delay - 1 - start
  if elapsed >= @slots * slot { return false }
  @slots -= max(elapsed, 0) / slot
  @runs_from = none
  true
}

// The counter has reached zero, and the radio starts an exchange.
pub fn Backoff.expire(edit self, now: Micros) {
  require @runs_from is some(start) and now == start + @slots * slot
  claim now > @quiet_until and @quiet_until == old @quiet_until
  claim @runs_from is none

  @slots = 0
  @runs_from = none
}
