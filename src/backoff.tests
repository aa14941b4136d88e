// A counter whose air has been clear, and unreserved, since time 0.
fn running(slots: Slots) -> Counter { Counter { slots, due: not_due }.settled(0, false, 0) }

// The air became busy at `now`, and still is.
fn Counter.frozen_at(self, now: i16) -> Counter { @settled(now + phy.sensing_delay, true, 0) }

test "a frozen counter goes on from where it stopped" {
  expect running(10).due == 34 + 90
  frozen = running(10).frozen_at(34 + 3 * 9 + 2)
  expect frozen.due == not_due and frozen.settled(0, true, 4000) == frozen
  expect frozen.settled(0, false, 5000).due == 5000 + 34 + 7 * 9
}

test "a counter that was stopped and freed since it last settled loses no time" {
  expect running(10).settled(34 + 3 * 9 + 6, false, 70)
    == Counter { slots: 7, due: 70 + 34 + 7 * 9 }
}

test "no slot is counted during the idle gap" {
  expect running(10).frozen_at(20) == Counter { slots: 10, due: not_due }
}

test "a radio that's about to send doesn't notice another one start" {
  counter = running(2)
  expect counter.frozen_at(counter.due - 3) == counter
  expect counter.frozen_at(counter.due - 4) == Counter { slots: 1, due: not_due }
}

test "a counter waits out a reservation" {
  expect Counter { slots: 0, due: not_due }.settled(0, false, 3000).due == 3034
}

test "a counter that's switched off never runs" { expect running(switched_off).due == not_due }
