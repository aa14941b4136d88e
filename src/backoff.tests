fn wound_up(slots: Slots) -> Backoff {
  var backoff = Backoff()
  backoff.wind_up(slots)
  backoff
}

test "a frozen counter goes on from where it stopped" {
  var backoff = wound_up(10)
  expect backoff.resume(0) == 34 + 90
  expect backoff.freeze(34 + 3 * 9 + 2)
  expect backoff.resume(5000) == 5000 + 34 + 7 * 9
}

test "no slot is counted during the idle gap" {
  var backoff = wound_up(10)
  _ = backoff.resume(0)
  expect backoff.freeze(20) and backoff.slots == 10
}

test "a radio that's about to send doesn't notice another one start" {
  var backoff = wound_up(2)
  due = backoff.resume(0)
  expect not backoff.freeze(due - 3)
  expect backoff.resume(due - 1) == due
  backoff.expire(due)
}

test "a short reservation doesn't cut a longer one short" {
  var backoff = wound_up(0)
  backoff.keep_quiet(3000)
  backoff.keep_quiet(200)
  expect backoff.resume(100) == 3034
}
