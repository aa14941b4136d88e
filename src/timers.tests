// Few timers and few times, so that they often meet. The timers are spread over three groups.
type Few = Int where 0 <= it < 6
type Step = set(timer: Few, time: Few) | cancel(timer: Few) | pop(limit: Few)

test "timers fire as they would from a sorted list" (steps: List<Step>) {
  var timers = Timers(70), pending = List<Fired>()
  for step in steps {
    match step {
      :set(few, time) => {
        timers.set(few * 13, time)
        pending.retain(each => each.timer != few * 13)
        pending.push(Fired { timer: few * 13, time })
      }
      :cancel(few) => {
        timers.cancel(few * 13)
        pending.retain(each => each.timer != few * 13)
      }
      :pop(limit) => {
        pending.sort_by(each => (each.time, each.timer))
        is_due = pending.any(each => each.time < limit)
        expect timers.pop_before(limit) == if is_due { pending.remove(0) } else { none }
      }
    }
  }
}

test "with no timers, nothing fires" {
  var timers = Timers(0)
  expect timers.pop_before(Int.max_value()) is none
}
