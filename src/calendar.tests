type Owner = u32 where it < 6
type Delay = Int where 0 <= it < 6
type Step = add(owner: Owner, delay: Delay, edge: Edge) | take_first

test "events come as they would from a sorted list" (steps: List<Step>) {
  var calendar = Calendar(6), pending = List<Event>(), now = 0, opened = 0
  for step in steps {
    match step {
      :add(owner, delay, edge) => {
        if pending.any(event => event.owner == owner) { continue }
        event = Event {
          time: now + [1, 2, 16, 32, 3000, reach][delay],
          edge,
          owner,
          sender: 9 - owner,
        }

        calendar.add(event)
        pending.push(event)
      }
      :take_first => {
        window = calendar.next_window(opened, opened + period)
        expect (window is none) == pending.is_empty() and calendar.is_empty() == pending.is_empty()
        opened = window else continue
        event = calendar.take_before(opened, Int.max_value()) else panic("the window has an event")
        pending.remove(pending.find(event) else panic("the event was added"))
        expect pending.all(other => (event.time, Int(event.edge)) <= (other.time, Int(other.edge)))
        now = event.time
        if opened >= period {
          (now, opened) = (now - period, opened - period)
          for edit other in pending { other.time -= period }
        }
      }
    }
  }
}

test "what is at the limit isn't found" {
  var calendar = Calendar(1)
  expect calendar.take_before(0, period) is none and calendar.next_window(0, period) is none
  calendar.add(Event { time: 70, edge: :end, owner: 0, sender: 0 })
  expect calendar.next_window(0, 64) is none and calendar.next_window(0, 65) == 64
  expect calendar.take_before(64, 70) is none and calendar.take_before(64, 71)?.time == 70
}
