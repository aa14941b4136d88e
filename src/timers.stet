// A fixed set of numbered timers.
//
// Backoff timers are set and canceled many times for each time that one fires, so unlike in a heap,
// those take a store or two. Each group of timers has a floor, which none of them is earlier than.
// A canceled timer leaves its floor too low, and that's mended when the time comes.
import masks
import ./phy { Micros }

const group_size = 32
const off = Int.max_value()

type Group = [Micros; group_size]

pub type Timers { groups: List<Group>, floors: List<Micros> }

pub data Fired { timer: Size, time: Micros }

pub fn Timers.new(count: Size) -> Timers {
  group_count = count.ceil_div(group_size)
  Timers {
    groups: List<Group>.filled(group_count, [off; group_size]),
    floors: List.filled(group_count, off),
  }
}

pub fn Timers.set(edit self, timer: Size, time: Micros) {
  @groups[timer / group_size][timer % group_size] = time
  edit floor = @floors[timer / group_size]
  floor = min(floor, time)
}

pub fn Timers.cancel(edit self, timer: Size) {
  @groups[timer / group_size][timer % group_size] = off
}

// Turns off and returns the earliest timer, or of several the one with the lowest number, unless
// none is set for before `limit`.
pub simd fn Timers.pop_before(edit self, limit: Micros) -> Fired? {
  loop {
    time = earliest(@floors)
    if time >= limit { return none }
    index = @floors.find(time) else panic("the lowest floor is among the floors")
    edit group = @groups[index]
    lane = masks.first_set_bit(masks.bitmask_x32(k => group[k] == time))
    if lane < group_size { group[lane] = off }
    @floors[index] = earliest(group)
    if lane < group_size { return Fired { timer: index * group_size + lane, time } }
  }
}

inline fn earliest(times: [Micros]) -> Micros {
  var lowest = off
  for time in times { lowest = min(lowest, time) }
  lowest
}
