// What's to happen in the next four milliseconds. Each microsecond has a list for the frames that
// end in it and one for those that begin, so adding or taking an event is a few stores.
import ./phy { Micros }

// A window runs from just after the ends of one microsecond to just after those of a later one. Its
// lists each have a bit in one word.
pub const window_length = 32
const window_count = 128
pub const reach = (window_count - 2) * window_length  // How far ahead an event may be.

const list_count = 2 * window_length * window_count
const nobody = u32.max_value()

pub type Time = Micros where it >= 0

// A frame that ends just as another begins doesn't overlap it, so ends come first.
pub type Edge = end | begin

// Each owner has one event at most.
pub data Event { time: Time, edge: Edge, owner: u32 }

pub type Calendar {
  occupied: [u64; window_count],
  firsts: Box<[u32; list_count]>,
  nexts: List<u32>,  // For each owner.
}

pub fn Calendar.new(owner_count: Size) -> Calendar {
  Calendar {
    occupied: [0; window_count],
    firsts: Box.of([nobody; list_count]),
    nexts: List.filled(owner_count, nobody),
  }
}

pub inline fn Calendar.add(edit self, event: Event) {
  list = (2 * (event.time % (window_count * window_length)) + list_count - 1 + Int(event.edge))
    % list_count
  @nexts[event.owner] = replace(edit @firsts[list], event.owner)
  @occupied[list / 64] |= u64(1) << (list % 64)
}

// `window` is the time at which one starts.
pub inline fn Calendar.has_any(self, window: Time) -> Bool {
  @occupied[window / window_length % window_count] != 0
}

// Takes out the window's earliest event. Those that tie come in any order.
pub inline fn Calendar.take_first(edit self, window: Time) -> Event? {
  word = window / window_length % window_count
  bits = @occupied[word]
  if bits == 0 { return none }
  bit = bits.trailing_zeros()
  edit first = @firsts[word * 64 + bit]
  owner = first
  first = @nexts[owner]
  @occupied[word] = bits ^ (u64(first == nobody) << bit)
  Event { time: window + (bit + 1) / 2, edge: if bit % 2 == 0 { :begin } else { :end }, owner }
}

// Returns the first window from this one on that has an event, unless none starts before `limit`.
pub fn Calendar.next_window(self, window: Time, limit: Micros) -> Time? {
  for later in window..min(limit, window + window_count * window_length) by window_length {
    if @has_any(later) { return later }
  }

  none
}
