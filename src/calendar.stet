// What's to happen in the next four milliseconds. Each microsecond has a list for the frames that
// end in it and one for those that begin, so adding or taking an event is a few stores.

// A window runs from just after the ends of one microsecond to just after those of a later one. Its
// lists each have a bit in one word.
pub const window_length = 32
const window_count = 128
pub const reach = (window_count - 2) * window_length  // How far ahead an event may be.

const list_count = 2 * window_length * window_count
const nobody = u32.max_value()

// The calendar repeats after this long, so the origin of its times can move by any multiple of it.
pub const period = window_count * window_length

pub type Time = Int where 0 <= it < 1 << 15

// A frame that ends just as another begins doesn't overlap it, so ends come first.
pub type Edge = end | begin

// An edge of a frame that `sender` sends. Each owner has one event at most.
pub data Event { time: Time, edge: Edge, owner: u32, sender: u32 }

data Entry { next: u32, sender: u32 }

pub type Calendar {
  occupied: [u64; window_count],
  firsts: Box<[u32; list_count]>,
  entries: List<Entry>,  // For each owner.
}

pub fn Calendar.new(owner_count: Size) -> Calendar {
  Calendar {
    occupied: [0; window_count],
    firsts: Box.of([nobody; list_count]),
    entries: List.filled(owner_count, Entry { next: nobody, sender: 0 }),
  }
}

pub inline fn Calendar.add(edit self, event: Event) {
  list = (2 * event.time + list_count - 1 + Int(event.edge)) % list_count
  @entries[event.owner] = Entry {
    next: replace(edit @firsts[list], event.owner),
    sender: event.sender,
  }

  @occupied[list / 64] |= u64(1) << (list % 64)
}

// `window` is the time at which one starts.
pub inline fn Calendar.has_any(self, window: Time) -> Bool {
  @occupied[window / window_length % window_count] != 0
}

// Takes out the window's earliest event, if it's before `limit`. Those that tie come in any order.
pub inline fn Calendar.take_before(edit self, window: Time, limit: Int) -> Event? {
  word = window / window_length % window_count
  bits = @occupied[word]
  bit = bits.trailing_zeros()
  time = window + (bit + 1) / 2
  if (bits == 0) | (time >= limit) { return none }
  edit first = @firsts[word * 64 + bit]
  owner = first
  Entry { next, sender } = @entries[owner]
  first = next
  @occupied[word] = bits ^ (u64(next == nobody) << bit)
  Event { time, edge: if bit % 2 == 0 { :begin } else { :end }, owner, sender }
}

pub inline fn Calendar.prefetch(self, window: Time) {
  word = window / window_length % window_count
  for line in 0..4 { @firsts.value.prefetch(word * 64 + line * 16) }
}

pub fn Calendar.is_empty(self) -> Bool { @occupied.all(word => word == 0) }

// Returns the first window from this one on that has an event, unless none starts before `limit`.
pub fn Calendar.next_window(self, window: Time, limit: Time) -> Time? {
  for later in window..min(limit, window + period) by window_length {
    if @has_any(later) { return later }
  }

  none
}
