// The simulator settles its counters once a window, and moves the origin of its ticks from time to
// time. A slip there only shows when events fall on just the right microseconds, which drawn
// traffic almost never does. So these runs aim a close call at each microsecond in turn.
import ./channel { Channel }
import ./frame { Frame }
import ./logs { all_frames }
import ./medium { Medium }
import ./model
import ./scenario { Link, Scenario }
import ./simulation { Logged, Simulation }
import ./traffic { Traffic }
import ./calendar

// `waiter` hears everyone. `jammer` hears nobody but its peer, so it starts whenever it's due.
const cast = """
  radio holder 0 0 power -20
  radio holder_peer 1 0 power -20
  radio waiter 0 1 power -20
  radio waiter_peer 1 1 power -20
  radio jammer 30 0
  radio jammer_peer 31 0
  link holder holder_peer rate 54 sizes 1 load 0.000001
  link waiter waiter_peer rate 54 sizes 1 load 0.000001
  link jammer jammer_peer rate 54 sizes 1 load 0.000001
  """

const exchange_time = 28 + 16 + 44
const aftermath = 280  // Long enough for the jammer's exchange, and then the waiter's.

// When a link's first two packets arrive.
fn arrivals(links: [Link], link: Size, seed: Int) -> (Int, Int) {
  var all = Traffic(links, [0, 1, 2, 3, 4, 5], seed)
  (_, first) = all.take_next(links[link].from, 0) else panic("the radio has a link")
  (_, second) = all.take_next(links[link].from, 0) else panic("the radio has a link")
  (first, second)
}

fn first_slots(seed: Int, radio: Size) -> Int {
  var rng = traffic.radio_stream(seed, radio)
  rng.below(16)
}

// Returns a seed with which the waiter draws `slots`, and no second packet gets in the way.
fn seed_for(links: [Link], slots: Int) -> Int {
  var seed = 0
  loop {
    seed += 1
    if first_slots(seed, links[1].from) != slots { continue }
    if [0, 1, 2].all(link => arrivals(links, link, seed).1 > 5 * arrivals(links, link, seed).0) {
      return seed
    }
  }
}

// Chooses the loads so that the holder's exchange ends at `clear_at`, the waiter gets a packet
// during it, and the jammer starts `gap` later.
fn aimed(base: Scenario, seed: Int, clear_at: Int, gap: Int) -> Scenario {
  wanted = [
    clear_at - exchange_time - 34 - 9 * first_slots(seed, base.links[0].from),
    clear_at - 70,
    clear_at + gap - 34 - 9 * first_slots(seed, base.links[2].from),
  ]
  links = List.filled_by(3, link => {
    speedup = F64(arrivals(base.links, link, seed).0) / (F64(wanted[link]) - 0.5)
    Link { ..base.links[link], load_megabits: 0.000001 * speedup }
  })

  Scenario { ..base, links }
}

fn delayed(entry: Logged, by: Int) -> Logged {
  frame = entry.frame
  (start, end, reserved_until) = (frame.start + by, frame.end + by, frame.reserved_until + by)
  Logged { ..entry, frame: Frame { ..frame, start, end, reserved_until } }
}

// The plain model has no windows and no origin, so it's run once and its frames are moved in time.
fn sweep(slots: Int, gap: Int, from: Int, to: Int) {
  base = scenario.parse(cast)
  seed = seed_for(base.links, slots)
  expected = model.run(aimed(base, seed, 300, gap), seed, 300 + aftermath).log
  expect expected.any(entry => entry.frame.link == 0 and entry.frame.end == 300)
  expect expected.any(entry => entry.frame.link == 2 and entry.frame.start == 300 + gap)

  // The waiter gets in first if its counter runs out before it notices the jammer.
  turn = expected.first_where(entry => entry.frame.link == 1) else panic("the waiter has a turn")
  expect (turn.frame.start == 300 + 34 + 9 * slots) == (34 + 9 * slots < gap + 4)

  channel = Channel(base)
  medium = Medium(channel, base.links)
  plan = base.links.map(link => link.threshold)
  for clear_at in from..to {
    moved = aimed(base, seed, clear_at, gap)
    log = all_frames(Simulation(moved, medium, plan, seed, clear_at + aftermath))
    expect log == expected.map(entry => delayed(entry, clear_at - 300))
  }
}

test "a close call goes as in the plain model, wherever it falls in a window" {
  sweep(each(0, 2), each(0..=52), 300, 300 + 2 * calendar.window_length)
}

test "a close call goes as in the plain model while the origin moves" {
  (slots, gap) = each((0, 1), (0, 30), (0, 31), (2, 39), (2, 40), (2, 48), (2, 49))
  sweep(slots, gap, simulation.epoch - 150, simulation.epoch + 200)
}
