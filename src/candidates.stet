// Which thresholds are worth trying on packets of some sizes. Two that reserve for the same packets
// are the same threshold, so each goes by one name: never, always, or the longest size that it
// leaves unreserved. A name that's below the floor is raised to that.
import ./scenario { Sizes }
import ./threshold { Threshold, reserve_always, reserve_never }

// Thresholds that someone might set on every link.
pub const common = [0, 128, 256, 512, 1024, 2048]

const max_spread = 8

// Besides those that are spread over its sizes, a dial may have its own and the common ones.
pub const max_count = max_spread + 1 + common.size

pub fn usual_name(sizes: Sizes, threshold: Threshold) -> Threshold {
  claim every size in sizes { result.reserves(size) == threshold.reserves(size) }
  claim if threshold == reserve_never { result == reserve_never }

  if not sizes.any(size => threshold.reserves(size)) { return reserve_never }
  longest = sizes.filter(size => not threshold.reserves(size)).max() else return reserve_always
  Threshold { bytes: u16(longest) }
}

// The floor is the smallest name that a radio accepts for these sizes. That's its `lowest`, or
// never if that reserves for none of them.
pub fn floor_for(sizes: Sizes, lowest: Threshold) -> Threshold {
  claim result.bytes >= lowest.bytes
  claim every size in sizes { result.reserves(size) == lowest.reserves(size) }

  if sizes.any(size => lowest.reserves(size)) { lowest } else { reserve_never }
}

// Returns them from never down to the floor. If there are many sizes, only some are used.
pub fn for_sizes(sizes: Sizes, own: Threshold, floor: Threshold) -> List<Threshold> {
  steps = Set<Int>.of(sizes.map(size => Int(size)) + [0]).keys().sorted()
  spread = List.filled_by(max_spread, i => steps[i * (steps.size - 1) / (max_spread - 1)])
  wanted = (spread + common + [Int(own.bytes)]).sorted().reversed()
  var all = wanted.map(bytes => usual_name(sizes, Threshold { bytes: u16(bytes) }).raised_to(floor))
  all.dedup()
  all
}

fn names_for(sizes: Sizes, lowest: Int = 0) -> Text {
  floor = floor_for(sizes, Threshold { bytes: u16(lowest) })
  for_sizes(sizes, reserve_never, floor).map(each => "{each}").join(" ")
}

expect names_for([1500]) == "never always"
expect names_for([600, 1500, 80, 600]) == "never 600 80 always"
expect names_for([1, 2, 3, 4, 5, 6, 7]) == "never 6 5 4 3 2 1 always"
expect names_for([1, 2, 3, 4, 5, 6, 7, 8, 9, 10, 11, 12, 13, 14]) == "never 12 10 8 6 4 2 always"
expect names_for([80, 600, 1500], lowest: 256) == "never 600 256"
expect names_for([80, 600, 1500], lowest: 40) == "never 600 80 40"
expect names_for([80, 600, 1500], lowest: 600) == "never 600"
expect names_for([80, 600, 1500], lowest: 1499) == "never 1499"
expect names_for([80, 600, 1500], lowest: 1500) == "never"
expect names_for([2304], lowest: 2304) == "never"

test "a link's own threshold and the common ones are among its candidates" (
  sizes: Sizes,
  own: Threshold,
) {
  all = for_sizes(sizes, own, reserve_always)
  expect all.size <= max_count and Set.of(all).size == all.size
  expect all.has(usual_name(sizes, own))
  expect common.all(bytes => all.has(usual_name(sizes, Threshold { bytes: u16(bytes) })))
}

test "lowest raises the candidates that are below it, and keeps the rest" (
  sizes: Sizes,
  own: Threshold,
  lowest: Threshold,
) {
  usual = for_sizes(sizes, own, reserve_always)
  var expected = usual.filter(option => option.bytes >= lowest.bytes)
  if expected != usual and sizes.any(size => size > lowest.bytes) { expected.push_unique(lowest) }
  expect for_sizes(sizes, own, floor_for(sizes, lowest)) == expected
}
