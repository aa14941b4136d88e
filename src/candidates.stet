// Which thresholds are worth trying on a link. Two that reserve for the same packets are the same
// threshold, so each goes by one name: never, always, or the longest size that it leaves
// unreserved.
import ./scenario { Link, Sizes }
import ./threshold { Threshold, reserve_always, reserve_never }

// Thresholds that someone might set on every link.
pub const common = [0, 128, 256, 512, 1024, 2048]

const max_spread = 8

// Besides those that are spread over its sizes, a link may have its own and the common ones.
pub const max_count = max_spread + 1 + common.size

pub fn usual_name(link: Link, threshold: Threshold) -> Threshold {
  claim every size in link.sizes { result.reserves(size) == threshold.reserves(size) }

  if not link.sizes.any(size => threshold.reserves(size)) { return reserve_never }
  longest = link.sizes.filter(size => not threshold.reserves(size)).max() else return reserve_always
  Threshold { bytes: u16(longest) }
}

// Returns them from never down to always. If the link has many sizes, only some are used.
pub fn for_link(link: Link) -> List<Threshold> {
  sizes = Set<Int>.of(link.sizes.map(size => Int(size)) + [0]).keys().sorted()
  spread = List.filled_by(max_spread, i => sizes[i * (sizes.size - 1) / (max_spread - 1)])
  wanted = (spread + common + [Int(link.threshold.bytes)]).sorted().reversed()
  var all = wanted.map(bytes => usual_name(link, Threshold { bytes: u16(bytes) }))
  all.dedup()
  all
}

fn names_for(take sizes: Sizes) -> Text {
  for_link(Link { from: 0, to: 1, sizes }).map(each => "{each}").join(" ")
}

expect names_for([1500]) == "never always"
expect names_for([600, 1500, 80, 600]) == "never 600 80 always"
expect names_for([1, 2, 3, 4, 5, 6, 7]) == "never 6 5 4 3 2 1 always"
expect names_for([1, 2, 3, 4, 5, 6, 7, 8, 9, 10, 11, 12, 13, 14]) == "never 12 10 8 6 4 2 always"

test "a link's own threshold and the common ones are among its candidates" (
  sizes: Sizes,
  own: Threshold,
) {
  link = Link { from: 0, to: 1, sizes, threshold: own }
  all = for_link(link)
  expect all.size <= max_count and Set.of(all).size == all.size
  expect all.has(usual_name(link, own))
  expect common.all(bytes => all.has(usual_name(link, Threshold { bytes: u16(bytes) })))
}
