// The score of a second in which each link delivered this many packets of 1,000 bits.
fn score_of(packets: [Int], chosen: Threshold = threshold.reserve_never) -> Int {
  link = Link { from: 0, to: 1, sizes: [125] }
  of_merits(packets.map(n => merit(link, chosen, Tally { bytes_delivered: 125 * n }, 1_000_000)))
}

test "the score is a geometric mean, after each link's credit" {
  expect score_of([100, 700]) == 400_000
  expect score_of([0, 300]) == 200_000
  expect score_of([]) == 0
}

test "a light link's credit doesn't hide its losses" {
  link = Link { from: 0, to: 1, load_megabits: 0.001 }
  expect of_merits([merit(link, threshold.reserve_never, Tally {}, 1_000_000)]) == 100
}

test "fair shares beat a larger total that starves a link" {
  expect score_of([3000, 3000]) > score_of([10_000, 100])
}

test "a reservation has to earn 2%" {
  expect score_of([1015], threshold.reserve_always) < score_of([1000])
  expect score_of([1025], threshold.reserve_always) > score_of([1000])
}
