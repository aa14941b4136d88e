// The score of a second in which each link delivered this many packets of 1,000 bits.
fn score_of(packets: [Int], chosen: Threshold = threshold.reserve_never) -> Int {
  link = Link { from: 0, to: 1, sizes: [125] }
  merits = packets.map(n => merit(link, chosen, 125 * n, 1_000_000))
  bits_per_second(of_merits(merits))
}

test "the score is a geometric mean, after each link's credit" {
  expect score_of([100, 700]) == 400_000
  expect score_of([0, 300]) == 200_000
  expect score_of([]) == 0
}

test "a light link's credit doesn't hide its losses" {
  link = Link { from: 0, to: 1, load_megabits: 0.001 }
  expect bits_per_second(of_merits([merit(link, threshold.reserve_never, 0, 1_000_000)])) == 100
}

test "fair shares beat a larger total that starves a link" {
  expect score_of([3000, 3000]) > score_of([10_000, 100])
}

test "a reservation has to earn 2%" {
  expect score_of([1015], threshold.reserve_always) < score_of([1000])
  expect score_of([1025], threshold.reserve_always) > score_of([1000])
}

test "a gain of 1% on one link still shows among many with the lightest load" {
  idle = merit(Link { from: 0, to: 1, load_megabits: 0.000001 }, threshold.reserve_never, 0, 1)
  others = List.filled(99, idle)
  expect of_merits(others + [14.01]) > of_merits(others + [14.0])
}
