import ./plain_pairs
import ./samples { Sample }
import ./scenario { Scenario }

test "links are neighbors if one silences or disturbs the other" {
  (b_at, expected) = each((30, true), (60, true), (200, false))
  text = "radio a -10 0\nradio x 10 0\nradio b {b_at} 0\nradio y {b_at + 5} 0\nlink a x\nlink b y"
  parsed = scenario.parse(text)
  neighbors = Neighbors(Channel(parsed), parsed.links)
  expect [0, 1].map(link => neighbors.of([link]).list())
    == if expected { [[0, 1], [0, 1]] } else { [[0], [1]] }
}

fn compare_with_plain(scenario: Scenario) {
  (channel, links) = (Channel(scenario), scenario.links)
  (neighbors, plain) = (Neighbors(channel, links), plain_pairs.neighbors(channel, links))
  labels = neighbors.groups()
  expect labels.size == links.size
  for link, expected in plain {
    expect neighbors.of([link]).list() == expected
    expect neighbors.of([0, link]).list() == Set.of(plain[0] + expected).keys().sorted()
    group = plain_pairs.group_of(link, plain)
    for other, label in labels { expect (label == labels[link]) == group.has(other) }
  }
}

test "the neighbors and groups are those that trying every pair finds" (sample: Sample) {
  compare_with_plain(sample.scenario())
}

test "the same holds in a crowd" { compare_with_plain(samples.crowd()) }

test "the same holds at extremes of power and distance" (seed: u16) {
  compare_with_plain(samples.unusual(seed))
}
