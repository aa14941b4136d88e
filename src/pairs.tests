import ./plain_pairs
import ./samples { Sample }
import ./scenario { Scenario }

fn hidden_in(text: Str) -> List<Victim> {
  parsed = scenario.parse(text)
  hidden(Channel(parsed), parsed.links)
}

fn silenced_in(text: Str) -> List<Silenced> {
  parsed = scenario.parse(text)
  silenced(Channel(parsed), parsed.links)
}

const uplinks = "radio ap 0 0\nlink a ap rate 6\nlink b ap rate 6\n"

const both_suffer = [
  Victim { radios: (0, 1), link: 0, is_warned: true },
  Victim { radios: (0, 1), link: 1, is_warned: true },
]

test "distance or a wall hides two senders from each other" {
  expect hidden_in("radio a -30 0\nradio b 30 0\n{uplinks}") == both_suffer
  expect hidden_in("radio a -10 9\nradio b 10 9\n{uplinks}") == []
  expect hidden_in("radio a -10 9\nradio b 10 9\n{uplinks}wall 0 2 0 20 20") == both_suffer
}

test "the much nearer of two hidden senders doesn't suffer" {
  expect hidden_in("radio a -10 0\nradio b 42 0\n{uplinks}")
    == [Victim { radios: (0, 1), link: 1, is_warned: true }]
}

test "a pair is hidden even if one of the two hears the other" {
  expect hidden_in("radio a -30 0 power 20\nradio b 30 0\n{uplinks}") == both_suffer
}

test "a sender can ruin a link from beyond the reach of its CTS" {
  text = "radio a -20 0\nradio b 55 0\nradio ap 0 0\nradio c 56 0\nlink a ap\nlink b c"
  expect hidden_in(text) == [Victim { radios: (0, 1), link: 0, is_warned: false }]
}

test "a radio that only receives, or a link that's out of range, makes no pair" {
  expect hidden_in("radio a -30 0\nradio b 30 0\nradio ap 0 0\nlink a ap rate 6") == []
  expect hidden_in("radio a -90 0\nradio b 90 0\n{uplinks}") == []
}

const two_links = "link a x rate 6\nlink b y rate 6"

test "senders that face away from each other are needlessly silenced" {
  expect silenced_in("radio a 0 0\nradio b 30 0\nradio x -5 0\nradio y 35 0\n{two_links}")
    == [Silenced { links: (0, 1), listener: 0, talker: 1 }]
}

test "a sender can be needlessly silenced by the other link's receiver" {
  expect silenced_in("radio a 0 0\nradio b 50 0\nradio x -5 0\nradio y 45 0\n{two_links}")
    == [Silenced { links: (0, 1), listener: 0, talker: 3 }]
}

test "links that would collide, or that don't hear each other, aren't needlessly silenced" {
  expect silenced_in("radio a 0 0\nradio b 30 0\nradio x 14 0\nradio y 35 0\n{two_links}") == []
  expect silenced_in("radio a 0 0\nradio b 60 0\nradio x -5 0\nradio y 65 0\n{two_links}") == []
  expect silenced_in("radio a -3 0\nradio b 3 0\n{uplinks}") == []

  // Both frames of data would arrive, but each sender would drown the other's ACK.
  expect silenced_in("radio a 0 0\nradio b 15 0\nradio x -15 0\nradio y 30 0\n{two_links}") == []
}

fn compare_with_plain(scenario: Scenario) {
  (channel, links) = (Channel(scenario), scenario.links)
  expect hidden(channel, links) == plain_pairs.hidden(channel, links)
  expect silenced(channel, links) == plain_pairs.silenced(channel, links)
  expect links.all(link => is_in_range(channel, link) == plain_pairs.is_in_range(channel, link))
}

test "the pairs are those that trying every one finds" (sample: Sample) {
  compare_with_plain(sample.scenario())
}

test "the same holds in a crowd" { compare_with_plain(samples.crowd()) }

test "the same holds at extremes of power and distance" (seed: u16) {
  compare_with_plain(samples.unusual(seed))
}
