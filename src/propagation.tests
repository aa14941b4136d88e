import random

type Near = Int where -2 <= it <= 2

test "splitting a wall changes nothing, from either end" (points: [(Near, Near); 4]) {
  even = points.map(((x, y)) => Point { x: 2 * x, y: 2 * y })
  (a, b, from, to) = (even[0], even[1], even[2], even[3])
  middle = Point { x: (from.x + to.x) / 2, y: (from.y + to.y) / 2 }
  halves = share_crossed(Wall { from, to: middle, loss_db: 1.0 }, a, b)
    + share_crossed(Wall { from: middle, to, loss_db: 1.0 }, a, b)
  expect halves == share_crossed(Wall { from, to, loss_db: 1.0 }, b, a)
}

fn compare_with_plain(scenario: Scenario) {
  site = Site(scenario.radios.map(radio => radio.place), scenario.walls)
  var survey = Survey(site), signals = List.filled(site.places.size, 0)
  for sender in scenario.radios {
    survey.measure(scenario, site, sender, edit signals)
    expect signals == site.places.map(place => Int(signal(scenario, sender, place)))
  }
}

// On a coarse grid, paths often touch a wall's end or run along it, and radios share a place.
test "a survey gives each signal exactly" (seed: u16, radio_count: u8, wall_count: u8) {
  var rng = random.new(seed)
  steps = [2, 4, 1000][rng.below(3)]
  step = [400, 9_000, 200_000, 1_000_000_000][rng.below(4)] / steps
  var points = List.filled_by(100, _ => {
    Point { x: step * rng.between(-steps, steps), y: step * rng.between(-steps, steps) }
  })

  radios = points[..radio_count % 40].map(place => {
    Radio { name: "", place, power_dbm: F64(rng.between(-400, 400)) / 10.0 }
  })

  walls = List.filled_by(wall_count % 30, i => {
    Wall { from: points[40 + i], to: points[70 + i], loss_db: F64(rng.below(60)) / 7.0 }
  })

  compare_with_plain(Scenario { radios, walls, exponent: [1.0, 2.0, 3.3, 10.0][rng.below(4)] })
}

test "a signal that's within a hair of a half is rounded as the plain way rounds it" {
  // At this distance, the signal is `units` and a half.
  units = F64(each(0, 1, 7, 63_095, 1_000_000)) + 0.5
  loss_db = 15.0 - 46.7 - 30.0 + 130.0 - 10.0 * units.log10() + F64(each(-4..=4)) * 1e-14
  compare_with_plain(scenario.parse("radio a 0 0\nradio b 10 0\nwall 5 -1 5 1 {loss_db}"))
}

test "the rough logarithm and power are as good as a survey assumes" {
  for i in 0..=3000 {
    x = F64(i) / 63.0
    expect (rough_log2(x.exp2()) - x).abs() < 1e-13
    expect (rough_exp2(x - 2.0) / (x - 2.0).exp2() - 1.0).abs() < 1e-13
  }
}
