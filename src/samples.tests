// Small generated scenarios, crowded enough for hidden radios, ties and one-way links.
import random
import ./phy { Rate }
import ./scenario { Link, Point, Radio, Scenario, Wall }
import ./threshold { Threshold }

type Cell = Int where 0 <= it <= 5
type Choice = Int where 0 <= it < 3

pub data SampleRadio { x: Cell, y: Choice, power: Choice }
pub data SampleLink { from: Cell, step: Choice, rate: Choice, threshold: Choice, is_light: Bool }
pub data Sample { radios: [SampleRadio; 6], links: [SampleLink; 5], has_wall: Bool, seed: u8 }

pub fn Sample.scenario(self) -> Scenario {
  radios = List.filled_by(6, i => {
    radio = @radios[i]
    place = Point { x: 9_000 * i + 5_000 * radio.x, y: 12_000 * radio.y }
    Radio { name: "r{i}", place, power_dbm: [15.0, 20.0, 8.0][radio.power] }
  })

  var links = List<Link>()
  for i, link in @links {
    from = (link.from + i) % 6
    to = (from + [1, 5, 2][link.step]) % 6
    if links.any(other => other.from == from and other.to == to) { continue }
    links.push(Link {
      from,
      to,
      rate: [Rate.mbit6, Rate.mbit18, Rate.mbit54][link.rate],
      sizes: [1, 100, 400],
      load_megabits: if link.is_light { 1.0 } else { none },
      threshold: Threshold { bytes: u16([100, 0, 2304][link.threshold]) },
    })
  }

  wall = Wall { from: Point { x: 35_500, y: -1 }, to: Point { x: 35_500, y: 15_000 }, loss_db: 9.0 }
  Scenario { radios, links, walls: if @has_wall { [wall] } else { [] } }
}

// A crowd that fills more than two blocks, with its links running across them.
pub fn crowd() -> Scenario {
  var rng = random.new(7)
  radios = List.filled_by(140, i => {
    place = Point { x: i % 70 % 10 * 25_000 + rng.below(20_000), y: i % 70 / 10 * 25_000 }
    Radio { name: "r{i}", place }
  })

  links = List.filled_by(70, i => {
    (from, to) = if i % 2 == 0 { (i, i + 70) } else { (i + 70, i) }
    Link {
      from,
      to,
      rate: :mbit12,
      sizes: [50, 600],
      threshold: Threshold { bytes: u16(i % 3 * 300) },
    }
  })

  Scenario { radios, links }
}

// Up to 70 radios in clusters, with settings from all over their ranges. Some radios are so close
// or so strong that their signals need over 32 bits.
pub fn unusual(seed: Int) -> Scenario {
  var rng = random.new(seed)
  count = 2 + rng.below([6, 20, 69][rng.below(3)])
  (width, spread) = ([5_000, 60_000, 400_000][rng.below(3)], [1, 4_000, 20_000][rng.below(3)])
  centers = List.filled_by(1 + rng.below(8), _ => (rng.below(width), rng.below(width)))
  is_mixed = rng.chance(0.5)
  radios = List.filled_by(count, i => {
    (x, y) = centers[i / 2 % centers.size]
    place = Point { x: x + rng.below(spread), y: y + rng.below(spread) }
    Radio {
      name: "r{i}",
      place,
      power_dbm: if is_mixed { F64(rng.between(-10, 40)) } else { 15.0 },
    }
  })

  var links = List<Link>()
  for _ in 0..count {
    from = rng.below(count)
    to = if rng.chance(0.7) { from ^ 1 } else { rng.below(count) }
    if to == from or to == count or links.any(link => link.from == from and link.to == to) {
      continue
    }

    links.push(Link {
      from,
      to,
      rate: Rate.all[rng.below(8)],
      sizes: if rng.chance(0.8) { [1, 40, 300] } else { [1, 2304] },
      load_megabits: if rng.chance(0.5) { [0.001, 0.05, 2.0][rng.below(3)] } else { none },
      threshold: Threshold { bytes: u16([0, 40, 2304][rng.below(3)]) },
    })
  }

  Scenario {
    radios,
    links,
    noise_dbm: [-94.0, -94.0, -110.0, -70.0, -30.0][rng.below(5)],
    hearing_dbm: [-82.0, -82.0, -110.0, -62.0, -30.0][rng.below(5)],
    exponent: [3.0, 3.0, 1.0, 2.0, 10.0][rng.below(5)],
  }
}

// Fixes about a third of the radios, and gives each link sizes and a threshold of its own.
pub fn partly_fixed(take site: Scenario, seed: Int) -> Scenario {
  var rng = random.new(seed)
  for edit radio in site.radios { radio.is_fixed = rng.chance(0.3) }
  for edit link in site.links {
    link.sizes = List.filled_by(1 + rng.below(3), _ => [1, 40, 150, 300, 600][rng.below(5)])
    link.threshold = Threshold { bytes: u16([0, 40, 200, 2304][rng.below(4)]) }
  }

  site
}

// Gives most radios a lowest threshold, and raises their links' thresholds to it.
pub fn with_lowest(take site: Scenario, seed: Int) -> Scenario {
  var rng = random.new(seed + 1)
  for edit radio in site.radios {
    radio.lowest = Threshold { bytes: u16([0, 1, 39, 40, 256, 599, 600, 2304][rng.below(8)]) }
  }

  for edit link in site.links {
    link.threshold.bytes = max(link.threshold.bytes, site.radios[link.from].lowest.bytes)
  }

  site
}
