import random
import ./bench { with_bench }
import ./logs { all_frames }
import ./phy { Micros }
import ./samples { Sample }
import ./scenario { Link, Point, Radio, Scenario, Sizes }
import ./simulation { Simulation }
import ./study { Study }
import ./score

const brief = 3_000  // The length of a run, for tests that draw many scenarios.

fn trials_of(site: Scenario, seed: Int, length: Micros, scope: Scope, rounds: Size) -> Trials {
  with_bench(site, seed, length, bench => search(bench, scope, rounds).trials)
}

fn recommended(text: Str, seed: Int, length: Micros = 500_000) -> List<Text> {
  trials = trials_of(scenario.parse(text), seed, length, :per_link, rounds: 2)
  trials.best().plan.map(threshold => "{threshold}")
}

fn uplinks(name: Str, y: Int, meters: Int, options: Str) -> Text {
  "radio {name} 0 {y}\nradio {name}1 -{meters} {y}\nradio {name}2 {meters} {y}\n"
    + "link {name}1 {name} {options}\nlink {name}2 {name} {options}\n"
}

test "hidden senders reserve for long packets, and senders that hear each other don't" {
  seed = each(1..=3)
  expect recommended(uplinks("ap", 0, 30, "rate 6"), seed) == ["always", "always"]
  expect recommended(uplinks("ap", 0, 5, "rate 54"), seed) == ["never", "never"]
  expect recommended(uplinks("ap", 0, 30, "rate 12 sizes 1,1500"), seed) == ["1", "1"]
}

test "nobody reserves where it makes no difference" {
  expect recommended(uplinks("ap", 0, 30, "rate 6 load 0.1"), each(1..=3)) == ["never", "never"]
}

test "in a network too large to polish, each link still gets its own answer" {
  set_time_limit(120s)
  var text = "", expected = List<Text>()
  for cell in 0..34 {
    is_hidden = cell % 2 == 0
    (meters, options) = if is_hidden { (30, "rate 6") } else { (5, "rate 54") }
    text.add(uplinks("ap{cell}.", 1000 * cell, meters, options))
    expected.grow_by(2, if is_hidden { "always" } else { "never" })
  }

  // In a shorter run, luck can starve a hidden sender, and then other thresholds do score higher.
  expect recommended(text, 1, length: 2_000_000) == expected
}

// The lone link is 100 m from the crowd, where faint signals pass between them, or 9 km.
test "a link by itself isn't told to reserve because a crowd elsewhere should" {
  (x, seed) = (each(-100_000, -9_000_000), each(1..=4))
  var site = samples.crowd()
  for edit link in site.links { (link.rate, link.sizes) = (:mbit6, [60, 600, 1500]) }
  site.links.push(Link { from: site.radios.size, to: site.radios.size + 1, rate: :mbit54 })
  for y in [0, 5_000] {
    site.radios.push(Radio { name: "lone{y}", place: Point { x, y } })
  }

  trials = trials_of(site, seed, 100_000, :per_link, rounds: 1)
  expect trials.best().plan.last() == threshold.reserve_never
}

// Sites that are too far apart for any signal to pass. In each, `size` stations send to one radio.
fn distant_sites(seed: Int, count: Size, size: Size) -> Text {
  var rng = random.new(seed), text = ""
  for site in 0..count {
    text.add("radio ap{site} 0 {10_000 * site}\n")
    for i in 0..size {
      (x, y) = (rng.between(-28, 28), 10_000 * site + rng.between(-10, 10))
      load = if rng.chance(0.3) { "load 2" } else { "" }
      text.add("radio s{site}.{i} {x} {y}\n")
      text.add("link s{site}.{i} ap{site} rate {[6, 12][rng.below(2)]} sizes 60,600,1500 {load}\n")
    }
  }

  text
}

test "no site is given worse thresholds than were tried there, for the sake of distant ones" (
  seed: u16,
) {
  size = 1 + Int(seed) % 4
  check_each_has_its_best(distant_sites(seed, 24 / size, size), size, seed, :per_link, seed / 4 % 3)
}

// Districts that are too far apart for any signal to pass, each with `size` links. Some are one
// site, and some are a row of sites that only reach each other faintly. The last link of each is to
// the next district, and so never gets an answer.
fn districts(seed: Int, count: Size, size: Size) -> Text {
  var rng = random.new(seed), radios = "", links = ""
  for district in 0..count {
    (y, gap) = (10_000 * district, [0, 95, 105][rng.below(3)])
    for i in 0..size {
      (name, x) = ("{district}.{i}", i / 2 * gap)
      radios.add("radio ap{name} {x} {y}\n")
      radios.add("radio s{name} {x + rng.between(-5, 5)} {y + i % 2 * 60 - 30}\n")
      to = if i + 1 == size { "{(district + 1) % count}.0" } else { "{district}.{i / 2 * 2}" }
      links.add("link s{name} ap{to} rate 12 sizes 60,600,1500\n")
    }
  }

  radios + links
}

test "nor is a district, even if the groups in another disturb one another" (seed: u16) {
  check_each_has_its_best(districts(seed, 4, 7), 7, seed, Scope.all[seed % 2], seed / 2 % 2)
}

// The scenario is made of islands that have `size` links each, one island after another.
fn check_each_has_its_best(text: Str, size: Size, seed: Int, scope: Scope, rounds: Size) {
  with_bench(scenario.parse(text), seed, 10_000, bench => {
    trials = search(bench, scope, rounds).trials
    scores = island_scores(bench, trials.best(), size)
    for trial in trials.all {
      for island, tried in island_scores(bench, trial, size) { expect tried <= scores[island] }
    }
  })
}

fn island_scores(bench: Bench, trial: Outcome, size: Size) -> List<Int> {
  bench.merits(trial).chunks(size).map(links => score.of_merits(links))
}

test "each plan is recorded once, with the score that running it gives" (sample: Sample) {
  generated = sample.scenario()
  trials = with_bench(generated, sample.seed, brief, bench => {
    found = search(bench, :per_link, 1)
    for trial in found.trials.all {
      delivered = bench.run(trial.plan).map(tally => tally.bytes_delivered)
      expect trial.delivered() == delivered
      expect trial.score == score.of_merits(bench.merits(trial))
      expect found.trials.outcome_of(trial.plan) == trial
    }

    found.trials
  })

  expect Set.of(trials.all.map(trial => trial.plan)).size == trials.all.size

  // In a network this small, no change of one link that loses data is left untried.
  (best, loses) = (trials.best(), loses_data(generated, sample.seed, brief, :per_link))
  for link, settings in generated.links {
    if not loses[link] { continue }
    for option in candidates.for_sizes(
      settings.sizes, settings.threshold, threshold.reserve_always,
    ) {
      var changed = copy best.plan
      changed[link] = option
      expect trials.all.any(trial => trial.plan == changed and trial.score <= best.score)
    }
  }
}

// Whether each link loses a data frame in either of two runs. In the first, only fixed links
// reserve. In the second, so do those that lost data, or by radio their senders, as much as they
// can.
fn loses_data(site: Scenario, seed: Int, length: Micros, scope: Scope) -> List<Bool> {
  nobody = site.links.map(link => {
    if site.radios[link.from].is_fixed { link.threshold } else { threshold.reserve_never }
  })

  first = with_bench(site, seed, length, bench => loses_frames(bench, nobody))
  others = List.filled_by(nobody.size, i => {
    sender = site.radios[site.links[i].from]
    has_lost = match scope {
      :per_link => first[i]
      :per_radio => links_from(site, site.links[i].from).any(other => first[other])
    }

    if has_lost and not sender.is_fixed { sender.lowest } else { nobody[i] }
  })

  second = with_bench(site, seed, length, bench => loses_frames(bench, others))
  List.filled_by(nobody.size, i => first[i] or second[i])
}

// Whether each link loses a data frame under the plan, going by the frames themselves.
fn loses_frames(bench: Bench, plan: Plan) -> List<Bool> {
  running = Simulation(bench.scenario, bench.medium, plan, bench.seed, bench.length)
  var loses = List.filled(plan.size, false)
  for entry in all_frames(running) {
    frame = entry.frame
    if frame.kind is :data and not entry.decoded_by.has(frame.to) { loses[frame.link] = true }
  }

  loses
}

test "just the links that lose data are ever tried with a reservation" (sample: Sample, seed: u16) {
  site = each(sample.scenario(), samples.unusual(seed))
  plans = trials_of(site, seed, brief, :per_link, seed % 3).all.map(trial => trial.plan)
  loses = loses_data(site, seed, brief, :per_link)
  for link, is_lossy in loses {
    expect plans.any(plan => plan[link] != threshold.reserve_never) == is_lossy
  }

  // The links that do are still tried with their own thresholds, and with each common one.
  for common in [none, 0, 128, 256, 512, 1024, 2048] {
    expect plans.has(List.filled_by(loses.size, i => {
      wanted = common.map(bytes => Threshold { bytes: u16(bytes) }) else site.links[i].threshold
      if loses[i] {
        candidates.usual_name(site.links[i].sizes, wanted)
      } else {
        threshold.reserve_never
      }
    }))
  }
}

// Also returns the plans that the study tried, and the two that it compares the best with.
fn study_of(site: Scenario, seed: u16, scope: Scope) -> (Study, List<Plan>) {
  found = with_bench(site, seed, brief, bench => study.conduct(bench, scope, seed % 3))
  tried = found.trials.all.map(trial => trial.plan)
  (found, tried + [found.none_reserve.outcome.plan, found.all_reserve.outcome.plan])
}

test "no plan changes a fixed link, which counts when the clean ones are found" (
  sample: Sample,
  seed: u16,
) {
  site = samples.partly_fixed(each(sample.scenario(), samples.unusual(seed)), seed)
  (found, plans) = study_of(site, seed, :per_link)
  var clean_count = 0
  for i, is_lossy in loses_data(site, seed, brief, :per_link) {
    if site.radios[site.links[i].from].is_fixed {
      expect plans.all(plan => plan[i] == site.links[i].threshold)
    } else {
      expect plans.any(plan => plan[i] != threshold.reserve_never) == is_lossy
      clean_count += Int(not is_lossy)
    }
  }

  expect found.clean_count == clean_count
}

test "by radio, each has one threshold, and just those that lose data ever reserve" (
  sample: Sample,
  seed: u16,
) {
  site = samples.partly_fixed(each(sample.scenario(), samples.unusual(seed)), seed)
  (found, plans) = study_of(site, seed, :per_radio)
  loses = loses_data(site, seed, brief, :per_radio)
  var clean_count = 0, possible = 1.0
  for index, radio in site.radios {
    links = links_from(site, index)
    first = links.first() else continue
    if radio.is_fixed {
      expect plans.all(plan => links.all(i => plan[i] == site.links[i].threshold))
      continue
    }

    is_lossy = links.any(i => loses[i])
    expect plans.all(plan => links.all(i => plan[i] == plan[first]))
    expect plans.any(plan => plan[first] != threshold.reserve_never) == is_lossy
    expect plans.all(plan => candidates_of(site, links).has(plan[first]))
    if is_lossy { possible *= F64(candidates_of(site, links).size) } else { clean_count += 1 }
  }

  expect found.clean_count == clean_count
  if possible <= 64.0 { expect F64(Set.of(plans).size) == possible }

  // One plan has each radio that loses data at its first link's threshold.
  expect plans.has(List.filled_by(site.links.size, i => {
    links = links_from(site, site.links[i].from)
    if site.radios[site.links[i].from].is_fixed { return site.links[i].threshold }
    if not links.any(link => loses[link]) { return threshold.reserve_never }
    candidates.usual_name(sizes_of(site, links), site.links[links[0]].threshold)
  }))
}

test "by radio, 64 possible plans are all tried, whatever the rounds, and 65 aren't" {
  (seven, many) = ("1,2,3,4,5,6,1500", List.filled_by(23, i => "{100 * i + 100}").join(","))
  (first, second, rounds, is_exhaustive) = each(
    (seven, seven, 0, true),
    (seven, seven, 1_000_000_000, true),
    ("1,2,3,1500", many[..], 0, false),
  )
  site = scenario.parse(
    "radio ap 0 0\nradio ann -30 0\nradio bob 30 0\n"
      + "link ann ap rate 6 sizes {first}\nlink bob ap rate 6 sizes {second}"
  )
  possible = candidates_of(site, [0]).size * candidates_of(site, [1]).size
  expect possible == if is_exhaustive { 64 } else { 65 }
  expect (trials_of(site, 1, 20_000, :per_radio, rounds).all.size == possible) == is_exhaustive
  expect trials_of(site, 1, 20_000, :per_link, 0).all.size < possible
}

test "by radio, no change of one radio is left untried in a small network" {
  site = scenario.parse(distant_sites(each(1..=3), 2, 3))
  trials = trials_of(site, 1, 50_000, :per_radio, 0)
  lossy = loses_data(site, 1, 50_000, :per_radio)
  expect lossy.count(is_lossy => is_lossy) > 3  // That makes more than 64 plans.
  for link, is_lossy in lossy {
    if not is_lossy { continue }
    expect candidates_of(site, [link]).all(option => {
      var changed = copy trials.best().plan
      changed[link] = option
      trials.all.any(trial => trial.plan == changed)
    })
  }
}

test "no plan goes below a radio's lowest, and a link that loses data is tried at it" (
  sample: Sample,
  seed: u16,
) {
  scope = each(Scope.all)
  site = samples.with_lowest(samples.partly_fixed(sample.scenario(), seed), seed)
  (found, plans) = study_of(site, seed, scope)
  loses = loses_data(site, seed, brief, scope)
  for i, link in site.links {
    radio = site.radios[link.from]
    expect plans.all(plan => plan[i].bytes >= radio.lowest.bytes)
    if radio.is_fixed { continue }

    together: List<Size> = if scope is :per_radio { links_from(site, link.from) } else { [i] }
    can_reserve = sizes_of(site, together).any(size => size > radio.lowest.bytes)
    is_tried = can_reserve and together.any(other => loses[other])
    expect found.all_reserve.outcome.plan[i]
      == if is_tried { radio.lowest } else { threshold.reserve_never }

    // The report lists the scores of just the candidates.
    expect plans.all(plan => candidates_of(site, together).has(plan[i]))
  }
}

// Each link has eight changes without lowest, which would make 96 in all, and has three with it.
test "a change that lowest rules out doesn't count toward a network's size" {
  text = distant_sites(1, 3, 4).replace("sizes ", "sizes 1,2,3,4,900,")
  (lowest, is_small) = each((0, false), (256, true))
  var site = scenario.parse(text)
  for edit radio in site.radios { radio.lowest = Threshold { bytes: u16(lowest) } }
  scope = each(Scope.all)
  with_bench(site, 1, 20_000, bench => {
    found = search(bench, scope, 0)
    expect exhaustive.is_small(site, found.dials, found.clean.options(found.dials)) == is_small
  })
}

fn links_from(site: Scenario, radio: Size) -> List<Size> {
  List<Size>.filled_by(site.links.size, i => i).filter(i => site.links[i].from == radio)
}

fn sizes_of(site: Scenario, links: [Size]) -> Sizes { links.flat_map(i => site.links[i].sizes) }

fn candidates_of(site: Scenario, links: [Size]) -> List<Threshold> {
  sizes = sizes_of(site, links)
  floor = candidates.floor_for(sizes, site.lowest_for_link(links[0]))
  candidates.for_sizes(sizes, site.links[links[0]].threshold, floor)
}

test "a link with every size there is can be searched" {
  sizes = List.filled_by(2304, i => "{i + 1}").join(",")
  expect recommended(uplinks("ap", 0, 30, "rate 6 threshold 77 sizes {sizes}"), 1)
    .all(name => name != "never")
}
