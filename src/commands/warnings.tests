// The warnings of `recommend`, in its report and beside the printed scenario.
import random
import server/scenarios { CommandResult, run_command }
import ./tool { with_tool }

// The best plan here has a>b reserve, which helps c>d but lets nothing through on a>b itself.
const starving = """
  radio a 35 1
  radio b 29 31
  radio c -17 13
  radio d -60 11
  link a b rate 6
  link c d rate 6

  """

test "the report warns of a link that the advice cuts off" with scenarios {
  expected = """
    link  threshold  Mbit/s  if nobody reserves  best score with each threshold
    a>b   always      0.000               0.114  never=594942 always=688779
    c>d   never       4.740               1.554  never=688779

    plan                total Mbit/s   score  score with seed 2
    recommended                4.740  688779             684066
    nobody reserves            1.668  594942             678233
    all others reserve         4.740  688779             684066

    Tried 2 plans.
    Links that lose no data, left at never in every plan: 1
    Starved by the advice: a>b (19 packets to 0)

    """
  with_tool(() => {
    expect run_command("recommend -", input: starving) == CommandResult { stdout: expected }
  })
}

test "the report warns if the scenario's own thresholds score higher" with scenarios {
  input = """
    radio a -34 -4 threshold always
    radio b -18 17
    radio c 21 -11 threshold always
    radio d 19 -2
    link a b rate 6
    link c d rate 12
    """
  expected = """
    link  threshold  Mbit/s  if nobody reserves  best score with each threshold
    a>b   never       0.000               0.000  never=1002696 always=992719
    c>d   never       9.954               9.954  never=1002696

    plan                total Mbit/s    score  score with seed 2
    recommended                9.954  1002696            1002397
    nobody reserves            9.954  1002696            1002397
    all others reserve         9.954   992719             992423

    Tried 2 plans.
    Links that lose no data, left at never in every plan: 1
    The scenario's own thresholds score higher: 1852175 against 1002696.
    Starved by the advice: a>b (53 packets to 0)

    """
  with_tool(() => {
    expect run_command("recommend -", input: input) == CommandResult { stdout: expected }
  })
}

test "a link that delivered fewer than ten packets isn't starved" with scenarios {
  expected = """
    link  threshold  Mbit/s  if nobody reserves  best score with each threshold
    a>b   always      0.000               0.108  never=610521 always=700631
    c>d   never       4.908               1.692  never=700631

    plan                total Mbit/s   score  score with seed 6
    recommended                4.908  700631             687069
    nobody reserves            1.800  610521             612170
    all others reserve         4.908  700631             687069

    Tried 2 plans.
    Links that lose no data, left at never in every plan: 1

    """
  with_tool(() => {
    expect run_command("recommend - --seed 5 --time 1s", input: starving)
      == CommandResult { stdout: expected }
  })
}

test "by radio, a starved link is still named, after the doubt" with scenarios {
  expected = """
    radio  threshold  Mbit/s  if nobody reserves  best score with each threshold
    a      always      0.000               0.156  never=670474 always=681051
    c      never       4.632               1.656  never=681051

    plan                total Mbit/s   score  score with seed 3
    recommended                4.632  681051             701470
    nobody reserves            1.812  670474             752766
    all others reserve         4.632  681051             701470

    Tried 2 plans.
    Radios that lose no data, left at never in every plan: 1
    The best plan's lead didn't hold with seed 3, so it may be luck. Try a longer --time.
    Starved by the advice: a>b (13 packets to 0)

    """
  with_tool(() => {
    expect run_command("recommend - --per-radio --seed 2 --time 1s", input: starving)
      == CommandResult { stdout: expected }
  })
}

test "with --scenario, the doubt goes to standard error" with scenarios {
  input = """
    radio ap 0 0
    radio ann -30 0
    radio bob 30 0
    link ann ap rate 12 load 1.5
    link bob ap rate 12 load 1.5

    """
  expected = """
    radio ap 0 0
    radio ann -30 0
    radio bob 30 0
    link ann ap rate 12 load 1.5
    link bob ap rate 12 load 1.5 threshold always

    """
  warning =
    "The best plan's lead didn't hold with seed 2, so it may be luck. Try a longer --time.\n"
  with_tool(() => {
    expect run_command("recommend - --scenario", input: input)
      == CommandResult { stdout: expected, stderr: warning }
  })
}

test "with --scenario, so does a starved link" with scenarios {
  expected = starving.replace("link a b rate 6", "link a b rate 6 threshold always")
  warning = "Starved by the advice: a>b (19 packets to 0)\n"
  with_tool(() => {
    expect run_command("recommend - --scenario", input: starving)
      == CommandResult { stdout: expected, stderr: warning }
  })
}

// Runs this short are mostly luck, so that the best plan could be any of them.
test "what's printed is the best trial, and doubt is voiced when it's due" with scenarios {
  with_tool(() => {
    var doubts = 0
    for seed in 1..=20 {
      output = run_command("recommend hidden.txt --trials --time 5ms --seed {seed}").stdout
      rows = output.lines().map(line => line.words().list())
      best = number_at(rows[7], 2)
      plan = rows[1..5].map(row => row[1])
      trials = rows[(rows.find_where(row => row.first() == "score") else panic("no trials")) + 1..]
      expect trials.all(row => number_at(row, 0) <= best)
      expect trials.any(row => number_at(row, 0) == best and row[1..] == plan)

      fresh = rows[7..10].map(row => number_at(row, row.size - 1))
      is_beaten = fresh[0] < max(fresh[1], fresh[2])
      expect output.contains("may be luck") == is_beaten
      doubts += Int(is_beaten)

      // The count of clean links comes before the doubt.
      expect rows[11][0] == "Tried" and rows[12][0] == "Links"
    }

    expect 0 < doubts < 20
  })
}

fn number_at(row: [Str], column: Size) -> Int { row[column].to_int() else panic("not a number") }

// Two to four links in a room, with thresholds of their own. Some radios are fixed or have a
// lowest.
fn busy_room(seed: Int) -> Text {
  var rng = random.new(seed), radios = "", links = ""
  count = 2 + rng.below(3)
  for i in 0..count {
    (x, y) = (rng.between(-40, 40), rng.between(-15, 15))
    option = ["", "", "", "fixed", "lowest 100"][rng.below(5)]
    radios.add("radio s{i} {x} {y} {option}\n")
    radios.add("radio r{i} {x + rng.between(-25, 25)} {y + rng.between(-25, 25)}\n")
    sender = if rng.chance(0.2) { rng.below(i + 1) } else { i }
    (rate, threshold) = ([6, 12][rng.below(2)], ["never", "100", "100"][rng.below(3)])
    sizes = ["1500", "1500", "60,1500"][rng.below(3)]
    links.add("link s{sender} r{i} rate {rate} sizes {sizes} threshold {threshold}\n")
  }

  // Starving a link is rare there. So far away, a>b may depend on a clean link's reservations.
  for i in 0..[0, 0, 1, 2][rng.below(4)] {
    y = 10_000 * (i + 1)
    radios.add("radio a{i} {rng.between(-36, -32)} {y - 4} {["", "fixed"][rng.below(2)]}\n")
    radios.add("radio b{i} -18 {y + 17}\nradio c{i} 21 {y - 11}\nradio d{i} 19 {y - 2}\n")
    links.add("link a{i} b{i} rate 6 threshold 0\nlink c{i} d{i} rate 12 threshold 0\n")
  }

  radios + links
}

// The name of each link, and the packets that `simulate` says it delivers.
fn deliveries(site: Str, options: Str) -> List<(Text, Int)> {
  rows = run_command("simulate - {options}", input: site).stdout.lines().map(line => Text(line))
  rows.filter(row => row.contains(">") and not row.contains(":")).map(row => {
    words = row.words().list()
    (Text(words[0]), number_at(words, 3))
  })
}

fn recommended_score(report: Str) -> Int {
  row = report.lines().first_where(line => line.starts_with("recommended"))
    else panic("no such row")
  number_at(row.words().list(), 2)
}

// The lines that follow the counts, apart from the links that are out of range.
fn warnings_in(report: Str) -> List<Text> {
  (_, some(rest)) = report.cut_text("\nTried ") else panic("no count of plans")
  rest.lines()[1..].map(line => Text(line)).filter(line => {
    not (line.is_empty() or line.contains("lose no data") or line.starts_with("Out of range"))
  })
}

test "both outputs warn of just the harm that a user would find by trying the advice"
    with scenarios {
  set_time_limit(120s)
  with_tool(() => {
    var kinds_seen = Set<Text>(), most_starved = 0
    for seed in 1..=60 {
      (site, options) = (busy_room(seed), "--time 500ms --seed {seed}")
      command = "recommend - {options} --rounds 0 {if seed % 2 == 0 { "--per-radio" } else { "" }}"
      report = run_command(command, input: site).stdout
      printed = run_command("{command} --scenario", input: site)
      warnings = warnings_in(report)
      var expected = warnings.filter(line => line.contains("may be luck"))

      // With every radio fixed, the only plan is the scenario's own.
      frozen = site.replace("fixed", "").lines().map(line => {
        if line.starts_with("radio") { "{line} fixed\n" } else { "{line}\n" }
      })

      own = recommended_score(run_command(command, input: frozen.join("")).stdout)
      advised = recommended_score(report)
      if own > advised {
        expected.push("The scenario's own thresholds score higher: {own} against {advised}.")
      }

      later = deliveries(printed.stdout, options)
      var starved = List<Text>()
      for i, (name, packets) in deliveries(site, options) {
        if packets >= 10 and F64(later[i].1) < F64(packets) / 10.0 {
          starved.push("{name} ({packets} packets to {later[i].1})")
        }
      }

      if not starved.is_empty() { expected.push("Starved by the advice: {starved.join(", ")}") }
      expect warnings == expected
      expect printed.exit_code == 0
      expect printed.stderr == expected.map(line => "{line}\n").join("")
      for line in warnings { kinds_seen.add(line.first_bytes(7)) }
      most_starved = max(most_starved, starved.size)
    }

    expect kinds_seen.size == 3 and most_starved > 1
  })
}

test "all three warnings come in their order, and a fixed link can be starved" with scenarios {
  input = """
    radio a -34 -4 threshold always
    radio b -18 17
    radio c 21 -11 threshold always
    radio d 19 -2
    radio e -34 9996 threshold always fixed
    radio f -18 10017
    radio g 21 9989 threshold always
    radio h 19 9998
    radio ap 0 20000
    radio ann -30 20000
    radio bob 30 20000
    link a b rate 6
    link c d rate 12
    link e f rate 6
    link g h rate 12
    link ann ap rate 12 load 1.5
    link bob ap rate 12 load 1.5
    """
  expected = """
    radio  threshold  Mbit/s  if nobody else reserves  best score with each threshold
    a      never       0.000                    0.000  never=1179169 always=1175245
    c      never       9.948                    9.948  never=1179169
    e      fixed       0.000                    0.000
    g      never       9.948                    9.948  never=1179169
    ann    always      1.500                    1.344  never=1172260 always=1179169
    bob    never       1.632                    1.524  never=1179169 always=1175245

    plan                  total Mbit/s    score  score with seed 13
    recommended                 23.028  1179169             1146986
    nobody else reserves        22.764  1150635             1091076
    all others reserve          23.028  1171334             1148802

    Tried 8 plans.
    Radios that lose no data, left at never in every plan: 2
    The best plan's lead didn't hold with seed 13, so it may be luck. Try a longer --time.
    The scenario's own thresholds score higher: 1827856 against 1179169.
    Starved by the advice: a>b (64 packets to 0), e>f (16 packets to 0)

    """
  with_tool(() => {
    expect run_command("recommend - --per-radio --seed 12 --time 1s", input: input)
      == CommandResult { stdout: expected }
  })
}
