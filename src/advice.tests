import random { Rng }
import ./bench { with_bench }
import ./study

// A line of a scenario. `threshold` is that option with the blanks before each word, or is empty.
data Drawn { before: Text, threshold: Text, after: Text, end: Text }

fn Drawn.text(self) -> Text { "{@before}{@threshold}{@after}{@end}" }

fn pick(choices: [Str], edit rng: Rng) -> Text { choices[rng.below(choices.size)] }

fn draw_line(start: Str, take options: List<Text>, lowest: Int, edit rng: Rng) -> Drawn {
  blanks = [" ", "  ", "\t"]
  values = ["always", "never", "0", "40", "299", "300", "2304"]
  value = pick(values.filter(word => word == "never" or (word.to_int() else 0) >= lowest), edit rng)
  option = "{pick(blanks, edit rng)}threshold{pick(blanks, edit rng)}{value}"
  has_threshold = rng.chance(0.5)
  rng.shuffle(edit options)
  cut = if has_threshold { rng.below(options.size + 1) } else { options.size }
  Drawn {
    before: start + options[..cut].join(""),
    threshold: if has_threshold { option } else { "" },
    after: options[cut..].join(""),
    end: pick(["", " ", "#", " # threshold 7"], edit rng) + pick(["\n", "\r", "\r\n"], edit rng),
  }
}

// Five radios in a row, with hidden senders, and then their links.
fn draw_lines(seed: Int, has_lowest: Bool) -> List<Drawn> {
  var rng = random.new(seed), lines = List<Drawn>()
  names = ["threshold", "fixed", "link", "é", "radio"]
  lowest = names.map(_ => if has_lowest { [0, 20, 40, 256, 300, 1500][rng.below(6)] } else { 0 })
  for i, name in names {
    var options: List<Text> = [" power 16", pick(["", "", " fixed"], edit rng)]
    if has_lowest { options.push(" lowest {lowest[i]}") }
    lines.push(draw_line("radio {name} {25 * i} 0", options, lowest[i], edit rng))
  }

  var ends = [(0, 1), (1, 0), (1, 2), (2, 1), (2, 3), (3, 2), (3, 4), (4, 3)]
  rng.shuffle(edit ends)
  for (from, to) in ends[..rng.below(9)] {
    sizes = pick(["40", "300", "40,1500", "300,40,900"], edit rng)
    options: List<Text> = [" rate 12", " sizes {sizes}", pick(["", " load 1"], edit rng)]
    lines.push(draw_line("link {names[from]} {names[to]}", options, lowest[from], edit rng))
  }

  lines
}

// What README.md says that `--scenario` prints, worked out on the parts of each line.
fn expected_text(take lines: List<Drawn>, site: Scenario, scope: Scope, plan: [Threshold]) -> Text {
  for i, link in site.links {
    radio = site.radios[link.from]
    if radio.is_fixed { continue }
    (line, current) = match scope {
      :per_link => (site.radios.size + i, link.threshold)
      :per_radio => (link.from, radio.threshold)
    }

    if scope is :per_radio { lines[site.radios.size + i].threshold = "" }
    (low, high) = (min(current.bytes, plan[i].bytes), max(current.bytes, plan[i].bytes))
    if not link.sizes.any(size => low < size <= high) { continue }
    edit option = lines[line].threshold
    option = if option.words().last() is some(value) {
      "{option.trim_suffix(value)}{plan[i]}"
    } else {
      " threshold {plan[i]}"
    }
  }

  lines.map(line => line.text()).join("")
}

test "the printed scenario changes only what it has to, and runs just as the recommended plan" (
  seed: u16,
) {
  scope = each(Scope.all)
  lines = draw_lines(seed, has_lowest: each(false, true))
  text = lines.map(line => line.text()).join("")
  site = scenario.parse(text)
  length = 10_000
  best = with_bench(site, seed, length, bench => study.conduct(bench, scope, 0).recommended.outcome)
  printed = rewrite.apply(text, edits(site, scope, best.plan))
  expect printed == expected_text(lines, site, scope, best.plan)

  advised = scenario.parse(printed)
  own = advised.links.map(link => link.threshold)
  tallies = with_bench(advised, seed, length, bench => bench.run(own))
  expect tallies.map(tally => tally.bytes_delivered) == best.delivered()

  // Once the advice is in, there's nothing left to change.
  expect rewrite.apply(printed, edits(advised, scope, best.plan)) == printed
}
