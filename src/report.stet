// Words the results for a reader.
import unicode { Align }
import ./bench { Bench }
import ./channel { Channel }
import ./columns { print_table }
import ./dials { Dial, Dials, Scope }
import ./frame { Frame }
import ./pairs { Silenced, Victim }
import ./phy { Micros }
import ./scenario { Scenario }
import ./score { bits_per_second }
import ./stations { Tally }
import ./study { Study }
import ./threshold { Threshold }
import ./trials { Trials }
import ./warnings { Starved }

pub fn problem_pairs<E>(scenario: Scenario, channel: Channel, print: fn([u8]) fails E) {
  hidden_pairs(scenario, channel, print)
  print("\n")
  silenced_pairs(scenario, channel, print)
  print(out_of_range(scenario, channel))
}

fn hidden_pairs<E>(scenario: Scenario, channel: Channel, print: fn([u8]) fails E) {
  victims = pairs.hidden(channel, scenario.links)
  found = victims.chunks_by(victim => victim.radios)
  counted_table(
    "Hidden pairs",
    ["radios", "why", "frames ruined on"],
    found.size,
    (row, column, edit cell) => add_hidden_cell(scenario, channel, found[row], column, edit cell),
    print,
  )
}

fn add_hidden_cell(
  scenario: Scenario,
  channel: Channel,
  victims: [Victim],
  column: Size,
  edit cell: Text,
) {
  (a, b) = victims[0].radios
  (a_name, b_name) = (scenario.radios[a].name[..], scenario.radios[b].name[..])
  match column {
    0 => cell.add("{a_name} {b_name}")
    1 => match (channel.hears(a, b), channel.hears(b, a)) {
      (false, false) => cell.add("neither hears the other")
      (false, true) => cell.add("{a_name} can't hear {b_name}")
      (true, _) => cell.add("{b_name} can't hear {a_name}")
    }
    else => for i, victim in victims {
      if i > 0 { cell.add(", ") }
      scenario.add_link_name(victim.link, edit cell)
      if not victim.is_warned { cell.add(" (its CTS doesn't reach)") }
    }
  }
}

fn silenced_pairs<E>(scenario: Scenario, channel: Channel, print: fn([u8]) fails E) {
  found = pairs.silenced(channel, scenario.links)
  counted_table(
    "Needlessly silenced pairs",
    ["links", "why"],
    found.size,
    (row, column, edit cell) => add_silenced_cell(scenario, found[row], column, edit cell),
    print,
  )
}

fn add_silenced_cell(scenario: Scenario, pair: Silenced, column: Size, edit cell: Text) {
  if column == 0 {
    scenario.add_link_name(pair.links.0, edit cell)
    cell.add(" ")
    scenario.add_link_name(pair.links.1, edit cell)
  } else {
    cell.add("{scenario.radios[pair.listener].name} hears {scenario.radios[pair.talker].name}")
  }
}

pub fn tallies<E>(
  scenario: Scenario,
  channel: Channel,
  plan: [Threshold],
  all: [Tally],
  length: Micros,
  print: fn([u8]) fails E,
) {
  print_table(
    ["link", "threshold", "Mbit/s", "delivered", "dropped", "data lost", "RTS unanswered"],
    [:left, :left, :right, :right, :right, :right, :right],
    all.size,
    (link, column, edit cell) => match column {
      0 => scenario.add_link_name(link, edit cell)
      1 => cell.add("{plan[link]}")
      2 => cell.add(megabits(all[link].bytes_delivered, length))
      3 => cell.add_int(all[link].packets_delivered)
      4 => cell.add_int(all[link].packets_dropped)
      5 => cell.add(percent(all[link].data_lost, all[link].data_sent))
      else => cell.add(percent(all[link].rts_unanswered, all[link].rts_sent))
    },
    print,
  )

  print("\nTotal: {megabits(all.sum(tally => tally.bytes_delivered), length)} Mbit/s\n")
  print(out_of_range(scenario, channel))
}

pub const trace_heading = "start\tend\tframe\tfrom\tto\treserves until\toutcome\tdecoded by\n"

pub fn trace_line(scenario: Scenario, frame: Frame, decoded_by: [Size]) -> Text {
  (from, to) = (scenario.radios[frame.from], scenario.radios[frame.to])
  outcome = if decoded_by.has(frame.to) { "arrived" } else { "lost" }
  names = decoded_by.map(radio => scenario.radios[radio].name).join(" ")
  "{frame.start}\t{frame.end}\t{frame.kind.name}\t{from.name}\t{to.name}\t"
    + "{frame.reserved_until}\t{outcome}\t{names}\n"
}

table dial_noun(scope: Scope) -> Str {
  :per_link  => "link"
  :per_radio => "radio"
}

pub fn recommendation<E>(bench: Bench, study: Study, print: fn([u8]) fails E) {
  nobody = if does_fixed_link_reserve(bench.scenario) {
    "nobody else reserves"
  } else {
    "nobody reserves"
  }

  dial_table(bench, study, nobody, print)
  print("\n")
  finalists = [study.recommended, study.none_reserve, study.all_reserve]
  has_exceptions = study.clean_count > 0 or study.dials.all.any(dial => dial.is_fixed)
  last_name = if has_exceptions { "all others reserve" } else { "everybody reserves" }
  print_table(
    ["plan", "total Mbit/s", "score", "score with seed {study.fresh_seed}"],
    [:left, :right, :right, :right],
    finalists.size,
    (row, column, edit cell) => match column {
      0 => cell.add(["recommended", nobody, last_name][row])
      1 => cell.add(megabits(finalists[row].outcome.delivered().sum(), bench.length))
      2 => cell.add_int(bits_per_second(finalists[row].outcome.score))
      else => cell.add_int(bits_per_second(finalists[row].fresh_score))
    },
    print,
  )

  print("\nTried {study.trials.all.size.with_noun("plan", "plans")}.\n")
  if study.clean_count > 0 {
    dials = if study.dials.scope is :per_radio { "Radios" } else { "Links" }
    print("{dials} that lose no data, left at never in every plan: {study.clean_count}\n")
  }

  for warning in warning_lines(bench.scenario, study) { print("{warning}\n") }
  print(out_of_range(bench.scenario, bench.medium.channel))
}

fn does_fixed_link_reserve(scenario: Scenario) -> Bool {
  scenario.links.any(link => {
    scenario.radios[link.from].is_fixed and link.sizes.any(size => link.threshold.reserves(size))
  })
}

fn setting(dial: Dial, plan: [Threshold]) -> Text {
  if dial.is_fixed { "fixed" } else { "{dial.threshold_in(plan)}" }
}

// `nobody` is the name of the plan in which only fixed links reserve.
fn dial_table<E>(bench: Bench, study: Study, nobody: Str, print: fn([u8]) fails E) {
  (dials, advice) = (study.dials.all[..], study.recommended.outcome.plan[..])
  with_advice = study.recommended.outcome.delivered()
  without = study.none_reserve.outcome.delivered()
  print_table(
    [
      dial_noun(study.dials.scope),
      "threshold",
      "Mbit/s",
      "if {nobody}",
      "best score with each threshold",
    ],
    [:left, :left, :right, :right, :left],
    dials.size,
    (row, column, edit cell) => match column {
      0 => add_dial_name(bench.scenario, study.dials.scope, dials[row], edit cell)
      1 => cell.add(setting(dials[row], advice))
      2 => cell.add(megabits(dials[row].links.sum(link => with_advice[link]), bench.length))
      3 => cell.add(megabits(dials[row].links.sum(link => without[link]), bench.length))
      else => if not dials[row].is_fixed { cell.add(best_scores(study.trials, dials[row])) }
    },
    print,
  )
}

fn add_dial_name(scenario: Scenario, scope: Scope, dial: Dial, edit cell: Text) {
  match scope {
    :per_link => scenario.add_link_name(dial.links[0], edit cell)
    :per_radio => cell.add(scenario.radios[scenario.links[dial.links[0]].from].name)
  }
}

pub fn warning_lines(scenario: Scenario, study: Study) -> List<Text> {
  var lines = List<Text>()
  if study.warnings.may_be_luck {
    lines.push(
      "The best plan's lead didn't hold with seed {study.fresh_seed}, so it may be luck. Try a longer --time."
    )
  }

  if study.warnings.higher_own_score is some(own_score) {
    (own, advised) = (bits_per_second(own_score), bits_per_second(study.recommended.outcome.score))
    lines.push("The scenario's own thresholds score higher: {own} against {advised}.")
  }

  plights = study.warnings.starved.map(each => plight(scenario, each))
  if not plights.is_empty() { lines.push("Starved by the advice: {plights.join(", ")}") }
  lines
}

fn plight(scenario: Scenario, starved: Starved) -> Text {
  var name = ""
  scenario.add_link_name(starved.link, edit name)
  "{name} ({starved.own} packets to {starved.advised})"
}

fn best_scores(trials: Trials, dial: Dial) -> Text {
  scores = dial.candidates().filter_map(threshold => {
    trials.best_score_with(dial.links[0], threshold)
      .map(best => "{threshold}={bits_per_second(best)}")
  })

  scores.join(" ")
}

pub fn all_trials<E>(dials: Dials, trials: Trials, print: fn([u8]) fails E) {
  print("\nscore\tthresholds, in the order of the {dial_noun(dials.scope)}s\n")
  for trial in trials.all {
    settings = dials.all.map(dial => setting(dial, trial.plan))
    print("{bits_per_second(trial.score)}\t{settings.join(" ")}\n")
  }
}

fn megabits(bytes: Int, length: Micros) -> Text { (8.0 * F64(bytes) / F64(length)).to_fixed(3) }

fn percent(part: Int, whole: Int) -> Text {
  if whole == 0 { "-" } else { "{(100.0 * F64(part) / F64(whole)).to_fixed(1)}%" }
}

fn out_of_range(scenario: Scenario, channel: Channel) -> Text {
  var names = ""
  for index, link in scenario.links {
    if pairs.is_in_range(channel, link) { continue }
    if not names.is_empty() { names.add(", ") }
    scenario.add_link_name(index, edit names)
  }

  if names.is_empty() { "" } else { "\nOut of range, even in silence: {names}\n" }
}

fn counted_table<E>(
  title: Str,
  headings: [Str],
  row_count: Size,
  add_cell: fn(Size, Size, edit Text),
  print: fn([u8]) fails E,
) {
  if row_count == 0 { return print("{title}: none\n") }
  print("{title}: {row_count}\n")
  print_table(headings, List.filled(headings.size, Align.left), row_count, add_cell, print)
}
