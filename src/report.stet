// Words the results for a reader.
import unicode { Align }
import ./candidates
import ./channel { Channel }
import ./frame { Frame }
import ./pairs { Silenced, Victim }
import ./phy { Micros }
import ./scenario { Scenario }
import ./score { bits_per_second }
import ./search { Bench }
import ./simulation { Tally }
import ./study { Outcome, Study }
import ./threshold { Threshold }
import ./trials { Trials }

pub fn problem_pairs(scenario: Scenario, channel: Channel) -> Text {
  victims = pairs.hidden(channel, scenario.links)
  hidden =
    victims.chunks_by(victim => victim.radios).map(pair => hidden_row(scenario, channel, pair))
  silenced = pairs.silenced(channel, scenario.links).map(pair => silenced_row(scenario, pair))
  counted_table("Hidden pairs", ["radios", "why", "frames ruined on"], hidden)
    + "\n"
    + counted_table("Needlessly silenced pairs", ["links", "why"], silenced)
    + out_of_range(scenario, channel)
}

fn hidden_row(scenario: Scenario, channel: Channel, pair: [Victim]) -> List<Text> {
  (a, b) = pair[0].radios
  (a_name, b_name) = (scenario.radios[a].name, scenario.radios[b].name)
  why = match (channel.hears(a, b), channel.hears(b, a)) {
    (false, false) => "neither hears the other"
    (false, true) => "{a_name} can't hear {b_name}"
    (true, _) => "{b_name} can't hear {a_name}"
  }

  victims = pair.map(victim => {
    name = scenario.name_of(scenario.links[victim.link])
    if victim.is_warned { name } else { "{name} (its CTS doesn't reach)" }
  })

  ["{a_name} {b_name}", why, victims.join(", ")]
}

fn silenced_row(scenario: Scenario, pair: Silenced) -> List<Text> {
  (a, b) = (scenario.links[pair.links.0], scenario.links[pair.links.1])
  [
    "{scenario.name_of(a)} {scenario.name_of(b)}",
    "{scenario.radios[pair.listener].name} hears {scenario.radios[pair.talker].name}",
  ]
}

pub fn tallies(
  scenario: Scenario,
  channel: Channel,
  plan: [Threshold],
  all: [Tally],
  length: Micros,
) -> Text {
  rows = List.filled_by(all.size, link => {
    tally = all[link]
    row: List<Text> = [
      scenario.name_of(scenario.links[link]),
      "{plan[link]}",
      megabits(tally.bytes_delivered, length),
      "{tally.packets_delivered}",
      "{tally.packets_dropped}",
      percent(tally.data_lost, tally.data_sent),
      percent(tally.rts_unanswered, tally.rts_sent),
    ]
    row
  })

  headings: List<Text> = [
    "link", "threshold", "Mbit/s", "delivered", "dropped", "data lost", "RTS unanswered",
  ]
  table_of(headings, rows, numbers_after(2, headings.size))
    + "\nTotal: {total_megabits(all, length)} Mbit/s\n"
    + out_of_range(scenario, channel)
}

pub const trace_heading = "start\tend\tframe\tfrom\tto\treserves until\toutcome\tdecoded by\n"

pub fn trace_line(scenario: Scenario, frame: Frame, decoded_by: [Size]) -> Text {
  (from, to) = (scenario.radios[frame.from], scenario.radios[frame.to])
  outcome = if decoded_by.has(frame.to) { "arrived" } else { "lost" }
  names = decoded_by.map(radio => scenario.radios[radio].name).join(" ")
  "{frame.start}\t{frame.end}\t{frame.kind.name}\t{from.name}\t{to.name}\t"
    + "{frame.reserved_until}\t{outcome}\t{names}\n"
}

pub fn recommendation(bench: Bench, study: Study) -> Text {
  links = List.filled_by(bench.scenario.links.size, link => recommended_row(bench, study, link))
  plans = [
    plan_row("recommended", study.recommended, bench.length),
    plan_row("nobody reserves", study.none_reserve, bench.length),
    plan_row("everybody reserves", study.all_reserve, bench.length),
  ]
  table_of(
    ["link", "threshold", "Mbit/s", "if nobody reserves", "best score with each threshold"],
    links,
    [:left, :left, :right, :right],
  )
    + "\n"
    + table_of(
      ["plan", "total Mbit/s", "score", "score with seed {study.fresh_seed}"],
      plans,
      numbers_after(1, 4),
    )
    + "\nTried {study.trials.all.size.with_noun("plan", "plans")}.\n"
    + doubt(study)
    + out_of_range(bench.scenario, bench.channel)
}

fn doubt(study: Study) -> Text {
  if not study.is_doubtful() { return "" }
  "The best plan's lead didn't hold with seed {study.fresh_seed}, so it may be luck. Try a longer --time.\n"
}

fn recommended_row(bench: Bench, study: Study, link: Size) -> List<Text> {
  scores = candidates.for_link(bench.scenario.links[link]).filter_map(threshold => {
    study.trials.best_score_with(link, threshold).map(best => "{threshold}={bits_per_second(best)}")
  })

  [
    bench.scenario.name_of(bench.scenario.links[link]),
    "{study.recommended.plan[link]}",
    megabits(study.recommended.tallies[link].bytes_delivered, bench.length),
    megabits(study.none_reserve.tallies[link].bytes_delivered, bench.length),
    scores.join(" "),
  ]
}

fn plan_row(name: Str, outcome: Outcome, length: Micros) -> List<Text> {
  [
    name,
    total_megabits(outcome.tallies, length),
    "{bits_per_second(outcome.score)}",
    "{bits_per_second(outcome.fresh_score)}",
  ]
}

pub fn all_trials(trials: Trials) -> Text {
  var text = "\nscore\tthresholds, in the order of the links\n"
  for trial in trials.all {
    text.add(
      "{bits_per_second(trial.score)}\t{trial.plan.map(threshold => "{threshold}").join(" ")}\n"
    )
  }

  text
}

fn megabits(bytes: Int, length: Micros) -> Text { (8.0 * F64(bytes) / F64(length)).to_fixed(3) }

fn total_megabits(all: [Tally], length: Micros) -> Text {
  megabits(all.sum(tally => tally.bytes_delivered), length)
}

fn percent(part: Int, whole: Int) -> Text {
  if whole == 0 { "-" } else { "{(100.0 * F64(part) / F64(whole)).to_fixed(1)}%" }
}

fn numbers_after(word_columns: Size, columns: Size) -> List<Align> {
  List<Align>.filled_by(columns, column => if column < word_columns { :left } else { :right })
}

fn out_of_range(scenario: Scenario, channel: Channel) -> Text {
  links = scenario.links.filter(link => not pairs.is_in_range(channel, link))
  if links.is_empty() { return "" }
  "\nOut of range, even in silence: {links.map(link => scenario.name_of(link)).join(", ")}\n"
}

fn counted_table(title: Str, take headings: List<Text>, rows: [List<Text>]) -> Text {
  if rows.is_empty() { return "{title}: none\n" }
  "{title}: {rows.size}\n{table_of(headings, rows, [])}"
}

fn table_of(take headings: List<Text>, rows: [List<Text>], alignments: [Align]) -> Text {
  unicode.format_table([headings] + rows, alignments)
}
