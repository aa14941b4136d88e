// Words the results for a reader.
import unicode { Align }
import ./channel { Channel }
import ./pairs { Hidden, Silenced }
import ./scenario { Scenario }

pub fn problem_pairs(scenario: Scenario, channel: Channel) -> Text {
  hidden = pairs.hidden(channel, scenario.links).map(pair => hidden_row(scenario, channel, pair))
  silenced = pairs.silenced(channel, scenario.links).map(pair => silenced_row(scenario, pair))
  counted_table("Hidden pairs", ["radios", "why", "frames ruined on"], hidden)
    + "\n"
    + counted_table("Needlessly silenced pairs", ["links", "why"], silenced)
    + out_of_range(scenario, channel)
}

fn hidden_row(scenario: Scenario, channel: Channel, pair: Hidden) -> List<Text> {
  (a, b) = pair.radios
  (a_name, b_name) = (scenario.radios[a].name, scenario.radios[b].name)
  why = match (channel.hears(a, b), channel.hears(b, a)) {
    (false, false) => "neither hears the other"
    (false, true) => "{a_name} can't hear {b_name}"
    (true, _) => "{b_name} can't hear {a_name}"
  }

  victims = pair.victims.map(victim => {
    name = scenario.name_of(scenario.links[victim.link])
    if victim.is_warned { name } else { "{name} (its CTS doesn't reach)" }
  })

  ["{a_name} {b_name}", why, victims.join(", ")]
}

fn silenced_row(scenario: Scenario, pair: Silenced) -> List<Text> {
  (a, b) = (scenario.links[pair.links.0], scenario.links[pair.links.1])
  [
    "{scenario.name_of(a)} {scenario.name_of(b)}",
    "{scenario.radios[pair.listener].name} hears {scenario.radios[pair.talker].name}",
  ]
}

fn out_of_range(scenario: Scenario, channel: Channel) -> Text {
  links = scenario.links.filter(link => not pairs.is_in_range(channel, link))
  if links.is_empty() { return "" }
  "\nOut of range, even in silence: {links.map(link => scenario.name_of(link)).join(", ")}\n"
}

fn counted_table(title: Str, take headings: List<Text>, rows: [List<Text>]) -> Text {
  if rows.is_empty() { return "{title}: none\n" }
  "{title}: {rows.size}\n{table_of(headings, rows, [])}"
}

fn table_of(take headings: List<Text>, rows: [List<Text>], alignments: [Align]) -> Text {
  unicode.format_table([headings] + rows, alignments)
}
