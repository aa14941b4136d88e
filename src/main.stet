// The command line: reads a scenario, and prints the report that was asked for.
import cli
import io
import system
import ./advice
import ./bench { Bench }
import ./channel { Channel }
import ./dials { Scope }
import ./medium { Medium }
import ./report
import ./rewrite
import ./scenario { Scenario }
import ./simulation { Simulation }
import ./study
import ./threshold { Threshold }

// Studies radios that can't all hear one another. FILE is a scenario, or - for standard input.
type Command =
  | pairs(file: cli.FileOrDash)                 // list hidden and needlessly silenced pairs
  | simulate(file: cli.FileOrDash, Simulate)    // run the scenario, and say how each link did
  | recommend(file: cli.FileOrDash, Recommend)  // find a reservation threshold for each link

type Length = Duration where it > 0s, "must be more than 0s"

data Simulate {
  time: Length = 2s,      // how much time to simulate
  seed: Int = 1,          // chooses the traffic and the backoff counters
  threshold: Threshold?,  // always, never or a size in bytes, in place of every link's own
  trace: Bool,            // list every frame instead
}

data Recommend {
  time: Length = 2s,  // how much time to simulate for each plan
  seed: Int = 1,      // chooses the traffic, the backoff counters and the plans to try
  rounds: Size = 4,   // how long to search: each round tries up to 36 plans
  per_radio: Bool,    // give each radio one threshold, for all the links from it
  trials: Bool,       // also list every plan that was tried
  scenario: Bool,     // print the scenario with the advice put in, in place of the report
} where not (scenario and trials), "--scenario can't be used with --trials"

Command is cli.Cli
Simulate is cli.Cli { threshold as "--threshold SIZE" }
Recommend is cli.Cli

// The ways that a run can fail, each with its exit code and the message for the user.
data Failure { exit_code: u8, message: Text }

fn read_text(file: cli.FileOrDash) -> Text {
  bytes = io.reader_or_stdin(file.path()).read_all() catch e {
    fail Failure { exit_code: 2, message: "{e}" }
  }

  bytes.into_text() else fail Failure { exit_code: 1, message: "the scenario isn't UTF-8" }
}

fn parse(text: Str) -> Scenario {
  scenario.parse(text) catch e {
    fail Failure { exit_code: 1, message: "line {e.number}: {e.message}" }
  }
}

fn run(command: Command, print: fn([u8]) fails io.Error) {
  match command {
    :pairs(file) => {
      loaded = parse(read_text(file))
      report.problem_pairs(loaded, Channel(loaded), print)
    }
    :simulate(file, options) => simulate(parse(read_text(file)), options, print)
    :recommend(file, options) => recommend(read_text(file), options, print)
  }
}

fn simulate(loaded: Scenario, options: Simulate, print: fn([u8]) fails io.Error) {
  channel = Channel(loaded)
  medium = Medium(channel, loaded.links)
  plan = loaded.links.map(link => options.threshold else link.threshold)
  length = options.time.micros()
  if not options.trace {
    tallies = simulation.run(loaded, medium, plan, options.seed, length)
    report.tallies(loaded, channel, plan, tallies, length, print)
    return
  }

  var running = Simulation(loaded, medium, plan, options.seed, length)
  print(report.trace_heading)
  loop {
    entries = running.next_frames()
    if entries.is_empty() { return }
    for entry in entries {
      print(report.trace_line(loaded, entry.frame, entry.decoded_by))
    }
  }
}

fn recommend(text: Str, options: Recommend, print: fn([u8]) fails io.Error) {
  loaded = parse(text)
  channel = Channel(loaded)
  medium = Medium(channel, loaded.links)
  bench = Bench { scenario: loaded, medium, seed: options.seed, length: options.time.micros() }
  scope: Scope = if options.per_radio { :per_radio } else { :per_link }
  found = study.conduct(bench, scope, options.rounds)
  if options.scenario {
    // These go first, since a reader that goes away ends the program.
    for warning in report.warning_lines(loaded, found) { io.print_error(warning) }
    return print(rewrite.apply(text, advice.edits(loaded, scope, found.recommended.outcome.plan)))
  }

  report.recommendation(bench, found, print)
  if options.trials { report.all_trials(found.dials, found.trials, print) }
}

fn main() -> u8 {
  command = cli.read<Command>("airtime") catch e { return cli.report(e) }
  io.with_stdout(print => run(command, print)) catch e {
    return match e {
      Failure(f) => io.report(f.exit_code, "airtime: {system.unquoted_line(f.message)}")
      io.Error(reason) => io.report(3, "airtime: the output is incomplete: {reason}")
    }
  }

  0
}
