// The command line: reads a scenario, and prints the report that was asked for.
import cli
import io
import system
import ./channel { Channel }
import ./report
import ./scenario { Scenario }

// Studies radios that can't all hear one another. FILE is a scenario, or - for standard input.
type Command =
  | pairs(file: cli.FileOrDash)  // list hidden and needlessly silenced pairs

Command is cli.Cli

// The ways that a run can fail, each with its exit code and the message for the user.
data Failure { exit_code: u8, message: Text }

fn load(file: cli.FileOrDash) -> Scenario {
  bytes = io.reader_or_stdin(file.path()).read_all() catch e {
    fail Failure { exit_code: 2, message: "{e}" }
  }

  text = bytes.utf8() else fail Failure { exit_code: 1, message: "the scenario isn't UTF-8" }
  scenario.parse(text) catch e {
    fail Failure { exit_code: 1, message: "line {e.number}: {e.message}" }
  }
}

fn run(command: Command, print: fn([u8]) fails io.Error) {
  match command {
    :pairs(file) => {
      loaded = load(file)
      print(report.problem_pairs(loaded, Channel(loaded)))
    }
  }
}

fn main() -> u8 {
  command = cli.read<Command>("airtime") catch e { return cli.report(e) }
  io.with_stdout(print => run(command, print)) catch e {
    return match e {
      Failure(f) => io.report(f.exit_code, "airtime: {system.unquoted_line(f.message)}")
      io.Error(reason) => io.report(3, "airtime: the output is incomplete: {reason}")
    }
  }

  0
}
