// Reading the input, and the ways that a run can end. What each command prints is tested by topic,
// in commands/.
import server/scenarios { CommandResult, run_command, start_command }
import ./commands/tool { with_tool }

test "a file whose lines end in CR is read" with scenarios {
  site = "# Two hidden senders\rradio ap 0 0\rradio ann -30 0\rradio bob 30 0\r"
    + "link ann ap rate 12\rlink bob ap rate 12\r"
  expected = """
    Hidden pairs: 1
    radios   why                      frames ruined on
    ann bob  neither hears the other  ann>ap, bob>ap

    Needlessly silenced pairs: none

    """
  with_tool(() => {
    scenarios.write_file("site.txt", site)
    expect run_command("pairs site.txt") == CommandResult { stdout: expected }
  })
}

test "a message counts LF, CR LF and CR as one line each" with scenarios {
  with_tool(() => {
    expect run_command("simulate -", input: "# mixed\r\nradio a 0 0\rradio b 5 0\n\rlink a c\r\n")
      == CommandResult {
        exit_code: 1,
        stderr: "airtime: line 5: no radio named c is above this line\n",
      }
  })
}

test "an empty scenario has empty reports" with scenarios {
  with_tool(() => {
    expect run_command("{each("pairs", "simulate", "recommend")} -").exit_code == 0
    expect run_command("recommend - --per-radio --trials").exit_code == 0
    expect run_command("recommend - --scenario") == CommandResult {}
  })
}

test "each failure has its exit code" with scenarios {
  with_tool(() => {
    expect run_command("pairs x")
      == CommandResult { exit_code: 2, stderr: "airtime: \"x\": no such file or folder\n" }
    expect run_command("pairs -", input: "\nlink a b") == CommandResult {
      exit_code: 1,
      stderr: "airtime: line 2: no radio named a is above this line\n",
    }

    expect run_command("pairs -", input: [255])
      == CommandResult { exit_code: 1, stderr: "airtime: the scenario isn't UTF-8\n" }
    expect run_command("").exit_code == 2
    expect run_command("simulate hidden.txt --time 0s").exit_code == 2
    expect run_command("simulate hidden.txt --threshold 2305").exit_code == 2
    expect run_command("--help").stdout.contains("usage")
  })
}

test "a reader that goes away ends the tool with 141" with scenarios {
  with_tool(() => {
    process = start_command("pairs hidden.txt")
    process.close_output()
    expect process.wait_for_exit(1m) == 141
  })
}
