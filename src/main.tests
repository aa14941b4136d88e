// These tests run the real main on a simulated machine.
import server/scenarios { CommandResult, run_command, start_command }

const example: Str = embed "../examples/hidden.txt"

fn with_tool(scene: fn()) {
  scenarios.run(main, autostart: false, files: [("hidden.txt", example)], scene)
}

test "pairs lists both kinds" with scenarios {
  expected = """
    Hidden pairs: 1
    radios   why                      frames ruined on
    ann bob  neither hears the other  ann>ap, bob>ap

    Needlessly silenced pairs: 1
    links            why
    cat>tv dan>disk  cat hears dan

    """
  with_tool(() => {
    expect run_command("pairs hidden.txt") == CommandResult { stdout: expected }
    expect run_command("pairs -", input: example) == CommandResult { stdout: expected }
  })
}

test "pairs says who is deaf, whom a CTS misses, and what's out of range" with scenarios {
  input = """
    radio a -20 0 power 25
    radio ap 0 0
    radio b 50 0
    radio far 500 0
    link a ap rate 54
    link b far
    """
  expected = """
    Hidden pairs: 1
    radios  why             frames ruined on
    a b     a can't hear b  a>ap (its CTS doesn't reach)

    Needlessly silenced pairs: none

    Out of range, even in silence: b>far

    """
  with_tool(() => {
    expect run_command("pairs -", input: input) == CommandResult { stdout: expected }
  })
}

test "simulate says how each link did" with scenarios {
  expected = """
    link      threshold  Mbit/s  delivered  dropped  data lost  RTS unanswered
    ann>ap    60          3.768       1205       17      11.1%           17.3%
    bob>ap    60          3.741       1187       18      11.8%           14.3%
    cat>tv    60          7.950       1325        0       0.0%            0.0%
    dan>disk  60          8.028       1338        0       0.0%            0.0%

    Total: 23.487 Mbit/s

    """
  with_tool(() => {
    expect run_command("simulate hidden.txt --threshold 60") == CommandResult { stdout: expected }
    expect run_command("simulate hidden.txt --threshold 60 --seed -2").stdout != expected
  })
}

test "a trace lists each frame as it ends" with scenarios {
  input = "radio ap 0 0\nradio ann -30 0\nradio bob 30 0\nlink ann ap rate 6 threshold always"
  expected = [
    "start\tend\tframe\tfrom\tto\treserves until\toutcome\tdecoded by",
    "70\t122\trts\tann\tap\t2322\tarrived\tap",
    "138\t182\tcts\tap\tann\t2322\tarrived\tann bob",
    "198\t2262\tdata\tann\tap\t2322\tarrived\tap",
    "2278\t2322\tack\tap\tann\t2322\tarrived\tann bob",
  ]
  with_tool(() => {
    expect run_command("simulate - --trace --time 2400us", input: input)
      == CommandResult { stdout: expected.join("\n") + "\n" }
  })
}

test "recommend gives each link its threshold, and the scores behind it" with scenarios {
  expected = """
    link      threshold  Mbit/s  if nobody reserves  best score with each threshold
    ann>ap    60          3.768               1.938  never=5087317 60=6059513 always=5927273
    bob>ap    60          3.741               1.374  never=5012493 60=6059513 always=5904894
    cat>tv    never       9.432               9.432  never=6059513 always=5761200
    dan>disk  never       9.612               9.612  never=6059513 always=5759225

    plan                total Mbit/s    score  score with seed 2
    recommended               26.553  6059513            6034072
    nobody reserves           22.355  4083244            4001966
    everybody reserves        22.896  5254777            5249419

    Tried 24 plans.

    """
  with_tool(() => {
    expect run_command("recommend hidden.txt") == CommandResult { stdout: expected }
  })
}

// Runs this short are mostly luck, so that the best plan could be any of them.
test "what's printed is the best trial, and doubt is voiced when it's due" with scenarios {
  with_tool(() => {
    var doubts = 0
    for seed in 1..=20 {
      output = run_command("recommend hidden.txt --trials --time 5ms --seed {seed}").stdout
      rows = output.lines().map(line => line.words().list())
      best = row_score(rows[7], 2)
      plan = rows[1..5].map(row => row[1])
      trials = rows[(rows.find_where(row => row.first() == "score") else panic("no trials")) + 1..]
      expect trials.all(row => row_score(row, 0) <= best)
      expect trials.any(row => row_score(row, 0) == best and row[1..] == plan)

      is_beaten = row_score(rows[7], 3) < max(row_score(rows[8], 4), row_score(rows[9], 4))
      expect output.contains("may be luck") == is_beaten
      doubts += Int(is_beaten)
    }

    expect 0 < doubts < 20
  })
}

fn row_score(row: [Str], column: Size) -> Int { row[column].to_int() else panic("not a score") }

test "an empty scenario has empty reports" with scenarios {
  with_tool(() => {
    expect run_command("{each("pairs", "simulate", "recommend")} -").exit_code == 0
  })
}

test "each failure has its exit code" with scenarios {
  with_tool(() => {
    expect run_command("pairs x")
      == CommandResult { exit_code: 2, stderr: "airtime: \"x\": no such file or folder\n" }
    expect run_command("pairs -", input: "\nlink a b") == CommandResult {
      exit_code: 1,
      stderr: "airtime: line 2: no radio named a is above this line\n",
    }

    expect run_command("pairs -", input: [255])
      == CommandResult { exit_code: 1, stderr: "airtime: the scenario isn't UTF-8\n" }
    expect run_command("").exit_code == 2
    expect run_command("simulate hidden.txt --time 0s").exit_code == 2
    expect run_command("simulate hidden.txt --threshold 2305").exit_code == 2
    expect run_command("--help").stdout.contains("usage")
  })
}

test "a reader that goes away ends the tool with 141" with scenarios {
  with_tool(() => {
    process = start_command("pairs hidden.txt")
    process.close_output()
    expect process.wait_for_exit(1m) == 141
  })
}
