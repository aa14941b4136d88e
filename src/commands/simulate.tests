// What `simulate` prints.
import server/scenarios { CommandResult, run_command }
import ./tool { with_tool }

test "simulate says how each link did" with scenarios {
  expected = """
    link      threshold  Mbit/s  delivered  dropped  data lost  RTS unanswered
    ann>ap    60          3.768       1205       17      11.1%           17.3%
    bob>ap    60          3.741       1187       18      11.8%           14.3%
    cat>tv    60          7.950       1325        0       0.0%            0.0%
    dan>disk  60          8.028       1338        0       0.0%            0.0%

    Total: 23.487 Mbit/s

    """
  with_tool(() => {
    expect run_command("simulate hidden.txt --threshold 60") == CommandResult { stdout: expected }
    expect run_command("simulate hidden.txt --threshold 60 --seed -2").stdout != expected
  })
}

test "links take their radio's threshold, and --threshold overrides even a fixed one"
    with scenarios {
  input = """
    radio ap 0 0 threshold always power 20
    radio ann -30 0 fixed threshold 500
    radio bob 30 0
    link ap ann rate 6 load 0.5
    link ap bob rate 6 load 0.5 threshold never
    link ann ap rate 12 sizes 60,1500
    link bob ap rate 12 sizes 60,1500
    """
  expected = """
    link    threshold  Mbit/s  delivered  dropped  data lost  RTS unanswered
    ap>ann  always      0.444         74        0       0.0%            8.6%
    ap>bob  never       0.492         82        0       2.4%               -
    ann>ap  500         3.428       1107       48      23.7%           32.7%
    bob>ap  never       1.472        493       21      40.2%               -

    Total: 5.836 Mbit/s

    """
  with_tool(() => {
    expect run_command("simulate -", input: input) == CommandResult { stdout: expected }
    overridden = run_command("simulate - --threshold 77", input: input).stdout
    expect overridden.lines()[1..5].all(row => row.words().get(1) == "77")
  })
}

test "a trace lists each frame as it ends" with scenarios {
  input = "radio ap 0 0\nradio ann -30 0\nradio bob 30 0\nlink ann ap rate 6 threshold always"
  expected = [
    "start\tend\tframe\tfrom\tto\treserves until\toutcome\tdecoded by",
    "70\t122\trts\tann\tap\t2322\tarrived\tap",
    "138\t182\tcts\tap\tann\t2322\tarrived\tann bob",
    "198\t2262\tdata\tann\tap\t2322\tarrived\tap",
    "2278\t2322\tack\tap\tann\t2322\tarrived\tann bob",
  ]
  with_tool(() => {
    expect run_command("simulate - --trace --time 2400us", input: input)
      == CommandResult { stdout: expected.join("\n") + "\n" }
  })
}

test "a payload that's one byte over the threshold is reserved for" with scenarios {
  input = """
    radio ap 0 0
    radio ann -30 0
    radio bob 30 0
    link ann ap rate 12 sizes 100 threshold 99
    """
  expected = [
    "start\tend\tframe\tfrom\tto\treserves until\toutcome\tdecoded by",
    "70\t122\trts\tann\tap\t366\tarrived\tap",
    "138\t182\tcts\tap\tann\t366\tarrived\tann bob",
    "198\t306\tdata\tann\tap\t366\tarrived\tap",
    "322\t366\tack\tap\tann\t366\tarrived\tann bob",
    "445\t497\trts\tann\tap\t741\tarrived\tap",
    "513\t557\tcts\tap\tann\t741\tarrived\tann bob",
    "573\t681\tdata\tann\tap\t741\tarrived\tap",
    "697\t741\tack\tap\tann\t741\tarrived\tann bob",
  ]
  with_tool(() => {
    expect run_command("simulate - --trace --time 800us", input: input)
      == CommandResult { stdout: expected.join("\n") + "\n" }
  })
}
