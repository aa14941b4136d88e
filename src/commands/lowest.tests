// The lowest threshold that a radio accepts, in each command.
import server/scenarios { CommandResult, run_command }
import ./tool { with_tool }

test "every command refuses a bad lowest, and a threshold below it" with scenarios {
  (input, message) = each(
    (
      "radio ap 0 0 lowest 256\nradio ann 10 0\nlink ann ap threshold 60\nlink ap ann threshold 255\n",
      "line 4: threshold 255 is below ap's lowest, which is 256",
    ),
    (
      "radio ann 10 0\nradio ap 0 0 threshold always fixed lowest 1\n",
      "line 2: threshold always is below ap's lowest, which is 1",
    ),
    (
      "radio ap 0 0 lowest 2305\n",
      "line 1: lowest must be a whole number from 0 to 2304, but is 2305",
    ),
    (
      "radio ann 10 0\nradio ap 0 0 power 99 lowest many\n",
      "line 2: lowest must be a whole number from 0 to 2304, but is many",
    ),
  )
  command = each("pairs -", "simulate -", "simulate - --threshold never", "recommend -")
  with_tool(() => {
    expect run_command(command, input: input)
      == CommandResult { exit_code: 1, stderr: "airtime: {message}\n" }
  })
}

test "pairs and simulate take no notice of lowest, even with a --threshold below it"
    with scenarios {
  input = """
    radio ap 0 0
    radio ann -30 0 lowest 256 threshold 256
    radio bob 30 0 lowest 256
    link ann ap rate 12 sizes 60,1500
    link bob ap rate 12 sizes 60,1500
    """
  expected = """
    link    threshold  Mbit/s  delivered  dropped  data lost  RTS unanswered
    ann>ap  always      3.668       1173       10       1.6%           19.3%
    bob>ap  always      3.250       1037       15       1.3%           22.5%

    Total: 6.918 Mbit/s

    """
  with_tool(() => {
    expect run_command("simulate - --threshold always", input: input)
      == CommandResult { stdout: expected }
    for command in ["pairs -", "simulate -"] {
      expect run_command(command, input: input)
        == run_command(command, input: input.replace(" lowest 256", ""))
    }
  })
}

test "a threshold below a radio's lowest is raised to it" with scenarios {
  input = """
    radio ap 0 0
    radio ann -30 0 lowest 256
    radio bob 30 0
    link ann ap rate 12
    link bob ap rate 12

    """
  expected = """
    link    threshold  Mbit/s  if nobody reserves  best score with each threshold
    ann>ap  256         5.166               1.500  never=2816381 256=4280838
    bob>ap  always      3.522               1.740  never=2678314 always=4280838

    plan                total Mbit/s    score  score with seed 2
    recommended                8.688  4280838            4303983
    nobody reserves            3.240  1715809            1653989
    everybody reserves         8.688  4280838            4303983

    Tried 4 plans.

    """
  with_tool(() => {
    expect run_command("recommend -", input: input) == CommandResult { stdout: expected }
  })
}

test "by radio, the report and the trials have nothing below a radio's lowest" with scenarios {
  input = """
    radio ap 0 0 lowest 256
    radio ann -30 0 lowest 256 power 15
    radio bob 30 0 power 15 lowest 512
    link ann ap rate 6 sizes 600,1500
    link bob ap rate 6 sizes 1000

    """
  expected = """
    radio  threshold  Mbit/s  if nobody reserves  best score with each threshold
    ann    256         2.524               0.608  never=1241013 600=1947027 256=2326913
    bob    512         2.048               0.648  never=1319232 512=2326913

    plan                total Mbit/s    score  score with seed 2
    recommended                4.572  2326913            2321338
    nobody reserves            1.256   727931             696506
    everybody reserves         4.572  2326913            2321338

    Tried 6 plans.

    score	thresholds, in the order of the radios
    727931	never never
    2326913	256 512
    1177597	600 never
    1241013	never 512
    1947027	600 512
    1319232	256 never

    """
  with_tool(() => {
    expect run_command("recommend - --per-radio --trials", input: input)
      == CommandResult { stdout: expected }
  })
}

test "a lowest that reserves for nothing is named never, and doesn't make its link clean"
    with scenarios {
  input = """
    radio ap 0 0
    radio ann -30 0 lowest 1500
    radio bob 30 0 lowest 2304
    link ann ap rate 12
    link bob ap rate 12
    """
  expected = """
    link    threshold  Mbit/s  if nobody reserves  best score with each threshold
    ann>ap  never       1.500               1.500  never=1715809
    bob>ap  never       1.740               1.740  never=1715809

    plan                total Mbit/s    score  score with seed 2
    recommended                3.240  1715809            1653989
    nobody reserves            3.240  1715809            1653989
    everybody reserves         3.240  1715809            1653989

    Tried 1 plan.

    """
  with_tool(() => {
    expect run_command("recommend -", input: input) == CommandResult { stdout: expected }
  })
}

test "by radio, the printed scenario has nothing below a radio's lowest" with scenarios {
  input = """
    radio ap 0 0
    radio ann -30 0 lowest 256  # by the door
    radio bob 30 0 threshold never lowest 40
    radio cat 500 0 lowest 256
    radio tv 505 0
    link ann ap rate 12 sizes 60,1500
    link bob ap rate 12 sizes 60,1500
    link cat tv

    """
  expected = """
    radio ap 0 0
    radio ann -30 0 lowest 256 threshold 256  # by the door
    radio bob 30 0 threshold 60 lowest 40
    radio cat 500 0 lowest 256
    radio tv 505 0
    link ann ap rate 12 sizes 60,1500
    link bob ap rate 12 sizes 60,1500
    link cat tv

    """
  with_tool(() => {
    expect run_command("recommend - --per-radio --scenario", input: input)
      == CommandResult { stdout: expected }
  })
}

test "a link's printed threshold goes by its sender's lowest, and not its receiver's"
    with scenarios {
  input = """
    radio ap 0 0 lowest 2000
    radio ann -30 0 lowest 256
    radio bob 30 0 lowest 256
    link ann ap rate 12
    link bob ap rate 12 threshold 700

    """
  expected = """
    radio ap 0 0 lowest 2000
    radio ann -30 0 lowest 256
    radio bob 30 0 lowest 256
    link ann ap rate 12 threshold 256
    link bob ap rate 12 threshold 700

    """
  with_tool(() => {
    expect run_command("recommend - --scenario", input: input) == CommandResult { stdout: expected }
  })
}
