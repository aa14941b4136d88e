// The report of `recommend`, by link and by radio.
import server/scenarios { CommandResult, run_command }
import ./tool { example, with_tool }

const readme: Str = embed "../../README.md"

test "recommend gives each link its threshold, and the scores behind it" with scenarios {
  expected = """
    link      threshold  Mbit/s  if nobody reserves  best score with each threshold
    ann>ap    60          3.768               1.938  never=5087317 60=6059513 always=5927273
    bob>ap    60          3.741               1.374  never=5012493 60=6059513 always=5904894
    cat>tv    never       9.432               9.432  never=6059513
    dan>disk  never       9.612               9.612  never=6059513

    plan                total Mbit/s    score  score with seed 2
    recommended               26.553  6059513            6034072
    nobody reserves           22.355  4083244            4001966
    all others reserve        25.962  5788626            5778401

    Tried 9 plans.
    Links that lose no data, left at never in every plan: 2

    """
  with_tool(() => {
    expect run_command("recommend hidden.txt") == CommandResult { stdout: expected }
  })
}

test "the README's example runs as shown" with scenarios {
  shown = readme.replace("\n    ", "\n")
  expect shown.contains(example)
  with_tool(() => {
    printed = run_command("{each("recommend", "pairs")} hidden.txt").stdout
    expect not printed.is_empty() and shown.contains(printed)
  })
}

test "by radio, a clean link takes its sender's threshold unless all its links are clean"
    with scenarios {
  input = """
    radio ap 0 0
    radio ann -30 0
    radio bob -60 0
    radio near 2 0
    radio tv 300 0
    radio cat 303 0
    link cat tv threshold always
    link bob ann rate 12 sizes 60,1500
    link ap near rate 6 sizes 600
    link ap ann rate 12 sizes 60,1500
    """
  expected = """
    radio  threshold  Mbit/s  if nobody reserves  best score with each threshold
    ap     600         3.340               1.956  never=2986011 600=3648542 60=3544423 always=3459216
    bob    60          3.250               1.450  never=3036301 60=3648542 always=3594853
    cat    never      17.310              17.310  never=3648542

    plan                total Mbit/s    score  score with seed 2
    recommended               23.901  3648542            3687002
    nobody reserves           20.716  2366382            2353555
    all others reserve        23.094  3410501            3348505

    Tried 12 plans.
    Radios that lose no data, left at never in every plan: 1

    """
  with_tool(() => {
    expect run_command("recommend - --per-radio", input: input)
      == CommandResult { stdout: expected }
  })
}

test "by radio, the rows and the trials are in the order of the radios, and a fixed one is one row"
    with scenarios {
  input = """
    radio ap 0 0
    radio ann -30 0 fixed
    radio bob 30 0
    radio cat -32 0
    link bob ap rate 6
    link ann ap rate 6 load 1
    link ann cat sizes 200 load 0.1 threshold 200
    """
  expected = """
    radio  threshold  Mbit/s  if nobody reserves  best score with each threshold
    ann    fixed       0.312               0.538
    bob    always      3.768               0.720  never=369455 always=430966

    plan                total Mbit/s   score  score with seed 6
    recommended                4.080  430966             508816
    nobody reserves            1.258  369455             286228
    all others reserve         4.080  430966             508816

    Tried 2 plans.

    score	thresholds, in the order of the radios
    369455	fixed never
    430966	fixed always

    """
  with_tool(() => {
    expect run_command("recommend - --per-radio --trials --seed 5 --time 1s", input: input)
      == CommandResult { stdout: expected }
  })
}

test "distant sites each get their own advice, though one radio has a lowest" with scenarios {
  input = """
    radio ap 0 0
    radio ann -30 0
    radio bob 30 0 lowest 256
    radio hub 0 100000
    radio cat -5 100000
    radio dan 5 100000
    link ann ap rate 12 sizes 60,1500
    link bob ap rate 12 sizes 60,1500
    link cat hub rate 54 threshold always
    link dan hub rate 54
    """
  expected = """
    radio  threshold  Mbit/s  if nobody reserves  best score with each threshold
    ann    60          3.768               1.938  never=6177119 60=7488565 always=7325138
    bob    256         3.741               1.374  never=6194620 256=7488565
    cat    never      14.556              14.556  never=7488565 always=6972638
    dan    never      14.634              14.634  never=7488565 always=6938994

    plan                total Mbit/s    score  score with seed 2
    recommended               36.699  7488565            7450406
    nobody reserves           32.501  5046220            4941319
    everybody reserves        30.128  6425637            6414083

    Tried 24 plans.

    """
  with_tool(() => {
    expect run_command("recommend - --per-radio", input: input)
      == CommandResult { stdout: expected }
  })
}
