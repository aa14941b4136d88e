// Which links `recommend` finds clean, and leaves at never.
import server/scenarios { CommandResult, run_command }
import ./tool { with_tool }

test "a clean link isn't made to reserve, even where that would score higher" with scenarios {
  input = """
    radio ap 0 0
    radio ann -30 0
    radio bob 30 0
    radio cat 8 18
    radio tv 8 21
    link ann ap rate 12
    link bob ap rate 12
    link cat tv rate 6 load 0.5
    """
  expected = """
    link    threshold  Mbit/s  if nobody reserves  best score with each threshold
    ann>ap  always      2.670               1.590  never=1338972 always=1963656
    bob>ap  always      5.268               1.542  never=1513041 always=1963656
    cat>tv  never       0.480               0.480  never=1963656

    plan                total Mbit/s    score  score with seed 2
    recommended                8.418  1963656            2008873
    nobody reserves            3.612  1137222            1114451
    all others reserve         8.418  1963656            2008873

    Tried 4 plans.
    Links that lose no data, left at never in every plan: 1

    """
  with_tool(() => {
    expect run_command("recommend -", input: input) == CommandResult { stdout: expected }
  })
}

test "a clean link's own threshold isn't tried" with scenarios {
  input = "radio a 0 0\nradio b 5 0\nlink a b rate 54 sizes 60,600,1500 threshold 600"
  expected = """
    link  threshold  Mbit/s  if nobody reserves  best score with each threshold
    a>b   never      19.504              19.504  never=19603600

    plan                total Mbit/s     score  score with seed 2
    recommended               19.504  19603600           19673920
    nobody reserves           19.504  19603600           19673920
    all others reserve        19.504  19603600           19673920

    Tried 1 plan.
    Links that lose no data, left at never in every plan: 1

    """
  with_tool(() => {
    expect run_command("recommend -", input: input) == CommandResult { stdout: expected }
  })
}

test "a link that sent no data is clean, and so is one that was lucky" with scenarios {
  input = """
    radio ap 0 0
    radio ann -30 0
    radio bob 30 0
    link ann ap rate 12
    link bob ap rate 12 load 0.001
    """
  expected = """
    link    threshold  Mbit/s  if nobody reserves  best score with each threshold
    ann>ap  never       9.960               9.960  never=31718
    bob>ap  never       0.000               0.000  never=31718

    plan                total Mbit/s  score  score with seed 4
    recommended                9.960  31718              31680
    nobody reserves            9.960  31718              31680
    all others reserve         9.960  31718              31680

    Tried 1 plan.
    Links that lose no data, left at never in every plan: 2

    """
  with_tool(() => {
    expect run_command("recommend - --seed 3 --time 500ms", input: input)
      == CommandResult { stdout: expected }
  })
}

test "a link that only loses its ACKs is clean" with scenarios {
  input = "radio ap 0 0 power 20\nradio far 55 0\nlink ap far rate 6"
  expected = """
    link    threshold  Mbit/s  if nobody reserves  best score with each threshold
    ap>far  never       0.510               0.510  never=610000

    plan                total Mbit/s   score  score with seed 2
    recommended                0.510  610000             598000
    nobody reserves            0.510  610000             598000
    all others reserve         0.510  610000             598000

    Tried 1 plan.
    Links that lose no data, left at never in every plan: 1

    Out of range, even in silence: ap>far

    """
  with_tool(() => {
    expect run_command("recommend -", input: input) == CommandResult { stdout: expected }
  })
}

test "a link that loses too little to show as a percentage isn't clean" with scenarios {
  input = """
    radio ap 0 0
    radio ann -5 0
    radio bob 5 0
    link ann ap sizes 200
    link bob ap sizes 200 load 0.02
    """
  expected = """
    link    threshold  Mbit/s  if nobody reserves  best score with each threshold
    ann>ap  never       6.081               6.081  never=326052 always=265695
    bob>ap  never       0.015               0.015  never=326052 always=322640

    plan                total Mbit/s   score  score with seed 2
    recommended                6.096  326052             376197
    nobody reserves            6.096  326052             376197
    everybody reserves         4.097  262875             302977

    Tried 4 plans.

    """
  with_tool(() => {
    expect run_command("simulate -", input: input).stdout.contains(" 0.0%")
    expect run_command("recommend -", input: input) == CommandResult { stdout: expected }
  })
}

test "a link that loses data once the others reserve isn't clean" with scenarios {
  input = """
    radio a -43 13 threshold always
    radio b -20 15
    radio c 17 -6 threshold always
    radio d -3 3
    link a b rate 12
    link c d rate 6
    """
  expected = """
    link  threshold  Mbit/s  if nobody reserves  best score with each threshold
    a>b   always      2.172               0.000  never=740810 always=2757766
    c>d   always      3.384               5.388  never=1347079 always=2757766

    plan                total Mbit/s    score  score with seed 2
    recommended                5.556  2757766            2304980
    nobody reserves            5.388   740810             740810
    everybody reserves         5.556  2757766            2304980

    Tried 4 plans.

    """
  with_tool(() => {
    expect run_command("recommend -", input: input) == CommandResult { stdout: expected }
  })
}

test "nor is a radio whose link does" with scenarios {
  input = """
    radio a -43 13
    radio b -20 15
    radio c 17 -6
    radio d -3 3
    link a b rate 12
    link c d rate 6

    """
  expected = """
    radio a -43 13 threshold always
    radio b -20 15
    radio c 17 -6 threshold always
    radio d -3 3
    link a b rate 12
    link c d rate 6

    """
  with_tool(() => {
    expect run_command("recommend - --per-radio --scenario", input: input)
      == CommandResult { stdout: expected }
  })
}
