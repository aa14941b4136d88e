// What `recommend` does with radios that can't be set.
import server/scenarios { CommandResult, run_command }
import ./tool { with_tool }

test "fixed links keep their thresholds, list no scores and aren't clean" with scenarios {
  input = """
    radio ap 0 0
    radio ann -30 0
    radio bob 30 0 fixed threshold 500
    radio cat 300 0 fixed
    radio tv 303 0
    link ann ap rate 12 sizes 60,1500
    link bob ap rate 12 sizes 60,1500
    link cat tv threshold always
    """
  expected = """
    link    threshold  Mbit/s  if nobody else reserves  best score with each threshold
    ann>ap  60          3.768                    1.246  never=4598098 60=5943766 always=5771446
    bob>ap  fixed       3.741                    4.960
    cat>tv  fixed      14.610                   14.610

    plan                  total Mbit/s    score  score with seed 2
    recommended                 22.119  5943766            5875444
    nobody else reserves        20.816  4598098            4713299
    all others reserve          21.866  5771446            5751487

    Tried 3 plans.

    """
  with_tool(() => {
    expect run_command("recommend -", input: input) == CommandResult { stdout: expected }
    expect run_command("recommend - --trials", input: input).stdout
      == expected
        + "\nscore\tthresholds, in the order of the links\n"
        + "4598098\tnever fixed fixed\n5771446\talways fixed fixed\n5943766\t60 fixed fixed\n"
  })
}

test "it's nobody else that reserves only if a fixed link does for one of its sizes"
    with scenarios {
  (bytes, name) = each((1499, "nobody else reserves"), (1500, "nobody reserves"))
  input = "radio a 0 0 fixed threshold {bytes}\nradio b 5 0\nlink a b sizes 60,1500"
  with_tool(() => {
    output = run_command("recommend - --time 10ms", input: input).stdout
    expect output.count(name) == 2 and output.contains("all others reserve")
  })
}

test "a fixed radio that no link is from changes nothing" with scenarios {
  input = "radio ann -30 0\nradio bob 30 0\nlink ann ap\nlink bob ap"
  with_tool(() => {
    command = "recommend - --time 50ms --trials"
    output = run_command(command, input: "radio ap 0 0 fixed threshold 0\n{input}").stdout
    expect output.contains("everybody reserves")
    expect output == run_command(command, input: "radio ap 0 0\n{input}").stdout
  })
}

test "a radio can't be fixed twice" with scenarios {
  input = "radio a 0 0 fixed\nradio b 5 0 fixed power 20 fixed\nlink a b\n"
  with_tool(() => {
    expect run_command("pairs -", input: input)
      == CommandResult { exit_code: 1, stderr: "airtime: line 2: fixed is given twice\n" }
  })
}
