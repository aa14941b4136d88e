// The scenario that `recommend --scenario` prints.
import server/scenarios { CommandResult, run_command }
import ./tool { with_tool }

test "the advice is put on the links' lines, and every other byte is kept" with scenarios {
  input = "# Two hidden senders, and two that are far away\r\n"
    + "radio ap    0 0\r\n"
    + "radio ann -30 0\r\n"
    + "radio bob  30 0\r\n"
    + "radio cat 300 0 threshold 500\r\n"
    + "radio tv  303 0\r\n"
    + "\r\n"
    + "link ann ap rate 12 sizes 60,1500  # was: threshold 9\r\n"
    + "link bob ap threshold 500 rate 12 sizes 60,1500\n"
    + "link cat tv\n"
    + "link tv cat  threshold  always  sizes 200 load 0.01"
  expected = "# Two hidden senders, and two that are far away\r\n"
    + "radio ap    0 0\r\n"
    + "radio ann -30 0\r\n"
    + "radio bob  30 0\r\n"
    + "radio cat 300 0 threshold 500\r\n"
    + "radio tv  303 0\r\n"
    + "\r\n"
    + "link ann ap rate 12 sizes 60,1500 threshold 60  # was: threshold 9\r\n"
    + "link bob ap threshold 500 rate 12 sizes 60,1500\n"
    + "link cat tv threshold never\n"
    + "link tv cat  threshold  never  sizes 200 load 0.01"
  with_tool(() => {
    start = each("", "\u{feff}")
    expect run_command("recommend - --scenario", input: start + input)
      == CommandResult { stdout: start + expected }
  })
}

test "by radio, the advice is put on the radios' lines, and their links lose their own"
    with scenarios {
  input = """
    radio ap 0 0 # ours
    radio threshold -30 0
    radio bob -60 0 threshold never power 15
    radio near 2 0
    radio tv 300 0
    radio cat 303 0 fixed
    link cat tv threshold always
    link bob threshold rate 12 sizes 60,1500
    link ap near rate 6  threshold 0 sizes 600
    link ap threshold rate 12 sizes 60,1500 threshold 500  # video

    """
  expected = """
    radio ap 0 0 threshold 600 # ours
    radio threshold -30 0
    radio bob -60 0 threshold 60 power 15
    radio near 2 0
    radio tv 300 0
    radio cat 303 0 fixed
    link cat tv threshold always
    link bob threshold rate 12 sizes 60,1500
    link ap near rate 6 sizes 600
    link ap threshold rate 12 sizes 60,1500  # video

    """
  with_tool(() => {
    expect run_command("recommend - --per-radio --scenario", input: input)
      == CommandResult { stdout: expected }
  })
}

test "the scenario can't be printed together with the trials" with scenarios {
  with_tool(() => {
    result =
      run_command("recommend - --scenario --trials", input: "radio a 0 0\nradio b 5 0\nlink a b\n")
    expect result.exit_code == 2 and result.stdout.is_empty()
    expect result.stderr.contains("--scenario can't be used with --trials")
  })
}

test "a radio can be named after a keyword or an option, whichever way its line ends"
    with scenarios {
  input = "\u{feff}radio link 0 0\r"
    + "radio threshold -30 0\tlowest 256 # threshold 9\r"
    + "radio lowest 30 0 threshold never\r\n\r"
    + "# link lowest threshold\r"
    + "link threshold link rate 12 threshold 700 sizes 60,1500\n"
    + "link lowest link rate 12 sizes 60,1500"
  expected = "\u{feff}radio link 0 0\r"
    + "radio threshold -30 0\tlowest 256 threshold 256 # threshold 9\r"
    + "radio lowest 30 0 threshold 60\r\n\r"
    + "# link lowest threshold\r"
    + "link threshold link rate 12 sizes 60,1500\n"
    + "link lowest link rate 12 sizes 60,1500"
  with_tool(() => {
    expect run_command("recommend - --per-radio --scenario", input: input)
      == CommandResult { stdout: expected }
  })
}
