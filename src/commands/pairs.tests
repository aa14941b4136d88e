// What `pairs` lists.
import server/scenarios { CommandResult, run_command }
import ./tool { example, with_tool }

test "pairs lists both kinds" with scenarios {
  expected = """
    Hidden pairs: 1
    radios   why                      frames ruined on
    ann bob  neither hears the other  ann>ap, bob>ap

    Needlessly silenced pairs: 1
    links            why
    cat>tv dan>disk  cat hears dan

    """
  with_tool(() => {
    expect run_command("pairs hidden.txt") == CommandResult { stdout: expected }
    expect run_command("pairs -", input: example) == CommandResult { stdout: expected }
  })
}

test "pairs says who is deaf, whom a CTS misses, and what's out of range" with scenarios {
  input = """
    radio a -20 0 power 25
    radio ap 0 0
    radio b 50 0
    radio far 500 0
    link a ap rate 54
    link b far
    """
  expected = """
    Hidden pairs: 1
    radios  why             frames ruined on
    a b     a can't hear b  a>ap (its CTS doesn't reach)

    Needlessly silenced pairs: none

    Out of range, even in silence: b>far

    """
  with_tool(() => {
    expect run_command("pairs -", input: input) == CommandResult { stdout: expected }
  })
}

test "a sender can be silenced by the other link's receiver" with scenarios {
  input = """
    radio ap 0 0
    radio ann -20 0 power 25
    radio bob 52 0
    radio pad 56 0
    radio cat 0 500
    radio tv -5 500
    radio dan 50 500
    radio disk 45 500
    link ann ap rate 54
    link bob pad rate 6
    link cat tv rate 6
    link dan disk rate 6
    """
  expected = """
    Hidden pairs: 1
    radios   why                 frames ruined on
    ann bob  ann can't hear bob  ann>ap (its CTS doesn't reach)

    Needlessly silenced pairs: 1
    links            why
    cat>tv dan>disk  cat hears disk

    """
  with_tool(() => {
    expect run_command("pairs -", input: input) == CommandResult { stdout: expected }
  })
}

test "a wall that's listed twice counts twice, and a radio on a wall isn't behind it"
    with scenarios {
  input = """
    # A wall that is listed twice, and one that is listed once
    radio a 0 0
    radio b 12 0
    wall 6 -5 6 5 10
    wall 6 5 6 -5 10
    radio c 0 1000
    radio d 12 1000
    wall 6 995 6 1005 10
    # An access point on a wall, and one a millimeter off it
    wall 0 1995 0 3005 40
    radio on 0 2000
    radio w1 -12 2000
    radio e1 12 2000
    radio off 0.001 3000
    radio w2 -12 3000
    radio e2 12 3000
    link a b
    link c d
    link on w1
    link on e1
    link off w2
    link off e2
    """
  expected = """
    Hidden pairs: none

    Needlessly silenced pairs: none

    Out of range, even in silence: a>b, off>w2

    """
  with_tool(() => {
    expect run_command("pairs -", input: input) == CommandResult { stdout: expected }
  })
}
