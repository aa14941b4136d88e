// What `pairs` lists.
import server/scenarios { CommandResult, run_command }
import ./tool { example, with_tool }

test "pairs lists both kinds" with scenarios {
  expected = """
    Hidden pairs: 1
    radios   why                      frames ruined on
    ann bob  neither hears the other  ann>ap, bob>ap

    Needlessly silenced pairs: 1
    links            why
    cat>tv dan>disk  cat hears dan

    """
  with_tool(() => {
    expect run_command("pairs hidden.txt") == CommandResult { stdout: expected }
    expect run_command("pairs -", input: example) == CommandResult { stdout: expected }
  })
}

test "pairs says who is deaf, whom a CTS misses, and what's out of range" with scenarios {
  input = """
    radio a -20 0 power 25
    radio ap 0 0
    radio b 50 0
    radio far 500 0
    link a ap rate 54
    link b far
    """
  expected = """
    Hidden pairs: 1
    radios  why             frames ruined on
    a b     a can't hear b  a>ap (its CTS doesn't reach)

    Needlessly silenced pairs: none

    Out of range, even in silence: b>far

    """
  with_tool(() => {
    expect run_command("pairs -", input: input) == CommandResult { stdout: expected }
  })
}
