// Comparing groupings with --compare.
import server/scenarios { CommandResult, run_command }
import ../main { goal, hardest, hardest_moves, two_away, warning, with_tool }

test "it compares the groupings that fit, and the designer's own" with scenarios {
  with_tool(() => {
    expect run_command("in --compare -a 500 -m 2K -g '1 4 / 2 5 / 3'") == CommandResult {
      stdout: """
            Memory          Visited  Ran out  Groups
             446 B              500        1  1 / 2 / 3 / 4 / 5
           1.7 KiB              421        0  2 3 / 4 5 / 1
           1.7 KiB              274        0  1 4 / 2 5 / 3

        The best search for each scramble:
        Scramble 1 (line 4): par 21, after 274 positions
          slide 5 4 1 2 4 5 3 4 2 1 5 2 4 3 2 5 1 4 5 2 3

        """,
    }
  })
}

test "in a comparison, notes only apply to the best searches" with scenarios {
  with_tool(() => {
    input = "{goal}// {hardest_moves}\n{hardest}// slide 4 5\n{two_away}"
    expect run_command("- --compare --allowance 1", input: input) == CommandResult {
      stdout: """
            Memory          Visited  Ran out  Groups
             446 B                2        2  1 / 2 / 3 / 4 / 5
           1.7 KiB                2        2  2 3 / 4 5 / 1
           4.3 KiB                2        2  2 3 5 / 1 4
          12.2 KiB                2        2  2 3 4 5 / 1
          26.2 KiB                2        2  1 2 3 4 5

        The best search for each scramble:
        Scramble 1 (line 5): par 21, after 1 position
          {hardest_moves}
        Scramble 2 (line 9): par 2, after 1 position
          slide 4 5

        """,
    }
  })
}

test "a comparison warns of a wrong note once" with scenarios {
  with_tool(() => {
    input = "{goal}// slide 4 5\n{two_away}// slide 9\n1 2 3\n4 . 5\n"
    expect run_command("- --compare --allowance 1", input: input) == CommandResult {
      exit_code: 3,
      stderr: warning(8),
      stdout: """
            Memory          Visited  Ran out  Groups
             446 B                2        2  1 / 2 / 3 / 4 / 5
           1.7 KiB                2        2  2 3 / 4 5 / 1
           4.3 KiB                2        2  2 3 5 / 1 4
          12.2 KiB                2        2  2 3 4 5 / 1
          26.2 KiB                2        2  1 2 3 4 5

        The best search for each scramble:
        Scramble 1 (line 5): par 2, after 1 position
          slide 4 5
        Scramble 2 (line 9): ran out of allowance after 1 position, so par is 1 or more

        """,
    }
  })
}
