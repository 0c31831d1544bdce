// The solution that's noted above a scramble.
import server/scenarios { run_command }
import ../main { goal, hardest, hardest_moves, swapped, two_away, warning, with_tool }

// Solves with single tiles, and gives what's printed below the plan.
fn answers_for(scrambles: Str, options: Str = "--allowance 1", stderr: Str = "") -> (Int, Text) {
  result = run_command("- --groups '1 / 2 / 3 / 4 / 5' {options}", input: goal + scrambles)
  expect result.stderr == stderr
  answers = result.stdout.strip_prefix("Groups: 1 / 2 / 3 / 4 / 5\nMemory: 446 B\n\n")
  (result.exit_code, answers else panic("the plan comes first"))
}

test "a note that's longer than the bound gives a range, and still counts as running out"
    with scenarios {
  with_tool(() => {
    expect answers_for("// slide 4 5 3 3\n{two_away}// par 21: {hardest_moves}\n{hardest}")
      == (
        3,
        """
          Scramble 1 (line 5): ran out of allowance after 1 position, so par is from 2 to 4
            slide 4 5 3 3
          Scramble 2 (line 9): ran out of allowance after 1 position, so par is from 5 to 21
            {hardest_moves}

          """,
      )
  })
}

test "a note that meets the bound settles the par" with scenarios {
  with_tool(() => {
    input = "// par 2: slide 4 5\n{two_away}// the first level\n  //slide   5  \n1 2 3\n4 . 5\n"
    expect answers_for(input)
      == (
        0,
        """
          Scramble 1 (line 5): par 2, after 1 position
            slide 4 5
          Scramble 2 (line 10): par 1, after 1 position
            slide 5

          """,
      )

    expect answers_for("// par 9: slide 4 5\n" + two_away + swapped)
      == (
        1,
        """
          Scramble 1 (line 5): par 2, after 1 position
            slide 4 5
          Scramble 2 (line 8): impossible, because two tiles in tile 1's part of the board are swapped

          """,
      )
  })
}

test "a search that finishes takes no notice of a note" with scenarios {
  moves = each("4 5 3 3", "4 5", "4", "9")
  with_tool(() => {
    expect answers_for("// par 4: slide {moves}\n{two_away}", options: "")
      == (0, "Scramble 1 (line 5): par 2, after 5 positions\n  slide 4 5\n")
  })
}

test "a note is alone on the line directly above the first row" with scenarios {
  with_tool(() => {
    input = "// slide 4 5\n\n{two_away}// slide 4 5\n// an easy one\n{two_away}"
      + "1 2 3 // slide 4 5\n. 4 5\n\n// slide 4 5 and it is done\n{two_away}"
    expect answers_for(input)
      == (
        3,
        """
          Scramble 1 (line 6): ran out of allowance after 1 position, so par is 2 or more
          Scramble 2 (line 11): ran out of allowance after 1 position, so par is 2 or more
          Scramble 3 (line 14): ran out of allowance after 1 position, so par is 2 or more
          Scramble 4 (line 18): ran out of allowance after 1 position, so par is 2 or more

          """,
      )
  })
}

test "a no-break space is a blank in a note" with scenarios {
  with_tool(() => {
    expect answers_for("//\u{a0}par\u{a0}2:\u{a0}slide 4\u{a0}5\u{a0}\n{two_away}")
      == (0, "Scramble 1 (line 5): par 2, after 1 position\n  slide 4 5\n")
  })
}

test "a note that doesn't solve its scramble isn't used, and gets a warning" with scenarios {
  moves = each("4", "5 4", "4 4", "4 5 3", "4 5 3 2", "4 9")
  with_tool(() => {
    expect answers_for(
      "// slide {moves}\n{two_away}// slide {moves}\n{swapped}",
      stderr: warning(4),
    )
      == (
        3,
        """
          Scramble 1 (line 5): ran out of allowance after 1 position, so par is 2 or more
          Scramble 2 (line 9): impossible, because two tiles in tile 1's part of the board are swapped

          """,
      )

    expect answers_for("// par 2: slide 4 5\n1 2 3\n4 . 5\n", stderr: warning(4))
      == (3, "Scramble 1 (line 5): ran out of allowance after 1 position, so par is 1 or more\n")
  })
}

test "a comment is a note by its form, whatever its numbers are" with scenarios {
  with_tool(() => {
    input = "// slide 4 .\n{two_away}// slide 0\n1 2 3\n4 . 5\n\n// slide 004 05\n{two_away}"
    expect answers_for(input, stderr: warning(8))
      == (
        3,
        """
          Scramble 1 (line 5): ran out of allowance after 1 position, so par is 2 or more
          Scramble 2 (line 9): ran out of allowance after 1 position, so par is 1 or more
          Scramble 3 (line 13): par 2, after 1 position
            slide 4 5

          """,
      )
  })
}
