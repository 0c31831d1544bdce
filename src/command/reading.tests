// How a puzzle file may be laid out. What it may not have is in refusals.tests.
import server/scenarios { CommandResult, run_command, write_file }
import ../main { goal, swapped, two_away, with_tool }

test "a whole drawing may be indented, and so may a comment or a short number" with scenarios {
  (groups, input, memory, answer) = each(
    (
      "1 2 3 / 4 5",
      "    1 2 3\n    4 5 .\n\n1 2 3\n. 4 5\n",
      "4.3 KiB",
      "(line 4): par 2, after 5 positions\n  slide 4 5",
    ),
    (
      "1 2 100 / 200 3 4",
      "  1   2\n100 200   3\n  #   4   .\n\n  1   2\n100 200   3\n  #   .   4\n",
      "6.1 KiB",
      "(line 5): par 1, after 3 positions\n  slide 4",
    ),
    (
      "1 2 / 3 4",
      "# 1 2\n        // the lower row\n 3 4 .\n\n# 1 .\n 3 4 2\n",
      "1006 B",
      "(line 5): par 1, after 3 positions\n  slide 2",
    ),
  )

  with_tool(() => {
    expect run_command("- --groups '{groups}'", input: input)
      == CommandResult { stdout: "Groups: {groups}\nMemory: {memory}\n\nScramble 1 {answer}\n" }
  })
}

test "a goal whose rows end in carriage returns isn't a corridor" with scenarios {
  with_tool(() => {
    expect run_command("- --make 2 --count 3", input: "1 2 3\r4 5 .\r") == CommandResult {
      stdout: "{goal}// par 2: slide 2 3\n1 . 2\n4 5 3\n\n// par 2: slide 2 5\n1 . 3\n4 2 5\n\n"
        + "// par 2: slide 4 5\n1 2 3\n. 4 5\n",
    }

    expect run_command("- --make 6", input: "1 2 3\r4 5 .\r").stdout.contains("// par 6: slide")
  })
}

test "line endings may be mixed" with scenarios {
  with_tool(() => {
    input = "1 2 3\r4 5 .\n\n1 2 .\r4 5 3\r\n\r\n1 2 3\r\r\n. 4 5\r"
    expect run_command("- --groups '1 / 2 / 3 / 4 / 5'", input: input) == CommandResult {
      stdout: """
        Groups: 1 / 2 / 3 / 4 / 5
        Memory: 446 B

        Scramble 1 (line 4): par 1, after 3 positions
          slide 3
        Scramble 2 (line 7): par 2, after 5 positions
          slide 4 5

        """,
    }
  })
}

test "comments and notes go by lines that end in carriage returns" with scenarios {
  with_tool(() => {
    input = "// the goal\r1 2 3\r4 5 .\r\r// slide 4 5\r1 2 3 // an easy one\r. 4 5\r\r"
      + "// slide 5\r\r1 2 3\r4 . 5"
    expect run_command("- --groups '1 / 2 / 3 / 4 / 5' --allowance 1", input: input)
      == CommandResult {
        exit_code: 3,
        stdout: """
          Groups: 1 / 2 / 3 / 4 / 5
          Memory: 446 B

          Scramble 1 (line 6): par 2, after 1 position
            slide 4 5
          Scramble 2 (line 11): ran out of allowance after 1 position, so par is 1 or more

          """,
      }
  })
}

test "a file may start with a byte order mark" with scenarios {
  with_tool(() => {
    write_file("pack.txt", "\u{feff}" + goal + goal + swapped + two_away)
    expect run_command("pack.txt --groups '1 / 2 / 3 / 4 / 5' --allowance 1 --memory 446")
      == CommandResult {
        exit_code: 3,
        stdout: """
          Groups: 1 / 2 / 3 / 4 / 5
          Memory: 446 B

          Scramble 1 (line 4): par 0, since it's the goal
          Scramble 2 (line 7): impossible, because two tiles in tile 1's part of the board are swapped
          Scramble 3 (line 10): ran out of allowance after 1 position, so par is 2 or more

          """,
      }
  })
}
