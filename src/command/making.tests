// Making a pack with --make.
import server/scenarios { CommandResult, run_command }
import ../main { goal, with_tool }

test "it makes scrambles of a par, in order, each below a solution" with scenarios {
  with_tool(() => {
    input = "1 2 3\n4 5 .\n"
    expect run_command("- --make 2 --count 3", input: input) == CommandResult {
      stdout: """
        1 2 3
        4 5 .

        // par 2: slide 2 3
        1 . 2
        4 5 3

        // par 2: slide 2 5
        1 . 3
        4 2 5

        // par 2: slide 4 5
        1 2 3
        . 4 5

        """,
    }
  })
}

test "it draws every wall, and says when there are no more" with scenarios {
  with_tool(() => {
    input = "# 1 2 3\n4 5 6 7 8\n9 10 # 11 12\n13 14 15 16 .\n"
    expect run_command("- --make 1 --count 3", input: input) == CommandResult {
      exit_code: 1,
      stdout: """
         #  1  2  3  #
         4  5  6  7  8
         9 10  # 11 12
        13 14 15 16  .

        // par 1: slide 12
         #  1  2  3  #
         4  5  6  7  8
         9 10  # 11  .
        13 14 15 16 12

        // par 1: slide 16
         #  1  2  3  #
         4  5  6  7  8
         9 10  # 11 12
        13 14 15  . 16

        // par 1: made 2 of 3, and there are no more

        """,
    }
  })
}

test "walls at the top and left are kept, and pars come in the order given" with scenarios {
  with_tool(() => {
    input = "# # # #\n# 9 100 # #\n# 10 . 4\n# #\n"
    expect run_command("- --make 2,1 --count 3 --groups '9 10 / 100 4'", input: input)
      == CommandResult {
        exit_code: 1,
        stdout: """
            #   #   #   #
            #   9 100   #
            #  10   .   4

          // par 2: slide 9 100
            #   #   #   #
            #   .   9   #
            #  10 100   4

          // par 2: slide 9 10
            #   #   #   #
            #   . 100   #
            #   9  10   4

          // par 2: made 2 of 3, and there are no more

          // par 1: slide 100
            #   #   #   #
            #   9   .   #
            #  10 100   4

          // par 1: slide 10
            #   #   #   #
            #   9 100   #
            #   .  10   4

          // par 1: slide 4
            #   #   #   #
            #   9 100   #
            #  10   4   .

          """,
      }
  })
}

test "a par that runs out says so, and exits with 3" with scenarios {
  with_tool(() => {
    input = "1 2 3 4\n5 6 7 8\n9 10 11 12\n13 14 15 .\n"
    expect run_command("- --make 70 --allowance 1 --memory 1M", input: input) == CommandResult {
      exit_code: 3,
      stdout: """
         1  2  3  4
         5  6  7  8
         9 10 11 12
        13 14 15  .

        // par 70: made 0 of 1, then ran out of allowance

        """,
    }
  })
}

test "the file's scrambles aren't made again, and may be impossible" with scenarios {
  with_tool(() => {
    input = "1 2 3\n4 5 .\n\n1 2 3\n4 . 5\n\n2 1 3\n4 5 .\n"
    expect run_command("- --make 22,1 --seed 7", input: input) == CommandResult {
      exit_code: 1,
      stdout: """
        1 2 3
        4 5 .

        // par 22: made 0 of 1, and there are no more

        // par 1: slide 3
        1 2 .
        4 5 3

        """,
    }
  })
}

test "the images of the file's scrambles aren't made" with scenarios {
  with_tool(() => {
    input = "1 2 3\n4 5 6\n7 8 .\n\n8 6 7\n2 5 4\n3 . 1\n\n1 2 3\n4 5 6\n7 . 8\n"
    expect run_command("- --make 31,1", input: input) == CommandResult {
      exit_code: 1,
      stdout: """
        1 2 3
        4 5 6
        7 8 .

        // par 31: made 0 of 1, and there are no more

        // par 1: made 0 of 1, and there are no more

        """,
    }
  })
}

test "making ignores notes" with scenarios {
  with_tool(() => {
    expect run_command("- --make 1", input: "{goal}// par 1: slide 5\n1 2 3\n4 . 5\n")
      == CommandResult { stdout: "{goal}// par 1: slide 3\n1 2 .\n4 5 3\n" }
  })
}

test "the seed is 1 by default, and any other number gives other scrambles" with scenarios {
  with_tool(() => {
    packs = [
      "",
      "--seed 1",
      "--seed 001",
      "--seed 0",
      "--seed 2",
      "--seed 18446744073709551617",
    ].map(seed => run_command("in --make 14 --count 5 {seed}").stdout)
    expect packs[0] == packs[1] == packs[2] and Set.of(packs).size == 4
    expect packs.all(pack => pack.count("// par 14: slide") == 5)
  })
}

test "a seed may start with zeros, and be too large for an Int" with scenarios {
  with_tool(() => {
    expect run_command("- --make 1 --count 2 --seed 0018446744073709551617", input: goal)
      == CommandResult {
        stdout: "{goal}// par 1: slide 3\n1 2 .\n4 5 3\n\n// par 1: slide 5\n1 2 3\n4 . 5\n",
      }
  })
}
