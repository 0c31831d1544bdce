// These tests run the real main on a simulated machine, and are about solving. Those in command/
// have a file for each of its other subjects.
import server/scenarios { CommandResult, run_command, start_command }

pub const goal = "1 2 3\n4 5 .\n\n"
pub const hardest = "4 5 .\n1 2 3\n\n"
pub const swapped = "2 1 3\n4 5 .\n\n"
pub const two_away = "1 2 3\n. 4 5\n\n"
pub const hardest_moves = "slide 5 4 1 2 4 5 3 4 2 1 5 2 4 3 2 5 1 4 5 2 3"

pub fn with_tool(scene: fn()) {
  scenarios.run(main, autostart: false, files: [("in", goal + hardest)], scene)
}

pub fn warning(line: Int) -> Text {
  "slides: line {line}: this note doesn't solve its scramble, so it isn't used\n"
}

test "it prints a par and a solution for each scramble" with scenarios {
  with_tool(() => {
    expect run_command("-", input: goal + "1 . 2\n4 5 3\n\n" + goal) == CommandResult {
      stdout: """
        Groups: 1 2 3 4 5
        Memory: 26.2 KiB

        Scramble 1 (line 4): par 2, after 5 positions
          slide 2 3
        Scramble 2 (line 7): par 0, since it's the goal

        """,
    }
  })
}

test "less memory gives smaller groups and the same par" with scenarios {
  with_tool(() => {
    result = run_command("in --memory 1K")
    expect result.exit_code == 0
    expect result.stdout.starts_with("Groups: 1 / 2 / 3 / 4 / 5\n")
      and result.stdout.contains("par 21, after")
  })
}

test "an impossible scramble exits with 1, and the others are still solved" with scenarios {
  with_tool(() => {
    result = run_command("-", input: goal + swapped + hardest)
    expect result.exit_code == 1
    expect result.stdout.lines()[3]
      == "Scramble 1 (line 4): impossible, because two tiles in tile 1's part of the board are swapped"
    expect result.stdout.lines()[4].starts_with("Scramble 2 (line 7): par 21, after")
  })
}

test "it says what makes a scramble impossible in a corridor, and on a loop" with scenarios {
  (groups, input, memory, line, reason) = each(
    ("1 / 2", "1 2 .\n\n2 1 .\n", 238, 3, "tile 2 can't get past the others"),
    ("1 / 2 / 3", "1 2\n3 .\n\n2 1\n3 .\n", 282, 4, "the tiles on tile 1's loop are out of order"),
  )

  with_tool(() => {
    expect run_command("- --groups '{groups}'", input: input) == CommandResult {
      exit_code: 1,
      stdout: "Groups: {groups}\nMemory: {memory} B\n\n"
        + "Scramble 1 (line {line}): impossible, because {reason}\n",
    }
  })
}

test "a search that runs out says so, and exits with 3" with scenarios {
  with_tool(() => {
    result = run_command("- --allowance 5", input: goal + hardest + swapped)
    expect result.exit_code == 3
    expect result.stdout.lines()[3]
      == "Scramble 1 (line 4): ran out of allowance after 5 positions, so par is 21 or more"
  })
}

test "a reader that goes away ends the tool with 141" with scenarios {
  with_tool(() => {
    process = start_command("in")
    process.close_output()
    expect process.wait_for_exit(1m) == 141
  })
}

test "the designer can choose the groups" with scenarios {
  with_tool(() => {
    result = run_command("in --groups '4 1 / 2 3 5'")
    expect result.stdout.starts_with("Groups: 1 4 / 2 3 5\n") and result.stdout.contains("par 21,")
  })
}
