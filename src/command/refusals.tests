// A bad file or option gets one line on standard error, no answers and exit code 2.
import server/scenarios { CommandResult, run_command }
import ../main { goal, two_away, with_tool }

fn refusal(message: Str) -> CommandResult {
  CommandResult { exit_code: 2, stderr: "slides: {message}\n" }
}

test "a file that's missing, has a mistake or has nothing to solve is refused" with scenarios {
  with_tool(() => {
    expect run_command("x") == refusal("\"x\": no such file or folder")
    expect run_command("-", input: goal + "1 2 3\n4 6 .")
      == refusal("line 5: tile 6 isn't in the goal")
    expect run_command("-", input: goal)
      == refusal("line 1: the goal has no scramble after it. Leave a blank line between drawings")
  })
}

test "a file with an indented row is refused" with scenarios {
  (input, line) = each(
    ("  1 2\n3 4 .\n\n  1 .\n3 4 2\n", 1),
    (
      "    1  2  3\n 4  5  6  7  8\n 9 10  # 11 12\n13 14 15 16  .\n\n"
        + "    1  2  3\n 4  5  6  7  8\n 9 10  # 11 12\n13 14 15  . 16\n",
      1,
    ),
    ("1 2 3\n  4 5 .\n\n1 2 3\n  4 . 5\n", 2),
    ("// from a spreadsheet\n1\t2\t3\n\t4\t.\n\n1\t2\t3\n\t.\t4\n", 3),
    ("1 2 3\n4 5 .\n\n1 2 3\n4 . 5\n\n1 2 3\n  . 4 5\n", 8),
    ("1 2 3\r4 5 .\r\r1 2 3\r  4 . 5\r", 5),
    ("1 . # 2\n\n. 1 # 2\n   3\n", 4),  // It's named before the goal's tile that's cut off.
  )

  with_tool(() => {
    expect run_command("-", input: input)
      == refusal("line {line}: this row is indented. Draw each wall on its left as #")
  })
}

test "a no-break space between cells is refused" with scenarios {
  with_tool(() => {
    result = run_command("-", input: "{goal}1 2 3\n. 4\u{a0}5\n")
    expect result.exit_code == 2 and result.stdout == ""
    expect result.stderr.starts_with("slides: line 5: ") and result.stderr.contains("isn't a cell")
  })
}

test "a bad --memory or --allowance is refused" with scenarios {
  with_tool(() => {
    expect run_command("in -m lots") == refusal("--memory has to be a size, such as 64M or 2G")
    expect run_command("in -a 0").exit_code == 2
  })
}

test "tables that don't fit in --memory are refused" with scenarios {
  with_tool(() => {
    expect run_command("in -m 100")
      == refusal("the tables need at least 446 B, which is over --memory")
    expect run_command("- --groups '1 / 2 / 3 / 4 / 5' --memory 445", input: goal + two_away)
      == refusal("the tables need at least 446 B, which is over --memory")
    expect run_command("in -g '1 2 3 4 5' -m 7K")
      == refusal("the tables need at least 26.2 KiB, which is over --memory")
  })
}

test "a bad --groups is refused" with scenarios {
  with_tool(() => {
    expect run_command("in -g '1 2 3 4'") == refusal("--groups: tile 5 isn't in any group")
    expect run_command("- --groups '1 2 3 / 4 5 0'", input: goal + two_away)
      == refusal("--groups: \"0\" isn't one of the tiles")
    expect run_command("in -g 1 -g 2")
      == refusal("more than one --groups needs --compare (see --help)")
  })
}

test "bad options for making are refused" with scenarios {
  with_tool(() => {
    for pars in [
      "2,3,2", "2,02", "0", "1001", "''", "2,", ",2", "2,,3", "'2, 3'", "+2", "-2", "x",
    ] {
      expect run_command("in --make {pars}")
        == refusal("--make takes different pars from 1 to 1,000, with commas between them")
    }

    for seed in ["-1", "1.5", "x", "''"] {
      expect run_command("in --make 2 --seed {seed}")
        == refusal("--seed has to be a whole number from 0")
    }

    for count in ["0", "10001"] {
      expect run_command("in --make 2 --count {count}")
        == refusal("--count: has to be from 1 to 10,000 (see --help)")
    }

    expect run_command("in --make 2 --compare")
      == refusal("--make can't go with --compare (see --help)")
    expect run_command("in --count 1") == refusal("--count needs --make (see --help)")
    expect run_command("in --seed 1") == refusal("--seed needs --make (see --help)")
  })
}
