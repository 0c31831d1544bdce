// These tests run the real main on a simulated machine.
import random { Rng }
import server/scenarios { CommandResult, run_command, start_command }
import ./board { Position, Tile }
import ./model { board_of, moves_from, true_pars }

pub const goal = "1 2 3\n4 5 .\n\n"
pub const hardest = "4 5 .\n1 2 3\n\n"
pub const swapped = "2 1 3\n4 5 .\n\n"
pub const two_away = "1 2 3\n. 4 5\n\n"
pub const hardest_moves = "slide 5 4 1 2 4 5 3 4 2 1 5 2 4 3 2 5 1 4 5 2 3"

pub fn with_tool(scene: fn()) {
  scenarios.run(main, autostart: false, files: [("in", goal + hardest)], scene)
}

pub fn warning(line: Int) -> Text {
  "slides: line {line}: this note doesn't solve its scramble, so it isn't used\n"
}

test "it prints a par and a solution for each scramble" with scenarios {
  with_tool(() => {
    expect run_command("-", input: goal + "1 . 2\n4 5 3\n\n" + goal) == CommandResult {
      stdout: """
        Groups: 1 2 3 4 5
        Memory: 26.2 KiB

        Scramble 1 (line 4): par 2, after 5 positions
          slide 2 3
        Scramble 2 (line 7): par 0, since it's the goal

        """,
    }
  })
}

test "less memory gives smaller groups and the same par" with scenarios {
  with_tool(() => {
    result = run_command("in --memory 1K")
    expect result.exit_code == 0
    expect result.stdout.starts_with("Groups: 1 / 2 / 3 / 4 / 5\n")
      and result.stdout.contains("par 21, after")
  })
}

test "an impossible scramble exits with 1, and the others are still solved" with scenarios {
  with_tool(() => {
    result = run_command("-", input: goal + swapped + hardest)
    expect result.exit_code == 1
    expect result.stdout.lines()[3]
      == "Scramble 1 (line 4): impossible, because two tiles in tile 1's part of the board are swapped"
    expect result.stdout.lines()[4].starts_with("Scramble 2 (line 7): par 21, after")
  })
}

test "a search that runs out says so, and exits with 3" with scenarios {
  with_tool(() => {
    result = run_command("- --allowance 5", input: goal + hardest + swapped)
    expect result.exit_code == 3
    expect result.stdout.lines()[3]
      == "Scramble 1 (line 4): ran out of allowance after 5 positions, so par is 21 or more"
  })
}

test "a reader that goes away ends the tool with 141" with scenarios {
  with_tool(() => {
    process = start_command("in")
    process.close_output()
    expect process.wait_for_exit(1m) == 141
  })
}

test "the designer can choose the groups" with scenarios {
  with_tool(() => {
    result = run_command("in --groups '4 1 / 2 3 5'")
    expect result.stdout.starts_with("Groups: 1 4 / 2 3 5\n") and result.stdout.contains("par 21,")
  })
}

// It's for a board of two rows and no walls.
fn drawing_of(board: Board, position: Position) -> Text {
  cells = position.map(tile => if tile == board.gap { "." } else { "{board.numbers[tile]}" })
  cells.chunks(cells.size / 2).map(row => row.join(" ") + "\n").join("") + "\n"
}

fn expect_replays(board: Board, scramble: Position, line: Str, par: Int) {
  numbers = line.trim_prefix("  slide ").words().map(word => word.to_int())
  var position = copy scramble
  for number in numbers {
    move = moves_from(board, position).first_where(((tile, _)) => board.numbers[tile] == number)
    position = (move else panic("each move is legal")).1
  }

  expect numbers.size == par and position == board.goal()
}

// The pack is longer than the first lot that's printed.
test "all that it prints of a pack is true, and is beside the right scramble" with scenarios {
  options = each("", "-m 1K", "-m 1K -a 60", "--compare -m 2K", "--compare -m 2K -a 60")
  board = board_of("7 . 30/2 11 5")
  pars = true_pars(board)
  var rng = random.new(1), scrambles = List.filled(40, board.goal())
  for edit scramble in scrambles { rng.shuffle(edit scramble) }

  with_tool(() => {
    input = ([board.goal()] + scrambles).map(position => drawing_of(board, position)).join("")
    output = run_command("- {options}", input: input).stdout
    lines = output.lines()
    expect output.contains("ran out") == options.contains("-a")
    for at, scramble in scrambles {
      heading = "Scramble {at + 1} (line {3 * at + 4}): "
      found = lines.find_where(line => line.starts_with(heading)) else panic("each is answered")
      verdict = lines[found].trim_prefix(heading)
      match pars.get(scramble) {
        none => expect verdict.starts_with("impossible")
        some(par) => if verdict.cut_text("so par is ") is (_, some(bound)) {
          expect bound.trim_suffix(" or more").to_int() is some(at_least) and at_least <= par
        } else {
          expect verdict.starts_with("par {par},")
          if par > 0 { expect_replays(board, scramble, lines[found + 1], par) }
        }
      }
    }
  })
}

// Returns a shortest solution, or none if there's no solution.
fn descend(board: Board, pars: Map<Position, Int>, scramble: Position) -> List<Tile>? {
  var position = copy scramble, tiles = List<Tile>()
  for left in reverse 0..try pars.get(scramble) {
    move = moves_from(board, position).first_where(((_, next)) => pars[next] == left)
      else panic("some move leads nearer")
    tiles.push(move.0)
    position = move.1
  }

  tiles
}

// Returns each scramble's answer, without the word "Scramble".
fn answers_in(output: Str) -> List<Text> {
  output.split_text("\nScramble ").map(part => "{part.trim_end()}")[1..]
}

// A scramble that can be solved gets a shortest solution, a longer one or one that stops short.
test "notes change just the answers that ran out, and only to true ones" with scenarios {
  options = each("", "-m 1K -a 1", "-m 1K -a 60", "--compare -m 2K -a 1", "--compare -m 2K -a 60")
  board = board_of("7 . 30/2 11 5")
  pars = true_pars(board)
  var rng = random.new(1), scrambles = List.filled(120, board.goal())
  for edit scramble in scrambles { rng.shuffle(edit scramble) }
  scrambles.retain(scramble => scramble != board.goal())

  var plain = drawing_of(board, board.goal()), noted = copy plain
  var solutions = List<(Int, Text)?>()
  for at, scramble in scrambles {
    shortest = descend(board, pars, scramble)
    tiles = match shortest {
      none => [0, 3]
      some(own) if at % 3 == 0 => own
      some(own) if at % 3 == 1 => [own[0], own[0]] + own
      some(own) => own[..own.size - 1]
    }

    moves = "slide " + tiles.map(tile => "{board.numbers[tile]}").join(" ")
    plain.add("//\n{drawing_of(board, scramble)}")
    noted.add("// {moves}\n{drawing_of(board, scramble)}")
    solutions.push(if shortest is not none and at % 3 != 2 { (tiles.size, moves) } else { none })
  }

  with_tool(() => {
    before = run_command("- {options}", input: plain).stdout
    after = run_command("- {options}", input: noted).stdout
    expect after.cut_text("Scramble").0 == before.cut_text("Scramble").0
    (searched, answers) = (answers_in(before), answers_in(after))
    expect answers.size == scrambles.size
    var ranges = 0, settled = 0
    for at, answer in answers {
      (heading, shortfall) = searched[at].cut_text("ran out of allowance after ")
      (some(rest), some((length, moves))) = (shortfall, solutions[at]) else {
        expect answer == searched[at]
        continue
      }

      (visited, ending) = rest.cut_text(", so par is ")
      bound = ending?.trim_suffix(" or more").to_int() else panic("there's a bound")
      expect bound <= pars[scrambles[at]] <= length
      if length > bound {
        ranges += 1
        expect answer
          == "{searched[at].trim_suffix("{bound} or more")}from {bound} to {length}\n  {moves}"
      } else {
        settled += 1
        expect answer == "{heading}par {pars[scrambles[at]]}, after {visited}\n  {moves}"
      }
    }

    expect (ranges > 0 and settled > 0) == options.contains("-a")
  })
}

// Adds to a solution, to give either a wrong note or a comment that's only like a note.
fn spoiled(solution: Str, is_note: Bool, edit rng: Rng) -> Text {
  label = ["", "par 3: "][rng.below(2)]
  faults = if is_note {
    ["7", "7 7 7", "5", "9", "0", "18446744073709551617"]
  } else {
    ["and it is done", "9 or so", ".", "-7", "// 7"]
  }

  "{label}slide {solution} {faults[rng.below(faults.size)]}"
}

const note_blanks: List<Text> = [" ", "\t", "\u{a0}", " \u{a0}\u{a0}"]

// The tidy file has only the right notes, with plain spaces. Some scrambles are impossible.
test "a note above a search that ran out is used or warned of, and nothing else is" (seed: Int)
    with scenarios {
  options = each("", "-m 1K -a 1", "-m 1K -a 60", "--compare -m 2K -a 60", "--make 9 -m 1K -a 1")
  board = board_of("7 . 30/2 11 5")
  pars = true_pars(board)
  var rng = random.new(seed), scramble = board.goal(), wrong_lines = List<Int>()
  var tidy = "//\n" + drawing_of(board, scramble)
  var messy = "// slide 9\n" + drawing_of(board, scramble)
  for _ in 0..24 {
    rng.shuffle(edit scramble)
    tiles = descend(board, pars, scramble)
    solution = (tiles else [0, 3]).map(tile => "{board.numbers[tile]}").join(" ")
    kind = rng.below(3)
    comment = if kind == 0 { "slide {solution}" } else { spoiled(solution, kind == 1, edit rng) }
    if kind == 1 { wrong_lines.push(messy.count("\n") + 1) }
    tidy.add("// {if kind == 0 { comment } else { "" }}\n{drawing_of(board, scramble)}")
    blank = note_blanks[rng.below(note_blanks.size)]
    messy.add("//{" {comment} ".replace(" ", blank)}\n{drawing_of(board, scramble)}")
  }

  with_tool(() => {
    plain = run_command("- {options}", input: tidy)
    warned = wrong_lines.filter(line => plain.stdout.contains("(line {line + 1}): ran out"))
    expect plain.stderr == ""
    expect run_command("- {options}", input: messy)
      == CommandResult { ..plain, stderr: warned.map(line => warning(line)).join("") }
  })
}
