// The text that the command prints.
import ./board { Board, Position, Tile }
import ./haul { Haul }
import ./maker { ParEnding }
import ./plan { Misfit, Plan }
import ./puzzle { Scramble }
import ./ruling { Ruling }
import ./solver { Answer }
import ./tables { Grouping }

pub fn for_plan(board: Board, chosen: Plan) -> Text {
  "Groups: {for_groups(board, chosen.groups)}\nMemory: {for_bytes(chosen.bytes)}\n"
}

pub fn for_ruling(board: Board, number: Int, scramble: Scramble, ruling: Ruling) -> Text {
  visited = ruling.answer.visited.with_noun("position")
  verdict = match ruling.answer.verdict {
    :solved(moves) if moves.is_empty() => "par 0, since it's the goal"
    :solved(moves) => "par {moves.size}, after {visited}\n  slide {for_tiles(board, moves)}"
    :ran_out(at_least) => "ran out of allowance after {visited}, so par is "
      + match ruling.longer_solution {
        none => "{at_least} or more"
        some(moves) => "from {at_least} to {moves.size}\n  slide {for_tiles(board, moves)}"
      }
    :impossible(obstacle) => "impossible, because {obstacle.message(board)}"
  }

  "Scramble {number} (line {scramble.line}): {verdict}"
}

// A note is on the line directly above its scramble.
pub fn for_wrong_note(scramble: Scramble) -> Text {
  "line {scramble.line - 1}: this note doesn't solve its scramble, so it isn't used"
}

pub fn for_made(board: Board, scramble: Position, solution: [Tile]) -> Text {
  "// par {solution.size}: slide {for_tiles(board, solution)}\n{puzzle.draw(board, scramble)}"
}

pub fn for_shortfall(haul: Haul, count: Size, ending: ParEnding) -> Text? {
  reason = match ending {
    :all_made => return none
    :no_more => "and there are no more"
    :ran_out => "then ran out of allowance"
  }

  "// par {haul.par}: made {haul.solutions.size} of {count}, {reason}"
}

pub fn comparison_heading() -> Text { columns("Memory", "Visited", "Ran out", "Groups") }

pub fn comparison_row(board: Board, tried: Plan, answers: [Answer]) -> Text {
  columns(
    for_bytes(tried.bytes),
    answers.sum(answer => answer.visited).with_commas(),
    "{answers.count(answer => answer.verdict is :ran_out(_))}",
    for_groups(board, tried.groups),
  )
}

// The widths are fixed, so that each row can be printed as soon as it's known.
fn columns(memory: Str, visited: Str, ran_out: Str, groups: Str) -> Text {
  "{memory.pad_start(10)}  {visited.pad_start(15)}  {ran_out.pad_start(7)}  {groups}"
}

fn for_groups(board: Board, groups: Grouping) -> Text {
  groups.map(group => for_tiles(board, group)).join(" / ")
}

fn for_tiles(board: Board, tiles: [Tile]) -> Text {
  tiles.map(tile => "{board.numbers[tile]}").join(" ")
}

// It rounds up, so a limit of the size that's shown is enough.
fn for_bytes(bytes: Int) -> Text {
  for (unit, name) in [(1 << 30, "GiB"), (1 << 20, "MiB"), (1 << 10, "KiB")] {
    if bytes < unit { continue }
    tenths = bytes / unit * 10 + (bytes % unit * 10).ceil_div(unit)
    return "{tenths / 10}.{tenths % 10} {name}"
  }

  "{bytes} B"
}

pub fn for_misfit(misfit: Misfit) -> Text {
  match misfit {
    :needs_at_least(bytes) => "the tables need at least {for_bytes(bytes)}, which is over --memory"
    :too_many_shapes(size) => "a group of {size} has too many placements on this board to index"
  }
}
