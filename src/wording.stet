// The text that the command prints.
import ./board { Board, Tile }
import ./plan { Misfit }
import ./puzzle { Scramble }
import ./solver { Answer }
import ./tables { Grouping }

pub fn for_answer(board: Board, number: Int, scramble: Scramble, answer: Answer) -> Text {
  visited =
    "{answer.visited.with_commas()} {if answer.visited == 1 { "position" } else { "positions" }}"
  verdict = match answer.verdict {
    :solved(moves) if moves.is_empty() => "par 0, since it's the goal"
    :solved(moves) => "par {moves.size}, after {visited}\n  slide {for_tiles(board, moves)}"
    :ran_out(at_least) => "ran out of allowance after {visited}, so par is {at_least} or more"
    :impossible(obstacle) => "impossible, because {obstacle.message(board)}"
  }

  "Scramble {number} (line {scramble.line}): {verdict}"
}

pub fn for_groups(board: Board, groups: Grouping) -> Text {
  groups.map(group => for_tiles(board, group)).join(" / ")
}

fn for_tiles(board: Board, tiles: [Tile]) -> Text {
  tiles.map(tile => "{board.numbers[tile]}").join(" ")
}

// It rounds up, so a limit of the size that's shown is enough.
pub fn for_bytes(bytes: Int) -> Text {
  for (unit, name) in [(1 << 30, "GiB"), (1 << 20, "MiB"), (1 << 10, "KiB")] {
    if bytes < unit { continue }
    tenths = bytes / unit * 10 + (bytes % unit * 10).ceil_div(unit)
    return "{tenths / 10}.{tenths % 10} {name}"
  }

  "{bytes} B"
}

pub fn for_misfit(misfit: Misfit) -> Text {
  match misfit {
    :needs_at_least(bytes) => "the tables need at least {for_bytes(bytes)}, which is over --memory"
    :too_many_shapes(size) => "a group of {size} has too many placements on this board to index"
  }
}
