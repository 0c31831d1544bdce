// Looks for one scramble of a par. A walk proposes it and the solver decides, so what's found here
// can be solved again when it's read back.
import random
import ./board { Board, Cell, Position, Tile }
import ./search { Guide }
import ./solver
import ./walk { Style }

pub data Solved { scramble: Position, solution: List<Tile> }

pub data Climb { found: Solved?, visited: Int }

// A search may visit this many positions for each move of the par, times the effort. One that needs
// more is dropped, since a wider walk ends where the estimate is nearer the par, and searches are
// short.
const visits_per_move = 512

// It holds on to the hardest scramble so far. Each round takes some moves off that one's shortest
// solution, and walks on just far enough to reach the par if no move is wasted.
pub fn to_par(guide: Guide, par: Size, quota: Int, seed: u64) -> Climb {
  claim result.found is not none or result.visited >= quota

  // What it finds has just that par.
  claim if result.found is some(found) {
    found.solution.size == par
      and guide.board.replays_to_goal(found.scramble, found.solution)
      and every path: List<Cell> {
        if guide.board.is_solved_by(found.scramble, path)
            and guide.is_thorough(found.scramble, path.size) {
          par <= path.size
        }
      }
  }

  var best = Solved { scramble: guide.board.goal(), solution: [] }
  var rng = random.new(seed), visited = 0, effort = 1
  while visited < quota {
    // A few moves can improve on the best, and many can get away from one that leads nowhere.
    back = rng.below(best.solution.size + 1) >> rng.below(5)
    start = after_moves(guide.board, best.scramble, best.solution[..back])
    style = if rng.below(4) == 0 { Style.blind() } else { Style.guided(guide.board, effort) }
    move_count = par - best.solution.size + back
    walked = walk.away(guide, start, move_count, style, quota - visited, edit rng)
    visited += walked.visited
    if visited == quota { break }

    answer = solver.solve(guide, walked.end, min(effort * par * visits_per_move, quota - visited))
    visited += answer.visited
    if answer.verdict is :solved(solution) and solution.size >= best.solution.size {
      best = Solved { scramble: walked.end, solution }
      if solution.size == par { return Climb { found: best, visited } }
    }

    // Wide walks tend to end in the same few places, so the effort only grows slowly.
    effort = min(effort + effort.ceil_div(4), visited)
  }

  Climb { found: none, visited }
}

fn after_moves(board: Board, start: Position, moves: [Tile]) -> Position {
  var position = copy start, gap = board.gap_in(start)
  for tile in moves {
    from = position.find(tile) else panic("a position has every tile")
    position.swap(gap, from)
    gap = from
  }

  position
}
