// A random walk that tends away from the goal.
//
// Most moves of a plain shuffle are wasted, since there's a shorter way back. So this follows
// several lines of play at once, and after each move it keeps those with the highest estimates,
// give or take a little chance (a beam search).
import random { Rng }
import ./board { Board, Cell, Position, opposite }
import ./database { Standing }
import ./routes { State }
import ./search { Guide }

// The lines that are followed at once hold this many cells in all, which takes about a MiB.
const cells_in_all_lines = 1 << 14

// A point of the estimate is worth this much in a score, and luck adds the rest.
const point = 256

// `width` is how many lines it follows, and `luck` is the most that's added to a score.
pub type Style { width: Size, luck: Int }

// A move that falls is two points behind one that rises, so it's seldom ahead.
pub fn Style.guided(board: Board, width: Size) -> Style {
  Style { width: min(width, cells_in_all_lines.ceil_div(board.cell_count())), luck: 5 * point / 2 }
}

// This reaches the positions that the tables think little of.
pub fn Style.blind() -> Style { Style { width: 1, luck: 1000 * point } }

data Line { position: Position, route: State, standings: List<Standing>, estimate: Int }

data Step { line: Size, from: Cell, route: State, standing: Standing, estimate: Int, score: Int }

pub data Walk { end: Position, visited: Int }

// Makes `move_count` moves, or fewer if all its lines come to dead ends or the quota runs out.
pub fn away(
  guide: Guide,
  start: Position,
  move_count: Size,
  style: Style,
  quota: Int,
  edit rng: Rng,
) -> Walk {
  require quota >= 1

  standings = guide.tables.standings(guide.board, start)
  route = guide.board.gap_in(start)
  var lines: List<Line> = [
    Line { position: start, route, estimate: standings.sum(standing => standing.moves), standings },
  ]

  var steps = List<Step>(), visited = 1
  for _ in 0..move_count {
    steps.clear()
    for at, line in lines { line.add_steps(guide, at, style.luck, edit rng, edit steps) }
    steps.truncate(quota - visited)
    if steps.is_empty() { break }

    visited += steps.size
    steps.sort_by_int(step => -step.score)
    lines = steps.first_items(style.width).map(step => lines[step.line].after(guide, step))
  }

  Walk { end: lines[0].position, visited }
}

fn Line.add_steps(
  self,
  guide: Guide,
  line: Size,
  luck: Int,
  edit rng: Rng,
  edit steps: List<Step>,
) {
  for direction, neighbor in guide.board.neighbors[guide.routes.gap_in(@route)] {
    from = neighbor else continue
    route = guide.routes.after_move(@route, direction) else continue
    seat = guide.tables.seats[@position[from]]
    before = @standings[seat.group]
    standing = guide.tables.after_move(seat, before, opposite(direction))
    estimate = @estimate + standing.moves - before.moves
    steps.push(Step {
      line,
      from,
      route,
      standing,
      estimate,
      score: estimate * point + rng.below(luck),
    })
  }
}

fn Line.after(self, guide: Guide, step: Step) -> Line {
  var next = Line { ..self, route: step.route, estimate: step.estimate }
  next.standings[guide.tables.seats[@position[step.from]].group] = step.standing
  next.position.swap(guide.routes.gap_in(@route), step.from)
  next
}
