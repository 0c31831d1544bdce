// A searcher that visits one position at a time. It works on any board and with any tables, but
// doesn't use a mirror.
import ./board { Board, Cell, Position, Tile, opposite }
import ./crew { Turn }
import ./database { Standing }
import ./routes { Routes, State }
import ./start { Start }
import ./tables { Tables }

// A move that's within the limit, and that hasn't been made yet.
data Candidate { depth: Size, from: Cell, route: State, estimate: Int, standing: Standing }

// A move on the current line of play, with what's needed to take it back.
data Step { tile: Tile, to: Cell, group: Size, standing_before: Standing }

// It keeps its own stacks, since a solution on a long, thin board can be deeper than a thread's.
// Between turns, it stands at a position whose moves it has yet to estimate.
pub type Searcher {
  position: Position,  // What it has on the gap's cell is stale.
  gap: Cell,
  route: State,
  estimate: Int,
  limit: Int,
  standings: List<Standing>,  // By group.
  steps: List<Step> = [],
  candidates: List<Candidate> = [],
}

pub fn Searcher.new(start: Start, limit: Int) -> Searcher {
  view = start.views[0]
  Searcher {
    position: view.position,
    gap: view.gap,
    route: start.route,
    estimate: view.estimate(),
    limit,
    standings: view.standings,
  }
}

pub fn Searcher.moves(self) -> List<Tile> { @steps.map(step => step.tile) }

// The untried moves that are nearest the start have the most work.
pub fn Searcher.spare_work(self) -> Int? { @candidates.first().map(candidate => -candidate.depth) }

// Gives its earliest untried move to a new searcher.
pub fn Searcher.split(edit self, tables: Tables) -> Searcher {
  candidate = @candidates.remove(0)
  var recruit = Searcher { ..self, candidates: [] }
  recruit.make_move(tables, candidate)
  recruit
}

// Searches until it reaches the goal, has nothing left to try, or has visited `quota` positions.
pub fn Searcher.take_turn(
  edit self,
  board: Board,
  routes: Routes,
  tables: Tables,
  quota: Int,
) -> Turn {
  var visited = 0
  while @estimate != 0 {
    if not @add_candidates(board, routes, tables, quota, edit visited) {
      return Turn { visited, outcome: :paused }
    }

    candidate = @candidates.pop() else return Turn { visited, outcome: :exhausted }
    @make_move(tables, candidate)
  }

  Turn { visited, outcome: :found }
}

// Estimates each move that the routes allow. If the quota runs out first, it adds none of them and
// returns false.
inline fn Searcher.add_candidates(
  edit self,
  board: Board,
  routes: Routes,
  tables: Tables,
  quota: Int,
  edit visited: Int,
) -> Bool {
  (depth, earlier_candidates) = (@steps.size, @candidates.size)

  // The routes favor the first directions, so those go on top.
  for direction, neighbor in reverse board.neighbors[@gap] {
    from = neighbor else continue
    route = routes.after_move(@route, direction) else continue
    if visited >= quota {
      @candidates.truncate(earlier_candidates)
      return false
    }

    visited += 1
    seat = tables.seats[@position[from]]
    before = @standings[seat.group]
    standing = tables.after_move(seat, before, opposite(direction))
    estimate = @estimate + standing.moves - before.moves
    if depth + 1 + estimate <= @limit {
      @candidates.push(Candidate { depth, from, route, estimate, standing })
    }
  }

  true
}

// Goes back to where the candidate was found, and makes it.
inline fn Searcher.make_move(edit self, tables: Tables, move: Candidate) {
  @take_back_to(move.depth)
  tile = @position[move.from]
  group = tables.seats[tile].group
  @steps.push(Step { tile, to: @gap, group, standing_before: @standings[group] })
  @standings[group] = move.standing
  @position[@gap] = tile
  (@route, @gap, @estimate) = (move.route, move.from, move.estimate)
}

inline fn Searcher.take_back_to(edit self, depth: Size) {
  while @steps.size > depth and @steps.pop() is some(step) {
    @standings[step.group] = step.standing_before
    @position[@gap] = step.tile
    @gap = step.to
  }
}
