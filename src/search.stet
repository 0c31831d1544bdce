// A depth-first search with a rising limit (IDA*).
//
// Each pass tries every line of play whose moves so far, plus the estimate of the rest, stay within
// the limit. The estimate is never too high, so a pass that finds nothing proves that no solution
// is that short. Every move changes the estimate by exactly one, so the limit rises by two.
//
// A pass is shared among a crew of searchers. They work in rounds, on all cores, and between rounds
// they hand untried moves to new searchers. Nothing depends on timing or on the number of cores.
import ./board { Board, Cell, Position, Tile, direction_count, opposite }
import ./database { Standing }
import ./routes { Routes, State }
import ./tables { Tables }

// How many positions a search may visit. It visits one each time that it makes an estimate.
pub type Allowance = Int where it >= 1, "has to be at least 1"

// A search can't tell that a scramble is impossible, so that isn't one of its endings.
pub type Ending = found(List<Tile>) | ran_out(at_least: Size)

pub data Report { ending: Ending, visited: Int }

const crew_size = 32

// The scramble has to be solvable, or else the databases say nothing about it. Each searcher may
// visit `turn_size` positions in a round.
pub fn shortest(
  board: Board,
  routes: Routes,
  tables: Tables,
  scramble: Position,
  allowance: Allowance,
  turn_size: Int = 20_000,
) -> Report {
  require turn_size >= direction_count

  start = Searcher.new(board, tables, scramble)
  if start.estimate == 0 { return Report { ending: :found([]), visited: 1 } }

  var limit = start.estimate, crew: List<Searcher> = [start], visited = 1
  while visited < allowance {
    left = allowance - visited
    crew.parallel_each((at, edit searcher) => {
      // It works on a copy, since the crew's small lists share cache lines, which cores fight over.
      var own = copy searcher
      own.take_turn(board, routes, tables, limit, (left - at * turn_size).clamp(0, turn_size))
      searcher = own
    })

    visited += crew.sum(searcher => searcher.visited)
    if crew.first_where(searcher => searcher.estimate == 0) is some(winner) {
      return Report { ending: :found(winner.steps.map(step => step.tile)), visited }
    }

    crew.retain(searcher => not searcher.is_done)
    share_work(tables, edit crew)
    if crew.is_empty() {
      limit += 2
      crew.push(start)
    }
  }

  Report { ending: :ran_out(limit), visited }
}

// Fills the crew, using the untried moves that are nearest the start, as they have the most work.
fn share_work(tables: Tables, edit crew: List<Searcher>) {
  while crew.size < crew_size {
    donor = crew.find_min_by(searcher => searcher.candidates.first()?.depth else Int.max_value())
      else return
    if crew[donor].candidates.is_empty() { return }
    recruit = crew[donor].split(tables)
    crew.push(recruit)
  }
}

// A move that's within the limit, and that hasn't been made yet.
data Candidate { depth: Size, from: Cell, route: State, estimate: Int, standing: Standing }

// A move on the current line of play, with what's needed to take it back.
data Step { tile: Tile, to: Cell, group: Size, standing_before: Standing }

// It keeps its own stacks, since a solution on a long, thin board can be deeper than a thread's.
// Between turns, it stands at a position whose moves it has yet to estimate.
type Searcher {
  position: Position,  // What it has on the gap's cell is stale.
  gap: Cell,
  route: State,
  estimate: Int,
  standings: List<Standing>,  // By group.
  steps: List<Step> = [],
  candidates: List<Candidate> = [],
  visited: Int = 0,  // In its latest turn.
  is_done: Bool = false,
}

fn Searcher.new(board: Board, tables: Tables, scramble: Position) -> Searcher {
  gap = scramble.find(board.gap) else panic("a position has a gap")
  standings = tables.standings(board, scramble)
  Searcher {
    position: scramble,
    gap,
    route: gap,
    estimate: standings.sum(standing => standing.moves),
    standings,
  }
}

// Gives its earliest untried move to a new searcher.
fn Searcher.split(edit self, tables: Tables) -> Searcher {
  candidate = @candidates.remove(0)
  var recruit = Searcher { ..self, candidates: [] }
  recruit.make_move(tables, candidate)
  recruit
}

// Searches until it reaches the goal, has nothing left to try, or has visited `quota` positions.
fn Searcher.take_turn(
  edit self,
  board: Board,
  routes: Routes,
  tables: Tables,
  limit: Int,
  quota: Int,
) {
  @visited = 0
  while @estimate != 0 and @add_candidates(board, routes, tables, limit, quota) {
    candidate = @candidates.pop() else {
      @is_done = true
      return
    }

    @make_move(tables, candidate)
  }
}

// Estimates each move that the routes allow. If the quota runs out first, it adds none of them and
// returns false.
inline fn Searcher.add_candidates(
  edit self,
  board: Board,
  routes: Routes,
  tables: Tables,
  limit: Int,
  quota: Int,
) -> Bool {
  (depth, earlier_candidates) = (@steps.size, @candidates.size)

  // The routes favor the first directions, so those go on top.
  for direction, neighbor in reverse board.neighbors[@gap] {
    from = neighbor else continue
    route = routes.after_move(@route, direction) else continue
    if @visited >= quota {
      @candidates.truncate(earlier_candidates)
      return false
    }

    @visited += 1
    seat = tables.seats[@position[from]]
    before = @standings[seat.group]
    standing = tables.database(seat.group).after_move(before, seat.member, opposite(direction))
    estimate = @estimate + standing.moves - before.moves
    if depth + 1 + estimate <= limit {
      @candidates.push(Candidate { depth, from, route, estimate, standing })
    }
  }

  true
}

// Goes back to where the candidate was found, and makes it.
inline fn Searcher.make_move(edit self, tables: Tables, move: Candidate) {
  @take_back_to(move.depth)
  tile = @position[move.from]
  group = tables.seats[tile].group
  @steps.push(Step { tile, to: @gap, group, standing_before: @standings[group] })
  @standings[group] = move.standing
  @position[@gap] = tile
  (@route, @gap, @estimate) = (move.route, move.from, move.estimate)
}

inline fn Searcher.take_back_to(edit self, depth: Size) {
  while @steps.size > depth and @steps.pop() is some(step) {
    @standings[step.group] = step.standing_before
    @position[@gap] = step.tile
    @gap = step.to
  }
}
