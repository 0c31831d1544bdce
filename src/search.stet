// A depth-first search with a rising limit (IDA*).
//
// Each pass tries every line of play whose moves so far, plus the estimate of the rest, stay within
// the limit. The estimate is never too high, so a pass that finds nothing proves that no solution
// is that short. Every move changes the estimate by exactly one, so the limit rises by two.
//
// Few of a pass's positions are near the goal, but that's where most solutions make their last move
// against the estimate. So a wide searcher follows lines that are two moves over the limit there.
// If that finds a *runner-up*, and the pass finds nothing shorter, the next pass isn't needed.
import ./board { Board, Cell, Position, Tile, direction_count }
import ./crew
import ./layout { Layout }
import ./mirror { Mirror }
import ./narrow
import ./routes { Routes, State }
import ./start { Start }
import ./tables { Tables }
import ./wide

// How many positions a search may visit. It visits one each time that it makes an estimate.
pub type Allowance = Int where it >= 1, "has to be at least 1"

// A search can't tell that a scramble is impossible, so that isn't one of its endings.
pub type SearchEnding = found(List<Tile>) | ran_out(at_least: Size)

pub data Report { ending: SearchEnding, visited: Int }

// All that a search reads.
pub data Guide {
  board: read Board,
  routes: read Routes,
  tables: read Tables,
  layout: Layout?,  // With none, it visits one position at a time.
}

pub fn Guide.new(board: Board, routes: Routes, tables: Tables) -> Guide {
  Guide { board, routes, tables, layout: layout.find(board, routes, tables) }
}

// The scramble has to be solvable, or else the databases say nothing about it. Each searcher may
// visit `turn_size` positions in a round.
pub fn shortest(
  guide: Guide,
  scramble: Position,
  allowance: Allowance,
  turn_size: Int = 50_000,
) -> Report {
  require turn_size >= direction_count

  // No solution is shorter than the one that's found, or than the bound that's given.
  claim every path: List<Cell> {
    if guide.board.is_solved_by(scramble, path) and guide.is_thorough(scramble, path.size) {
      match result.ending {
        :found(moves) => moves.size <= path.size
        :ran_out(at_least) => at_least <= path.size
      }
    }
  }

  start = guide.start_at(scramble)
  var limit = start.estimate(), visited = 1
  if limit == 0 { return Report { ending: :found([]), visited } }

  // Otherwise the limit would step over the par.
  if limit % 2 != guide.board.parity_of(scramble) { panic("the estimate has a solution's parity") }
  loop {
    invariant limit % 2 == guide.board.parity_of(scramble)
    invariant every path: List<Cell> {
      if guide.board.is_solved_by(scramble, path) and guide.is_thorough(scramble, path.size) {
        limit <= path.size
      }
    }

    pass = guide.run_pass(start, limit, limit / 2, visited, allowance, turn_size)
    visited = pass.visited
    match pass.ending {
      :found(moves) if moves.size == limit => return Report { ending: :found(moves), visited }
      :found(_) => panic("a pass finds a solution of just its limit")
      :ran_out => return Report { ending: :ran_out(limit), visited }
      :exhausted(some(trail)) => return Report {
        ending: :found(guide.retrace(start, trail, limit + 2)),
        visited,
      }
      :exhausted(none) => limit += 2
    }
  }
}

// What the claims on pars take for granted, of a scramble that has a solution of this length: the
// tables never overstate, and a pass with that limit doesn't come to its end without finding one.
// The tests check both.
pub spec fn Guide.is_thorough(self, scramble: Position, length: Size) -> Bool {
  @tables.never_overstate(@board)
    and if @start_at(scramble) returns start {
      every visited: Int {
        every allowance: Int {
          every turn_size: Int {
            if @run_pass(start, length, length / 2, visited, allowance, turn_size) returns pass {
              pass.ending is not :exhausted(_)
            }
          }
        }
      }
    }
}

pub fn Guide.mirror(self) -> Mirror? { (try @layout).mirror() }

fn Guide.start_at(self, position: Position, route: State? = none) -> Start {
  Start.new(@board, @tables, @mirror(), position, route)
}

// The count includes earlier passes.
data Pass { ending: crew.PassEnding<List<Tile>>, visited: Int }

// It looks for a runner-up where the estimate is at most `reach`.
fn Guide.run_pass(
  self,
  start: Start,
  limit: Int,
  reach: Int,
  earlier_visits: Int,
  allowance: Int,
  turn_size: Int,
) -> Pass {
  var visited = earlier_visits
  if @layout is some(packing) and limit <= layout.max_limit {
    ending = crew.run_pass(
      wide.Searcher.new(packing, @tables, start, limit, reach),
      edit visited,
      allowance,
      turn_size,
      (edit searcher, quota, has_runner_up) => {
        if has_runner_up { searcher.keep_to_limit() }
        searcher.take_turn(packing, @tables, quota)
      },
      searcher => searcher.spare_work(),
      (edit searcher) => searcher.split(),
    )

    return Pass { ending: ending.map(winner => @retrace(start, winner.trail, limit)), visited }
  }

  ending = crew.run_pass(
    narrow.Searcher.new(start, limit),
    edit visited,
    allowance,
    turn_size,
    (edit searcher, quota, _) => {
      // It works on a copy, since the crew's small lists share cache lines, which cores fight over.
      var own = copy searcher
      turn = own.take_turn(@board, @routes, @tables, quota)
      searcher = own
      turn
    },
    searcher => searcher.spare_work(),
    (edit searcher) => searcher.split(@tables),
  )

  Pass { ending: ending.map(winner => winner.moves()), visited }
}

// Returns a solution that a wide searcher found. A trail only holds the first of its choices, so it
// looks again from where those lead, which leaves very little to search.
fn Guide.retrace(self, start: Start, first_trail: u32, par: Int) -> List<Tile> {
  claim result.size == par

  packing = @layout else panic("a wide searcher has a layout")
  var moves = List<Tile>()
  var position = copy start.views[0].position
  var route = start.route
  var trail = first_trail
  loop {
    route = wide.follow(@board, @routes, trail, route, par, edit position, edit moves)
    if moves.size == par { return moves }

    rest = @start_at(position, route)
    var searcher = wide.Searcher.new(packing, @tables, rest, par - moves.size, 0)
    turn = searcher.take_turn(packing, @tables, Int.max_value())
    if turn.outcome != :found { panic("the trail leads to the goal") }
    trail = searcher.trail
  }
}
