// A depth-first search with a rising limit (IDA*).
//
// Each pass tries every line of play whose moves so far, plus the estimate of the rest, stay within
// the limit. The estimate is never too high, so a pass that finds nothing proves that no solution
// is that short. Every move changes the estimate by exactly one, so the limit rises by two.
import ./board { Board, Cell, Position, Tile, opposite }
import ./database { Stance }
import ./entries { Detours }
import ./tables { Tables }

// How many positions a search may visit. It visits one each time that it makes an estimate.
pub type Allowance = Int where it >= 1, "has to be at least 1"

// A search can't tell that a scramble is impossible, so that isn't one of its endings.
pub type Ending = found(List<Tile>) | ran_out(at_least: Size)

pub data Report { ending: Ending, visited: Int }

// The scramble has to be solvable, or else the databases say nothing about it.
pub fn shortest(board: Board, tables: Tables, scramble: Position, allowance: Allowance) -> Report {
  var search = Search.new(board, tables, scramble, allowance)
  estimate = tables.estimate(board, scramble)
  var limit = estimate
  loop {
    match search.pass(board, tables, estimate, limit) {
      :at_goal => return Report { ending: :found(search.moves()), visited: search.visited }
      :out_of_allowance => return Report { ending: :ran_out(limit), visited: search.visited }
      :nothing_found => limit += 2
    }
  }
}

// A group's stance, and its entry.
data Standing { stance: Stance, detours: Detours }

// A move that's within the limit, and that hasn't been made yet.
data Candidate { depth: Size, from: Cell, estimate: Int, standing: Standing }

// A move on the current line of play, with what's needed to take it back.
data Step { tile: Tile, to: Cell, group: Size, standing_before: Standing }

// It keeps its own stacks, since a solution on a long, thin board can be deeper than a thread's.
type Search {
  position: Position,  // What it has on the gap's cell is stale.
  gap: Cell,
  standings: List<Standing>,  // By group.
  steps: List<Step> = [],
  candidates: List<Candidate> = [],
  visited: Int = 1,
  allowance: Allowance,
}

type PassEnding = at_goal | nothing_found | out_of_allowance

fn Search.new(board: Board, tables: Tables, scramble: Position, allowance: Allowance) -> Search {
  Search {
    position: scramble,
    gap: scramble.find(board.gap) else panic("a position has a gap"),
    standings: tables.databases.map(each => {
      stance = each.stance_in(board, scramble)
      Standing { stance, detours: each.detours(stance) }
    }),
    allowance,
  }
}

fn Search.moves(self) -> List<Tile> { @steps.map(step => step.tile) }

// A pass that finds nothing ends where it began.
fn Search.pass(edit self, board: Board, tables: Tables, at_start: Int, limit: Int) -> PassEnding {
  var estimate = at_start, last_gap = @gap
  while estimate != 0 {
    if not @add_candidates(board, tables, estimate, limit, last_gap) { return :out_of_allowance }
    candidate = @candidates.pop() else {
      @take_back_to(0)
      return :nothing_found
    }

    @take_back_to(candidate.depth)
    last_gap = @gap
    @make_move(tables, candidate)
    estimate = candidate.estimate
  }

  :at_goal
}

// Estimates each move but the one that would undo the last. Returns false if the allowance ran out.
inline fn Search.add_candidates(
  edit self,
  board: Board,
  tables: Tables,
  estimate: Int,
  limit: Int,
  last_gap: Cell,
) -> Bool {
  depth = @steps.size
  for direction, neighbor in board.neighbors[@gap] {
    from = neighbor else continue
    if from == last_gap { continue }
    if @visited >= @allowance { return false }
    @visited += 1

    seat = tables.seats[@position[from]]
    group = tables.databases[seat.group]
    before = @standings[seat.group]
    stance = group.after_move(before.stance, seat.member, opposite(direction))
    detours = group.detours(stance)
    estimate_after = estimate
      + entries.to_moves(detours, group.walk(seat.member, @gap))
      - entries.to_moves(before.detours, group.walk(seat.member, from))
    if depth + 1 + estimate_after <= limit {
      standing = Standing { stance, detours }
      @candidates.push(Candidate { depth, from, estimate: estimate_after, standing })
    }
  }

  true
}

inline fn Search.make_move(edit self, tables: Tables, move: Candidate) {
  tile = @position[move.from]
  group = tables.seats[tile].group
  @steps.push(Step { tile, to: @gap, group, standing_before: @standings[group] })
  @standings[group] = move.standing
  @position[@gap] = tile
  @gap = move.from
}

inline fn Search.take_back_to(edit self, depth: Size) {
  while @steps.size > depth and @steps.pop() is some(step) {
    @standings[step.group] = step.standing_before
    @position[@gap] = step.tile
    @gap = step.to
  }
}
