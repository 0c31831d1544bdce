import ./board { Position }
import ./model { board_of, grid, random_board, true_pars }

// Follows every route that's allowed, and returns the positions that are reached in each number of
// moves. A position is listed once for each route to it.
fn positions_by_moves(board: Board, routes: Routes, max_moves: Int) -> List<List<Position>> {
  var ends: List<(Position, State)> = [(board.goal(), board.gap)], all = List<List<Position>>()
  for _ in 0..=max_moves {
    all.push(ends.map(((position, _)) => position))
    var next = List<(Position, State)>()
    for (position, state) in ends {
      gap = position.find(board.gap) else panic("there's a gap")
      for direction in 0..direction_count {
        after = routes.after_move(state, direction) else continue
        var moved = copy position
        moved.swap(gap, board.neighbors[gap][direction] else panic("a wall is barred"))
        next.push((moved, after))
      }
    }

    ends = next
  }

  all
}

type CellCount = Int where 1 <= it <= 10
type Effort = Int where 0 <= it <= 3000

test "each position keeps a shortest route" (seed: Int, cells: CellCount, effort: Effort) {
  board = random_board(seed, cells)
  reached = positions_by_moves(board, Routes.new(board, effort), 12).map(level => Set.of(level))
  for position, par in true_pars(board, max_par: 12) { expect reached[par].has(position) }
}

test "as far as repeats were looked for, each position keeps only one route" {
  board = board_of("1 2 3/4 5 6/7 8 .")
  reached = positions_by_moves(board, Routes.new(board, 20_000), 11).flatten()
  expect reached.size == true_pars(board, max_par: 11).size
}

test "on a large board, the routes only bar taking a move back" {
  row = List.filled_by(39, at => "{at + 1} ").join("")
  board = board_of("{row}./40 41")
  routes = Routes.new(board)
  after_left = routes.after_move(1, 1) else panic("it's allowed")
  expect routes.after_move(after_left, 2) is none and routes.after_move(after_left, 3) is not none
}

test "the routes bar fewer repeats if they would have too many moves" {
  board = board_of("1 2 3/4 5 6/7 8 .")
  expect Routes.new(board, 20_000).state_count() > 300
  expect Routes.new(board, 20_000, max_moves: 300).state_count() is 100..300
}

// The gap's first cell, and the directions that it takes from there.
data Walk { start: Cell, directions: List<Int> }

fn Walk.then(self, direction: Int) -> Walk {
  Walk { ..self, directions: @directions + [direction] }
}

// Returns the cell that each tile began on, and where the gap ends.
fn Walk.outcome(self, board: Board) -> (Position, Cell) {
  var position = board.goal(), gap = @start
  for direction in @directions {
    next = board.neighbors[gap][direction] else panic("a wall is barred")
    position.swap(gap, next)
    gap = next
  }

  (position, gap)
}

// Returns the shortest walk to each state.
fn walks_to_states(board: Board, routes: Routes) -> Map<State, Walk> {
  var walks = Map.of(board.goal(), cell => (cell, Walk { start: cell, directions: [] }))
  var queue = Deque<State>()
  for cell in board.goal() { queue.push_back(cell) }
  while queue.pop_front() is some(state) {
    for direction in 0..direction_count {
      next = routes.after_move(state, direction) else continue
      if walks.has(next) { continue }
      walks[next] = (walks.get(state) else panic("it's been reached")).then(direction)
      queue.push_back(next)
    }
  }

  walks
}

// Returns the first of the shortest walks to each position that's up to `max_moves` away.
fn first_walks(board: Board, start: Cell, max_moves: Int) -> Map<Position, Walk> {
  var firsts = Map.of_pairs([(board.goal(), Walk { start, directions: [] })])
  var level: List<(Position, Cell, Walk)> = [(board.goal(), start, Walk { start, directions: [] })]
  for _ in 0..max_moves {
    for (position, gap, walk) in replace(edit level, []) {
      for direction, neighbor in board.neighbors[gap] {
        from = neighbor else continue
        var next = copy position
        next.swap(gap, from)
        if firsts.has(next) { continue }
        firsts[next] = walk.then(direction)
        level.push((next, from, walk.then(direction)))
      }
    }
  }

  firsts
}

// This covers routes of any length. It shows that a route that's in some state ends in that state's
// walk, and that a move is only barred if an earlier walk does the same as that one and the move.
// So a barred route is never the first of a scramble's shortest solutions.
fn expect_only_repeats_barred(board: Board, routes: Routes) {
  walks = walks_to_states(board, routes)
  var barred_walks = List<Walk>()
  for state, walk in walks {
    gap = walk.outcome(board).1
    expect routes.gap_in(state) == gap
    for direction, neighbor in board.neighbors[gap] {
      longer = walk.then(direction)
      if routes.after_move(state, direction) is some(next) {
        ending = walks.get(next) else panic("it's been reached")
        expect ending.outcome(board).1 == neighbor
        expect longer.directions.last_items(ending.directions.size) == ending.directions
      } else if neighbor is not none {
        barred_walks.push(longer)
      }
    }
  }

  for start, own in barred_walks.group_by(walk => walk.start) {
    firsts = first_walks(board, start, own.map(walk => walk.directions.size).max() else 0)
    for walk in own {
      expect firsts.get(walk.outcome(board).0) is some(first) and first != walk
    }
  }
}

test "with the program's own effort, a route of any length is only barred for a repeat" {
  set_time_limit(120s)
  board = each(
    grid(2, 3),  // It has so few positions that all of them are found.
    grid(4, 4),
    grid(4, 8),
    board_of("# 1 2 3 #/4 5 6 7 8/9 10 # 11 12/13 14 15 16 ."),
    board_of("1 2 3 4 5/6 # . # 7/8 9 10 11 12"),  // Its runs grow as long as they can.
  )

  expect_only_repeats_barred(board, Routes.new(board))
}

type Roomy = Int where 1 <= it <= 36

test "a route is only barred for a repeat on any board, even when the routes are cut down to fit" (
  seed: Int,
  cells: Roomy,
  effort: u16,
  max_moves: u16,
) {
  board = random_board(seed, cells, side: 6)
  expect_only_repeats_barred(board, Routes.new(board, effort, max_moves))
}
