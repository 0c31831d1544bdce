import ./board { Position }
import ./model { board_of, random_board, true_pars }

// Follows every route that's allowed, and returns the positions that are reached in each number of
// moves. A position is listed once for each route to it.
fn positions_by_moves(board: Board, routes: Routes, max_moves: Int) -> List<List<Position>> {
  var ends: List<(Position, State)> = [(board.goal(), board.gap)], all = List<List<Position>>()
  for _ in 0..=max_moves {
    all.push(ends.map(((position, _)) => position))
    var next = List<(Position, State)>()
    for (position, state) in ends {
      gap = position.find(board.gap) else panic("there's a gap")
      for direction in 0..direction_count {
        after = routes.after_move(state, direction) else continue
        var moved = copy position
        moved.swap(gap, board.neighbors[gap][direction] else panic("a wall is barred"))
        next.push((moved, after))
      }
    }

    ends = next
  }

  all
}

type CellCount = Int where 1 <= it <= 10
type Effort = Int where 0 <= it <= 3000

test "each position keeps a shortest route" (seed: Int, cells: CellCount, effort: Effort) {
  board = random_board(seed, cells)
  reached = positions_by_moves(board, Routes.new(board, effort), 12).map(level => Set.of(level))
  for position, par in true_pars(board, max_par: 12) { expect reached[par].has(position) }
}

test "as far as it looked, each position keeps only one route" {
  board = board_of("1 2 3/4 5 6/7 8 .")
  reached = positions_by_moves(board, Routes.new(board, 20_000), 11).flatten()
  expect reached.size == true_pars(board, max_par: 11).size
}

test "on a large board, it only bars taking a move back" {
  row = List.filled_by(39, at => "{at + 1} ").join("")
  board = board_of("{row}./40 41")
  routes = Routes.new(board)
  after_left = routes.after_move(1, 1) else panic("it's allowed")
  expect routes.after_move(after_left, 2) is none and routes.after_move(after_left, 3) is not none
}

test "it bars fewer repeats if it would have too many moves" {
  board = board_of("1 2 3/4 5 6/7 8 .")
  expect Routes.new(board, 20_000).state_count() > 300
  expect Routes.new(board, 20_000, max_moves: 300).state_count() is 100..300
}
