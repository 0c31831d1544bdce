import random
import ./model { board_of, light_effort, random_board, random_grouping, true_pars }

const plenty = 1_000_000_000

// Tries about 40 of the positions, from the nearest to the farthest.
fn expect_shortest(board: Board, tables: Tables, pars: Map<Position, Int>) {
  (routes, positions) = (Routes.new(board, light_effort), pars.keys())
  for back in 0..positions.size by positions.size.ceil_div(40) {
    scramble = positions[positions.size - 1 - back]
    :found(moves) =
      shortest(board, routes, tables, scramble, plenty).ending else panic("it ran out")
    expect moves.size == pars.get(scramble)
    expect board.replays_to_goal(scramble, moves)
  }
}

type CellCount = Int where 1 <= it <= 8

test "its solutions are as short as the model's" (seed: Int, cells: CellCount) {
  board = random_board(seed, cells)
  expect_shortest(board, Tables.new(board, random_grouping(seed, board)), true_pars(board))
}

test "they're still as short when entries are capped" {
  board = board_of("1 2 3 4/5 # 6 7/8 9 . #")
  tables = Tables.new(board, [[0, 1, 2, 3, 4, 5, 7], [6, 8]])
  expect_shortest(board, tables, true_pars(board, max_par: 70))
}

test "with any allowance, it finds the par or gives a true lower bound" {
  board = board_of("1 2 3/4 5 .")
  tables = Tables.new(board, [[0, 1], [2], [3, 4]])
  routes = Routes.new(board, light_effort)
  hardest: Position = [3, 4, 5, 0, 1, 2]
  full = shortest(board, routes, tables, hardest, plenty)
  expect full.ending is :found(moves) and moves.size == 21
  expect shortest(board, routes, tables, hardest, full.visited) == full
  for allowance in 1..full.visited {
    report = shortest(board, routes, tables, hardest, allowance)
    expect report.visited == allowance
    expect report.ending is :ran_out(at_least) and at_least <= 21
  }
}

test "the goal takes no moves and one visit" {
  board = board_of("1 2/3 .")
  expect shortest(board, Routes.new(board), Tables.new(board, [[0, 1, 2]]), board.goal(), 1)
    == Report { ending: :found([]), visited: 1 }
}

type TurnSize = Int where 4 <= it <= 30

// Short turns make even a small search share its work, and stop in the middle of a position.
test "a crew misses nothing, whatever its allowance" (seed: Int, turn_size: TurnSize) {
  board = board_of("1 2 3/4 5 6/# 7 .")
  tables = Tables.new(board, [[0, 1], [2], [3, 4], [5], [6]])
  routes = Routes.new(board, light_effort)
  pars = true_pars(board)
  var rng = random.new(seed)
  for scramble in rng.sample(pars.keys(), 10) {
    allowance = if rng.chance(0.5) { plenty } else { 1 + rng.below(2000) }
    report = shortest(board, routes, tables, scramble, allowance, turn_size)
    par = pars.get(scramble) else panic("it's one of the keys")
    expect report.visited <= allowance
    match report.ending {
      :found(moves) => expect moves.size == par and board.replays_to_goal(scramble, moves)
      :ran_out(at_least) =>
        expect at_least <= par and report.visited == allowance and allowance < plenty
    }
  }
}
