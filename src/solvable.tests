import random
import ./model { board_of, random_board, true_pars }

fn each_arrangement(edit position: Position, from: Size, visit: fn(Position)) {
  if from == position.size { visit(position) }
  for other in from..position.size {
    position.swap(from, other)
    each_arrangement(edit position, from + 1, visit)
    position.swap(from, other)
  }
}

fn expect_exact_on_every_arrangement(board: Board) {
  pars = true_pars(board)
  var position = board.goal()
  each_arrangement(edit position, 0, scramble => {
    expect (find_obstacle(board, scramble) is none) == pars.has(scramble)
  })
}

type CellCount = Int where 1 <= it <= 6

test "on a random board, exactly the solvable arrangements pass" (seed: Int, cells: CellCount) {
  expect_exact_on_every_arrangement(random_board(seed, cells))
}

test "on a ring, and rooms with tails or one cell in common, it's exact too" {
  drawing =
    each("1 2 3/4 # 5/6 . 7", "1 2 3 #/4 5 6 ./# # 7", "1 2 #/3 4 5/# 6 .", "1 2 #/3 . 5/# 6 4")
  expect_exact_on_every_arrangement(board_of(drawing))
}

// These have too many arrangements to try, so it tries those that are one or two swaps from a
// solvable one.
test "each room has its own parity" {
  board = board_of(each("1 2 3 # #/4 5 6 7 8/# # # 9 .", "1 2 # 3 4/5 6 . 7 8"))
  pars = true_pars(board)
  var rng = random.new(1)
  solvable = pars.keys()
  for _ in 0..5000 {
    var position = copy solvable[rng.below(solvable.size)]
    for _ in 0..rng.below(3) {
      position.swap(rng.below(position.size), rng.below(position.size))
    }

    expect (find_obstacle(board, position) is none) == pars.has(position)
  }
}

fn reason(drawing: Str, position: Position) -> Text? {
  board = board_of(drawing)
  find_obstacle(board, position).map(obstacle => obstacle.message(board))
}

test "it says what's in the way" {
  expect reason("1 2 .", [1, 0, 2]) == "tile 2 can't get past the others"
  expect reason("1 2/3 .", [1, 0, 2, 3]) == "the tiles on tile 1's loop are out of order"
  expect reason("1 2 3/4 5 .", [1, 0, 2, 3, 4, 5])
    == "two tiles in tile 1's part of the board are swapped"
}
