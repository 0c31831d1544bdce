import ./model { board_of, random_board, true_pars }

test "a square board has a mirror in its diagonal, if that changes the groups" {
  board = board_of("1 2 3/4 5 6/7 8 .")
  expect find(board, [[0, 1, 2], [3, 4, 5, 6, 7]])
    == Mirror { cells: [0, 3, 6, 1, 4, 7, 2, 5, 8], directions: [1, 0, 3, 2] }
  expect find(board, [[0, 4], [1, 2, 5], [3, 6, 7]]) is none
}

test "a mirror can't move the gap's home" {
  expect find(board_of("1 2 3/4 5 ."), [[0, 1], [2, 3, 4]]) is none
  expect find(board_of("1 2 3/4 . 5"), [[0, 1], [2, 3, 5]]) is not none
}

type CellCount = Int where 1 <= it <= 7

test "a position's image has the same par" (seed: Int, cells: CellCount) {
  board = random_board(seed, cells)
  pars = true_pars(board)
  for mirror in all(board) {
    expect check(board, mirror.cells)
    for position, par in pars { expect pars.get(mirror.image_of(position)) == par }
  }
}

test "the check refuses what isn't a mirror" {
  board = board_of("1 2 3/4 . 5")
  expect check(board, [2, 1, 0, 5, 4, 3])
  expect not check(board, [3, 4, 5, 0, 1, 2])  // It moves the gap's home.
  expect not check(board, [2, 1, 0, 3, 4, 5])  // It parts neighbors.
  expect not check(board, [0, 1, 0, 3, 4, 3])  // It folds the board.
}
