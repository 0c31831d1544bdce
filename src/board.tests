// 1 2 #
// 3 4 .
fn small_board() -> Board {
  corners: List<(Size, Size)> = [(0, 0), (0, 1), (1, 0), (1, 1), (1, 2)]
  Board.new(corners.map(((row, column)) => Place { row, column }), [1, 2, 3, 4, 0], 4)
}

test "a cell's neighbors stop at walls and edges" {
  board = small_board()
  expect board.neighbors[1] == [none, 0, none, 3]
  expect board.neighbors[3] == [1, 2, 4, none]
  expect board.distances(4) == [3, 2, 2, 1, 0]
}

test "a solution replays to the goal" {
  expect small_board().replays_to_goal([0, 1, 2, 3, 4], [])
  expect small_board().replays_to_goal([0, 4, 2, 1, 3], [1, 3])
}

test "a replay rejects moves that are illegal or end elsewhere" {
  board = small_board()
  expect not board.replays_to_goal([0, 4, 2, 1, 3], [1])
  expect not board.replays_to_goal([0, 4, 2, 3, 1], [1])     // Diagonally.
  expect not board.replays_to_goal([0, 1, 4, 3, 2], [2])     // Over another tile.
  expect not board.replays_to_goal([0, 2, 4, 3, 1], [2, 1])  // Around the end of a row.
  expect not board.replays_to_goal([0, 1, 2, 3, 4], [4])     // The gap itself.
  expect not board.replays_to_goal([0, 1, 2, 3, 4], [9])
}
