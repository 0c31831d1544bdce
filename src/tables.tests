import ./capping { max_over_floor }
import ./model { board_of, moves_from, random_board, random_grouping, true_pars }

// Checks all that the search takes for granted. Returns how many positions had a capped first
// group.
fn expect_sound(board: Board, grouping: Grouping, pars: Map<Position, Int>) -> Int {
  tables = Tables.new(board, grouping)
  var capped = 0, floors = Map<Int, Int>()
  for position, par in pars {
    estimate = tables.estimate(board, position)
    expect estimate <= par
    expect (estimate == 0) == (par == 0)

    // A move changes its own group's number by one, and no other. So `never_overstate` holds.
    standings = tables.standings(board, position)
    for (tile, next) in moves_from(board, position) {
      for at, after in tables.standings(board, next) {
        expect (after.moves - standings[at].moves).abs() == Int(grouping[at].has(tile))
      }
    }

    if standings is [first, ..] {
      edit floor = floors.get_or_insert(first.stance.shape, first.moves)
      floor = min(floor, first.moves)
      if first.moves == floor + max_over_floor { capped += 1 }
    }
  }

  capped
}

type CellCount = Int where 1 <= it <= 7

test "the estimate never exceeds the moves that are left" (seed: Int, cells: CellCount) {
  board = random_board(seed, cells)
  _ = expect_sound(board, random_grouping(seed, board), true_pars(board))
}

test "the estimate never exceeds the moves that are left when entries are capped" {
  board = board_of("1 2 3 4/5 # 6 7/8 9 . #")
  pars = true_pars(board, max_par: 70)
  expect expect_sound(board, [[0, 1, 2, 3, 4, 5, 7], [6, 8]], pars) > 1000
}

test "the estimate never exceeds the moves that are left with a capped twin" {
  board = board_of("1 2 3 4 5/6 # . # 7/8 9 10 11 12")
  pars = true_pars(board, max_par: 52)
  expect expect_sound(board, [[0, 1, 2, 5, 8, 9], [3, 4, 7, 10, 11, 12]], pars) > 0
}

test "two tiles that have to pass each other cost more together than apart" {
  board = board_of("1 2 3/4 5 6/7 8 .")
  position: Position = [1, 0, 2, 3, 4, 5, 7, 6, 8]
  apart = Tables.new(board, [[0], [1], [2], [3], [4], [5], [6], [7]])
  together = Tables.new(board, [[0, 1], [2], [3], [4], [5], [6, 7]])
  expect apart.estimate(board, position) == 4
  expect together.estimate(board, position) >= 8
}
