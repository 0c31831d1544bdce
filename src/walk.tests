import random
import ./helpers { with_guide }
import ./model { board_of, grid, light_effort, random_board, true_pars }
import ./routes { usual_effort }

type CellCount = Int where 1 <= it <= 12
type Few = Int where 1 <= it <= 8
type Quota = Int where 1 <= it <= 100

test "a walk makes no more than its moves, and keeps to its quota" (
  seed: Int,
  cells: CellCount,
  move_count: Few,
  width: Few,
  quota: Quota,
) {
  board = random_board(seed, cells)
  with_guide(board, board.tiles().map(tile => [tile]), 0, guide => {
    style = each(Style.guided(board, width), Style.blind())
    var rng = random.new(seed)
    walked = away(guide, board.goal(), move_count, style, quota, edit rng)
    expect true_pars(board, move_count).has(walked.end) and 1 <= walked.visited <= quota
  })
}

test "a wide walk wastes no move that the tables can see" {
  board = grid(4, 4)
  groups = board.tiles().chunks(3).map(group => copy group)
  with_guide(board, groups, light_effort, guide => {
    style = Style.guided(board, 100)
    var rng = random.new(each(0..5))
    walked = away(guide, board.goal(), 30, style, 1_000_000, edit rng)
    expect guide.tables.estimate(board, walked.end) == 30
  })
}

test "a walk stops at a dead end" {
  board = board_of("1 2 .")
  with_guide(board, [[0], [1]], usual_effort, guide => {
    var rng = random.new(1)
    expect away(guide, board.goal(), 9, Style.blind(), 99, edit rng)
      == Walk { end: [2, 0, 1], visited: 3 }
  })
}
