import ./helpers { with_guide }
import ./model { grid, light_effort, random_board, random_grouping, true_pars }
import ./routes { usual_effort }

type CellCount = Int where 1 <= it <= 7
type Par = Int where 1 <= it <= 24
type Quota = Int where 1 <= it <= 2000

test "what a climb finds has the par, and it only gives up when it has used its whole quota" (
  seed: Int,
  cells: CellCount,
  par: Par,
  quota: Quota,
) {
  board = random_board(seed, cells, side: 3)
  with_guide(board, random_grouping(seed, board), light_effort, guide => {
    climbed = to_par(guide, par, quota, u64.wrap(seed))
    match climbed.found {
      none => expect climbed.visited == quota
      some(found) => {
        expect true_pars(board).get(found.scramble) == par and climbed.visited <= quota
        expect found.solution.size == par and board.replays_to_goal(found.scramble, found.solution)
      }
    }
  })
}

test "a climb finds the one hardest scramble, even with tables that fall far short of it" {
  board = grid(2, 3)
  with_guide(board, board.tiles().map(tile => [tile]), usual_effort, guide => {
    climbed = to_par(guide, 21, 100_000, u64(each(0..10)))
    expect climbed.found?.scramble == [3, 4, 5, 0, 1, 2]
  })
}

test "a climb can find every scramble of a par" {
  board = grid(2, 3)
  with_guide(board, [[0, 1], [2], [3, 4]], usual_effort, guide => {
    found = List.filled_by(2000, seed => to_par(guide, 10, 10_000, u64(seed)).found?.scramble)
    expect Set.of(found.filter_map(scramble => scramble))
      == Set.of(true_pars(board).filter((_, par) => par == 10).keys())
  })
}
