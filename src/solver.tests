import random
import ./helpers { with_guide }
import ./model { board_of, light_effort, random_board, random_grouping, true_pars }
import ./routes { usual_effort }

type CellCount = Int where 1 <= it <= 7
type Meager = Int where 1 <= it <= 60

test "whatever the allowance, the verdict is true" (
  seed: Int,
  cells: CellCount,
  allowance: Meager,
) {
  board = random_board(seed, cells)
  with_guide(board, random_grouping(seed, board), light_effort, guide => {
    pars = true_pars(board)
    var rng = random.new(seed), scramble = board.goal()
    for _ in 0..30 {
      rng.shuffle(edit scramble)
      answer = solve(guide, scramble, allowance)
      expect answer.visited <= allowance
      match answer.verdict {
        :solved(moves) => expect pars.get(scramble) == moves.size
        :ran_out(at_least) => expect pars.get(scramble) is some(par) and at_least <= par
        :impossible(_) => expect not pars.has(scramble)
      }
    }
  })
}

test "the best answer is the quickest solution, or else the highest bound" {
  slow = Answer { verdict: :solved([1]), visited: 9 }
  quick = Answer { verdict: :solved([1]), visited: 7 }
  near = Answer { verdict: :ran_out(10), visited: 5 }
  far = Answer { verdict: :ran_out(12), visited: 5 }
  expect best_of([far, slow, quick, near]) == quick
  expect best_of([near, far, near]) == far
}

test "a pack's answers are those of its scrambles alone, and come in order" {
  board = board_of("1 2 3/4 5 .")
  with_guide(board, [[0, 1], [2], [3, 4]], usual_effort, guide => {
    scrambles = true_pars(board).keys().map(position => Scramble { line: 1, position })
    var reported = List<Answer>()
    solve_in_turn(guide, scrambles[..150], 100, (first, lot) => {
      expect first == reported.size
      reported.extend(lot)
    })

    expect reported == scrambles[..150].map(scramble => solve(guide, scramble.position, 100))
  })
}
