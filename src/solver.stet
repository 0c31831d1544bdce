// Gives the verdict on each scramble, by searching alone. Notes come later, in ruling.
import parallel
import ./board { Cell, Position, Tile }
import ./puzzle { Scramble }
import ./search { Allowance, Guide }
import ./solvable { Obstacle, find_obstacle }

pub type Verdict = solved(List<Tile>) | ran_out(at_least: Size) | impossible(Obstacle)

pub data Answer { verdict: Verdict, visited: Int }

pub fn solve(guide: Guide, scramble: Position, allowance: Allowance) -> Answer {
  // Every solution replays to the goal. This holds because it's checked below.
  claim if result.verdict is :solved(moves) { guide.board.replays_to_goal(scramble, moves) }

  // A par is true, and so is a lower bound.
  claim every path: List<Cell> {
    if guide.board.is_solved_by(scramble, path) and guide.is_thorough(scramble, path.size) {
      (if result.verdict is :solved(moves) { moves.size <= path.size })
        and if result.verdict is :ran_out(at_least) { at_least <= path.size }
    }
  }

  // A scramble that has a solution is never called impossible.
  claim every path: List<Cell> {
    if guide.board.is_solved_by(scramble, path) { result.verdict is not :impossible(_) }
  }

  // Whether a scramble is called impossible doesn't depend on the tables or the allowance.
  claim (result.verdict is :impossible(_)) == (find_obstacle(guide.board, scramble) is not none)

  if find_obstacle(guide.board, scramble) is some(obstacle) {
    return Answer { verdict: :impossible(obstacle), visited: 0 }
  }

  report = search.shortest(guide, scramble, allowance)
  verdict: Verdict = match report.ending {
    :found(moves) if guide.board.replays_to_goal(scramble, moves) => :solved(moves)
    :found(_) => panic("the search's solution doesn't replay to the goal")
    :ran_out(at_least) => :ran_out(at_least)
  }

  Answer { verdict, visited: report.visited }
}

// Solves the scrambles side by side. A core that has none left joins the crew of another.
pub fn solve_all(guide: Guide, scrambles: [Scramble], allowance: Allowance) -> List<Answer> {
  parallel.map(scrambles, scramble => solve(guide, scramble.position, allowance))
}

// About a second's work.
const visits_per_lot = 300_000_000

// The same, but in lots, so that `report` gets the first answers long before the last of a hard
// pack. With each lot, it gets the index of its first scramble.
pub fn solve_in_turn<E>(
  guide: Guide,
  scrambles: [Scramble],
  allowance: Allowance,
  report: fn(Size, [Answer]) fails E,
) {
  var done = 0, lot_size = 8
  while done < scrambles.size {
    lot = solve_all(guide, scrambles[done..].first_items(lot_size), allowance)
    report(done, lot)
    average = lot.sum(answer => answer.visited) / lot.size
    lot_size = (visits_per_lot / (average + 1)).clamp(1, 16 * lot.size)
    done += lot.size
  }
}

// Of several answers for one scramble, returns the quickest that settled it, or else the one that
// got furthest.
pub fn best_of(answers: [Answer]) -> Answer {
  claim answers.has(result)
  claim if result.verdict is :ran_out(highest) {
    every answer in answers { answer.verdict is :ran_out(at_least) and at_least <= highest }
  }

  best = answers.min_by(answer => match answer.verdict {
    :solved(_) | :impossible(_) => (0, answer.visited)
    :ran_out(at_least) => (1, -at_least)
  })

  best else panic("there's an answer")
}
