// Gives the verdict on one scramble.
import ./board { Position, Tile }
import ./search { Allowance, Guide }
import ./solvable { Obstacle, find_obstacle }

pub type Verdict = solved(List<Tile>) | ran_out(at_least: Size) | impossible(Obstacle)

pub data Answer { verdict: Verdict, visited: Int }

pub fn solve(guide: Guide, scramble: Position, allowance: Allowance) -> Answer {
  // Every solution replays to the goal. This holds because it's checked below.
  claim if result.verdict is :solved(moves) { guide.board.replays_to_goal(scramble, moves) }

  // Whether a scramble is called impossible doesn't depend on the tables or the allowance.
  claim (result.verdict is :impossible(_)) == (find_obstacle(guide.board, scramble) is not none)

  if find_obstacle(guide.board, scramble) is some(obstacle) {
    return Answer { verdict: :impossible(obstacle), visited: 0 }
  }

  report = search.shortest(guide, scramble, allowance)
  verdict: Verdict = match report.ending {
    :found(moves) if guide.board.replays_to_goal(scramble, moves) => :solved(moves)
    :found(_) => panic("the search's solution doesn't replay to the goal")
    :ran_out(at_least) => :ran_out(at_least)
  }

  Answer { verdict, visited: report.visited }
}

// Of several answers for one scramble, returns the quickest that settled it, or else the one that
// got furthest.
pub fn best_of(answers: [Answer]) -> Answer {
  best = answers.min_by(answer => match answer.verdict {
    :solved(_) | :impossible(_) => (0, answer.visited)
    :ran_out(at_least) => (1, -at_least)
  })

  best else panic("there's an answer")
}
