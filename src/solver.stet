// Gives the verdict on each scramble.
import parallel
import ./board { Board, Cell, Position, Tile }
import ./note
import ./puzzle { Scramble }
import ./search { Allowance, Guide }
import ./solvable { Obstacle, find_obstacle }

pub type Verdict =
  | solved(List<Tile>)
  | ran_out(at_least: Size, noted: List<Tile>?)  // A note's solution may not be a shortest one.
  | impossible(Obstacle)

pub data Answer { verdict: Verdict, visited: Int }

pub fn solve(guide: Guide, scramble: Position, allowance: Allowance) -> Answer {
  // Every solution replays to the goal. This holds because it's checked below.
  claim if result.verdict is :solved(moves) { guide.board.replays_to_goal(scramble, moves) }

  // A par is true, and so is a lower bound.
  claim every path: List<Cell> {
    if guide.board.is_solved_by(scramble, path) and guide.is_thorough(scramble, path.size) {
      (if result.verdict is :solved(moves) { moves.size <= path.size })
        and if result.verdict is :ran_out(at_least, _) { at_least <= path.size }
    }
  }

  // A scramble that has a solution is never called impossible.
  claim every path: List<Cell> {
    if guide.board.is_solved_by(scramble, path) { result.verdict is not :impossible(_) }
  }

  // Whether a scramble is called impossible doesn't depend on the tables or the allowance.
  claim (result.verdict is :impossible(_)) == (find_obstacle(guide.board, scramble) is not none)

  if find_obstacle(guide.board, scramble) is some(obstacle) {
    return Answer { verdict: :impossible(obstacle), visited: 0 }
  }

  report = search.shortest(guide, scramble, allowance)
  verdict: Verdict = match report.ending {
    :found(moves) if guide.board.replays_to_goal(scramble, moves) => :solved(moves)
    :found(_) => panic("the search's solution doesn't replay to the goal")
    :ran_out(at_least) => :ran_out(at_least, none)
  }

  Answer { verdict, visited: report.visited }
}

// If a search ran out, the scramble's note gives it something to play, and may settle its par.
pub fn with_note(board: Board, scramble: Scramble, take answer: Answer) -> Answer {
  spec searched = old answer

  // Nothing changes unless the search ran out and there's a note, and the count never does.
  claim if searched.verdict is not :ran_out(_, _) or note.solution(board, scramble) is none {
    result == searched
  }

  claim result.visited == searched.visited

  // Otherwise it gives the note's moves, and a range only if they're more than the bound.
  claim if searched.verdict is :ran_out(bound, _)
      and note.solution(board, scramble) is some(noted) {
    result.verdict == if noted.size > bound { :ran_out(bound, noted) } else { :solved(noted) }
  }

  // A note gets a warning just if the search ran out and the note doesn't solve its scramble.
  claim if searched.verdict is not :ran_out(_, some(_)) {
    has_wrong_note(scramble, result)
      == (searched.verdict is :ran_out(_, _)
        and note.is_note(scramble.comment)
        and note.solution(board, scramble) is none)
  }

  // Whatever the comment says, it can't give moves that don't solve the scramble.
  claim if result != searched {
    result.verdict is :solved(played) | :ran_out(_, some(played))
      and board.replays_to_goal(scramble.position, played)
  }

  // Nor can it make a par or a lower bound untrue.
  claim every length: Size {
    if searched.verdict.allows(length) { result.verdict.allows(length) }
  }

  :ran_out(at_least, _) = answer.verdict else return answer
  moves = note.solution(board, scramble) else return answer
  if moves.size < at_least { panic("no solution is shorter than a lower bound") }
  verdict: Verdict = if moves.size == at_least { :solved(moves) } else { :ran_out(at_least, moves) }
  Answer { verdict, visited: answer.visited }
}

// Whether an answer from `with_note` needed the scramble's note, and couldn't use it.
pub fn has_wrong_note(scramble: Scramble, answer: Answer) -> Bool {
  answer.verdict is :ran_out(_, none) and note.is_note(scramble.comment)
}

// Whether a solution of this many moves would leave the verdict true.
spec fn Verdict.allows(self, length: Size) -> Bool {
  match self {
    :solved(moves) => moves.size <= length
    :ran_out(at_least, _) => at_least <= length
    :impossible(_) => false
  }
}

// Solves the scrambles side by side. A core that has none left joins the crew of another.
pub fn solve_all(guide: Guide, scrambles: [Scramble], allowance: Allowance) -> List<Answer> {
  parallel.map(scrambles, scramble => solve(guide, scramble.position, allowance))
}

// About a second's work.
const visits_per_lot = 300_000_000

// The same, but with their notes, and in lots, so that `report` gets the first answers long before
// the last of a hard pack.
pub fn solve_in_turn<E>(
  guide: Guide,
  scrambles: [Scramble],
  allowance: Allowance,
  report: fn(Size, [Answer]) fails E,
) -> List<Answer> {
  var answers = List<Answer>(), lot_size = 8
  while answers.size < scrambles.size {
    lot = parallel.map(scrambles[answers.size..].first_items(lot_size), scramble => {
      with_note(guide.board, scramble, solve(guide, scramble.position, allowance))
    })

    report(answers.size, lot)
    average = lot.sum(answer => answer.visited) / lot.size
    lot_size = (visits_per_lot / (average + 1)).clamp(1, 16 * lot.size)
    answers.append(lot)
  }

  answers
}

// Of several answers for one scramble, returns the quickest that settled it, or else the one that
// got furthest.
pub fn best_of(answers: [Answer]) -> Answer {
  claim answers.has(result)
  claim if result.verdict is :ran_out(highest, _) {
    every answer in answers {
      answer.verdict is :ran_out(at_least, _) and at_least <= highest
    }
  }

  best = answers.min_by(answer => match answer.verdict {
    :solved(_) | :impossible(_) => (0, answer.visited)
    :ran_out(at_least, _) => (1, -at_least)
  })

  best else panic("there's an answer")
}
