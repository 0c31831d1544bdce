// Saves building the largest tables for scrambles that smaller ones settle quickly.
import ./plan { Plan }
import ./puzzle { Puzzle }
import ./routes { Routes }
import ./search { Allowance, Guide }
import ./solver { Answer }
import ./tables { Tables }

// Tables below this size are built in a blink, so there's nothing to save.
const large_bytes = 8 << 20

// Building a byte of tables takes at least as long as visiting a position. So with this budget, a
// trial that fails adds little to the wait.
const bytes_per_visit = 4

pub data Settled { plan: Plan, answers: List<Answer> }

// Tries each plan but the last, from the smallest up, and returns the first that settles every
// scramble in much less time than the next would take to build.
pub fn try_smaller_plans(
  input: Puzzle,
  routes: Routes,
  plans: [Plan],
  allowance: Allowance,
) -> Settled? {
  for next in 1..plans.size {
    if plans[next].bytes < large_bytes { continue }
    budget = plans[next].bytes / bytes_per_visit
    if settle_all(input, routes, plans[next - 1], allowance, budget) is some(answers) {
      return Settled { plan: plans[next - 1], answers }
    }
  }

  none
}

fn settle_all(
  input: Puzzle,
  routes: Routes,
  tried: Plan,
  allowance: Allowance,
  budget: Int,
) -> List<Answer>? {
  tables = Tables.new(input.board, tried.groups)
  guide = Guide.new(input.board, routes, tables)
  var answers = List<Answer>(), left = budget
  for scramble in input.scrambles {
    share = try Allowance.of(min(allowance, left))
    answer = solver.solve(guide, scramble.position, share)
    if answer.verdict is :ran_out(_) { return none }
    left -= answer.visited
    answers.push(answer)
  }

  answers
}
