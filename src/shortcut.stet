// Saves building the largest tables for scrambles that smaller ones settle quickly.
import ./plan { Plan }
import ./puzzle { Puzzle, Scramble }
import ./routes { Routes }
import ./search { Allowance, Guide }
import ./solver { Answer }
import ./tables { Tables }

// Tables below this size are built in a blink, so there's nothing to save.
const large_bytes = 8 << 20

// Reading one view of a position takes about as long as building this much of the tables.
const bytes_per_read = 2

// A few scrambles are tried first, with this part of an even share of the budget each. The hardest
// of a pack take most of its time, so it's only worth going on if three quarters of those settle.
const sample_size = 32
const sample_share = 8
const lot_size = 8

pub data Settled { plan: Plan, answers: List<Answer> }

// Tries each plan but the last, from the smallest up, and returns the first that settles every
// scramble in less time than the next would take to build. Notes play no part, so that they can't
// change the groups or the counts: a scramble is only settled here if its search finishes.
pub fn try_smaller_plans(
  input: Puzzle,
  routes: Routes,
  plans: [Plan],
  allowance: Allowance,
) -> Settled? {
  for next in 1..plans.size {
    if plans[next].bytes < large_bytes { continue }
    reads = plans[next].bytes / bytes_per_read
    if settle_all(input, routes, plans[next - 1], allowance, reads) is some(answers) {
      return Settled { plan: plans[next - 1], answers }
    }
  }

  none
}

fn settle_all(
  input: Puzzle,
  routes: Routes,
  tried: Plan,
  allowance: Allowance,
  reads: Int,
) -> List<Answer>? {
  tables = Tables.new(input.board, tried.groups)
  guide = Guide.new(input.board, routes, tables)
  budget = if guide.mirror() is none { reads } else { reads / 2 }
  if not looks_easy(guide, input.scrambles, allowance, budget) { return none }

  // Each round shares out what's left among the scrambles that need more.
  var answers = List<Answer?>.filled(input.scrambles.size, none), left = budget, last_share = 0
  loop {
    open = List.filled_by(answers.size, at => at).filter(at => answers[at] is none)
    if open.is_empty() { return answers.filter_map(answer => answer) }

    share = min(allowance, left / open.size)
    if share <= 2 * last_share { return none }
    for at, answer in solver.solve_all(guide, open.map(at => input.scrambles[at]), share) {
      left -= answer.visited
      if answer.verdict is not :ran_out(_) { answers[open[at]] = answer }
    }

    last_share = share
  }
}

fn looks_easy(guide: Guide, scrambles: [Scramble], allowance: Allowance, budget: Int) -> Bool {
  count = min(scrambles.size, sample_size)
  sample = List.filled_by(count, at => scrambles[at * scrambles.size / count])
  share = (budget / scrambles.size / sample_share).clamp(1, allowance)
  var unsettled = 0
  for lot in sample.chunks(lot_size) {
    unsettled += solver.solve_all(guide, lot, share).count(answer => answer.verdict is :ran_out(_))
    if 4 * unsettled > count { return false }
  }

  true
}
