// Shares one pass of a search among a crew of searchers.
//
// They work in rounds, on all cores, and between rounds they hand untried moves to new searchers.
// Nothing depends on timing or on the number of cores.

pub type Outcome = paused | exhausted | found

// A runner-up is a wide searcher's trail to a solution that's two moves over the limit.
pub data Turn { visited: Int, outcome: Outcome, runner_up: u32? = none }

// The searcher is the one that found the goal.
pub type PassEnding<S> = found(S) | exhausted(runner_up: u32?) | ran_out

const max_size = 32

// The rest of the round in which the goal is found is wasted. So the crew only gains a searcher for
// this many turns that the search has had.
const turns_per_searcher = 4

// Adds the positions that it visits to `visited`, which never passes the allowance. `take_turn` is
// given a quota, and whether the crew has a runner-up. `spare_work` ranks the searchers that have
// something to hand on.
pub inline fn run_pass<S: Owned + Copy>(
  take first: S,
  edit visited: Int,
  allowance: Int,
  turn_size: Int,
  take_turn: pure fn(edit S, Int, Bool) -> Turn,
  spare_work: fn(S) -> Int?,
  split: fn(edit S) -> S,
) -> PassEnding<S> {
  var crew: List<(S, Turn)> = [(first, Turn { visited: 0, outcome: :paused })]
  var runner_up: u32? = none
  while visited < allowance {
    left = allowance - visited
    crew.parallel_each((at, edit member) => {
      quota = (left - at * turn_size).clamp(0, turn_size)
      member.1 = take_turn(edit member.0, quota, runner_up is not none)
    })

    visited += crew.sum(member => member.1.visited)
    if crew.find_where(member => member.1.outcome == :found) is some(winner) {
      return :found(crew.remove(winner).0)
    }

    for member in crew { runner_up = runner_up else member.1.runner_up }
    crew.retain(member => member.1.outcome == :paused)
    if crew.is_empty() { return :exhausted(runner_up) }

    while crew.size < min(max_size, visited / turn_size / turns_per_searcher) {
      donor = crew.find_max_by(member => spare_work(member.0) else Int.min_value()) else break
      if spare_work(crew[donor].0) is none { break }
      recruit = split(edit crew[donor].0)
      crew.push((recruit, crew[donor].1))
    }
  }

  :ran_out
}

pub fn PassEnding.map<S, T: Owned>(self, convert: fn(S) -> T) -> PassEnding<T> {
  match self {
    :found(searcher) => :found(convert(searcher))
    :exhausted(runner_up) => :exhausted(runner_up)
    :ran_out => :ran_out
  }
}
