import ./model { light_effort }

const goal = "1 2 3 4\n5 6 7 8\n9 10 11 12\n13 14 15 .\n\n"
const easy = "1 2 3 4\n5 6 7 8\n9 10 . 11\n13 14 15 12\n\n"
const hard = ". 12 9 13\n15 11 10 14\n3 7 2 5\n4 8 6 1\n\n"

// The plans go up to groups of 6, which are the first that count as large.
fn try_on(text: Str, allowance: Allowance) -> Settled? {
  input = puzzle.read(text)
  routes = Routes.new(input.board, light_effort)
  try_smaller_plans(input, routes, plan.all_that_fit(input.board, 20 << 20), allowance)
}

test "easy scrambles are settled before the large tables are built" {
  settled = try_on(goal + easy + goal, 1000) else panic("they're easy")
  expect settled.plan.groups[0].size == 5
  expect settled.answers.map(answer => answer.verdict) == [:solved([10, 11]), :solved([])]
}

test "one hard scramble is enough to need the large tables" {
  expect try_on(goal + easy + hard, 1_000_000_000) is none
}

test "a trial keeps to the allowance too" { expect try_on(goal + easy, 2) is none }

test "a pack that's mostly hard is given up after a sample" {
  expect try_on(goal + hard + easy + hard, 1_000_000_000) is none
}

test "a scramble can use the budget that easier ones leave" {
  middling = "5 1 7 3\n9 2 11 4\n13 6 15 8\n10 14 12 .\n\n"
  input = puzzle.read(goal + goal.repeat(9) + middling)
  (allowed, singles) =
    (Routes.new(input.board, light_effort), plan.all_that_fit(input.board, 1 << 20))
  needed = settle_all(input, allowed, singles[0], 1_000_000, 1_000_000)?.last()?.visited
    else panic("it's enough")
  expect settle_all(input, allowed, singles[0], 1_000_000, 3 * needed)?.last()?.visited == needed
}
