import sim
import tasks
import ./model { board_of }
import ./tables { Tables }

const square = "1 2 3 4/5 6 7 8/9 10 11 12/13 14 15 ."

test "a grouping fits a limit of its own size, but not one byte less" {
  board = board_of(square)
  plans = all_that_fit(board, 1 << 40)
  expect plans.map(plan => plan.groups[0].size) == [1, 2, 3, 4, 5, 6, 7, 8]
  for at, plan in plans {
    expect all_that_fit(board, plan.bytes).size == at + 1
    expect Plan.new(board, plan.groups, plan.bytes) == plan
    expect Plan.new(board, plan.groups, plan.bytes - 1) fails Misfit.needs_at_least(plan.bytes)
  }
}

test "it fails if even single tiles don't fit" {
  expect all_that_fit(board_of(square), 600) fails :needs_at_least(_)
}

test "a board with no tiles needs nothing" {
  expect all_that_fit(board_of("."), 0) == [Plan { groups: [], bytes: 0 }]
}

test "groups that are too large to number are refused under any limit" {
  board = board_of(List.filled_by(99, at => "{at + 1} ").join("") + ".")
  groups = grouping.patches(board, grouping.sizes_for(99, 8))
  expect Plan.new(board, groups, Int.max_value()) fails :too_many_shapes(8)
}

// The runtime stops a call that allocates more than it's allowed.
fn builds_within(board: Board, plan: Plan, memory: Int) -> Bool {
  _ = tasks.isolated(
    limits: tasks.Limits { memory },
    () => Tables.new(board, plan.groups).seats.size,
  ) catch tasks.StopReport(_) {
    return false
  }

  true
}

test "the tables really take about what was planned" {
  board = board_of(square)
  plan = for_size(board, 6, 1 << 40)
  expect builds_within(board, plan, plan.bytes + plan.bytes / 20)
  sim.allow_panics(1)
  expect not builds_within(board, plan, plan.bytes - plan.bytes / 10)
}
