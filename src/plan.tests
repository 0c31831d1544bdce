import sim
import ./helpers { fits_in, leeway }
import ./model { board_of }
import ./routes { Routes }
import ./search { Guide }
import ./tables { Tables }

const square = "1 2 3 4/5 6 7 8/9 10 11 12/13 14 15 ."

test "a grouping fits a limit of its own size, but not one byte less" {
  board = board_of(square)
  plans = all_that_fit(board, 1 << 40)
  expect plans.map(plan => plan.groups[0].size) == [1, 2, 3, 4, 5, 6, 7, 8]
  for at, plan in plans {
    expect all_that_fit(board, plan.bytes).size == at + 1
    expect Plan.new(board, plan.groups, plan.bytes) == plan
    expect Plan.new(board, plan.groups, plan.bytes - 1) fails Misfit.needs_at_least(plan.bytes)
  }
}

test "planning fails if even single tiles don't fit" {
  expect all_that_fit(board_of(square), 600) fails :needs_at_least(_)
}

test "a board with no tiles needs nothing" {
  expect all_that_fit(board_of("."), 0) == [Plan { groups: [], bytes: 0 }]
}

test "groups that are too large to number are refused under any limit" {
  board = board_of(List.filled_by(99, at => "{at + 1} ").join("") + ".")
  groups = grouping.patches(board, grouping.sizes_for(99, 8))
  expect Plan.new(board, groups, Int.max_value()) fails :too_many_shapes(8)
}

// Builds all that a search reads, but for its routes, which --memory leaves out.
fn build(board: Board, routes: Routes, groups: Grouping) -> Size? {
  tables = Tables.new(board, groups)
  Guide.new(board, routes, tables).layout?.edges.size
}

fn expect_planned_peak(board: Board, groups: Grouping) {
  planned = Plan.new(board, groups, 1 << 40).bytes
  routes = Routes.new(board, effort: 0)
  expect fits_in(planned + leeway, () => build(board, routes, groups))
  sim.allow_panics(1)
  expect not fits_in(planned - planned / 10, () => build(board, routes, groups))
}

test "the tables really take about what was planned" {
  (drawing, size) = each(
    (square, 6),
    ("1 2 3/4 5 6/7 8 .", 8),  // The layout is most of this one.
    ("1 2 3 4 5 6 7/8 9 10 11 12 13 14/15 16 17 18 19 20 21/22 23 24 25 26 27 .", 4),
    ("1 2 3 4 5 6 7 8 9 10 11/12 13 14 15 16 17 18 19 20 21 22/23 24 25 26 27 28 29 30 31 32 .", 4),
  )

  board = board_of(drawing)
  expect_planned_peak(board, for_size(board, size, 1 << 40).groups)
}

test "twins that share a table take about what was planned, and save all of its memory" {
  board = board_of(square)
  shared: Grouping = [[0, 1, 2, 4, 5, 6], [8, 9, 10, 12, 13, 14], [3, 7, 11]]
  apart: Grouping = [[0, 1, 2, 4, 5, 6], [7, 8, 9, 10, 12, 13], [3, 11, 14]]
  expect_planned_peak(board, shared)
  expect_planned_peak(board, apart)

  saved = 4 * (Tables.new(board, apart).words.size - Tables.new(board, shared).words.size)
  expect saved > 4 << 20
  expect Plan.new(board, apart, 1 << 40).bytes - Plan.new(board, shared, 1 << 40).bytes == saved
}

test "a large board with no room for pairs is planned in little memory" {
  board = model.grid(40, 40)
  expect fits_in(2 << 20, () => all_that_fit(board, 512 << 20).size)
}

// A limit that pairs just miss is the hardest case, since the tables are then at their smallest.
test "choosing the groups takes no more memory than the tables that are chosen" {
  (height, width) = each((1, 300), (2, 150), (17, 17), (9, 9), (4, 4))
  board = model.grid(height, width)
  for_pairs = for_size(board, 2, 1 << 40).bytes
  limit = each(for_pairs / 2, for_pairs - 1, for_pairs, 4 * for_pairs)
  largest = all_that_fit(board, limit).map(plan => plan.bytes).max() else panic("one fits")
  expect fits_in(largest + leeway, () => all_that_fit(board, limit).size)
}

test "one group of three is offered where a pair and a single tile don't fit" {
  expect all_that_fit(board_of("1 2 3 ."), 700).map(plan => plan.groups[0].size) == [1, 3]
}

type FewCells = Int where 2 <= it <= 9

test "a limit only takes away the plans that are over it" (seed: Int, cell_count: FewCells) {
  board = model.random_board(seed, cell_count)
  unlimited = all_that_fit(board, Int.max_value())
  expect unlimited.size == board.tiles().size
  for limit in unlimited.map(plan => plan.bytes) {
    expect all_that_fit(board, limit) == unlimited.filter(plan => plan.bytes <= limit)
  }
}
