import random
import ./model { board_of, moves_from, random_board, scrambled, true_pars }

fn each_arrangement(edit position: Position, from: Size, visit: fn(Position)) {
  if from == position.size { visit(position) }
  for other in from..position.size {
    position.swap(from, other)
    each_arrangement(edit position, from + 1, visit)
    position.swap(from, other)
  }
}

fn expect_exact_on_every_arrangement(board: Board) {
  pars = true_pars(board)
  var position = board.goal()
  each_arrangement(edit position, 0, scramble => {
    expect (find_obstacle(board, scramble) is none) == pars.has(scramble)
  })
}

type CellCount = Int where 1 <= it <= 6

test "on a random board, exactly the solvable arrangements pass" (seed: Int, cells: CellCount) {
  expect_exact_on_every_arrangement(random_board(seed, cells))
}

test "just the solvable arrangements pass on a ring, and on rooms with tails or a cell in common" {
  drawing =
    each("1 2 3/4 # 5/6 . 7", "1 2 3 #/4 5 6 ./# # 7", "1 2 #/3 4 5/# 6 .", "1 2 #/3 . 5/# 6 4")
  expect_exact_on_every_arrangement(board_of(drawing))
}

// These have too many arrangements to try, so it tries those that are one or two swaps from a
// solvable one.
test "each room has its own parity" {
  board = board_of(each("1 2 3 # #/4 5 6 7 8/# # # 9 .", "1 2 # 3 4/5 6 . 7 8"))
  pars = true_pars(board)
  var rng = random.new(1)
  solvable = pars.keys()
  for _ in 0..5000 {
    var position = copy solvable[rng.below(solvable.size)]
    for _ in 0..rng.below(3) {
      position.swap(rng.below(position.size), rng.below(position.size))
    }

    expect (find_obstacle(board, position) is none) == pars.has(position)
  }
}

// A large board has too many arrangements to list. But those that have the gap at home form a
// group, and this decides what's in one, knowing nothing of rooms or parity (D. E. Knuth,
// "Efficient representation of perm groups", 1991). At each level, the cells above it are left
// alone.
type Shuffles {
  generators: List<List<Position>>,  // By level.
  leaders: List<List<Position?>>,    // By level, and by the tile that it puts on that cell.
}

fn after(first: Position, second: Position) -> Position { second.map(cell => first[cell]) }

fn inverse(position: Position) -> Position {
  var cells = copy position
  for cell, tile in position { cells[tile] = cell }
  cells
}

fn Shuffles.has(self, position: Position, level: Int) -> Bool {
  if level < 0 { return true }
  leader = @leaders[level][position[level]] else return false
  @has(after(inverse(leader), position), level - 1)
}

fn Shuffles.add(edit self, generator: Position, level: Int) {
  if @has(generator, level) { return }
  @generators[level].push(generator)
  for leader in @leaders[level].filter_map(each => each) { @reach(after(generator, leader), level) }
}

fn Shuffles.reach(edit self, position: Position, level: Int) {
  if @leaders[level][position[level]] is some(leader) {
    return @add(after(inverse(leader), position), level - 1)
  }

  @leaders[level][position[level]] = position
  for generator in copy @generators[level] { @reach(after(generator, position), level) }
}

// Returns, for each cell, some position that has the gap there.
fn landmarks(board: Board) -> Map<Cell, Position> {
  var found = Map<Cell, Position>(), pending: List<Position> = [board.goal()]
  while pending.pop() is some(position) {
    if found.has(gap_of(board, position)) { continue }
    for (_, next) in moves_from(board, position) { pending.push(next) }
    found[gap_of(board, position)] = position
  }

  found
}

fn gap_of(board: Board, position: Position) -> Cell {
  position.find(board.gap) else panic("there's a gap")
}

// Takes back the moves that led to the landmark that has the gap on the same cell.
fn with_gap_home(board: Board, marks: Map<Cell, Position>, position: Position) -> Position {
  after(position, inverse(marks.get(gap_of(board, position)) else panic("it's in one piece")))
}

// Returns how many were solvable.
fn expect_exact_near_solvable(board: Board, seed: Int, count: Int) -> Int {
  (marks, size) = (landmarks(board), board.cell_count())
  var group = Shuffles {
    generators: List.filled(size, []),
    leaders: List.filled_by(size, level => {
      List.filled_by(size, tile => if tile == level { board.goal() } else { none })
    }),
  }

  for _, position in marks {
    for (_, next) in moves_from(board, position) {
      group.add(with_gap_home(board, marks, next), size - 1)
    }
  }

  var rng = random.new(seed), solvable_count = 0
  for round in 0..count {
    var position = scrambled(board, round, rng.below(300))
    for _ in 0..rng.below(3) { position.swap(rng.below(size), rng.below(size)) }
    is_solvable = group.has(with_gap_home(board, marks, position), size - 1)
    expect (find_obstacle(board, position) is none) == is_solvable
    solvable_count += Int(is_solvable)
  }

  solvable_count
}

type Large = Int where 7 <= it <= 40

test "just the solvable scrambles pass on a large board of any shape" (
  seed: Int,
  cells: Large,
  is_sparse: Bool,
) {
  _ = expect_exact_near_solvable(
    random_board(seed, cells, side: if is_sparse { 12 } else { 7 }),
    seed,
    40,
  )
}

test "just the solvable scrambles pass on rings and halls joined by corridors, or at a corner" {
  board = board_of(
    each(
      "1 2 3 # 4 5 6 7/8 # 9 10 11 # # 12/13 14 15 # 16 17 18 19/# . # # # 20/21 22 23 # 24 25/26 27 28 # 29 30",
      "1 2 3/4 # 5/6 7 8 9 10/# # 11 12 13/# # 14 15 . 16 17/# # # # 18 # 19/# # # # 20 21 22",
      "1 2 3 4 5 6 7/8 # # 9 # # 10/11 # # . # # 12/13 14 15 16 17 18 19",
    )
  )

  expect expect_exact_near_solvable(board, 1, 600) is 200..500
}

fn reason(drawing: Str, position: Position) -> Text? {
  board = board_of(drawing)
  find_obstacle(board, position).map(obstacle => obstacle.message(board))
}

test "an obstacle says what's in the way" {
  expect reason("1 2 .", [1, 0, 2]) == "tile 2 can't get past the others"
  expect reason("1 2/3 .", [1, 0, 2, 3]) == "the tiles on tile 1's loop are out of order"
  expect reason("1 2 3/4 5 .", [1, 0, 2, 3, 4, 5])
    == "two tiles in tile 1's part of the board are swapped"
}
