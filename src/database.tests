import random
import ./model { are_adjacent, board_of, random_board }

// The plain version. It maps the cells of the members and then the gap to the moves that the
// members need. Other tiles' moves are free, so they go to the front of the queue.
fn plain_table(board: Board, members: [Tile]) -> Map<List<Cell>, Int> {
  var needed = Map<List<Cell>, Int>(), queue = Deque<(List<Cell>, Int)>()
  queue.push_back((members + [board.gap], 0))
  while queue.pop_front() is some((cells, moves)) {
    if needed.has(cells) { continue }
    needed[cells] = moves
    gap = cells[members.size]
    for cell, place in board.places {
      if not are_adjacent(place, board.places[gap]) { continue }
      next: List<Cell> = cells.map(old_cell => if old_cell == gap {
        cell
      } else if old_cell == cell {
        gap
      } else {
        old_cell
      })

      if cells.has(cell) {
        queue.push_back((next, moves + 1))
      } else {
        queue.push_front((next, moves))
      }
    }
  }

  needed
}

// Returns a position that has these tiles on these cells, and the others anywhere.
fn position_with(board: Board, tiles: [Tile], cells: [Cell]) -> Position {
  var position = board.goal()
  for at, tile in tiles {
    position.swap(cells[at], position.find(tile) else panic("it's there"))
  }

  position
}

// Returns how many estimates were too low because of the cap.
fn expect_same_as_plain(board: Board, members: List<Tile>) -> Int {
  database = Database.new(board, members, Frozen.of(Index.new(board, members.size)))
  distances = members.map(home => board.distances(home))
  var capped = 0
  for cells, moves in plain_table(board, members) {
    position = position_with(board, members + [board.gap], cells)
    estimate = database.estimate(database.stance_in(board, position))
    walk = List.filled_by(members.size, member => distances[member][cells[member]]).sum()
    expect estimate == min(moves, walk + 30)
    if estimate < moves { capped += 1 }
  }

  capped
}

type Small = Int where 1 <= it <= 3
type Spare = Int where 1 <= it <= 6

test "every entry agrees with the plain version" (seed: Int, size: Small, spare: Spare) {
  board = random_board(seed, size + spare)
  var rng = random.new(seed)
  _ = expect_same_as_plain(board, rng.sample(board.tiles(), size).sorted())
}

test "so they do when there are many words of orders, or many batches of shapes" {
  _ = expect_same_as_plain(board_of("1 2 3 4/5 6 7 ."), [0, 1, 2, 3, 4, 5, 6])
  _ = expect_same_as_plain(board_of("1 2 3 4/5 6 7 8/9 10 11 12/13 14 15 ."), [0, 5, 14])
}

test "so they do on a tight board, where some are capped" {
  board = board_of("1 2 3 4/5 # 6 7/8 9 . #")
  expect expect_same_as_plain(board, [0, 1, 2, 4, 7]) > 0
}

test "a group of all the tiles gives the 8-puzzle's hardest position its 31 moves" {
  board = board_of("1 2 3/4 5 6/7 8 .")
  database = Database.new(board, board.tiles(), Frozen.of(Index.new(board, 8)))
  expect database.estimate(database.stance_in(board, [7, 5, 6, 1, 4, 3, 2, 8, 0])) == 31
}

test "it takes the memory that it says" {
  size = each(1..=5)
  board = board_of("1 2 3 4/5 # 6 7/8 9 10 .")
  index = Frozen.of(Index.new(board, size))
  database = Database.new(board, board.tiles()[..size], index)
  level = Level.new(index.value)
  expect bytes_for(11, size, index.shapes.count) == 4 * database.walks.size + database.packed.size
  expect scratch_bytes_for(size, index.shapes.count)
    == 8 * (2 * level.orders.size + 3 * level.shapes.size)
}
