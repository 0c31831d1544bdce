import random
import sim
import ./model { are_adjacent, board_of, random_board }
import ./shapes { Shapes }

// The plain version. It maps the cells of the members and then the gap to the moves that the
// members need. Other tiles' moves are free, so they go to the front of the queue.
fn plain_table(board: Board, members: [Tile]) -> Map<List<Cell>, Int> {
  var needed = Map<List<Cell>, Int>(), queue = Deque<(List<Cell>, Int)>()
  queue.push_back((members + [board.gap], 0))
  while queue.pop_front() is some((cells, moves)) {
    if needed.has(cells) { continue }
    needed[cells] = moves
    gap = cells[members.size]
    for cell, place in board.places {
      if not are_adjacent(place, board.places[gap]) { continue }
      next: List<Cell> = cells.map(old_cell => if old_cell == gap {
        cell
      } else if old_cell == cell {
        gap
      } else {
        old_cell
      })

      if cells.has(cell) {
        queue.push_back((next, moves + 1))
      } else {
        queue.push_front((next, moves))
      }
    }
  }

  needed
}

// Returns a position that has these tiles on these cells, and the others anywhere.
fn position_with(board: Board, tiles: [Tile], cells: [Cell]) -> Position {
  var position = board.goal()
  for at, tile in tiles {
    position.swap(cells[at], position.find(tile) else panic("it's there"))
  }

  position
}

fn with_index<R: Owned>(board: Board, size: GroupSize, use: fn(Index, edit [u32]) -> R) -> R {
  (map, all) = (Shapes.new(board, size), Orders.new(size))
  var moves = List.filled(map.count * map.moves_each(), u32(0))
  var words = List.filled(words_for(size, map.count), u32(0))
  map.link(board, edit moves)
  use(Index { links: Links { shapes: map, moves }, orders: all }, edit words)
}

fn with_database<R: Owned>(board: Board, members: [Tile], use: fn(Database) -> R) -> R {
  with_index(board, members.size, (index, edit words) => {
    fill(board, members, index, edit words)
    use(Database { members, index, words })
  })
}

// Returns how many estimates were too low because of the cap.
fn expect_same_as_plain(board: Board, members: List<Tile>) -> Int {
  with_database(board, members, database => count_capped(board, members, database))
}

fn count_capped(board: Board, members: List<Tile>, database: Database) -> Int {
  var capped = 0, floors = Map<Shape, Int>()
  for cells, moves in plain_table(board, members) {
    standing = database.standing_in(board, position_with(board, members + [board.gap], cells))
    floor = floors.get_or_insert(standing.stance.shape, moves)  // The nearest come first.
    expect standing.moves == if members.size < 4 { moves } else { min(moves, floor + 30) }
    if standing.moves < moves { capped += 1 }
  }

  capped
}

type Small = Int where 1 <= it <= 3
type Spare = Int where 1 <= it <= 6

test "every entry agrees with the plain version" (seed: Int, size: Small, spare: Spare) {
  board = random_board(seed, size + spare)
  var rng = random.new(seed)
  _ = expect_same_as_plain(board, rng.sample(board.tiles(), size).sorted())
}

type Few = Int where 1 <= it <= 3

test "a swept group's entries agree with the plain version" (seed: Int, is_five: Bool, spare: Few) {
  size = 4 + Int(is_five)
  board = random_board(seed, size + spare)
  var rng = random.new(seed)
  _ = expect_same_as_plain(board, rng.sample(board.tiles(), size).sorted())
}

test "entries agree with the plain version over many words of orders, or many batches of shapes" {
  _ = expect_same_as_plain(board_of("1 2 3/4 5 6/7 . #"), [0, 1, 3, 4, 5, 6])
  _ = expect_same_as_plain(board_of("1 2 3 4/5 6 7 8/9 10 . #"), [0, 3, 5, 8])
  _ = expect_same_as_plain(board_of("1 2 3 4/5 6 7 ."), [0, 1, 2, 3, 4, 5, 6])
  _ = expect_same_as_plain(board_of("1 2 3 4/5 6 7 8/9 10 11 12/13 14 15 ."), [0, 5, 14])
}

test "entries agree with the plain version on a tight board, where some are capped" {
  board = board_of("1 2 3 4/5 # 6 7/8 9 . #")
  expect expect_same_as_plain(board, [0, 1, 2, 4, 7]) > 0
}

test "a group of all the tiles gives the 8-puzzle's hardest position its 31 moves" {
  board = board_of("1 2 3/4 5 6/7 8 .")
  hardest: Position = [7, 5, 6, 1, 4, 3, 2, 8, 0]
  expect with_database(board, board.tiles(), all => all.standing_in(board, hardest).moves) == 31
}

test "a small group's moves can be far more than an entry holds" {
  row = List.filled_by(39, at => "{at + 1} ").join("")
  _ = expect_same_as_plain(board_of("{row}."), [0, 1])
}

test "filling a database takes the memory that it says" {
  size = each(1..=5)
  board = board_of("1 2 3 4/5 # 6 7/8 9 10 .")
  with_index(board, size, (index, edit words) => {
    (members, shape_count) = (board.tiles(), index.links.shapes.count)
    expect words.size * 8 - shape_count * index.orders.count is 0..8
    allocated = sim.bytes_allocated(() => fill(board, members[..size], index, edit words))

    // Finding the goal takes a little, and the floors have a queue that's gone before the sweeps.
    extra = allocated - scratch_bytes_for(size, shape_count)
    expect 0 <= extra < 500 + if size < 4 { 0 } else { 4 * shape_count }
  })
}
