// The plain model that the tests compare with, and the boards that they try.
import random
import ./board { Board, Place, Position, Tile }
import ./puzzle

// Enough for the routes of a small board to bar many repeats.
pub const light_effort = 2000

// Returns the board for a drawing that has a slash between its rows.
pub fn board_of(drawing: Str) -> Board {
  rows = drawing.replace("/", "\n")
  puzzle.read("{rows}\n\n{rows}").board
}

// Returns a rectangle with the gap in its last cell.
pub fn grid(height: Size, width: Size) -> Board {
  count = height * width
  places = List.filled_by(count, cell => Place { row: cell / width, column: cell % width })
  Board.new(places, List.filled_by(count, cell => (cell + 1) % count), count - 1)
}

// Returns a board in one piece within a square, with its gap anywhere.
pub fn random_board(seed: Int, cell_count: Int, side: Int = 4) -> Board {
  var rng = random.new(seed)
  var places: List<Place> = [Place { row: rng.below(side), column: rng.below(side) }]
  while places.size < cell_count {
    place = Place { row: rng.below(side), column: rng.below(side) }
    if places.any(other => are_adjacent(place, other)) { places.push_unique(place) }
  }

  places.sort_by(place => (place.row, place.column))
  gap = rng.below(cell_count)
  Board.new(places, List.filled_by(cell_count, cell => if cell == gap { 0 } else { cell + 1 }), gap)
}

// Deals the tiles at random into groups of up to 8.
pub fn random_grouping(seed: Int, board: Board) -> List<List<Tile>> {
  var rng = random.new(seed), tiles = board.tiles(), groups = List<List<Tile>>()
  rng.shuffle(edit tiles)
  while not tiles.is_empty() {
    groups.push(tiles.split_off(tiles.size - 1 - rng.below(min(tiles.size, 8))).sorted())
  }

  groups
}

pub fn are_adjacent(a: Place, b: Place) -> Bool {
  (a.row == b.row and (a.column + 1 == b.column or b.column + 1 == a.column))
    or (a.column == b.column and (a.row + 1 == b.row or b.row + 1 == a.row))
}

// Returns each tile that can move, and the position after it has.
pub fn moves_from(board: Board, position: Position) -> List<(Tile, Position)> {
  gap = position.find(board.gap) else panic("there's a gap")
  var moves = List<(Tile, Position)>()
  for cell, place in board.places {
    if not are_adjacent(place, board.places[gap]) { continue }
    var next = copy position
    next.swap(cell, gap)
    moves.push((position[cell], next))
  }

  moves
}

// Makes random moves from the goal, and only takes one back at a dead end.
pub fn scrambled(board: Board, seed: Int, move_count: Int) -> Position {
  var rng = random.new(seed), position = board.goal(), last = board.gap
  for _ in 0..move_count {
    moves = moves_from(board, position)
    onward = moves.filter(((tile, _)) => tile != last)
    (last, position) = rng.choice(onward) else moves[0]
  }

  position
}

// Returns the par of every position that can be solved in up to `max_par` moves, nearest first.
pub fn true_pars(board: Board, max_par: Int = Int.max_value()) -> Map<Position, Int> {
  var pars = Map.of_pairs([(board.goal(), 0)]), queue = Deque<(Position, Int)>()
  queue.push_back((board.goal(), 0))
  while queue.pop_front() is some((position, par)) and par < max_par {
    for (_, next) in moves_from(board, position) {
      if pars.has(next) { continue }
      pars[next] = par + 1
      queue.push_back((next, par + 1))
    }
  }

  pars
}

// Returns a scramble and its repeats, by turning the board a quarter at a time and flipping it
// over.
pub fn repeats_of(board: Board, scramble: Position) -> Set<Position> {
  home = board.places[board.gap]
  offsets = board.places.map(place => (place.row - home.row, place.column - home.column))
  var moved = copy offsets, repeats = Set<Position>()
  for step in 0..8 {
    moved = moved.map(((down, right)) => if step == 4 { (down, -right) } else { (right, -down) })
    cells = moved.filter_map(offset => offsets.find(offset))
    if cells.size < offsets.size { continue }
    var image = copy scramble
    for cell, tile in scramble { image[cells[cell]] = cells[tile] }
    repeats.add(image)
  }

  repeats
}

test "the model gives the known numbers for the 2 by 3 puzzle" {
  pars = true_pars(board_of("1 2 3/4 5 ."))
  expect pars.size == 360 and pars.values().max() == 21
}
