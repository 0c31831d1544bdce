// A board, the positions of its tiles, and the rule for a move.

// The open cells are numbered in reading order. Walls have no number.
pub type Cell = Size

// A tile is known by its home, which is the cell that it has in the goal. So is the gap.
pub type Tile = Cell

// The tile on each cell. In the goal, that's the cell's own number.
pub type Position = List<Tile>

pub data Place { row: Size, column: Size }

// Directions are 0 to 3: up, left, right and down.
pub const direction_count = 4

// Down and right.
pub const steps: [(Int, Int); direction_count] = [(-1, 0), (0, -1), (0, 1), (1, 0)]

pub type Board {
  pub readonly places: List<Place>,
  pub readonly numbers: List<Int>,  // What the designer wrote on each tile. The gap has 0.
  pub readonly gap: Tile,
  pub readonly neighbors: List<[Cell?; direction_count]>,
}

pub inline fn opposite(direction: Int) -> Int { direction_count - 1 - direction }

pub fn Board.new(take places: List<Place>, take numbers: List<Int>, gap: Tile) -> Board {
  require numbers.size == places.size, gap < places.size

  var cell_at = Map<(Int, Int), Cell>()
  for cell, place in places { cell_at[(place.row, place.column)] = cell }

  var neighbors = List<[Cell?; direction_count]>.filled(places.size, [none; direction_count])
  for cell, place in places {
    for direction, (down, right) in steps {
      neighbors[cell][direction] = cell_at.get((place.row + down, place.column + right))
    }
  }

  Board { places, numbers, gap, neighbors }
}

pub fn Board.cell_count(self) -> Size { @places.size }

pub fn Board.goal(self) -> Position { List.filled_by(@cell_count(), cell => cell) }

// Returns every tile but the gap.
pub fn Board.tiles(self) -> List<Tile> { @goal().filter(tile => tile != @gap) }

// Returns the fewest steps from `start` to each cell, or none where walls shut the way.
pub fn Board.find_distances(self, start: Cell) -> List<Size?> {
  var distances = List<Size?>.filled(@cell_count(), none), queue = Deque<(Cell, Size)>()
  distances[start] = 0
  queue.push_back((start, 0))
  while queue.pop_front() is some((cell, distance)) {
    for neighbor in @neighbors[cell] {
      if neighbor is some(next) and distances[next] is none {
        distances[next] = distance + 1
        queue.push_back((next, distance + 1))
      }
    }
  }

  distances
}

// The same, for a board that's known to be in one piece, as any is that was read from a file.
pub fn Board.distances(self, start: Cell) -> List<Size> {
  @find_distances(start).map(distance => distance else panic("the board is in one piece"))
}

// Slides each tile in turn into the gap, and returns whether all the moves were legal and ended at
// the goal. It goes by rows and columns, so it shares nothing with the search that it checks.
pub fn Board.replays_to_goal(self, start: Position, moves: [Tile]) -> Bool {
  var position = copy start
  for tile in moves {
    from = position.find(tile) else return false
    to = position.find(@gap) else return false
    if not touch(@places[from], @places[to]) { return false }
    position.swap(from, to)
  }

  position == @goal()
}

fn touch(a: Place, b: Place) -> Bool { (a.row - b.row).abs() + (a.column - b.column).abs() == 1 }
