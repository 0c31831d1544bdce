// A board, the positions of its tiles, and the rule for a move.

// The open cells are numbered in reading order. Walls have no number.
pub type Cell = Size

// A tile is known by its home, which is the cell that it has in the goal. So is the gap.
pub type Tile = Cell

// The tile on each cell. In the goal, that's the cell's own number.
pub type Position = List<Tile>

pub data Place { row: Size, column: Size }

// Directions are 0 to 3: up, left, right and down.
pub const direction_count = 4

// Down and right.
pub const steps: [(Int, Int); direction_count] = [(-1, 0), (0, -1), (0, 1), (1, 0)]

pub type Board {
  pub readonly places: List<Place>,
  pub readonly numbers: List<Int>,  // What the designer wrote on each tile. The gap has 0.
  pub readonly gap: Tile,
  pub readonly neighbors: List<[Cell?; direction_count]>,
}
  claim @gap < @places.size and @neighbors.size == @places.size

  // No move is left out of the neighbors.
  claim every a, own in @neighbors {
    every b, place in @places {
      if is_beside(@places[a], place) { own.has(b) }
    }
  }

  // Nor is any made up.
  claim every a, own in @neighbors {
    every neighbor in own {
      if neighbor is some(b) { b < @places.size and is_beside(@places[a], @places[b]) }
    }
  }

spec fn is_beside(a: Place, b: Place) -> Bool {
  (a.row - b.row).abs() + (a.column - b.column).abs() == 1
}

pub inline fn opposite(direction: Int) -> Int { direction_count - 1 - direction }

pub fn Board.new(take places: List<Place>, take numbers: List<Int>, gap: Tile) -> Board {
  require numbers.size == places.size, gap < places.size

  var cell_at = Map<(Int, Int), Cell>()
  for cell, place in places {
    invariant every done in 0..cell { cell_at.get((places[done].row, places[done].column)) == done }
    invariant every key, own in cell_at {
      own < cell and key == (places[own].row, places[own].column)
    }

    if cell_at.has((place.row, place.column)) { panic("each cell has its own place") }
    cell_at[(place.row, place.column)] = cell
  }

  neighbors = places.map(place => {
    var own: [Cell?; direction_count] = [none; direction_count]
    for direction, (down, right) in steps {
      own[direction] = cell_at.get((place.row + down, place.column + right))
    }

    own
  })

  Board { places, numbers, gap, neighbors }
}

pub fn Board.cell_count(self) -> Size { @places.size }

pub fn Board.goal(self) -> Position { List.filled_by(@cell_count(), cell => cell) }

// Returns every tile but the gap.
pub fn Board.tiles(self) -> List<Tile> { @goal().filter(tile => tile != @gap) }

pub fn Board.gap_in(self, position: Position) -> Cell {
  claim position.find(@gap) == result

  position.find(@gap) else panic("a position has a gap")
}

// Returns the tile whose number is written in `word`. The gap isn't one.
pub fn Board.find_tile(self, word: Str) -> Tile? {
  tile = try @numbers.find(try word.parse_digits(10))
  if tile == @gap { none } else { tile }
}

// Returns the fewest steps from `start` to each cell, or none where walls shut the way.
pub fn Board.find_distances(self, start: Cell) -> List<Size?> {
  var distances = List<Size?>.filled(@cell_count(), none), queue = Deque<(Cell, Size)>()
  distances[start] = 0
  queue.push_back((start, 0))
  while queue.pop_front() is some((cell, distance)) {
    for neighbor in @neighbors[cell] {
      if neighbor is some(next) and distances[next] is none {
        distances[next] = distance + 1
        queue.push_back((next, distance + 1))
      }
    }
  }

  distances
}

// The same, for a board that's known to be in one piece, as any is that was read from a file.
pub fn Board.distances(self, start: Cell) -> List<Size> {
  @find_distances(start).map(distance => distance else panic("the board is in one piece"))
}

// The rule of the puzzle, for the claims. A path is the cells that the gap goes to, one for each
// move, and it solves a position if it leaves every tile at home.
pub spec fn Board.is_solved_by(self, position: [Tile], path: [Cell]) -> Bool {
  position.find(@gap) is some(gap) and @leads_home(position, gap, path)
}

pub spec fn Board.leads_home(self, position: [Tile], gap: Int, path: [Cell]) -> Bool {
  if position.size != @places.size or not 0 <= gap < position.size { return false }
  next = path.first() else return gap == @gap and every cell, tile in position { tile == cell }
  @touches(gap, next) and @leads_home(swapped(position, gap, next), next, path[1..])
}

pub spec fn Board.touches(self, a: Int, b: Int) -> Bool {
  0 <= a < @places.size and 0 <= b < @places.size and is_beside(@places[a], @places[b])
}

pub spec fn swapped(position: [Tile], a: Int, b: Int) -> [Tile] {
  claim result.size == position.size

  if not (0 <= a < position.size and 0 <= b < position.size) { return position }
  position.with_item_at(a, position[b]).with_item_at(b, position[a])
}

// Slides each tile in turn into the gap, and returns whether all the moves were legal and ended at
// the goal. It goes by rows and columns, so it shares nothing with the search that it checks.
pub fn Board.replays_to_goal(self, start: Position, moves: [Tile]) -> Bool {
  claim if result and start.size == @places.size {
    start.find(@gap) is some(gap) and @leads_home(start, gap, path_for(start, gap, moves))
  }

  var position = copy start, gap = start.find(@gap) else return false
  spec first_gap = gap
  for at, tile in moves {
    invariant position.size == start.size and 0 <= gap < start.size and position[gap] == @gap
    invariant if start.size == @places.size
        and @leads_home(position, gap, path_for(position, gap, moves[at..])) {
      @leads_home(start, first_gap, path_for(start, first_gap, moves))
    }

    from = position.find(tile) else return false
    if not @are_beside(from, gap) { return false }
    prove moves[at..][1..] == moves[at + 1..]
    spec next = swapped(position, gap, from)
    position.swap(gap, from)
    prove position == next
    gap = from
  }

  position == @goal()
}

// The gap's path when these tiles slide in turn.
pub spec fn path_for(position: [Tile], gap: Int, moves: [Tile]) -> [Cell] {
  claim result.size == moves.size

  tile = moves.first() else return []
  from = position.find(tile) else 0
  [Cell.of(from) else 0] + path_for(swapped(position, gap, from), from, moves[1..])
}

pub fn Board.are_beside(self, a: Cell, b: Cell) -> Bool {
  claim result == @touches(a, b)

  (first, second) = (@places[a], @places[b])
  (first.row - second.row).abs() + (first.column - second.column).abs() == 1
}

// Returns 1 if a position's solutions have an odd number of moves, and 0 if it's even. If the board
// were checkered, each move would take the gap to the other color.
pub fn Board.parity_of(self, position: Position) -> Int {
  claim every path: List<Cell> {
    if @is_solved_by(position, path) { path.size % 2 == result }
  }

  gap = @gap_in(position)
  prove every path: List<Cell> {
    if @leads_home(position, gap, path) { path.size % 2 == Int(@is_dark(gap) != @is_dark(@gap)) }
  } by {
    @colors_alternate(position, gap, path)
  }

  Int(@places[gap].is_dark() != @places[@gap].is_dark())
}

fn Place.is_dark(self) -> Bool { (@row + @column) % 2 == 1 }

spec fn Board.is_dark(self, cell: Int) -> Bool {
  @places.get(cell) is some(place) and place.is_dark()
}

proof fn Board.colors_alternate(self, position: [Tile], gap: Int, path: [Cell]) {
  require @leads_home(position, gap, path)
  claim path.size % 2 == Int(@is_dark(gap) != @is_dark(@gap))
  decreases path.size

  if path.first() is some(next) {
    @colors_alternate(swapped(position, gap, next), next, path[1..])
  }
}

// A position that can be solved has just one gap.
pub proof fn Board.gap_is_found(self, position: [Tile], gap: Int, path: [Cell]) {
  require @leads_home(position, gap, path)
  claim every cell, tile in position { (tile == @gap) == (cell == gap) }
  claim position.find(@gap) == gap
  decreases path.size

  if path.first() is some(next) { @gap_is_found(swapped(position, gap, next), next, path[1..]) }
}
