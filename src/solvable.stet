// Decides whether a scramble can be solved at all, without searching.
//
// Once the gap is back at its home, a board falls into rooms, which are its 2-connected parts. The
// cell by which the gap enters a room belongs to the room before it, and a cell that's on no loop
// is a room by itself. No trip of the gap takes a tile out of its room. Tiles in a room that's a
// single loop can only be rotated. In a room with more loops, they can be given exactly the even
// permutations (R. M. Wilson, "Graph puzzles, homotopy, and the alternating group", 1974).
import graph { UnionFind }
import ./board { Board, Cell, Position, Tile }

// Each of these names a tile in the room that can't be solved.
pub type Obstacle = trapped(Tile) | out_of_turn(Tile) | odd_swap(Tile)

pub fn Obstacle.message(self, board: Board) -> Text {
  match self {
    :trapped(tile) => "tile {board.numbers[tile]} can't get past the others"
    :out_of_turn(tile) => "the tiles on tile {board.numbers[tile]}'s loop are out of order"
    :odd_swap(tile) => "two tiles in tile {board.numbers[tile]}'s part of the board are swapped"
  }
}

// Returns none exactly when the scramble has a solution.
pub fn find_obstacle(board: Board, scramble: Position) -> Obstacle? {
  paths = PathsHome.new(board)
  position = paths.bring_gap_home(board, scramble)
  loops = paths.loops(board)
  rooms = room_of_each_cell(board, loops)

  for cell, tile in position {
    if rooms[tile] != rooms[cell] { return :trapped(tile) }
  }

  for room, own_loops in loops.group_by(cells => rooms[cells[0]]) {
    if own_loops is [only] {
      if not is_rotated(position, only) { return :out_of_turn(room) }
    } else if is_odd(copy position, board.goal().filter(cell => rooms[cell] == room)) {
      return :odd_swap(room)
    }
  }

  none
}

// A tree of shortest paths to the gap's home.
type PathsHome { depths: List<Size>, parents: List<Cell> }

fn PathsHome.new(board: Board) -> PathsHome {
  depths = board.distances(board.gap)
  var parents = board.goal()
  for cell, neighbors in board.neighbors {
    for neighbor in neighbors {
      if neighbor is some(next) and depths[next] < depths[cell] { parents[cell] = next }
    }
  }

  PathsHome { depths, parents }
}

fn PathsHome.bring_gap_home(self, board: Board, take position: Position) -> Position {
  var gap = position.find(board.gap) else panic("a position has a gap")
  while gap != board.gap {
    position.swap(gap, @parents[gap])
    gap = @parents[gap]
  }

  position
}

// Returns the loop that's closed by each pair of neighbors that the tree doesn't join.
fn PathsHome.loops(self, board: Board) -> List<List<Cell>> {
  var loops = List<List<Cell>>()
  for cell, neighbors in board.neighbors {
    for neighbor in neighbors {
      if neighbor is some(next) and @depths[next] < @depths[cell] and next != @parents[cell] {
        loops.push(@loop_through(cell, next))
      }
    }
  }

  loops
}

// Returns a loop's cells in order, without the one that's nearest to the gap's home.
fn PathsHome.loop_through(self, first: Cell, second: Cell) -> List<Cell> {
  var a = first, b = second, a_side = List<Cell>(), b_side = List<Cell>()
  while a != b {
    if @depths[a] >= @depths[b] {
      a_side.push(a)
      a = @parents[a]
    } else {
      b_side.push(b)
      b = @parents[b]
    }
  }

  a_side.reversed() + b_side
}

// A room is known by one of its cells.
fn room_of_each_cell(board: Board, loops: [List<Cell>]) -> List<Cell> {
  var rooms = UnionFind.new()
  for cells in loops {
    for cell in cells { _ = rooms.union(cells[0], cell) }
  }

  rooms.labels(board.cell_count())
}

fn is_rotated(position: Position, cells: [Cell]) -> Bool {
  turn = cells.find(position[cells[0]]) else panic("every tile is in its own room")
  cells.map(cell => position[cell]) == cells[turn..] + cells[..turn]
}

// Returns whether it takes an odd number of swaps to put these cells' tiles at home.
fn is_odd(take position: Position, cells: [Cell]) -> Bool {
  var odd = false
  for cell in cells {
    while position[cell] != cell {
      position.swap(cell, position[cell])
      odd = not odd
    }
  }

  odd
}
