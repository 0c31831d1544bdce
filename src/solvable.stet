// Decides whether a scramble can be solved at all, without searching.
//
// Once the gap is back at its home, a board falls into rooms, which are its 2-connected parts. The
// cell by which the gap enters a room belongs to the room before it, and a cell that's on no loop
// is a room by itself. No trip of the gap takes a tile out of its room. Tiles in a room that's a
// single loop can only be rotated. In a room with more loops, they can be given exactly the even
// permutations (R. M. Wilson, "Graph puzzles, homotopy, and the alternating group", 1974).
part proofs/solvable, proofs/swaps

import graph { UnionFind }
import ./board { Board, Cell, Position, Tile, swapped }

// Each of these names a tile in the room that can't be solved.
pub type Obstacle = trapped(Tile) | out_of_turn(Tile) | odd_swap(Tile)

pub fn Obstacle.message(self, board: Board) -> Text {
  match self {
    :trapped(tile) => "tile {board.numbers[tile]} can't get past the others"
    :out_of_turn(tile) => "the tiles on tile {board.numbers[tile]}'s loop are out of order"
    :odd_swap(tile) => "two tiles in tile {board.numbers[tile]}'s part of the board are swapped"
  }
}

// Returns none exactly when the scramble has a solution. The proof only goes one way: that a
// scramble with no obstacle can be solved is Wilson's theorem, and the tests check it.
pub fn find_obstacle(board: Board, scramble: Position) -> Obstacle? {
  // A scramble is only called impossible if it is.
  claim every path: List<Cell> {
    if board.is_solved_by(scramble, path) { result is none }
  }

  paths = PathsHome.new(board)
  gap = board.gap_in(scramble)
  position = paths.bring_gap_home(board, scramble, gap)
  loops = paths.loops(board)
  rooms = room_of_each_cell(board, loops)
  prove every path: List<Cell> {
    if board.leads_home(scramble, gap, path) { is_tidy(position, loops, rooms) }
  } by {
    solvable_is_tidy(board, paths, loops, rooms, scramble, gap, path)
  }

  find_in_rooms(position, loops, rooms)
}

// The gap has to be at home.
fn find_in_rooms(position: Position, loops: [List<Cell>], rooms: [Cell]) -> Obstacle? {
  proved require are_rooms(loops, rooms)
  claim if is_tidy(position, loops, rooms) { result is none }

  for cell, tile in position {
    if rooms[tile] != rooms[cell] { return :trapped(tile) }
  }

  for room, own_loops in loops.group_by(cells => rooms[cells[0]]) {
    if own_loops is [only] {
      prove loops.has(only) and is_alone(only, loops, rooms)
      if not is_rotated(position, only) { return :out_of_turn(room) }
    } else {
      if is_odd(one_room(position, rooms, room)) { return :odd_swap(room) }
    }
  }

  none
}

// A tree of shortest paths to the gap's home.
type PathsHome { depths: List<Size>, parents: List<Cell> }

fn PathsHome.new(board: Board) -> PathsHome {
  claim result.is_tree(board)

  depths = board.distances(board.gap)
  var parents = board.goal()
  for cell, neighbors in board.neighbors {
    for neighbor in neighbors {
      if neighbor is some(next) and depths[next] < depths[cell] { parents[cell] = next }
    }
  }

  paths = PathsHome { depths, parents }
  if not paths.check(board) {
    panic("each step is one nearer to the gap's home, or one farther")
  }

  paths
}

fn PathsHome.check(self, board: Board) -> Bool {
  claim if result { @is_tree(board) }

  size = board.cell_count()
  if @depths.size != size or @parents.size != size or @depths[board.gap] != 0 { return false }
  for cell, neighbors in board.neighbors {
    if cell != board.gap and @depths[@parents[cell]] + 1 != @depths[cell] { return false }
    if neighbors.any(
      neighbor => neighbor is some(next) and (@depths[next] - @depths[cell]).abs() != 1
    ) {
      return false
    }
  }

  true
}

fn PathsHome.bring_gap_home(self, board: Board, take position: Position, start: Cell) -> Position {
  proved require @is_tree(board)
  claim if (old position).size == board.places.size { result == @settled(old position, start) }

  var gap = start
  while gap != board.gap {
    position.swap(gap, @parents[gap])
    gap = @parents[gap]
  }

  position
}

// Returns the loop that's closed by each pair of neighbors that the tree doesn't join.
fn PathsHome.loops(self, board: Board) -> List<List<Cell>> {
  proved require @is_tree(board)
  claim @are_loops(board, result)

  var loops = List<List<Cell>>()
  for cell, neighbors in board.neighbors {
    // It has the loop for each move that closes one, from the cells so far.
    invariant every a in 0..cell {
      every b in 0..board.places.size {
        if board.touches(a, b) and @closes_loop(a, b) { loops.has(@loop_around(a, [], b)) }
      }
    }

    spec earlier = loops
    for direction, neighbor in neighbors {
      invariant every cells in loops { is_loop(cells, board.places.size) }
      invariant every cells in earlier { loops.has(cells) }
      invariant every done in 0..direction {
        if neighbors[done] is some(b) and @closes_loop(cell, b) {
          loops.has(@loop_around(cell, [], b))
        }
      }

      if neighbor is some(next) and @depths[next] + 1 == @depths[cell] and next != @parents[cell] {
        proof @goes_around(board, board.goal(), cell, [], next)
        loops.push(@loop_through(board, cell, next))
      }
    }
  }

  loops
}

// Returns a loop's cells in order, without the one that's nearest to the gap's home.
fn PathsHome.loop_through(self, board: Board, first: Cell, second: Cell) -> List<Cell> {
  proved require @is_tree(board) and first < @depths.size and second < @depths.size
  claim result == @loop_around(first, [], second)

  var a = first, b = second, a_side = List<Cell>(), b_side = List<Cell>()
  while a != b {
    invariant @loop_around(a, a_side.reversed() + b_side, b) == @loop_around(first, [], second)

    spec middle = a_side.reversed() + b_side
    if @depths[a] >= @depths[b] {
      a_side.push(a)
      prove a_side.reversed() + b_side == [a] + middle
      a = @parents[a]
    } else {
      b_side.push(b)
      b = @parents[b]
    }
  }

  a_side.reversed() + b_side
}

// A room is known by one of its cells.
fn room_of_each_cell(board: Board, loops: [List<Cell>]) -> List<Cell> {
  proved require every cells in loops { is_loop(cells, board.places.size) }
  claim result.size == board.places.size and are_rooms(loops, result)

  var rooms = UnionFind.new()
  for at, cells in loops {
    for next in cells {
      invariant every done in 0..at {
        every cell in loops[done] {
          rooms.smallest_in_set(cell) == rooms.smallest_in_set(loops[done][0])
        }
      }

      _ = rooms.union(cells[0], next)
    }
  }

  rooms.labels(board.cell_count())
}

fn is_rotated(position: Position, cells: [Cell]) -> Bool {
  proved require cells.size > 0 and are_distinct(cells)
  claim every turn in 0..cells.size {
    if is_turned(position, cells, turn) { result }
  }

  turn = cells.find(position[cells[0]]) else panic("every tile is in its own room")
  for at, cell in cells {
    if position[cell]
        != cells[if at + turn < cells.size { at + turn } else { at + turn - cells.size }] {
      return false
    }
  }

  true
}

// Returns the position with every other room's tiles at home.
fn one_room(position: Position, rooms: [Cell], room: Cell) -> Position {
  claim result == just_room(position, rooms, room)

  List.filled_by(position.size, cell => if rooms[cell] == room { position[cell] } else { cell })
}

// Returns whether it takes an odd number of swaps to put every tile at home.
fn is_odd(take position: Position) -> Bool {
  claim if is_shuffle(old position) { result == has_odd_order(old position) }

  spec start = position
  var odd = false
  for cell in 0..position.size {
    invariant if is_shuffle(start) {
      is_shuffle(position)
        and has_odd_order(position) == (has_odd_order(start) != odd)
        and every done in 0..cell { position[done] == done }
    }

    while position[cell] != cell {
      invariant if is_shuffle(start) {
        is_shuffle(position)
          and has_odd_order(position) == (has_odd_order(start) != odd)
          and every done in 0..cell { position[done] == done }
      }

      spec before = position
      home = position[cell]
      position.swap(cell, home)
      prove if is_shuffle(before) {
        is_shuffle(position) and has_odd_order(position) != has_odd_order(before)
      } by {
        swap_changes_parity(before, cell, home)
      }

      odd = not odd
    }
  }

  prove if is_shuffle(start) { not has_odd_order(position) }
  odd
}
