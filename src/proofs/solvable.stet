// Why a scramble that has an obstacle has no solution.
//
// A position is *settled* by bringing its gap home along the tree. A move along the tree doesn't
// change what it settles to, and any other move turns one loop by a step. That keeps a settled
// position *tidy*, or untidy, and the goal is tidy.
part of solvable

spec fn PathsHome.is_tree(self, board: Board) -> Bool {
  @depths.size == board.places.size
    and @parents.size == board.places.size
    and @depths.get(board.gap) == 0
    and every cell in 0..board.places.size { @is_in_tree(board, cell) }
}

spec fn PathsHome.is_in_tree(self, board: Board, cell: Int) -> Bool {
  (cell == board.gap or @can_climb(cell)) and every other in 0..board.places.size {
    if board.touches(cell, other) { (@depth(cell) - @depth(other)).abs() == 1 }
  }
}

spec fn PathsHome.depth(self, cell: Int) -> Int { @depths.get(cell) else 0 }
spec fn PathsHome.parent(self, cell: Int) -> Cell { @parents.get(cell) else 0 }

spec fn PathsHome.can_climb(self, cell: Int) -> Bool {
  @parent(cell) < @depths.size and @depth(@parent(cell)) + 1 == @depth(cell)
}

spec fn PathsHome.settled(self, position: [Tile], gap: Int) -> [Tile] {
  claim result.size == position.size
  decreases @depth(gap)

  if not @can_climb(gap) { return position }
  @settled(swapped(position, gap, @parent(gap)), @parent(gap))
}

spec fn PathsHome.closes_loop(self, a: Int, b: Int) -> Bool {
  @depth(b) + 1 == @depth(a) and b != @parent(a)
}

// Climbs from both ends of a chain of cells until they meet.
spec fn PathsHome.loop_around(self, a: Cell, middle: [Cell], b: Cell) -> [Cell] {
  decreases @depth(a) + @depth(b)

  if a == b { return middle }
  if @depth(a) >= @depth(b) {
    if @can_climb(a) { @loop_around(@parent(a), [a] + middle, b) } else { middle }
  } else {
    if @can_climb(b) { @loop_around(a, middle + [b], @parent(b)) } else { middle }
  }
}

spec fn is_loop(cells: [Cell], size: Int) -> Bool {
  cells.size % 2 == 1 and are_distinct(cells) and are_within(cells, size)
}

spec fn PathsHome.are_loops(self, board: Board, loops: [List<Cell>]) -> Bool {
  (every cells in loops { is_loop(cells, board.places.size) }) and every a in 0..board.places.size {
    every b in 0..board.places.size {
      if board.touches(a, b) and @closes_loop(a, b) { loops.has(@loop_around(a, [], b)) }
    }
  }
}

spec fn are_rooms(loops: [List<Cell>], rooms: [Cell]) -> Bool {
  rooms.size <= max_list_size and every cells in loops {
    is_loop(cells, rooms.size) and every cell in cells { rooms[cell] == rooms[cells[0]] }
  }
}

spec fn is_alone(cells: [Cell], loops: [List<Cell>], rooms: [Cell]) -> Bool {
  every other in loops {
    if rooms.get(other.first() else 0) == rooms.get(cells.first() else 0) { other == cells }
  }
}

spec fn is_turned(position: [Tile], cells: [Cell], turn: Int) -> Bool {
  0 <= turn < cells.size and every at, cell in cells {
    position.get(cell)
      == cells[if at + turn < cells.size { at + turn } else { at + turn - cells.size }]
  }
}

spec fn is_some_turn(position: [Tile], cells: [Cell]) -> Bool {
  any turn in 0..cells.size { is_turned(position, cells, turn) }
}

// No list is longer than this when the program runs.
const max_list_size = 1 << 56

spec fn just_room(position: [Tile], rooms: [Cell], room: Cell) -> [Tile] {
  claim result.size == position.size
  claim every cell, tile in position {
    if cell < max_list_size {
      result[cell] == if rooms.get(cell) == room { tile } else { cell }
    }
  }

  last = position.last() else return []
  end = position.size - 1
  just_room(position[..end], rooms, room)
    + [if rooms.get(end) == room { last } else { Cell.of(end) else last }]
}

spec fn is_in_rooms(position: [Tile], rooms: [Cell]) -> Bool {
  position.size == rooms.size <= max_list_size
    and is_shuffle(position)
    and every cell, tile in position { rooms[tile] == rooms[cell] }
}

spec fn is_tidy(position: [Tile], loops: [List<Cell>], rooms: [Cell]) -> Bool {
  is_in_rooms(position, rooms)
    and (every cells in loops {
      if is_alone(cells, loops, rooms) { is_some_turn(position, cells) }
    })
    and every room: Cell { not has_odd_order(just_room(position, rooms, room)) }
}

proof fn one_room_is_a_shuffle(position: [Tile], rooms: [Cell], room: Cell) {
  claim if is_in_rooms(position, rooms) { is_shuffle(just_room(position, rooms, room)) }
}

proof fn PathsHome.settling_ignores_a_loop(self, position: [Tile], cells: [Cell], gap: Cell) {
  require position.size == @depths.size, gap < position.size
  require every cell in cells { cell != gap and @depth(cell) >= @depth(gap) }
  claim @settled(walked(position, cells), gap) == walked(@settled(position, gap), cells)
  decreases @depth(gap)

  if @can_climb(gap) {
    walk_ignores_a_swap(position, cells, gap, @parent(gap))
    @settling_ignores_a_loop(swapped(position, gap, @parent(gap)), cells, @parent(gap))
  }
}

proof fn PathsHome.goes_around(
  self,
  board: Board,
  position: [Tile],
  a: Cell,
  middle: [Cell],
  b: Cell,
) {
  require @is_tree(board), position.size == @depths.size, a < position.size, b < position.size
  require are_distinct(middle), are_within(middle, position.size)
  require (middle.size + @depth(a) + @depth(b)) % 2 == 1
  require every cell in middle {
    cell != a and cell != b and @depth(cell) >= max(@depth(a), @depth(b))
  }

  claim is_loop(@loop_around(a, middle, b), position.size)
  claim @settled(walked(position, [a] + middle + [b]), b)
    == walked(@settled(position, a), @loop_around(a, middle, b))
  decreases @depth(a) + @depth(b)

  prove @is_in_tree(board, a) and @is_in_tree(board, b)

  if a == b {
    prove middle.size <= position.size by {
      pigeonhole_in_range(middle, cell => cell, 0, position.size)
    }

    round_trip(position, a, middle)
    @settling_ignores_a_loop(position, middle, a)
  } else if @depth(a) >= @depth(b) {
    climbed = swapped(position, a, @parent(a))
    @goes_around(board, climbed, @parent(a), [a] + middle, b)
    walk_from_the_front(climbed, @parent(a), [a] + middle + [b])
  } else {
    @goes_around(board, position, a, middle + [b], @parent(b))
  }
}

// Each swap within a room changes that room's parity, and no other's.
proof fn walk_in_a_room(position: [Tile], cells: [Cell], rooms: [Cell], room: Cell) {
  require position.size == rooms.size,
    cells.size > 0,
    are_distinct(cells),
    are_within(cells, rooms.size)
  require every cell in cells { rooms[cell] == rooms[cells[0]] }
  claim is_in_rooms(walked(position, cells), rooms) == is_in_rooms(position, rooms)
  claim if is_in_rooms(position, rooms) {
    (has_odd_order(just_room(walked(position, cells), rooms, room))
        != has_odd_order(just_room(position, rooms, room)))
      == (rooms[cells[0]] == room and cells.size % 2 == 0)
  }

  decreases cells.size

  if cells.size > 1 {
    (rest, a, b) = (cells[..cells.size - 1], cells[cells.size - 2], cells[cells.size - 1])
    before = walked(position, rest)
    walk_in_a_room(position, rest, rooms, room)
    if is_in_rooms(before, rooms) { swap_in_a_room(before, a, b, rooms, room) }
  }
}

proof fn swap_in_a_room(position: [Tile], a: Cell, b: Cell, rooms: [Cell], room: Cell) {
  require is_in_rooms(position, rooms), a < rooms.size, b < rooms.size, a != b, rooms[a] == rooms[b]
  claim is_in_rooms(swapped(position, a, b), rooms)
  claim (has_odd_order(just_room(swapped(position, a, b), rooms, room))
      != has_odd_order(just_room(position, rooms, room)))
    == (rooms[a] == room)

  (before, after) =
    (just_room(position, rooms, room), just_room(swapped(position, a, b), rooms, room))
  if rooms[a] == room {
    one_room_is_a_shuffle(position, rooms, room)
    swap_changes_parity(before, a, b)
    prove after == swapped(before, a, b)
  }
}

proof fn walk_turns_its_loop(position: [Tile], cells: [Cell], turn: Int) {
  require is_loop(cells, position.size), 0 <= turn < cells.size
  claim is_turned(position, cells, turn)
    == is_turned(walked(position, cells), cells, if turn + 1 < cells.size { turn + 1 } else { 0 })

  walk_shifts_tiles(position, cells)
  prove every at in 0..cells.size {
    position[cells[at]]
      == walked(position, cells)[cells[if at > 0 { at - 1 } else { cells.size - 1 }]]
  }
}

proof fn walk_keeps_a_turn(position: [Tile], cells: [Cell], other: [Cell]) {
  require is_loop(cells, position.size), is_loop(other, position.size)
  require other == cells or every cell in other { not cells.has(cell) }
  claim is_some_turn(walked(position, cells), other) == is_some_turn(position, other)

  after = walked(position, cells)
  if other == cells {
    prove every turn in 0..cells.size {
      if is_turned(after, cells, turn) { is_some_turn(position, cells) }
    } by {
      walk_turns_its_loop(position, cells, if turn > 0 { turn - 1 } else { cells.size - 1 })
    }
  } else {
    walk_shifts_tiles(position, cells)
  }
}

proof fn walk_keeps_tidy(position: [Tile], cells: List<Cell>, loops: [List<Cell>], rooms: [Cell]) {
  require position.size == rooms.size, are_rooms(loops, rooms), loops.has(cells)
  claim is_tidy(walked(position, cells), loops, rooms) == is_tidy(position, loops, rooms)

  after = walked(position, cells)
  walk_in_a_room(position, cells, rooms, 0)
  prove every room: Cell {
    if is_in_rooms(position, rooms) {
      has_odd_order(just_room(after, rooms, room))
        == has_odd_order(just_room(position, rooms, room))
    }
  } by {
    walk_in_a_room(position, cells, rooms, room)
  }

  prove every other in loops {
    if is_alone(other, loops, rooms) { is_some_turn(after, other) == is_some_turn(position, other) }
  } by {
    walk_keeps_a_turn(position, cells, other)
  }
}

// The move takes the gap toward its home.
proof fn move_keeps_tidy(
  board: Board,
  paths: PathsHome,
  loops: [List<Cell>],
  rooms: [Cell],
  position: [Tile],
  a: Cell,
  b: Cell,
) {
  require paths.is_tree(board), paths.are_loops(board, loops), are_rooms(loops, rooms)
  require position.size == board.places.size, rooms.size == board.places.size
  require board.touches(a, b), paths.depth(b) + 1 == paths.depth(a)
  claim is_tidy(paths.settled(swapped(position, a, b), b), loops, rooms)
    == is_tidy(paths.settled(position, a), loops, rooms)

  if b != paths.parent(a) {
    paths.goes_around(board, position, a, [], b)

    // The move is a walk of one step, so it settles to a turn of the loop that it closes.
    prove walked(position, [a] + [] + [b]) == swapped(position, a, b)
    walk_keeps_tidy(paths.settled(position, a), paths.loop_around(a, [], b), loops, rooms)
  }
}

proof fn goal_is_tidy(position: [Tile], loops: [List<Cell>], rooms: [Cell]) {
  require position.size == rooms.size,
    are_rooms(loops, rooms),
    every cell, tile in position { tile == cell }
  claim is_tidy(position, loops, rooms)

  prove every room: Cell { not has_odd_order(just_room(position, rooms, room)) } by {
    goal_is_even(just_room(position, rooms, room))
  }
}

proof fn solvable_is_tidy(
  board: Board,
  paths: PathsHome,
  loops: [List<Cell>],
  rooms: [Cell],
  position: [Tile],
  gap: Cell,
  path: [Cell],
) {
  require paths.is_tree(board), paths.are_loops(board, loops), are_rooms(loops, rooms)
  require rooms.size == board.places.size, board.leads_home(position, gap, path)
  claim is_tidy(paths.settled(position, gap), loops, rooms)
  decreases path.size

  if path.first() is some(next) {
    moved = swapped(position, gap, next)
    solvable_is_tidy(board, paths, loops, rooms, moved, next, path[1..])
    if paths.depth(next) < paths.depth(gap) {
      move_keeps_tidy(board, paths, loops, rooms, position, gap, next)
    } else {
      move_keeps_tidy(board, paths, loops, rooms, moved, next, gap)
    }
  } else {
    goal_is_tidy(position, loops, rooms)
  }
}
