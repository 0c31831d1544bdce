// What swaps do to a position: each changes its parity, and a run of them turns a loop.
part of solvable

spec fn are_distinct(cells: [Cell]) -> Bool {
  every j in 0..cells.size {
    every i in 0..j { cells[i] != cells[j] }
  }
}

spec fn is_shuffle(position: [Tile]) -> Bool {
  are_distinct(position) and every tile in position { tile < position.size }
}

// The pairs of tiles that are in the wrong order.
spec fn inversions(position: [Tile]) -> Int {
  claim result >= 0

  last = position.last() else return 0
  rest = position[..position.size - 1]
  inversions(rest) + rest.count(tile => tile > last)
}

spec fn has_odd_order(position: [Tile]) -> Bool { inversions(position) % 2 == 1 }

proof fn goal_is_even(position: [Tile]) {
  require every cell, tile in position { tile == cell }
  claim inversions(position) == 0
  decreases position.size

  if position.size > 0 { goal_is_even(position[..position.size - 1]) }
}

proof fn swap_of_two_in_a_row(position: [Tile], at: Int) {
  require 0 <= at < position.size - 1, position[at] != position[at + 1]
  claim has_odd_order(swapped(position, at, at + 1)) != has_odd_order(position)
  decreases position.size

  (after, end) = (swapped(position, at, at + 1), position.size - 1)
  if at + 1 < end {
    swap_of_two_in_a_row(position[..end], at)
    prove after[..end].count(tile => tile > position[end])
      == position[..end].count(tile => tile > position[end])
  } else {
    (first, second, rest) = (position[at], position[end], position[..at])
    prove inversions(position[..end]) == inversions(rest) + rest.count(tile => tile > first)
  }
}

proof fn swap_at_a_distance(position: [Tile], a: Int, b: Int) {
  require are_distinct(position), 0 <= a < b < position.size
  claim has_odd_order(swapped(position, a, b)) != has_odd_order(position)
  decreases b

  swap_of_two_in_a_row(position, b - 1)
  if a < b - 1 {
    first = swapped(position, b - 1, b)
    second = swapped(first, a, b - 1)
    swap_at_a_distance(first, a, b - 1)
    swap_of_two_in_a_row(second, b - 1)

    // Three swaps make this one, and each changes the parity.
    prove swapped(second, b - 1, b) == swapped(position, a, b)
  }
}

proof fn swap_changes_parity(position: [Tile], a: Int, b: Int) {
  require is_shuffle(position), 0 <= a < position.size, 0 <= b < position.size, a != b
  claim is_shuffle(swapped(position, a, b))
  claim has_odd_order(swapped(position, a, b)) != has_odd_order(position)

  swap_at_a_distance(position, min(a, b), max(a, b))
}

// The position after the gap goes along these cells, from the first.
spec fn walked(position: [Tile], cells: [Cell]) -> [Tile] {
  claim result.size == position.size

  if cells.size < 2 { return position }
  end = cells.size - 1
  swapped(walked(position, cells[..end]), cells[end - 1], cells[end])
}

spec fn are_within(cells: [Cell], size: Int) -> Bool {
  every cell in cells { cell < size }
}

proof fn walk_from_the_front(position: [Tile], first: Cell, cells: [Cell]) {
  require cells.size > 0
  claim walked(position, [first] + cells) == walked(swapped(position, first, cells[0]), cells)
  decreases cells.size

  if cells.size > 1 {
    walk_from_the_front(position, first, cells[..cells.size - 1])
  }
}

proof fn walk_shifts_tiles(position: [Tile], cells: [Cell]) {
  require cells.size > 0, are_distinct(cells), are_within(cells, position.size)
  claim every at in 0..cells.size {
    walked(position, cells)[cells[at]]
      == position[cells[if at + 1 < cells.size { at + 1 } else { 0 }]]
  }

  claim every cell in 0..position.size {
    if not cells.has(cell) { walked(position, cells)[cell] == position[cell] }
  }

  decreases cells.size

  if cells.size > 1 {
    rest = cells[..cells.size - 1]
    walk_shifts_tiles(position, rest)
  }
}

proof fn walk_ignores_a_swap(position: [Tile], cells: [Cell], a: Cell, b: Cell) {
  require not cells.has(a), not cells.has(b), a < position.size, b < position.size
  claim swapped(walked(position, cells), a, b) == walked(swapped(position, a, b), cells)
  decreases cells.size

  if cells.size > 1 { walk_ignores_a_swap(position, cells[..cells.size - 1], a, b) }
}

// A round trip from outside turns the loop just as a walk along it does.
proof fn round_trip(position: [Tile], top: Cell, cells: [Cell]) {
  require cells.size > 0, are_distinct(cells), are_within(cells, position.size)
  require top < position.size, not cells.has(top)
  claim walked(position, [top] + cells + [top]) == walked(position, cells)

  entered = swapped(position, top, cells[0])
  walk_from_the_front(position, top, cells)
  walk_shifts_tiles(entered, cells)
  walk_shifts_tiles(position, cells)
  back = swapped(walked(entered, cells), cells[cells.size - 1], top)
  prove every at in 0..cells.size { back[cells[at]] == walked(position, cells)[cells[at]] }
  prove every cell in 0..position.size { back[cell] == walked(position, cells)[cell] }
}
