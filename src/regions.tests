import random
import ./model { board_of, random_board }

test "a tile in a corridor has a region on each side" {
  board = board_of("1 2 3 .")
  var found = List<Exits>()
  Regions.new(board).each([1], exits => found.push(exits))
  expect found == [exit_for(0, 1), exit_for(0, 2)]
  expect exits_from(board, [1], 3) == exit_for(0, 2)
}

type Covered = Int where 1 <= it <= 8

test "a small board's regions are found as any board's are" (
  seed: Int,
  size: Covered,
  spare: Covered,
) {
  board = random_board(seed, size + spare)
  var rng = random.new(seed), quick = List<Exits>(), plain = List<Exits>()
  footprint = rng.sample(board.goal(), size).sorted()
  Regions.new(board).each(footprint, exits => quick.push(exits))
  each_on_any_board(board, footprint, exits => plain.push(exits))
  expect quick == plain
}
