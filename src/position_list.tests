import random
import sim
import ./mirror
import ./model { board_of, grid, random_board, repeats_of, true_pars }

fn drawn(
  listed: PositionList,
  in_file: Set<Position>,
  par: Size,
  count: Size,
  seed: Int,
) -> List<Position> {
  mirrors = mirror.all(listed.board)
  var haul = Haul.new(mirrors, in_file, par), rng = random.new(seed)
  listed.fill(edit haul, count, edit rng)
  haul.solutions.keys()
}

type CellCount = Int where 1 <= it <= 7
type Small = Int where 1 <= it <= 24

test "a list gives as many new scrambles of a par as are wanted, or else all of them" (
  seed: Int,
  cells: CellCount,
  par: Small,
  count: Small,
) {
  board = random_board(seed, cells, side: 3)
  pars = true_pars(board)
  var rng = random.new(seed)
  in_file = Set.of(rng.sample(pars.keys(), rng.below(pars.size)))
  made = drawn(PositionList.new(board, [par], 3000), in_file, par, count, seed)

  var used = Set.of(in_file.keys().flat_map(scramble => repeats_of(board, scramble).keys()))
  for scramble in made {
    expect pars.get(scramble) == par and not used.has(scramble)
    used.add_all(repeats_of(board, scramble))
  }

  expect made.size == count
    or (made.size < count and pars.all((position, own) => own != par or used.has(position)))
}

test "a list covers just the pars that it has room for, and only keeps what they need" {
  board = grid(2, 3)
  (pars, room) = (true_pars(board), each(0, 1, 2, 3, 5, 6, 100, 359, 360))
  within = List.filled_by(24, par => pars.count((_, own) => own <= par))
  for par in 1..24 {
    listed = PositionList.new(board, [par, 1000, 1], room)
    expect listed.covers(par) == (within[par] <= room) and listed.visited == room
    if listed.covers(par) and not listed.covers(1000) {
      expect listed.positions.size == within[par]
    }
  }

  expect PositionList.new(board, [1000], 359).bytes() == 0
  expect PositionList.new(board, [2], 360).visited == within[2]
}

test "each scramble of a par is about as likely as another" {
  board = grid(2, 3)
  listed = PositionList.new(board, [6], 360)
  var counts = Map<Position, Int>()
  for seed in 0..1000 { counts.increment(drawn(listed, Set(), 6, 1, seed)[0]) }
  expect counts.size == 10 and counts.all((_, count) => 65 <= count <= 135)
}

test "no scramble is favored, even when most of those that are left are wanted" {
  board = grid(2, 3)
  listed = PositionList.new(board, [6], 360)
  scrambles = true_pars(board).filter((_, par) => par == 6).keys()
  (taken, count) = each((0, 5), (0, 7), (0, 8), (0, 9), (4, 4), (7, 2), (8, 1))
  var counts = Map<Position, Int>()
  for seed in 0..2000 {
    for made in drawn(listed, Set.of(scrambles[..taken]), 6, count, seed) { counts.increment(made) }
  }

  // Chance alone gives a standard deviation of at most 23.
  even_share = 2000 * count / (10 - taken)
  expect counts.size == 10 - taken and counts.all((_, own) => (own - even_share).abs() <= 90)
}

test "a list takes no more memory than it's given" {
  (board, memory) = (each(grid(3, 3), grid(17, 17)), each(10_000, 300_000))
  room = room_in(board, memory)

  // Tests count the memory that's freed too, which here is a position for each that's moved from.
  allocated = sim.bytes_allocated(() => {
    expect PositionList.new(board, List.filled_by(30, par => par), room).visited == room
  })

  expect allocated <= memory + room * 8 * board.cell_count() + 4000
}

test "the default memory has room for two million positions of 32 cells" {
  expect room_in(grid(4, 8), 511 << 20) == 2_000_000
}
