import random
import sim
import ./board { Board, Tile }
import ./helpers { fits_in, leeway }
import ./model { grid, light_effort, random_board, repeats_of, scrambled, true_pars }
import ./puzzle { Scramble }

data Made { par: Size, solutions: Map<Position, List<Tile>>, ending: ParEnding }

fn order_of(pars: List<Size>, count: Count, allowance: Allowance, memory: Int = 1 << 20) -> Order {
  Order { pars, count, seed: "1", allowance, memory }
}

fn pack_for(board: Board, in_file: [Position], order: Order) -> List<Made> {
  input = Puzzle { board, scrambles: in_file.map(position => Scramble { line: 1, position }) }
  var pack = List<Made>()
  make(
    input,
    Routes.new(board, light_effort),
    plan.all_that_fit(board, order.memory),
    order,
    (haul, ending) => {
      pack.push(Made { par: haul.par, solutions: haul.solutions, ending })
    },
  )

  pack
}

type CellCount = Int where 1 <= it <= 7
type Par = Int where 1 <= it <= 22
type Few = Int where 1 <= it <= 12

test "whatever the limits, a pack's pars are true, none is a repeat, and no more means no more" (
  seed: Int,
  cells: CellCount,
  wanted: [Par; 3],
  count: Few,
) {
  board = random_board(seed, cells, side: 3)
  pars = true_pars(board)
  var rng = random.new(seed), shuffled = board.goal()
  rng.shuffle(edit shuffled)
  in_file = rng.sample(pars.keys(), rng.below(pars.size)) + [shuffled]
  allowance = [1, 2, 30, 300, 2000, 6000][rng.below(6)]
  memory = plan.all_that_fit(board, 4000)[0].bytes + [0, 100, 2000, 150_000][rng.below(4)]
  order = Order {
    pars: Set.of(wanted.map(par => Size(par))).keys(),
    count,
    seed: "{seed}",
    allowance,
    memory,
  }

  pack = pack_for(board, in_file, order)
  expect pack.map(made => made.par) == order.pars

  var used = Set.of(in_file.flat_map(scramble => repeats_of(board, scramble).keys()))
  for made in pack {
    for scramble, solution in made.solutions {
      expect pars.get(scramble) == made.par and not used.has(scramble)
      expect solution.size == made.par and board.replays_to_goal(scramble, solution)
      used.add_all(repeats_of(board, scramble))
    }

    expect made.solutions.size <= count
      and (made.solutions.size == count) == (made.ending == :all_made)
    if made.ending == :no_more {
      expect pars.all((position, par) => par != made.par or used.has(position))
    }

    if made.ending == :ran_out { expect allowance < 6000 or memory < 150_000 }
  }
}

test "the allowance starts again with each new scramble" {
  pack = pack_for(grid(4, 4), [], order_of([20, 21], 100, 5000, 100_000))
  expect pack.map(made => made.ending) == [:all_made, :all_made]
}

test "positions that are listed count against the allowance" {
  endings =
    [100, 720].map(allowance => pack_for(grid(2, 3), [], order_of([22], 1, allowance))[0].ending)
  expect endings == [:ran_out, :no_more]
}

test "with no room for a list, it still makes them, but can't say that there are no more" {
  board = grid(2, 3)
  pack =
    pack_for(board, [], order_of([2, 22, 15], 4, 3000, plan.all_that_fit(board, 1000)[0].bytes))
  expect pack.map(made => (made.solutions.size, made.ending))
    == [(3, :ran_out), (0, :ran_out), (4, :all_made)]
}

test "a pack can be extended with its own seed again and again, without first being made again" {
  (board, order) = (grid(4, 4), order_of([20], 100, 5000, 100_000))
  var last = List<Position>()
  for _ in 0..3 {
    made = pack_for(board, last, order)[0]
    expect made.ending == :all_made
    last = made.solutions.keys()
  }
}

// The board has so many scrambles of this par that packs don't share one by chance.
test "files with the same scrambles give the same pack, and any others have no level in common" (
  seed: Int,
) {
  set_time_limit(120s)
  board = grid(5, 5)
  order = Order { ..order_of([24], 2, 1_000_000, 20_000), seed: "{seed}" }
  own_pack = pack_for(board, [], order)[0].solutions.keys()

  // Every choice of these is a file. Two have the par, and the others are a move apart.
  var files: List<List<Position>> = [[]]
  for scramble in own_pack + [scrambled(board, seed, 9), scrambled(board, seed, 10)] {
    files += files.map(file => file + [scramble])
  }

  var rng = random.new(seed), levels = Set<Position>()
  for file in files {
    pack = pack_for(board, file, order)[0].solutions.keys()
    expect pack.size == 2 and not levels.has_any(Set.of(pack))
    levels.extend(pack)

    var jumbled = file + rng.sample(file, 1)
    rng.shuffle(edit jumbled)
    expect pack_for(board, jumbled, order)[0].solutions.keys() == pack
  }
}

test "scrambles that are climbed to look unrelated, across pars and seeds too" {
  (board, order) = (grid(4, 4), order_of([30, 32], 15, 100_000, 100_000))
  packs = pack_for(board, [], order) + pack_for(board, [], Order { ..order, seed: "2" })
  scrambles = packs.flat_map(made => made.solutions.keys())
  expect scrambles.size == 60
  for at, first in scrambles {
    for second in scrambles[..at] {
      expect board.goal().count(cell => first[cell] != second[cell]) >= 6
    }
  }
}

fn makes_within(board: Board, order: Order, memory: Int) -> Bool {
  (input, routes) = (Puzzle { board, scrambles: [] }, Routes.new(board, effort: 0))
  plans = plan.all_that_fit(board, order.memory)
  fits_in(memory, () => {
    var endings = 0
    make(input, routes, plans, order, (_, _) => { endings += 1 })
    endings
  })
}

test "the list and the tables keep to the memory limit together" {
  // The tables for groups of five would fit alone, but not beside the positions up to par 13.
  order = order_of([13, 60, 12], 2, 400_000, 2600 << 10)
  expect makes_within(grid(4, 4), order, order.memory + leeway)
  sim.allow_panics(1)
  expect not makes_within(grid(4, 4), order, order.memory / 2)
}

test "easy pars are made without building the largest tables" {
  expect makes_within(grid(4, 4), order_of([16, 18], 3, 50_000, 512 << 20), 4 << 20)
}
