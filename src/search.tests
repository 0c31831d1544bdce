import random
import ./helpers { with_guide }
import ./model { board_of, light_effort, random_board, random_grouping, scrambled, true_pars }

const plenty = 1_000_000_000

type Width = narrow | wide

fn with_searcher(board: Board, grouping: tables.Grouping, width: Width, use: fn(Guide)) {
  with_guide(board, grouping, light_effort, guide => {
    expect guide.layout is not none
    use(if width == :narrow { Guide { ..guide, layout: none } } else { guide })
  })
}

// Tries about 40 of the positions, from the nearest to the farthest.
fn expect_shortest(guide: Guide, pars: Map<Position, Int>) {
  positions = pars.keys()
  for back in 0..positions.size by positions.size.ceil_div(40) {
    scramble = positions[positions.size - 1 - back]
    :found(moves) = shortest(guide, scramble, plenty).ending else panic("it ran out")
    expect moves.size == pars.get(scramble)
    expect guide.board.replays_to_goal(scramble, moves)
  }
}

type CellCount = Int where 1 <= it <= 8

test "a search's solutions are as short as the model's" (seed: Int, cells: CellCount) {
  board = random_board(seed, cells)
  pars = true_pars(board)
  for width in Width.all {
    with_searcher(board, random_grouping(seed, board), width, guide => expect_shortest(guide, pars))
  }
}

test "a search's solutions are as short as the model's when entries are capped" {
  board = board_of("1 2 3 4/5 # 6 7/8 9 . #")
  with_searcher(board, [[0, 1, 2, 3, 4, 5, 7], [6, 8]], each(Width.all), guide => {
    expect_shortest(guide, true_pars(board, max_par: 70))
  })
}

test "with any allowance, a search finds the par or gives a true lower bound" {
  with_searcher(board_of("1 2 3/4 5 ."), [[0, 1], [2], [3, 4]], each(Width.all), guide => {
    hardest: Position = [3, 4, 5, 0, 1, 2]
    full = shortest(guide, hardest, plenty)
    expect full.ending is :found(moves) and moves.size == 21
    expect shortest(guide, hardest, full.visited) == full
    for allowance in 1..full.visited {
      report = shortest(guide, hardest, allowance)
      expect report.visited == allowance
      expect report.ending is :ran_out(at_least) and at_least <= 21
    }
  })
}

test "the goal takes no moves and one visit" {
  with_searcher(board_of("1 2/3 ."), [[0, 1, 2]], each(Width.all), guide => {
    expect shortest(guide, guide.board.goal(), 1) == Report { ending: :found([]), visited: 1 }
  })
}

type TurnSize = Int where 4 <= it <= 30

// Short turns make even a small search share its work, and stop in the middle of a position.
test "a crew misses nothing, whatever its allowance" (
  seed: Int,
  turn_size: TurnSize,
  width: Width,
) {
  board = board_of("1 2 3/4 5 6/# 7 .")
  pars = true_pars(board)
  with_searcher(board, [[0, 1], [2], [3, 4], [5], [6]], width, guide => {
    var rng = random.new(seed)
    for scramble in rng.sample(pars.keys(), 10) {
      allowance = if rng.chance(0.5) { plenty } else { 1 + rng.below(2000) }
      report = shortest(guide, scramble, allowance, turn_size)
      par = pars.get(scramble) else panic("it's one of the keys")
      expect report.visited <= allowance
      match report.ending {
        :found(moves) => expect moves.size == par and board.replays_to_goal(scramble, moves)
        :ran_out(at_least) =>
          expect at_least <= par and report.visited == allowance and allowance < plenty
      }
    }
  })
}

// Returns how many positions each pass visits that finds nothing, and then the par.
fn passes(guide: Guide, scramble: Position, turn_size: Int) -> List<Int> {
  start = guide.start_at(scramble)
  var counts = List<Int>(), limit = start.estimate()
  while limit > 0 {
    pass = guide.run_pass(start, limit, 0, 0, plenty, turn_size)
    if pass.ending is :found(moves) {
      expect guide.board.replays_to_goal(scramble, moves)
      return counts + [moves.size]
    }

    counts.push(pass.visited)
    limit += 2
  }

  counts
}

fn expect_widths_agree(board: Board, grouping: tables.Grouping, scrambles: [Position]) {
  with_searcher(board, grouping, :wide, guide => {
    plain = Guide { ..guide, layout: none }
    for scramble in scrambles {
      (counts, plain_counts) = (passes(guide, scramble, 700), passes(plain, scramble, 50_000))
      if guide.mirror() is none {
        expect counts == plain_counts
      } else {
        // A mirror can only skip passes and positions.
        expect counts.last() == plain_counts.last()
        for at, count in counts {
          expect count <= plain_counts[plain_counts.size - counts.size + at]
        }
      }
    }
  })
}

type Roomy = Int where 4 <= it <= 16
type Small = Int where 1 <= it <= 4

test "a wide searcher visits just what a narrow one does" (seed: Int, cells: Roomy, size: Small) {
  board = random_board(seed, cells)
  var rng = random.new(seed), tiles = board.tiles()
  rng.shuffle(edit tiles)
  grouping = tiles.chunks(size).map(group => group.sorted())
  expect_widths_agree(board, grouping, [scrambled(board, seed, 24)])
}

test "wide and narrow searchers agree over many batches, and on a solution longer than a trail" {
  board = board_of("# 1 2 3 #/4 5 6 7 8/9 10 # 11 12/13 14 15 16 .")
  grouping = each<tables.Grouping>(
    [[0, 1, 2, 5], [3, 4, 8, 9], [6, 7, 10], [11, 15], [12, 13, 14]],
    [[0, 1, 2, 4, 5], [3, 8, 9], [6, 7, 10], [11, 15], [12, 13, 14]],
    [[0, 1, 2, 4, 5], [3], [8], [9], [6], [7], [10], [11, 15], [12, 13, 14]],
  )

  expect_widths_agree(board, grouping, [1, 2, 3].map(seed => scrambled(board, seed, 60)))
}

test "a par that's too long for a wide searcher is left to a narrow one" {
  board = board_of(
    "1 2 3 4 5 6 7 8 9 10 11 12/13 # # # # # # # # # # 14/15 16 17 18 19 20 21 22 23 24 25 ."
  )
  with_searcher(board, board.tiles().chunks(2).map(group => copy group), :wide, guide => {
    move_count = each(250, 251, 256)
    expect passes(guide, scrambled(board, 1, move_count), 50_000).last() == move_count
  })
}

test "a mirror saves visits, and keeps the par" {
  board = board_of(
    each("1 2 3/4 5 6/7 8 .", "1 2 3/4 . 5/6 7 8", "1 2 3/4 5 6/7 . 8", "1 2 3 #/4 5 . 6/7 8 9 #")
  )
  grouping = board.tiles().reversed().chunks(4).map(group => group.sorted())
  scrambles = List.filled_by(10, seed => scrambled(board, seed, 40))
  expect_widths_agree(board, grouping, scrambles)
  with_searcher(board, grouping, :wide, guide => {
    plain = Guide { ..guide, layout: none }
    expect guide.mirror() is not none
    expect scrambles.sum(each => passes(guide, each, 700).sum())
      < scrambles.sum(each => passes(plain, each, 700).sum())
  })
}

test "a runner-up saves the last pass, but never wins over a shorter solution" {
  board = board_of("1 2 3/4 5 6/7 8 .")
  with_searcher(board, [[0, 1], [2, 5], [3, 4], [6, 7]], :wide, guide => {
    var saved = 0
    for seed in 0..20 {
      scramble = scrambled(board, seed, 60)
      (start, par) = (guide.start_at(scramble), passes(guide, scramble, 700).last() else 0)
      expect guide.run_pass(start, par, par, 0, plenty, 50).ending is :found(moves)
        and moves.size == par
      if start.estimate() > par - 2 { continue }

      if guide.run_pass(start, par - 2, par / 2, 0, plenty, 50).ending is :exhausted(some(trail)) {
        expect board.replays_to_goal(scramble, guide.retrace(start, trail, par))
        saved += 1
      }
    }

    expect saved >= 5
  })
}

test "a twin's estimates are those of a table of its own, whichever searcher reads them" {
  board = board_of("1 2 3/4 5 6/7 . 8/9 10 11/12 13 14")
  (top, bottom): (List<Tile>, List<Tile>) = ([0, 1, 2, 3, 4, 6], [8, 10, 11, 12, 13, 14])
  scrambles = List.filled_by(6, seed => scrambled(board, seed, 40))
  (first, second) =
    (Tables.new(board, [top, bottom, [5, 9]]), Tables.new(board, [bottom, top, [5, 9]]))
  expect first.groups[1].twin is not none and second.groups[1].twin is not none
  for scramble in scrambles {
    expect first.estimate(board, scramble) == second.estimate(board, scramble)
  }

  expect_widths_agree(board, [top, bottom, [5, 9]], scrambles)
}

test "a twin may have the gap's home elsewhere, and be read in a mirror too" {
  board = board_of("1 2 3 4/5 6 7 8/9 10 11 12/13 14 15 .")
  (top, bottom): (List<Tile>, List<Tile>) = ([0, 1, 2, 4, 5, 6], [8, 9, 10, 12, 13, 14])
  scrambles = List.filled_by(6, seed => scrambled(board, seed, 36))
  (first, second) =
    (Tables.new(board, [top, bottom, [3, 7, 11]]), Tables.new(board, [bottom, top, [3, 7, 11]]))
  expect first.groups[1].twin is not none and second.groups[1].twin is not none
  for scramble in scrambles {
    expect first.estimate(board, scramble) == second.estimate(board, scramble)
  }

  with_searcher(board, [top, bottom, [3, 7, 11]], :wide, guide => {
    expect guide.mirror() is not none
  })

  expect_widths_agree(board, [top, bottom, [3, 7, 11]], scrambles)
}
