// These compare a wide searcher with a plain pass, visit for visit.
import random
import ./database { Database }
import ./helpers { with_guide }
import ./model { board_of, grid, light_effort, random_board, scrambled }
import ./search { Guide }
import ./tables { Grouping }
import ./shapes
import ./capping

// What a pass does if it tries everything, and doesn't stop at the goal.
data Tally { visited: Int = 0, has_solution: Bool = false, has_runner_up: Bool = false }

// It works out each estimate afresh, so it follows no entry from move to move, and packs nothing.
data PlainPass { guide: read Guide, limit: Int, reach: Int }

fn PlainPass.explore(self, position: Position, route: State, depth: Int, edit tally: Tally) {
  board = @guide.board
  gap = position.find(board.gap) else panic("there's a gap")
  for direction, neighbor in board.neighbors[gap] {
    after = @guide.routes.after_move(route, direction) else continue
    var next = copy position
    next.swap(gap, neighbor else panic("a wall is barred"))
    tally.visited += 1

    estimate = start_at(@guide, next).estimate()
    total = depth + 1 + estimate
    if total > @limit + if estimate <= @reach { 2 } else { 0 } { continue }
    if next != board.goal() {
      @explore(next, after, depth + 1, edit tally)
    } else if total <= @limit {
      tally.has_solution = true
    } else {
      tally.has_runner_up = true
    }
  }
}

fn start_at(guide: Guide, position: Position) -> Start {
  Start.new(guide.board, guide.tables, guide.mirror(), position)
}

// A larger pass would take the plain one too long.
const max_visits = 1500

// What the passes came across, so that a test can tell that it tried what it meant to.
data Seen { solutions: Int = 0, runners_up: Int = 0, exhausted: Int = 0 }

// Compares the passes up to the one that finds the goal, unless they grow too large first.
fn expect_plain_passes(guide: Guide, scramble: Position, edit seen: Seen) {
  packing = guide.layout else panic("the board suits a wide searcher")
  start = start_at(guide, scramble)
  if scramble == guide.board.goal() { return }
  for limit in start.estimate()..=layout.max_limit by 2 {
    for reach in [0, limit / 2] {
      var searcher = Searcher.new(packing, guide.tables, start, limit, reach), tally = Tally {}
      turn = searcher.take_turn(packing, guide.tables, max_visits)
      if turn.outcome == :paused { return }
      if turn.outcome == :found {
        // The passes before this one found nothing, so this is the par.
        :found(moves) = search.shortest(guide, scramble, 1 << 30).ending else panic("it ran out")
        expect moves.size == limit and guide.board.replays_to_goal(scramble, moves)
        seen.solutions += 1
        return
      }

      PlainPass { guide, limit, reach }.explore(scramble, start.route, 0, edit tally)
      expect not tally.has_solution
      expect (turn.runner_up is not none) == tally.has_runner_up
      if tally.has_runner_up {
        seen.runners_up += 1
      } else {
        expect turn.visited == tally.visited
        seen.exhausted += 1
      }
    }
  }
}

// Deals the tiles at random into groups of these sizes, and the rest into groups of the last size.
fn dealt(board: Board, sizes: [Size], seed: Int) -> Grouping {
  var rng = random.new(seed), tiles = board.tiles(), groups = Grouping()
  rng.shuffle(edit tiles)
  while not tiles.is_empty() {
    size = sizes[min(groups.size, sizes.size - 1)]
    groups.push(tiles.split_off(max(tiles.size - size, 0)).sorted())
  }

  groups
}

fn form_of(guide: Guide) -> Text {
  match (guide.layout else panic("the board suits a wide searcher")).scheme {
    :by_placement(scheme) => "{scheme.form.name}"
    :by_stance(scheme) => "{scheme.form.name} in {scheme.geometries.size.with_noun("view")}"
  }
}

data Sample { height: Size, width: Size, sizes: List<Size>, form: Text }

// A square has a mirror, and any other rectangle has none.
const samples: List<Sample> = [
  Sample { height: 3, width: 6, sizes: [3], form: "three_columns" },
  Sample { height: 4, width: 6, sizes: [4, 2, 3], form: "four_columns" },
  Sample { height: 3, width: 10, sizes: [4, 2, 3], form: "five_columns" },
  Sample { height: 2, width: 5, sizes: [8], form: "three_groups in 1 view" },
  Sample { height: 3, width: 4, sizes: [7, 4], form: "three_groups in 1 view" },
  Sample { height: 3, width: 6, sizes: [6, 4], form: "four_groups in 1 view" },
  Sample { height: 4, width: 5, sizes: [5, 4], form: "eight_groups in 1 view" },
  Sample { height: 4, width: 8, sizes: [5, 5, 5, 4], form: "sixteen_groups in 1 view" },
  Sample { height: 4, width: 4, sizes: [5], form: "three_groups in 2 views" },
  Sample { height: 4, width: 4, sizes: [4], form: "four_groups in 2 views" },
  Sample { height: 4, width: 4, sizes: [3], form: "eight_groups in 2 views" },
  Sample { height: 5, width: 5, sizes: [4, 3], form: "sixteen_groups in 2 views" },
  Sample { height: 5, width: 5, sizes: [2], form: "sixteen_groups in 2 views" },
  Sample { height: 4, width: 8, sizes: [4], form: "sixteen_split in 1 view" },
  Sample { height: 4, width: 8, sizes: [2], form: "sixteen_split in 1 view" },
  Sample { height: 5, width: 5, sizes: [3], form: "sixteen_split in 2 views" },
]

test "each form of the searcher visits just what a plain pass does" {
  set_time_limit(120s)
  sample = each(samples)
  board = grid(sample.height, sample.width)
  with_guide(board, dealt(board, sample.sizes, 1), light_effort, guide => {
    expect_plain_in_form(guide, sample.form)
  })
}

fn expect_plain_in_form(guide: Guide, form: Str) {
  expect form_of(guide) == form
  var seen = Seen {}
  for move_count in [14, 20, 26, 32, 200] {
    expect_plain_passes(guide, scrambled(guide.board, move_count, move_count), edit seen)
  }

  expect seen.solutions > 0 and seen.exhausted > 0
}

// Tables that need this form take too long to build here, so they're left to test/large.py.
fn with_split_fields(guide: Guide) -> Guide {
  Guide { ..guide, layout: layout.find(guide.board, guide.routes, guide.tables, [:four_split]) }
}

const split_samples: List<Sample> = [
  Sample { height: 2, width: 5, sizes: [8], form: "four_split in 1 view" },
  Sample { height: 3, width: 4, sizes: [7, 2], form: "four_split in 1 view" },
  Sample { height: 4, width: 4, sizes: [5, 4, 3], form: "four_split in 2 views" },
]

test "the form for the largest groups visits just what a plain pass does" {
  set_time_limit(120s)
  sample = each(split_samples)
  board = grid(sample.height, sample.width)
  with_guide(board, dealt(board, sample.sizes, 1), light_effort, guide => {
    expect_plain_in_form(with_split_fields(guide), sample.form)
  })
}

fn expect_plain_on(board: Board, sizes: [Size], seed: Int) {
  with_guide(board, dealt(board, sizes, seed), light_effort, guide => {
    var seen = Seen {}
    for move_count in [25, 100] {
      expect_plain_passes(guide, scrambled(board, seed, move_count), edit seen)
    }
  })
}

type Large = Int where 18 <= it <= 32
type Middling = Int where 18 <= it <= 21

test "a wide pass matches a plain one with small groups on a large board of any shape" (
  seed: Int,
  cells: Large,
) {
  expect_plain_on(random_board(seed, cells, side: 6), [4, 2], seed)
}

test "a wide pass matches a plain one with a large group" (seed: Int, cells: Middling) {
  set_time_limit(120s)
  expect_plain_on(random_board(seed, cells, side: 5), [5, 3], seed)
}

// Returns the fewest moves that a group needs from any order of this shape.
fn floor_of(board: Board, database: Database, wanted: shapes.Shape) -> Int {
  links = database.index.links
  var level = Set.of([links.shapes.find(board, database.members, board.gap)]), floor = 0
  while not level.has(wanted) {
    for shape in level.keys() { links.each_move(shape, (_, move) => level.add(move.shape())) }
    floor += 1
  }

  floor
}

fn is_capped(guide: Guide, view: start.View, group: Size) -> Bool {
  standing = view.standings[group]
  floor = floor_of(guide.board, guide.tables.database(group), standing.stance.shape)
  standing.moves == floor + capping.max_over_floor
}

test "a wide pass matches a plain one with a capped twin, in a mirror and with a runner-up" {
  board = board_of("1 2 3 4 5/6 # . # 7/8 9 10 11 12")
  with_guide(board, [[0, 1, 2, 5, 8, 9], [3, 4, 7, 10, 11, 12]], light_effort, usual => {
    guide = if each(false, true) { with_split_fields(usual) } else { usual }
    expect guide.tables.groups[1].twin is not none and guide.mirror() is not none
    var seen = Seen {}
    for seed in 0..600 {
      scramble = scrambled(board, seed, 90)
      if start_at(guide, scramble).views.any(view => is_capped(guide, view, 1)) {
        expect_plain_passes(guide, scramble, edit seen)
      }
    }

    expect seen.solutions >= 5 and seen.runners_up >= 5 and seen.exhausted >= 50
  })
}

test "a wide pass matches a plain one when both estimates nearly fill their bytes" {
  board =
    board_of("1 2 3 4 5 6 7 8 9 10 11/12 # # # # # # # # # 13/14 15 16 17 18 . 19 20 21 22 23")
  with_guide(board, dealt(board, [2], 1), light_effort, guide => {
    move_count = each(249, 250, 251, 252)
    scramble = scrambled(board, 1, move_count)
    expect start_at(guide, scramble).views.map(view => view.estimate()) == [move_count, move_count]

    var seen = Seen {}
    expect_plain_passes(guide, scramble, edit seen)
    expect seen.solutions == Int(move_count <= layout.max_limit)
    expect search.shortest(guide, scramble, 1 << 30).ending is :found(moves)
      and moves.size == move_count
  })
}
