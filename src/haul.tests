import ./model { board_of, random_board, repeats_of, true_pars }

fn is_repeat_of(board: Board, scramble: Position, earlier: Position) -> Bool {
  (mirrors, in_file, nothing) = (mirror.all(board), Set.of([earlier]), Set<Position>())
  var haul = Haul.new(mirrors, nothing, 0)
  haul.add(earlier, [])
  expect haul.is_repeat(scramble) == Haul.new(mirrors, in_file, 0).is_repeat(scramble)
  haul.is_repeat(scramble)
}

test "a flip or turn only makes a repeat if it leaves the gap's home in place" {
  expect is_repeat_of(board_of("1 2/3 ."), [0, 1, 3, 2], [0, 3, 2, 1])
  expect is_repeat_of(board_of("# # #/# 1 2/# 3 ."), [0, 1, 3, 2], [0, 3, 2, 1])
  expect is_repeat_of(board_of("1 . 2"), [1, 0, 2], [0, 2, 1])
  expect not is_repeat_of(board_of("1 2 3/4 5 ."), [1, 0, 2, 3, 4, 5], [0, 2, 1, 3, 4, 5])
}

fn expect_models_repeats(board: Board, seed: Int) {
  near = true_pars(board, 3).keys()
  earlier = near[seed.floor_mod(near.size)]
  repeats = repeats_of(board, earlier)
  for scramble in near {
    expect is_repeat_of(board, scramble, earlier) == repeats.has(scramble)
  }
}

type CellCount = Int where 1 <= it <= 9

test "the repeats are those of a plain model" (seed: Int, cells: CellCount) {
  expect_models_repeats(random_board(seed, cells, side: 3), seed)
}

test "the repeats are the model's on a board with eight symmetries, and on one that only turns" {
  drawing = each("1 2 3/4 . 5/6 7 8", "# 1/# 2 3 4 5/# 6 . 7/8 9 10 11/# # # 12", "1 2/3 . 4/# 5 6")
  expect_models_repeats(board_of(drawing), each(0..9))
}

test "scrambles are sorted by their numbers, with the gap as 0" {
  (board, nothing) = (board_of("10 9 ."), Set<Position>())
  var haul = Haul.new([], nothing, 0)
  haul.add([0, 1, 2], [])
  haul.add([1, 0, 2], [])
  haul.add([2, 0, 1], [])
  expect haul.sorted(board) == [[2, 0, 1], [1, 0, 2], [0, 1, 2]]
}
