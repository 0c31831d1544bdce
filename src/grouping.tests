import ./model { board_of, random_board }

fn numbers_in_patches(drawing: Str, full_size: GroupSize) -> List<List<Int>> {
  board = board_of(drawing)
  groups = patches(board, sizes_for(board.tiles().size, full_size))
  groups.map(group => group.map(tile => board.numbers[tile]))
}

test "the 15-puzzle gets compact groups, with a full one around the gap" {
  square = "1 2 3 4/5 6 7 8/9 10 11 12/13 14 15 ."
  expect numbers_in_patches(square, 4)
    == [[3, 4, 7, 8], [1, 2, 5, 6], [11, 12, 14, 15], [9, 10, 13]]
  expect numbers_in_patches(square, 6) == [[10, 11, 12, 13, 14, 15], [2, 3, 4, 6, 7, 8], [1, 5, 9]]
}

test "a patch doesn't reach across a wall" {
  expect numbers_in_patches("1 # 2/3 # 4/5 . 6", 3) == [[1, 3, 5], [2, 4, 6]]
}

type CellCount = Int where 1 <= it <= 16

test "each tile is in exactly one patch" (seed: Int, cells: CellCount, full_size: GroupSize) {
  board = random_board(seed, cells)
  sizes = sizes_for(cells - 1, full_size)
  groups = patches(board, sizes)
  expect groups.flatten().sorted() == board.tiles()
  expect groups.map(group => GroupSize(group.size)) == sizes
  expect groups.all(group => group.is_sorted())
}

test "a designer's grouping has to have each tile once" {
  board = board_of("10 2 3/4 5 6/7 8 9/# 1 .")
  expect read(board, " 3 10/2  4 5 6 7 8 9 1") == [[0, 2], [1, 3, 4, 5, 6, 7, 8, 9]]
  expect read(board, "1 2 3 4 5 / 6 7 8 9") fails :left_out(10)
  expect read(board, "1 2 3 4 5 / 5 6 7 8 9 10") fails :repeated(5)
  expect read(board, each("0", "11", ".", "1,2")) fails :not_a_tile(_)
  expect read(board, each("", "1 // 2", "1 2 3 4 5 6 7 8 9 / 10")) fails :bad_size
}

test "the patches around a pillar are tight" {
  expect numbers_in_patches("# 1 2 3 #/4 5 6 7 8/9 10 # 11 12/13 14 15 16 .", 4)
    == [[2, 3, 6, 7], [1, 4, 5, 9], [10, 13, 14, 15], [8, 11, 12, 16]]
}

test "a board with symmetries gets patches that can share a table" {
  ring_road = "1 2 3 4 5/6 7 8 9 10/11 12 # 13 14/15 16 17 18 19/20 21 22 23 ."
  expect numbers_in_patches(ring_road, 6)
    == [[1, 2, 3, 6, 7, 8], [11, 12, 15, 16, 20, 21], [4, 5, 9, 10, 13, 14], [17, 18, 19, 22, 23]]
}
