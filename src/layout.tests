import sim
import ./model { board_of }

// What doesn't grow with the groups: the edges, the symmetries and what they make of each cell.
const fixed_bytes = 64 << 10

test "a layout takes the memory that it says" {
  (drawing, size) = each(
    ("1 2 3/4 5 6/7 8 .", 6),
    ("1 2 3/4 5 6/7 8 .", 8),
    ("1 2 3 4/5 6 7 8/9 . # #", 7),
    ("1 2 3 4 5/6 7 8 9 10/11 12 13 14 15/16 17 18 19 .", 4),  // By placement.
  )

  board = board_of(drawing)
  groups = board.tiles().chunks(size).map(group => copy group)
  (allowed, built) = (Routes.new(board, effort: 0), Tables.new(board, groups))
  allocated = sim.bytes_allocated(() => { expect find(board, allowed, built) is not none })
  extra = allocated - bytes_for(board, groups.map(group => GroupSize(group.size)))
  expect 0 <= extra < fixed_bytes
}
