import ./model { grid }

fn fields_of_the_15_puzzle() -> Fields {
  board = grid(4, 4)
  built = Tables.new(board, board.tiles().chunks(3).map(group => copy group))
  (find(board, built) else panic("the tables are small")).fields
}

test "the check notices a field that's too small, or that overlaps another" {
  var fields = fields_of_the_15_puzzle()
  most_shapes = (fields.mask[0] >> fields.shape_shift[0]) + 1
  expect fields.has_room(0, most_shapes) and not fields.has_room(0, most_shapes + 1)
  expect fields.column[0] == fields.column[1] and fields.are_apart(0, 1)

  fields.shift[1] -= 1
  expect not fields.are_apart(0, 1)
  fields.shift[0] = 20
  expect not fields.has_room(0, most_shapes)
}
