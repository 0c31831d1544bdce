test "two entries share a byte" {
  var bytes = [both_capped; 2]
  set(edit bytes, 0, 3)
  set(edit bytes, 3, 0)
  expect bytes == [0xf3, 0x0f]
  expect List.filled_by(4, index => Int(get(bytes, index))) == [3, cap, cap, 0]
}

test "an entry is exact up to the cap, and then too low" {
  expect to_moves(for_moves(7, 7), 7) == 7
  expect to_moves(for_moves(37, 7), 7) == 37
  expect to_moves(for_moves(39, 7), 7) == 37
  expect to_moves(for_moves(1001, 7), 7) == 37
}
