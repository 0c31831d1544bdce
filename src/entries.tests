test "eight entries share a word" {
  var words = [u32.max_value(); 2]
  set(edit words, 0, 3)
  set(edit words, 9, 0)
  expect words == [0xffff_fff3, 0xffff_ff0f]
  expect [0, 1, 8, 9].map(index => Int(get(words, index))) == [3, 15, 15, 0]
}

test "an entry that starts again doesn't carry into the next" {
  expect count_up(0x0000_7f0f, 0x0001_1101) == 0x0001_8000
}

test "a search can follow the moves past where an entry starts again" {
  moves = each(1..100)
  expect after_move(moves, for_moves(moves + 1)) == moves + 1
  expect after_move(moves, for_moves(moves - 1)) == moves - 1
}
