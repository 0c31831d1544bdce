test "footprints are counted, up to the most that can be numbered" {
  expect count_for(25, 6) == 177_100
  expect count_for(9, 8) == 9
  expect count_for(2, 3) == 0
  expect count_for(100, 8) is none
  expect count_for(1 << 50, 8) is none
}

test "every footprint has its own number" {
  all = Footprints.new(10, each(1..=max_group_size))
  all.each_in(0, all.count, (number, cells) => {
    expect cells.is_sorted() and Set.of(cells).size == all.size
    expect all.number_of(cells) == number and all.numbered(number)[..all.size] == cells
  })
}
