import ./model { board_of }

const ring_road = "1 2 3 4 5/6 7 8 9 10/11 12 # 13 14/15 16 17 18 19/20 21 22 23 ."

test "the blocks around a pillar are twins of the first" {
  groups: Grouping = [
    [0, 1, 2, 5, 6, 7],
    [3, 4, 8, 9, 12, 13],
    [10, 11, 14, 15, 19, 20],
    [16, 17, 18, 21, 22],
  ]
  expect find(board_of(ring_road), groups).map(twin => twin?.original) == [none, 0, 0, none]
}

test "a group that shuts the gap in isn't the twin of one that doesn't" {
  groups: Grouping = [[0, 1, 2, 4, 5, 6, 7], [8, 9, 10, 11, 12, 13, 14], [3]]
  expect find(board_of("1 2 3 4/5 6 7 8/9 10 11 12/13 14 15 ."), groups) == [none, none, none]
}

test "a twin's original has a table of its own, in whichever order the groups come" {
  blocks: Grouping = [[0, 1, 2, 5, 6, 7], [3, 4, 8, 9, 12, 13], [10, 11, 14, 15, 19, 20]]
  order = each([0, 1, 2], [0, 2, 1], [1, 0, 2], [1, 2, 0], [2, 0, 1], [2, 1, 0])
  found = find(board_of(ring_road), order.map(at => blocks[at]))
  expect found.map(twin => twin?.original) == [none, 0, 0]
}
