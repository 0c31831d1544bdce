import ./model { board_of, grid, random_board }
import ./placements
import ./plan
import ./shapes

fn fields_of_the_15_puzzle() -> Fields {
  board = grid(4, 4)
  built = Tables.new(board, board.tiles().chunks(3).map(group => copy group))
  (find(board, built) else panic("the tables are small")).fields
}

test "the check notices a field that's too small, or that overlaps another" {
  var fields = fields_of_the_15_puzzle()
  (first, second) = (fields.stances.at(0), fields.stances.at(1))
  most_shapes = (first.mask >> fields.shape_shift[0]) + 1
  expect fields.has_room(0, most_shapes) and not fields.has_room(0, most_shapes + 1)
  expect first.column == second.column and first.is_apart_from(second)

  expect not first.is_apart_from(spots.Spot { ..second, shift: second.shift - 1 })
  fields.stances.shift[0] = 20
  expect not fields.has_room(0, most_shapes)
}

test "the check notices a shape's own field that's too small, and words that can't be numbered" {
  var fields = Form.four_split.arrange([Widths { order: 16, shape: 19 }]) else panic("it has room")
  fields.order_count[0] = 1 << 16
  expect fields.has_room(0, 1 << 19)

  fields.first_word[0] = 1
  expect not fields.has_room(0, 1 << 19)
  fields.order_count[0] = 40_320
  expect fields.has_room(0, 1 << 19) and not fields.has_room(0, (1 << 19) + 1)
}

fn suits_a_wide_searcher(board: Board, sizes: [orders.GroupSize]) -> Bool {
  by_size =
    Map.of(Set.of(sizes).keys(), size => (size, Widths.new(size, shapes.count(board, size))))
  widths = sizes.filter_map(size => by_size.get(size))
  placements.suits(board, sizes) or Form.all.any(form => form.arrange(widths) is not none)
}

// Returns the sizes of group that more memory would bring in, but only a narrow searcher could use.
fn slow_sizes(board: Board, limit: Int) -> List<Size> {
  plan.all_that_fit(board, limit)[1..]
    .map(offered => offered.groups.map(group => orders.GroupSize(group.size)))
    .filter(sizes => not suits_a_wide_searcher(board, sizes))
    .map(sizes => Size(sizes[0]))
}

test "no limit up to 16 GiB leads to groups that can only be searched slowly" {
  set_time_limit(120s)
  board = each(
    grid(3, 5),
    grid(4, 4),
    grid(4, 5),
    grid(5, 5),
    grid(4, 8),
    board_of("# 1 2 3/4 5 6 7 8/9 10 . 11 12/13 14 15 16 17/# 18 19 20"),
  )

  expect slow_sizes(board, 16 << 30) == []
}

test "no limit up to 16 GiB leads to slow groups on a random board of up to 32 cells" {
  set_time_limit(120s)
  cell_count = each(2..=max_wide_cells)
  expect slow_sizes(random_board(cell_count, cell_count, side: 7), 16 << 30) == []
}
