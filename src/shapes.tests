import ./model { board_of, random_board }

fn Shapes.footprint(self, shape: Shape) -> List<Cell> { copy @cells_of(shape)[..@size] }

test "a tile in a corridor has the gap on one side or the other" {
  board = board_of("1 2 3 .")
  shapes = Shapes.new(board, 1)
  expect shapes.count == 6
  expect shapes.find(board, [1], 2) == shapes.find(board, [1], 3)
  expect shapes.find(board, [1], 0) != shapes.find(board, [1], 2)
}

type Small = Int where 1 <= it <= 4
type Spare = Int where 1 <= it <= 7

test "each move leads to the shape that it makes" (seed: Int, size: Small, spare: Spare) {
  board = random_board(seed, size + spare)
  shapes = Shapes.new(board, size)
  var moves = List.filled(shapes.count * shapes.moves_each(), u32(0))
  shapes.link(board, edit moves)
  held =
    4 * (2 * shapes.outlines.size + moves.size + shapes.first_shapes.size + 8 * board.cell_count())
  expect held == bytes_for(board.cell_count(), size, shapes.first_shapes.size, count(board, size))

  links = Links { shapes, moves }
  for shape in 0..shapes.count {
    cells = shapes.footprint(shape)
    for at in 0..size * direction_count {
      (slot, direction) = (at / direction_count, at % direction_count)
      move = links.move_of(shape, slot, direction)
      is_possible = shapes.outlines[shape].exits & exit_for(slot, direction) != 0
      if board.neighbors[cells[slot]][direction] is some(gap)
          and not cells.has(gap)
          and shapes.find(board, cells, gap) == shape {
        after = cells.map(cell => if cell == cells[slot] { gap } else { cell }).sorted()
        expect is_possible and move.shape() == shapes.find(board, after, cells[slot])
        expect shapes.footprint(move.shape()) == after and after[move.slot()] == gap
        expect shapes.is_odd(move.shape()) != shapes.is_odd(shape)
      } else {
        expect not is_possible
      }
    }
  }
}
