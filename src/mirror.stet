// A way to turn or flip a board onto itself that leaves the gap's home where it is.
//
// It takes the goal to the goal, so a position's image has the same par. But the image's tiles fall
// into other groups, so the same tables give a second estimate, and a search can use the higher.
import ./board { Board, Cell, Position, direction_count, steps }
import ./tables { Grouping }

pub data Mirror { cells: List<Cell>, directions: List<Int> }  // The image of each.

// Returns none if the board has no mirror that changes these groups.
pub fn find(board: Board, groups: Grouping) -> Mirror? {
  for way in 1..8 {
    mirror = fit(board, way) else continue
    if groups.any(group => not groups.has(group.map(tile => mirror.cells[tile]).sorted())) {
      return mirror
    }
  }

  none
}

pub fn exists(board: Board) -> Bool {
  List
    .filled_by(7, way => fit(board, way + 1))
    .any(fitted => fitted is some(own) and own.cells != board.goal())
}

pub fn Mirror.image_of(self, position: Position) -> Position {
  var image = copy position
  for cell, tile in position { image[@cells[cell]] = @cells[tile] }
  image
}

fn fit(board: Board, way: Int) -> Mirror? {
  center = board.places[board.gap]
  offsets = board.places.map(place => (place.row - center.row, place.column - center.column))
  var cells = List<Cell>()
  for offset in offsets { cells.push(try offsets.find(turned(offset, way))) }

  directions = List.filled_by(direction_count, direction => {
    steps.find(turned(steps[direction], way)) else panic("a step turns into a step")
  })

  Mirror { cells, directions }
}

// The bits of `way` say whether to swap rows with columns, to flip the rows and to flip the
// columns.
fn turned(offset: (Int, Int), way: Int) -> (Int, Int) {
  (down, right) = if way & 1 == 0 { offset } else { (offset.1, offset.0) }
  (if way & 2 == 0 { down } else { -down }, if way & 4 == 0 { right } else { -right })
}
