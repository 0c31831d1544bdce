// The ways to turn or flip a board onto itself.
import ./board { Board, Cell, Position, Tile, direction_count, steps }

pub data Symmetry { cells: List<Cell>, directions: List<Int> }  // The image of each.

// Returns those that move any cell.
pub fn all(board: Board) -> List<Symmetry> {
  List
    .filled_by(7, way => fit(board, way + 1))
    .filter_map(fitted => fitted)
    .filter(each => each.cells != board.goal())
}

pub fn identity(board: Board) -> Symmetry {
  Symmetry { cells: board.goal(), directions: [0, 1, 2, 3] }
}

// Each tile becomes the one whose home is the image of its own.
pub fn Symmetry.image_of(self, position: Position) -> Position {
  claim if position.size == @cells.size
      and every cell, image in @cells { @cells.find(image) == cell } {
    is_image(@cells, position, result)
  }

  var image = copy position
  for cell, tile in position { image[@cells[cell]] = @cells[tile] }

  image
}

pub spec fn is_image(cells: [Cell], position: [Tile], image: [Tile]) -> Bool {
  position.size == cells.size and image.size == cells.size and every cell, tile in position {
    tile < cells.size and cells[cell] < cells.size and image[cells[cell]] == cells[tile]
  }
}

pub fn Symmetry.image_of_group(self, group: [Tile]) -> List<Tile> {
  group.map(tile => @cells[tile]).sorted()
}

fn fit(board: Board, way: Int) -> Symmetry? {
  places = board.places.map(place => (Int(place.row), Int(place.column)))
  homes = from_corner(places)
  var cells = List<Cell>()
  for image in from_corner(places.map(place => turned(place, way))) {
    cells.push(try homes.find(image))
  }

  directions = List.filled_by(direction_count, direction => {
    steps.find(turned(steps[direction], way)) else panic("a step turns into a step")
  })

  Symmetry { cells, directions }
}

fn from_corner(places: [(Int, Int)]) -> List<(Int, Int)> {
  top = places.map(place => place.0).min() else 0
  left = places.map(place => place.1).min() else 0
  places.map(((row, column)) => (row - top, column - left))
}

// The bits of `way` say whether to swap rows with columns, to flip the rows and to flip the
// columns.
fn turned(offset: (Int, Int), way: Int) -> (Int, Int) {
  (down, right) = if way & 1 == 0 { offset } else { (offset.1, offset.0) }
  (if way & 2 == 0 { down } else { -down }, if way & 4 == 0 { right } else { -right })
}
