// Why a position's image is no harder than the position.
part of mirror

// The image of a solution solves the position's image.
pub proof fn keeps_solutions(
  board: Board,
  cells: [Cell],
  position: [Tile],
  image: [Tile],
  gap: Int,
  path: [Cell],
) {
  require is_mirror(board, cells), symmetry.is_image(cells, position, image)
  require board.leads_home(position, gap, path)
  claim board.leads_home(image, cells[gap], image_of_path(cells, path))
  decreases path.size

  if path.first() is some(next) {
    (moved, moved_image) = (swapped(position, gap, next), swapped(image, cells[gap], cells[next]))
    keeps_solutions(board, cells, moved, moved_image, next, path[1..])
  }
}

pub spec fn image_of_path(cells: [Cell], path: [Cell]) -> [Cell] {
  claim result.size == path.size

  next = path.first() else return []
  [cells.get(next) else 0] + image_of_path(cells, path[1..])
}
