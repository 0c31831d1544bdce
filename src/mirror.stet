// A symmetry of a board that leaves the gap's home where it is.
//
// It takes the goal to the goal, so a position's image has the same par. But the image's tiles fall
// into other groups, so the same tables give a second estimate, and a search can use the higher.
part proofs/mirror

import ./board { Board, Cell, Tile, swapped }
import ./symmetry { Symmetry }
import ./tables { Grouping }

pub type Mirror = Symmetry

pub fn all(board: Board) -> List<Mirror> {
  symmetry.all(board).filter(each => each.cells[board.gap] == board.gap)
}

// Returns none if the board has no mirror that changes these groups.
pub fn find(board: Board, groups: Grouping) -> Mirror? {
  all(board)
    .first_where(mirror => groups.any(group => not groups.has(mirror.image_of_group(group))))
}

// Whether these images rearrange the cells, keep neighbors together and leave the gap's home.
pub spec fn is_mirror(board: Board, cells: [Cell]) -> Bool {
  cells.size == board.places.size
    and cells.get(board.gap) == board.gap
    and (every cell, image in cells {
      image < cells.size and cells.has(cell) and cells.find(image) == cell
    })
    and every a in 0..cells.size {
      every b in 0..cells.size {
        if board.touches(a, b) { board.touches(cells[a], cells[b]) }
      }
    }
}

pub fn check(board: Board, cells: [Cell]) -> Bool {
  claim if result { is_mirror(board, cells) }

  if cells.size != board.cell_count() or cells[board.gap] != board.gap { return false }
  for a, image in cells {
    invariant every cell in 0..a {
      every b in 0..cells.size {
        if board.touches(cell, b) { board.touches(cells[cell], cells[b]) }
      }
    }

    if image >= cells.size or not cells.has(a) or cells.find(image) != a { return false }
    for b in 0..cells.size {
      if board.are_beside(a, b) and not board.are_beside(image, cells[b]) { return false }
    }
  }

  true
}
