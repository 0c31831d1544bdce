// A symmetry of a board that leaves the gap's home where it is.
//
// It takes the goal to the goal, so a position's image has the same par. But the image's tiles fall
// into other groups, so the same tables give a second estimate, and a search can use the higher.
import ./board { Board }
import ./symmetry { Symmetry }
import ./tables { Grouping }

pub type Mirror = Symmetry

pub fn all(board: Board) -> List<Mirror> {
  symmetry.all(board).filter(each => each.cells[board.gap] == board.gap)
}

// Returns none if the board has no mirror that changes these groups.
pub fn find(board: Board, groups: Grouping) -> Mirror? {
  all(board)
    .first_where(mirror => groups.any(group => not groups.has(mirror.image_of_group(group))))
}
