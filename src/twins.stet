// Finds the groups that can share a table.
//
// A group is the *twin* of an earlier one if a symmetry of the board takes its homes to that
// group's, and the gap's home to the same region. It then needs the same moves as its image does.
import ./board { Board, Position }
import ./regions { exits_from }
import ./symmetry { Symmetry }
import ./tables { Grouping }

// A smaller group's table is too quick to build, and sharing slows each visit a little.
pub const min_size = 6

pub data Twin { original: Size, symmetry: Symmetry }

// Returns the symmetries that could make twins among groups of these sizes.
pub fn symmetries_for(board: Board, sizes: [Size]) -> List<Symmetry> {
  if sizes.count(size => size >= min_size) >= 2 { symmetry.all(board) } else { [] }
}

// Returns none for each group that needs a table of its own.
pub fn find(board: Board, groups: Grouping) -> List<Twin?> {
  ways = symmetries_for(board, groups.map(group => group.size))
  var twins = List<Twin?>()
  for members in groups {
    twins.push(
      ways
        .filter_map(way => {
          original = try groups[..twins.size].find(way.image_of_group(members))
          if members.size < min_size or twins[original] is not none { return none }

          homes = groups[original]
          if exits_from(board, homes, way.cells[board.gap]) != exits_from(board, homes, board.gap) {
            return none
          }

          Twin { original, symmetry: way }
        })
        .first()
    )
  }

  twins
}

// Returns a position in which the original group stands as the twin does in this one.
pub fn Twin.stand_in(self, board: Board, position: Position) -> Position {
  gap_image = @symmetry.cells[board.gap]
  @symmetry.image_of(position).map(tile => if tile == gap_image {
    board.gap
  } else if tile == board.gap {
    gap_image
  } else {
    tile
  })
}
