// Why the groups' moves can be added up.
part of tables

pub proof fn Tables.estimate_is_never_too_high(
  self,
  board: Board,
  position: Position,
  path: List<Cell>,
) {
  require @never_overstate(board), board.is_solved_by(position, path)
  claim if @standings(board, position) returns standings {
    standings.sum(standing => standing.moves) <= path.size
  }

  if position.find(board.gap) is some(gap) and @standings(board, position) returns standings {
    prove every at, group in @groups {
      standings[at].moves <= moves_of(group.members, position, gap, path)
    }

    @no_move_counts_twice(position, gap, path, @groups.size)
  }
}

// How many moves the first groups make, added up.
spec fn Tables.moves_of_first(self, count: Int, position: [Tile], gap: Int, path: [Cell]) -> Int {
  if not 0 < count <= @groups.size { return 0 }
  @moves_of_first(count - 1, position, gap, path)
    + moves_of(@groups[count - 1].members, position, gap, path)
}

proof fn Tables.no_move_counts_twice(self, position: [Tile], gap: Int, path: [Cell], count: Int) {
  require 0 <= count <= @groups.size
  claim @moves_of_first(count, position, gap, path) <= path.size
  decreases path.size

  if path.first() is some(next) {
    after = swapped(position, gap, next)
    @no_move_counts_twice(after, next, path[1..], count)
    prove every some_groups in 0..=count {
      @moves_of_first(some_groups, position, gap, path)
        <= @moves_of_first(some_groups, after, next, path[1..]) + Int(
          position.get(next) is some(tile)
            and @seats.get(tile) is some(seat)
            and seat.group < some_groups
        )
    }
  }
}
