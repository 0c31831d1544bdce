// The databases for all of a board's tiles. A move slides one tile, and so counts in one database,
// which is why their estimates can be added.
import ./board { Board, Position, Tile }
import ./database { Database, Index }
import ./orders { Member }

// Each group's tiles are in order, and each tile is in exactly one group.
pub type Grouping = List<List<Tile>>

// Which database has a tile.
pub data Seat { group: Size, member: Member }

pub type Tables {
  pub readonly databases: List<Database>,
  pub readonly seats: List<Seat>,  // By tile. The gap's means nothing.
}

pub fn Tables.new(board: Board, grouping: Grouping) -> Tables {
  // A tile in two groups would have its moves counted twice, and one in none needn't get home.
  require grouping.flatten().sorted() == board.tiles()

  var indexes = Map<Int, Frozen<Index>>(), databases = List<Database>()
  var seats = List.filled(board.cell_count(), Seat { group: 0, member: 0 })
  for group, members in grouping {
    index = indexes.get_or_insert_by(members.size, () => Frozen.of(Index.new(board, members.size)))
    databases.push(Database.new(board, members, index))
    for member, tile in members { seats[tile] = Seat { group, member } }
  }

  Tables { databases, seats }
}

// Returns a number of moves that a solvable position can't be solved in fewer than.
pub fn Tables.estimate(self, board: Board, position: Position) -> Size {
  @databases.sum(each => each.estimate(each.stance_in(board, position)))
}
