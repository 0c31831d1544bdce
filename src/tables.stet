// The databases for all of a board's tiles. A move slides one tile, and so counts in one database,
// which is why their estimates can be added.
import ./board { Board, Position, Tile }
import ./database { Database, Index, Standing }
import ./orders { Member }

// Each group's tiles are in order, and each tile is in exactly one group.
pub type Grouping = List<List<Tile>>

// Which database has a tile.
pub data Seat { group: Size, member: Member }

pub data Group { members: List<Tile>, index: Frozen<Index>, first_word: Size, end_word: Size }

pub type Tables {
  pub readonly groups: List<Group>,
  pub readonly seats: List<Seat>,  // By tile. The gap's means nothing.
  pub readonly words: List<u32>,   // Each group's entries in turn.
}

pub fn Tables.new(board: Board, grouping: Grouping) -> Tables {
  // A tile in two groups would have its moves counted twice, and one in none needn't get home.
  require grouping.flatten().sorted() == board.tiles()

  var indexes = Map<Int, Frozen<Index>>(), groups = List<Group>(), word_count = 0
  var seats = List.filled(board.cell_count(), Seat { group: 0, member: 0 })
  for group, members in grouping {
    index = indexes.get_or_insert_by(members.size, () => Frozen.of(Index.new(board, members.size)))
    first_word = word_count
    word_count += database.words_for(members.size, index.shapes.count)
    groups.push(Group { members, index, first_word, end_word: word_count })
    for member, tile in members { seats[tile] = Seat { group, member } }
  }

  var words = List.filled(word_count, u32(0))
  for group in groups {
    database.fill(
      board,
      group.members,
      group.index.value,
      edit words[group.first_word..group.end_word],
    )
  }

  Tables { groups, seats, words }
}

pub inline fn Tables.database(self, group: Size) -> Database {
  own = @groups[group]
  Database {
    members: own.members,
    index: own.index.value,
    words: @words[own.first_word..own.end_word],
  }
}

// Returns where each group stands, and the moves that it needs.
pub fn Tables.standings(self, board: Board, position: Position) -> List<Standing> {
  List.filled_by(@groups.size, group => @database(group).standing_in(board, position))
}

// Returns a number of moves that a solvable position can't be solved in fewer than.
pub fn Tables.estimate(self, board: Board, position: Position) -> Size {
  @standings(board, position).sum(standing => standing.moves)
}
