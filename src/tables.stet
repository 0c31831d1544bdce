// The databases for all of a board's tiles. A move slides one tile, and so counts in one database,
// which is why their estimates can be added.
part proofs/tables

import ./board { Board, Cell, Position, Tile, swapped }
import ./database { Database, Index, Standing }
import ./orders { Member, Orders }
import ./shapes { Links, Shapes }
import ./twins { Twin }

// Each group's tiles are in order, and each tile is in exactly one group.
pub type Grouping = List<List<Tile>>

// Which database has a tile.
pub data Seat { group: Size, member: Member }

// What the groups of one size share, and where its moves are.
pub data Kind { shapes: Shapes, orders: Orders, first_move: Size, end_move: Size }

// A twin has its original's words.
pub data Group { members: List<Tile>, kind: Size, first_word: Size, end_word: Size, twin: Twin? }

// All the moves are in one list, and so are all the entries, so that one instruction can read from
// several groups.
pub type Tables {
  pub readonly kinds: List<Kind>,
  pub readonly groups: List<Group>,
  pub readonly seats: List<Seat>,  // By tile. The gap's means nothing.
  pub readonly moves: List<u32>,
  pub readonly words: List<u32>,
}
  // No tile is in two groups.
  claim every at, group in @groups {
    every tile in group.members { tile < @seats.size and @seats[tile].group == at }
  }

pub fn Tables.new(board: Board, grouping: Grouping) -> Tables {
  // A tile in two groups would have its moves counted twice, and one in none needn't get home.
  require grouping.flatten().sorted() == board.tiles()

  sizes = Set.of(grouping.map(members => members.size)).keys()
  var kinds = List<Kind>(), move_count = 0
  for size in sizes {
    (map, first_move) = (Shapes.new(board, size), move_count)
    move_count += map.count * map.moves_each()
    kinds.push(Kind { shapes: map, orders: Orders.new(size), first_move, end_move: move_count })
  }

  var moves = List.filled(move_count, u32(0))
  for kind in kinds {
    kind.shapes.link(board, edit moves[kind.first_move..kind.end_move])
  }

  var groups = List<Group>(), word_count = 0
  var seats = List.filled(board.cell_count(), Seat { group: 0, member: 0 })
  for group, twin in twins.find(board, grouping) {
    members = grouping[group]
    if twin is some(own) {
      original = groups[own.original]
      for tile in members {
        member = original.members.find(own.symmetry.cells[tile]) else panic("it's a twin")
        seats[tile] = Seat { group, member }
      }

      groups.push(Group { ..original, members, twin })
      continue
    }

    (kind, first_word) = (sizes.find(members.size) else panic("it has every size"), word_count)
    word_count += database.words_for(members.size, kinds[kind].shapes.count)
    groups.push(Group { members, kind, first_word, end_word: word_count, twin })
    for member, tile in members { seats[tile] = Seat { group, member } }
  }

  var words = List.filled(word_count, u32(0))
  for group in groups {
    if group.twin is not none { continue }
    index = kinds[group.kind].index(moves)

    // allow(slow-guard): it looks at a few members, once for each table.
    database.fill(board, group.members, index, edit words[group.first_word..group.end_word])
  }

  if not are_seated(groups, seats) { panic("each tile has a seat in its own group") }
  Tables { kinds, groups, seats, moves, words }
}

fn are_seated(groups: [Group], seats: [Seat]) -> Bool {
  claim if result {
    every at, group in groups {
      every tile in group.members { tile < seats.size and seats[tile].group == at }
    }
  }

  for at, group in groups {
    if group.members.any(tile => seats[tile].group != at) { return false }
  }

  true
}

inline fn Kind.index(self, moves: [u32]) -> Index {
  Index { links: Links { shapes: @shapes, moves: moves[@first_move..@end_move] }, orders: @orders }
}

// A twin's is its original's.
pub inline fn Tables.database(self, group: Size) -> Database {
  own = @groups[group]
  Database {
    members: @groups[own.twin?.original else group].members,
    index: @kinds[own.kind].index(@moves),
    words: @words[own.first_word..own.end_word],
  }
}

// Returns a group's standing after a tile slides into the gap, which has to be beside it that way.
pub inline fn Tables.after_move(self, seat: Seat, before: Standing, direction: Int) -> Standing {
  own_way = if @groups[seat.group].twin is some(twin) {
    twin.symmetry.directions[direction]
  } else {
    direction
  }

  @database(seat.group).after_move(before, seat.member, own_way)
}

// Returns where each group stands, and the moves that it needs.
pub fn Tables.standings(self, board: Board, position: Position) -> List<Standing> {
  claim result.size == @groups.size

  List.filled_by(@groups.size, group => match @groups[group].twin {
    some(twin) => @database(group).standing_in(board, twin.stand_in(board, position))
    none => @database(group).standing_in(board, position)
  })
}

// Returns a number of moves that a solvable position can't be solved in fewer than.
pub fn Tables.estimate(self, board: Board, position: Position) -> Size {
  @standings(board, position).sum(standing => standing.moves)
}

// What the claims on estimates take for granted: no table says that its group needs more moves
// than a solution gives that group's tiles. The tests check this.
pub spec fn Tables.never_overstate(self, board: Board) -> Bool {
  opaque

  every position: Position {
    every path: List<Cell> {
      if position.find(board.gap) is some(gap)
          and board.leads_home(position, gap, path)
          and @standings(board, position) returns standings {
        every at, group in @groups {
          standings.get(at) is some(standing)
            and standing.moves <= moves_of(group.members, position, gap, path)
        }
      }
    }
  }
}

// How many of a path's moves slide one of these tiles.
pub spec fn moves_of(members: [Tile], position: [Tile], gap: Int, path: [Cell]) -> Int {
  next = path.first() else return 0
  Int(position.get(next) is some(tile) and members.has(tile))
    + moves_of(members, swapped(position, gap, next), next, path[1..])
}
