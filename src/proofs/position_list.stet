// Why a list has every position of a par, and no other.
part of position_list

// Whether a position has a solution of this many moves or fewer.
spec fn is_within(board: Board, position: [Tile], moves: Int) -> Bool {
  any path: List<Cell> { board.is_solved_by(position, path) and path.size <= moves }
}

pub spec fn has_par(board: Board, position: [Tile], par: Int) -> Bool {
  is_within(board, position, par) and not is_within(board, position, par - 1)
}

spec fn are_additions_true(board: Board, before: Haul, after: Haul) -> Bool {
  every scramble in after.solutions.keys() {
    before.solutions.has(scramble) or has_par(board, scramble, before.par)
  }
}

// Whether these are just the positions that are within this many moves of the goal.
spec fn is_ball(board: Board, all: [Position], moves: Int) -> Bool {
  every position: Position { all.has(position) == is_within(board, position, moves) }
}

spec fn are_distinct(all: [Position]) -> Bool {
  every at, position in all {
    every earlier in 0..at { all[earlier] != position }
  }
}

spec fn is_move(board: Board, before: [Tile], after: [Tile]) -> Bool {
  before.find(board.gap) is some(gap) and any from in 0..board.places.size {
    board.touches(gap, from) and after == swapped(before, gap, from)
  }
}

spec fn only_adds_moves(board: Board, before: [Position], after: [Position]) -> Bool {
  before.size <= after.size and every at, position in after {
    if at < before.size {
      position == before[at]
    } else {
      any parent in before { is_move(board, parent, position) }
    }
  }
}

spec fn has_all_moves(board: Board, all: [Position], parent: Position) -> Bool {
  every position: Position {
    if is_move(board, parent, position) { all.has(position) }
  }
}

// A look for a position passes only full slots on the way to its own.
spec fn is_filed(slots: [u32], position: Position, at: Int, slot: Int) -> Bool {
  0 <= slot < slots.size
    and slots[slot] == at + 1
    and if first_slot(position, slots.size) returns first {
      every passed in 0..slots.size {
        if is_on_the_way(first, passed, slot) { slots[passed] != 0 }
      }
    }
}

spec fn is_on_the_way(first: Int, slot: Int, last: Int) -> Bool {
  if first <= last { first <= slot < last } else { slot >= first or slot < last }
}

proof fn goal_is_ball(board: Board, all: [Position]) {
  claim if all.size == 1
      and all[0].size == board.places.size
      and (every cell, tile in all[0] { tile == cell }) {
    is_ball(board, all, 0)
  }

  prove every position: Position {
    if board.leads_home(position, board.gap, []) { board.is_solved_by(position, []) }
  } by {
    board.gap_is_found(position, board.gap, [])
  }
}

// A move can be taken back, so it adds at most one to the par.
proof fn move_adds_one(board: Board, parent: Position, position: Position, moves: Int) {
  require is_within(board, parent, moves), is_move(board, parent, position)
  require moves < Size.max_items()
  claim is_within(board, position, moves + 1)

  prove every path: List<Cell> {
    every from in 0..board.places.size {
      if parent.find(board.gap) is some(gap)
          and board.leads_home(parent, gap, path)
          and path.size <= moves
          and board.touches(gap, from)
          and position == swapped(parent, gap, from) {
        is_within(board, position, moves + 1)
      }
    }
  } by {
    if parent.find(board.gap) is some(gap)
        and board.leads_home(parent, gap, path)
        and board.touches(gap, from)
        and position == swapped(parent, gap, from) {
      back = [Cell(gap)] + path
      prove swapped(position, from, gap) == parent and back[1..] == path
      board.gap_is_found(position, from, back)
    }
  }
}

// A solution's first move leads to a parent.
proof fn has_parent(board: Board, position: Position, path: List<Cell>) {
  require board.is_solved_by(position, path), path.size > 0
  claim any parent: Position {
    is_within(board, parent, path.size - 1) and is_move(board, parent, position)
  }

  if position.find(board.gap) is some(gap) {
    parent = swapped(position, gap, path[0])
    board.gap_is_found(parent, path[0], path[1..])
  }
}

// The positions before `start` needn't be moved from again.
proof fn ball_grows(board: Board, before: [Position], start: Size, after: [Position], moves: Size) {
  require is_ball(board, before, moves), only_adds_moves(board, before, after), start <= before.size
  require moves < Size.max_items()
  require start == 0 or is_ball(board, before[..start], moves - 1)
  claim if (every at in start..before.size { has_all_moves(board, after, before[at]) }) {
    is_ball(board, after, moves + 1)
  }

  if every at in start..before.size { has_all_moves(board, after, before[at]) } {
    prove every parent: Position {
      every position: Position {
        if is_within(board, parent, moves) and is_move(board, parent, position) {
          after.has(position) and is_within(board, position, moves + 1)
        }
      }
    } by {
      move_adds_one(board, parent, position, moves)
    }

    prove every position: Position {
      every path: List<Cell> {
        if board.is_solved_by(position, path) and path.size == moves + 1 { after.has(position) }
      }
    } by {
      has_parent(board, position, path)
    }
  }
}

proof fn PositionList.lists_par(self, par: Size) {
  require 1 <= par < @ends.size
  claim every at in @ends[par - 1]..@ends[par] { has_par(@board, @positions.all[at], par) }
  claim every position: Position {
    if has_par(@board, position, par) {
      any at in @ends[par - 1]..@ends[par] { @positions.all[at] == position }
    }
  }
}
