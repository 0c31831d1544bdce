// Finds the *regions* into which a group's tiles and the walls split the other cells.
import ./board { Board, Cell, direction_count, opposite }

// A bit for each slot and direction in which a tile can move into a region. A board is in one
// piece, so every region has some, and no two regions share one.
pub type Exits = u32

pub inline fn exit_for(slot: Int, direction: Int) -> Exits {
  u32(1) << (slot * direction_count + direction)
}

// Up to this size, a set of cells is one word.
const small_board = 64

pub type Regions {
  board: read Board,
  beside: List<[u64; direction_count]>,  // On a small board, by cell: each neighbor's bit, or 0.
  around: List<u64>,                     // The same, for all directions together.
}

pub fn Regions.new(board: Board) -> Regions {
  var beside = List<[u64; direction_count]>()
  if board.cell_count() <= small_board {
    beside = List.filled(board.cell_count(), [0; direction_count])
    for cell, own in board.neighbors {
      for direction, neighbor in own {
        if neighbor is some(next) { beside[cell][direction] = u64(1) << next }
      }
    }
  }

  Regions { board, around: beside.map(bits => bits[0] | bits[1] | bits[2] | bits[3]), beside }
}

// Visits a footprint's regions, in the order of their first cells.
pub inline fn Regions.each(self, footprint: [Cell], visit: fn(Exits)) {
  if @beside.is_empty() { return each_on_any_board(@board, footprint, visit) }

  var free = u64.max_value() >> (small_board - @beside.size)
  for cell in footprint { free &= ~(u64(1) << cell) }
  while free != 0 {
    free_before = free
    var pending = free & ~(free - 1)
    free ^= pending
    while pending != 0 {
      found = @around[pending.trailing_zeros()] & free
      free ^= found
      pending = (pending & (pending - 1)) | found
    }

    var exits: Exits = 0
    for slot, cell in footprint {
      for direction in 0..direction_count {
        is_open = @beside[cell][direction] & (free_before ^ free) != 0
        exits |= u32(is_open) * exit_for(slot, direction)
      }
    }

    visit(exits)
  }
}

// Returns the exits of the region that has this cell.
pub fn exits_from(board: Board, footprint: [Cell], gap: Cell) -> Exits {
  var marks = marks_for(board, footprint)
  flood(board, footprint, gap, edit marks)
}

fn each_on_any_board(board: Board, footprint: [Cell], visit: fn(Exits)) {
  var marks = marks_for(board, footprint)
  for start in 0..marks.size {
    if marks[start] == :free { visit(flood(board, footprint, start, edit marks)) }
  }
}

type Mark = free | covered | flooded

fn marks_for(board: Board, footprint: [Cell]) -> List<Mark> {
  var marks = List.filled(board.cell_count(), Mark.free)
  for cell in footprint { marks[cell] = :covered }
  marks
}

fn flood(board: Board, footprint: [Cell], start: Cell, edit marks: [Mark]) -> Exits {
  var pending: List<Cell> = [start], exits: Exits = 0
  marks[start] = :flooded
  while pending.pop() is some(cell) {
    for direction, neighbor in board.neighbors[cell] {
      next = neighbor else continue
      match marks[next] {
        :free => {
          marks[next] = :flooded
          pending.push(next)
        }
        :covered =>
          exits |= exit_for(footprint.find(next) else panic("it's covered"), opposite(direction))
        :flooded => {}
      }
    }
  }

  exits
}
