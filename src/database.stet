// A pattern database: the moves that one group of tiles needs to get home, from wherever they and
// the gap stand, if the other tiles move for free.
import ./board { Board, Cell, Position, Tile }
import ./entries
import ./orders { GroupSize, Member, Order, Orders, Slot, family_members, max_group_size }
import ./shapes { Links, Move, Shape }
import ./sweep

// What all the databases for groups of one size have in common.
pub data Index { links: Links, orders: read Orders }

// Where a group's tiles and the gap stand. Each stance has an entry.
pub data Stance { shape: Shape, order: Order }

// A stance, and the moves that the group needs from there, or fewer if its entry is capped.
pub data Standing { stance: Stance, moves: Size }

pub data Database {
  members: [Tile],
  index: Index,
  words: [u32],  // The entries, by shape and order.
}

// Returns the size of a finished database, without its index.
pub fn words_for(size: GroupSize, shape_count: Size) -> Size {
  (shape_count * orders.count_for(size)).ceil_div(entries.per_word)
}

// Returns how much more it takes while it's being built.
pub fn scratch_bytes_for(size: GroupSize, shape_count: Size) -> Size {
  if size >= family_members { return sweep.scratch_bytes_for(size, shape_count) }
  5 * shape_count * orders.count_for(size)
}

// Writes a group's entries to `words`.
pub fn fill(board: Board, members: [Tile], index: Index, edit words: [u32]) {
  require members.is_sorted(), not members.has(board.gap)

  goal = index.stance_in(board, members, board.goal())
  if members.size >= family_members {
    sweep.fill(index.links, index.orders, goal.shape, goal.order, edit words)
  } else {
    fill_one_by_one(index, goal, edit words)
  }
}

pub fn Database.standing_in(self, board: Board, position: Position) -> Standing {
  stance = @index.stance_in(board, @members, position)
  goal = @index.links.shapes.find(board, @members, board.gap)
  Standing { stance, moves: @moves_from(stance, goal) }
}

// Returns the standing after a member slides into the gap, which has to be beside it that way.
pub inline fn Database.after_move(
  self,
  before: Standing,
  member: Member,
  direction: Int,
) -> Standing {
  slot = @index.orders.slot_of(before.stance.order, member)
  move = @index.links.move_of(before.stance.shape, slot, direction)
  stance = @index.after(before.stance, slot, move)
  Standing { stance, moves: entries.after_move(before.moves, @entry(stance)) }
}

// Visits each move that raises the estimate, with the cells of the members before it, the member
// that moves and its direction. What it says of a stance that can't be reached means nothing.
pub inline fn Database.each_rise(self, board: Board, visit: fn([Cell], Member, Int)) {
  (map, all) = (@index.links.shapes, @index.orders)
  goal = map.find(board, @members, board.gap)
  for shape in 0..map.count {
    footprint = map.cells_of(shape)
    for order in 0..all.count {
      stance = Stance { shape, order: Order(order) }

      // The remainder is enough to tell a rise from a fall. But a fall from a remainder of 0 would
      // go below no moves, so this adds a whole period, which leaves the entry the same.
      before = Standing { stance, moves: entries.period + @remainder(stance, goal) }
      var cells = copy footprint, in_slot = [0; max_group_size]
      for member in 0..map.size {
        cells[member] = footprint[all.slot_of(stance.order, member)]
        in_slot[all.slot_of(stance.order, member)] = member
      }

      map.each_exit(shape, (slot, direction) => {
        if @after_move(before, in_slot[slot], direction).moves > before.moves {
          visit(cells[..map.size], in_slot[slot], direction)
        }
      })
    }
  }
}

// Returns the moves that the group needs, modulo the period.
inline fn Database.remainder(self, stance: Stance, goal: Shape) -> Size {
  2 * @entry(stance)
    + Int(@index.links.shapes.is_odd(stance.shape) != @index.links.shapes.is_odd(goal))
}

inline fn Database.entry(self, stance: Stance) -> entries.Entry {
  entries.get(@words, @index.number_of(stance))
}

// An entry only gives the remainder, so this counts the moves that lower it. That leads to
// the goal, or else to a capped stance of the goal's shape, and an entry gives either one in full.
fn Database.moves_from(self, start: Stance, goal: Shape) -> Size {
  // It never gives more than the entry stands for.
  claim every moves: Map<Stance, Size> {
    if @stands_for(moves, goal) and moves.get(start) is some(own) { result <= own }
  }

  var stance = start, steps = 0
  loop {
    invariant every moves: Map<Stance, Size> {
      if @stands_for(moves, goal) and moves.get(start) is some(own) {
        moves.get(stance) is some(left) and left + steps == own
      }
    }

    remainder = @remainder(stance, goal)

    // A remainder of 0 comes just after the highest one, so the period is added before the fall.
    lower_entry = entries.for_moves(entries.period + remainder - 1)
    var lower: Stance? = none
    @index.each_neighbor(stance, next => {
      invariant if lower is some(found) {
        @index.are_neighbors(stance, found) and @entry(found) == lower_entry
      }

      if @entry(next) == lower_entry { lower = next }
    })

    stance = lower else return steps + remainder
    steps += 1
  }
}

// Whether the entries are those for these numbers of moves, which each move changes by one.
spec fn Database.stands_for(self, moves: Map<Stance, Size>, goal: Shape) -> Bool {
  every stance, own in moves {
    (if @remainder(stance, goal) returns remainder { remainder == own % 32 })
      and (if @entry(stance) returns entry { entry == own / 2 % 16 })
      and every next: Stance {
        if @index.are_neighbors(stance, next) {
          moves.get(next) is some(other) and (other - own).abs() == 1
        }
      }
  }
}

spec fn Index.are_neighbors(self, stance: Stance, next: Stance) -> Bool {
  any slot: Slot {
    any move: Move {
      @links.has_move(stance.shape, slot, move)
        and @after(stance, slot, move) returns _
        and @after(stance, slot, move) == next
    }
  }
}

inline fn Index.after(self, stance: Stance, slot: Slot, move: Move) -> Stance {
  Stance { shape: move.shape(), order: @orders.after_move(slot, move.slot())[stance.order] }
}

fn Index.stance_in(self, board: Board, members: [Tile], position: Position) -> Stance {
  cells: List<Cell> =
    members.map(tile => position.find(tile) else panic("a position has every tile"))
  gap = board.gap_in(position)
  footprint: List<Cell> = cells.sorted()
  Stance {
    shape: @links.shapes.find(board, footprint, gap),
    order: orders.rank(cells.map(cell => footprint.partition_point(other => other < cell))),
  }
}

inline fn Index.number_of(self, stance: Stance) -> Size {
  stance.shape * @orders.count + stance.order
}

inline fn Index.each_neighbor(self, stance: Stance, visit: fn(Stance)) {
  @links.each_move(stance.shape, (slot, move) => visit(@after(stance, slot, move)))
}

// A breadth-first search from the goal, for a group that has too few orders to take many at once.
// Its entries aren't capped.
fn fill_one_by_one(index: Index, goal: Stance, edit words: [u32]) {
  stance_count = index.links.shapes.count * index.orders.count
  var queue = List.filled(stance_count, u32(0)), is_reached = List.filled(stance_count, false)
  var done = 0, end = 1, moves = 0

  // The queue has a shape and then three bits for an order, as there are at most six.
  queue[0] = u32(goal.shape * 8 + goal.order)
  is_reached[index.number_of(goal)] = true
  while done < end {
    level_end = end
    for at in done..level_end {
      stance = Stance { shape: queue[at] / 8, order: Order(queue[at] % 8) }
      entries.set(edit words, index.number_of(stance), entries.for_moves(moves))
      index.each_neighbor(stance, next => {
        if is_reached[index.number_of(next)] { return }
        is_reached[index.number_of(next)] = true
        queue[end] = u32(next.shape * 8 + next.order)
        end += 1
      })
    }

    (done, moves) = (level_end, moves + 1)
  }
}
