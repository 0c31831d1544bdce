// A pattern database: the moves that one group of tiles needs to get home, from wherever they and
// the gap stand, if the other tiles move for free.
import parallel
import ./board { Board, Cell, Position, Tile, direction_count }
import ./entries { Detours }
import ./orders { GroupSize, Member, Order, Orders, Slot, max_group_size }
import ./shapes { Shape, Shapes }

// What all the databases for groups of one size have in common.
pub data Index { shapes: Shapes, orders: Orders }

pub fn Index.new(board: Board, size: GroupSize) -> Index {
  Index { shapes: Shapes.new(board, size), orders: Orders.new(size) }
}

// Where a group's tiles and the gap stand. Each stance has an entry.
pub data Stance { shape: Shape, order: Order }

pub type Database {
  pub readonly members: List<Tile>,
  index: Frozen<Index>,
  walks: List<u32>,  // By cell and member: the steps from there to its home.
  packed: List<u8>,  // The entries, by shape and order.
}

// Returns the size of a finished database, without its index.
pub fn bytes_for(cell_count: Size, size: GroupSize, shape_count: Size) -> Size {
  4 * cell_count * size + (shape_count * orders.count_for(size)).ceil_div(2)
}

// Returns how much more it takes while it's being built.
pub fn scratch_bytes_for(size: GroupSize, shape_count: Size) -> Size {
  8 * (2 * shape_count * words_for(orders.count_for(size)) + 3 * words_for(shape_count))
}

pub fn Database.new(board: Board, take members: List<Tile>, take index: Frozen<Index>) -> Database {
  require members.is_sorted(), not members.has(board.gap)

  var walks = List.filled(board.cell_count() * members.size, u32(0))
  for member, home in members {
    for cell, steps in board.distances(home) { walks[cell * members.size + member] = u32(steps) }
  }

  goal = index.shapes.find(board, members, board.gap)
  packed = tabulate(index.value, walks, goal)
  Database { members, index, walks, packed }
}

pub fn Database.stance_in(self, board: Board, position: Position) -> Stance {
  cells: List<Cell> =
    @members.map(tile => position.find(tile) else panic("a position has every tile"))
  gap = position.find(board.gap) else panic("a position has a gap")
  footprint: List<Cell> = cells.sorted()
  Stance {
    shape: @index.shapes.find(board, footprint, gap),
    order: orders.rank(cells.map(cell => footprint.partition_point(other => other < cell))),
  }
}

// Returns the stance after a member slides into the gap, which has to be beside it that way.
pub inline fn Database.after_move(self, stance: Stance, member: Member, direction: Int) -> Stance {
  slot = @index.orders.slot_of(stance.order, member)
  move = @index.shapes.move_of(stance.shape, slot, direction)
  Stance { shape: move.shape(), order: @index.orders.after_move(slot, move.slot())[stance.order] }
}

pub inline fn Database.walk(self, member: Member, from: Cell) -> Size {
  @walks[from * @members.size + member]
}

pub inline fn Database.detours(self, stance: Stance) -> Detours {
  entries.get(@packed, stance.shape * @index.orders.count + stance.order)
}

// Returns the moves that the group needs, or fewer if the entry is capped.
pub fn Database.estimate(self, stance: Stance) -> Size {
  var walk = 0
  for member in 0..@members.size {
    cell = @index.shapes.cells_of(stance.shape)[@index.orders.slot_of(stance.order, member)]
    walk += @walk(member, cell)
  }

  entries.to_moves(@detours(stance), walk)
}

// The entries are filled in by a breadth-first search from the goal, with one bit for each stance.
//
// Each shape collects what reaches it from its neighbors' bits, so a thread only writes to its own
// shapes. Detours never fall along a shortest path from the goal, so the search needn't go on from
// a stance whose entry is capped, and any entry that's still capped can count as not yet reached.

// A thread takes this many shapes at a time, which is one word of a set of shapes.
const word_bits = 64

fn words_for(bit_count: Size) -> Size { bit_count.ceil_div(word_bits) }

// The stances that need one number of moves.
type Level {
  shapes: List<u64>,  // A bit for each shape that has any.
  orders: List<u64>,  // Those shapes' bits for each order. The other shapes' words are stale.
}

fn Level.new(index: Index) -> Level {
  Level {
    shapes: List.filled(words_for(index.shapes.count), 0),
    orders: List.filled(index.shapes.count * words_for(index.orders.count), 0),
  }
}

fn tabulate(index: Index, walks: [u32], goal: Shape) -> List<u8> {
  (order_count, width) = (index.orders.count, words_for(index.orders.count))
  var packed = List.filled((index.shapes.count * order_count).ceil_div(2), entries.both_capped)
  var last = Level.new(index), next = Level.new(index), due = List.filled(last.shapes.size, u64(0))
  entries.set(edit packed, goal * order_count + orders.in_order, 0)
  add_bit(edit last.shapes, goal)
  add_bit(edit last.orders[goal * width..], orders.in_order)

  var moves = 0
  while last.shapes.any(word => word != 0) {
    moves += 1
    mark_neighbors(index.shapes, last.shapes, edit due)
    edit next_shapes = next.shapes[..]
    edit next_orders = next.orders[..]
    parallel.each_index(due.size, batch => {
      edit own_orders = next_orders.chunk_up_to(batch, word_bits * width)
      edit own_entries = packed.chunk_up_to(batch, word_bits * order_count / 2)
      var reached: u64 = 0
      each_bit(due[batch], at => {
        shape = batch * word_bits + at
        edit found = own_orders[at * width..(at + 1) * width]
        gather(index, last, shape, edit found)
        walks_here = walks_from(index.shapes.cells_of(shape), walks)
        if keep_new(
          index.orders,
          walks_here,
          moves,
          edit found,
          edit own_entries,
          at * order_count,
        ) {
          reached |= u64(1) << at
        }
      })

      next_shapes[batch] = reached
    })

    swap(edit last, edit next)
  }

  packed
}

// Sets `neighbors` to the shapes that are one move from any of `from`.
fn mark_neighbors(all: Shapes, from: [u64], edit neighbors: [u64]) {
  neighbors.fill(0)
  for batch, word in from {
    each_bit(word, at => {
      for move in all.moves_of(batch * word_bits + at) {
        if move.is_possible() { add_bit(edit neighbors, move.shape()) }
      }
    })
  }
}

// Sets `found` to the orders of this shape that are one move from the last level.
fn gather(index: Index, last: Level, shape: Shape, edit found: [u64]) {
  found.fill(0)
  for at, move in index.shapes.moves_of(shape) {
    if not move.is_possible() or not has_bit(last.shapes, move.shape()) { continue }
    sources = last.orders[move.shape() * found.size..(move.shape() + 1) * found.size]
    slot = at / direction_count
    if move.slot() == slot {
      for word, bits in sources { found[word] |= bits }
    } else {
      moved_back = index.orders.after_move(move.slot(), slot)
      for word, bits in sources {
        each_bit(bits, bit => add_bit(edit found, moved_back[word * word_bits + bit]))
      }
    }
  }
}

// The steps home for each member, from each slot of one shape. Rows past the group's size are 0, so
// that the loop that adds them up has a fixed length.
type SlotWalks = [[u32; max_group_size]; max_group_size]

inline fn walks_from(cells: [u32], walks: [u32]) -> SlotWalks {
  var steps = [[u32(0); max_group_size]; max_group_size]
  for slot, cell in cells {
    for member in 0..cells.size { steps[member][slot] = walks[Int(cell) * cells.size + member] }
  }

  steps
}

// Fills in the entries for the orders that are found for the first time, and takes the others out
// of `found`. Returns whether any is left. The shape's entries begin at `first_entry`.
fn keep_new(
  all: Orders,
  walks: SlotWalks,
  moves: Size,
  edit found: [u64],
  edit packed: [u8],
  first_entry: Size,
) -> Bool {
  var has_any = false
  for word in 0..found.size {
    // About half are new, so they're picked out first, in a loop with no branch to mispredict.
    var new: u64 = 0, kept: u64 = 0
    each_bit(found[word], bit => {
      new |= u64(entries.get(packed, first_entry + word * word_bits + bit) == entries.cap) << bit
    })

    each_bit(new, bit => {
      order = Order(word * word_bits + bit)
      var walk = 0
      for member in 0..max_group_size { walk += walks[member][all.slot_of(order, member)] }
      detours = entries.for_moves(moves, walk)
      entries.set(edit packed, first_entry + order, detours)
      kept |= u64(detours < entries.cap) << bit
    })

    found[word] = kept
    has_any = has_any or kept != 0
  }

  has_any
}

inline fn add_bit(edit bits: [u64], at: Size) { bits[at / word_bits] |= u64(1) << (at % word_bits) }

inline fn has_bit(bits: [u64], at: Size) -> Bool {
  (bits[at / word_bits] >> (at % word_bits)) & 1 == 1
}

inline fn each_bit(word: u64, visit: fn(Int)) {
  var remaining = word
  while remaining != 0 {
    visit(remaining.trailing_zeros())
    remaining &= remaining - 1
  }
}
