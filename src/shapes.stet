// Maps how a group of tiles can move about a board, without regard to which tile is which.
//
// A *footprint* is the cells that a group covers. It and the walls split the other cells into
// regions. Moves of other tiles aren't counted against the group, so the gap roams its region for
// free, but it can only leave by moving one of the group. A *shape* is a footprint, together with
// the region that has the gap. All groups of one size share a map.
//
// If the board were checkered, each move would take a tile to the other color. So it takes a shape
// that covers an even number of dark cells to one that covers an odd number, or back. The *even*
// shapes are numbered first.
import parallel
import ./board { Board, Cell, direction_count, opposite }
import ./footprints { Footprint, Footprints, max_count }
import ./orders { GroupSize, Slot, max_group_size }
import ./regions { Exits, Regions, exit_for }
import ./rows { Row, lane_count, load, row_of }

pub type Shape = Int where 0 <= it <= max_count

pub type Shapes {
  pub readonly size: GroupSize,
  pub readonly count: Size,
  pub readonly even_count: Size,
  all: Footprints,
  outlines: List<Outline>,  // By shape.
  first_shapes: List<u32>,  // By footprint. Its other regions' shapes follow the first.
}

data Outline { footprint: u32, exits: Exits }

// A thread takes this many footprints or shapes at a time.
const batch_size = 512

// Returns how many shapes a group has. It visits them all, but doesn't store them.
pub fn count(board: Board, size: GroupSize) -> Size {
  (all, finder) = (Footprints.new(board.cell_count(), size), Regions.new(board))
  parallel
    .filled_by(all.count.ceil_div(batch_size), batch => {
      var total = 0
      each_in_batch(all, batch, (_, cells) => finder.each(cells, _ => { total += 1 }))
      total
    })
    .sum()
}

// Returns the size of the shapes and of their moves.
pub fn bytes_for(cell_count: Size, size: GroupSize, footprint_count: Size, count: Size) -> Size {
  4 * (count * (2 + size * direction_count) + footprint_count) + footprints.bytes_for(cell_count)
}

pub fn Shapes.new(board: Board, size: GroupSize) -> Shapes {
  require size < board.cell_count()

  (all, finder) = (Footprints.new(board.cell_count(), size), Regions.new(board))
  batches = parallel.filled_by(all.count.ceil_div(batch_size), batch => {
    var by_parity = [List<Outline>(), List<Outline>()]
    each_in_batch(all, batch, (number, cells) => {
      parity = cells.sum(cell => board.places[cell].row + board.places[cell].column) % 2
      finder.each(cells, exits => by_parity[parity].push(Outline { footprint: u32(number), exits }))
    })

    by_parity
  })

  var outlines = List<Outline>(), first_shapes = List.filled(all.count, u32(0))
  outlines.reserve(batches.sum(batch => batch[0].size + batch[1].size))
  for parity in 0..2 {
    for batch in batches { outlines.extend(batch[parity]) }
  }

  for shape, outline in reverse outlines { first_shapes[outline.footprint] = u32(shape) }
  even_count = batches.sum(batch => batch[0].size)
  Shapes { size, count: outlines.size, even_count, all, outlines, first_shapes }
}

inline fn each_in_batch(all: Footprints, batch: Size, visit: fn(Size, [Cell])) {
  all.each_in(batch * batch_size, min((batch + 1) * batch_size, all.count), visit)
}

pub inline fn Shapes.is_odd(self, shape: Shape) -> Bool { shape >= @even_count }

pub fn Shapes.cells_of(self, shape: Shape) -> Footprint {
  @all.numbered(@outlines[shape].footprint)
}

pub inline fn Shapes.each_exit(self, shape: Shape, visit: fn(Slot, Int)) {
  each_bit(@outlines[shape].exits, exit => visit(exit / direction_count, exit % direction_count))
}

// Returns the shape that covers these cells, which are in order, and has the gap at that one.
pub fn Shapes.find(self, board: Board, footprint: [Cell], gap: Cell) -> Shape {
  require footprint.size == @size, footprint.is_sorted(), not footprint.has(gap)

  @find_with(@all.number_of(footprint), regions.exits_from(board, footprint, gap))
}

// Returns the shape of a footprint that has these exits.
inline fn Shapes.find_with(self, footprint: Size, exits: Exits) -> Shape {
  var shape = @first_shapes[footprint]
  while @outlines[shape].exits & exits == 0 { shape += 1 }
  shape
}

// The shape that a move leads to, and then three bits for the slot that the tile has there.
pub data Move { bits: u32 }

pub inline fn Move.shape(self) -> Shape { @bits / max_group_size }
pub inline fn Move.slot(self) -> Slot { @bits % max_group_size }

// The moves are kept apart from the shapes, so that those of all sizes can be in one list.
pub data Links {
  shapes: read Shapes,
  moves: [u32],  // By shape, slot and direction. Those that can't be made mean nothing.
}

pub inline fn Shapes.moves_each(self) -> Size { @size * direction_count }

// Writes the list that Links has.
pub fn Shapes.link(self, board: Board, edit moves: [u32]) {
  require moves.size == @count * @moves_each()

  moves.parallel_chunks(batch_size * @moves_each(), (start, edit own) => {
    for at in 0..own.size / @moves_each() {
      outline = @outlines[start / @moves_each() + at]
      cells = @all.numbered(outline.footprint)
      each_bit(outline.exits, exit => {
        (slot, direction) = (exit / direction_count, exit % direction_count)
        target = board.neighbors[cells[slot]][direction] else panic("the move can be made")
        (footprint, new_slot) = @all.after_move(cells[..@size], slot, target)

        // The gap is then in the region from which the move can be taken back.
        next = @find_with(footprint, exit_for(new_slot, opposite(direction)))
        own[at * @moves_each() + exit] = u32(next * max_group_size + new_slot)
      })
    }
  })
}

// The move has to be one that can be made.
pub inline fn Links.move_of(self, shape: Shape, slot: Slot, direction: Int) -> Move {
  Move { bits: @moves[shape * @shapes.moves_each() + slot * direction_count + direction] }
}

// Whether one of a shape's moves is this one, from that slot.
pub spec fn Links.has_move(self, shape: Shape, slot: Int, move: Move) -> Bool {
  outline = @shapes.outlines.get(shape) else return false
  any exit in 0..32 {
    (outline.exits >> exit) & 1 == 1
      and exit / direction_count == slot
      and @moves.get(shape * @shapes.moves_each() + exit) == move.bits
  }
}

// Visits each of a shape's moves, with the slot that the tile leaves.
pub inline fn Links.each_move(self, shape: Shape, visit: fn(Slot, Move)) {
  each_bit(@shapes.outlines[shape].exits, exit => {
    visit(exit / direction_count, Move { bits: @moves[shape * @shapes.moves_each() + exit] })
  })
}

// Visits a shape's moves a row at a time, with the slots that they leave, and a bit for each that
// can be made. The group has to have at least four tiles.
pub inline fn Links.each_row_of_moves(self, shape: Shape, visit: fn(Row, Row, u16)) {
  (exits, each) = (@shapes.outlines[shape].exits, @shapes.moves_each())
  own = @moves[shape * each..(shape + 1) * each]
  visit(load(own, 0), row_of(lane => u32(lane / direction_count)), u16.wrap(exits))

  // The second row ends where the moves do, so it may overlap the first.
  (start, first_slot) = (each - lane_count, u32((each - lane_count) / direction_count))
  slots = row_of(lane => first_slot + u32(lane / direction_count))
  visit(load(own, start), slots, u16.wrap((exits & 0xffff_0000) >> start))
}

// Says that a shape's moves will soon be read.
pub inline fn Links.prefetch(self, shape: Shape) {
  @shapes.outlines.prefetch(shape)
  @moves.prefetch(shape * @shapes.moves_each())
  @moves.prefetch((shape + 1) * @shapes.moves_each() - 1)
}

inline fn each_bit(exits: Exits, visit: fn(Int)) {
  var remaining = exits
  while remaining != 0 {
    invariant remaining & ~exits == 0

    visit(remaining.trailing_zeros())
    remaining &= remaining - 1
  }
}
