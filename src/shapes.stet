// Maps how a group of tiles can move about a board, without regard to which tile is which.
//
// A *footprint* is the cells that a group covers. It and the walls split the other cells into
// *regions*. Moves of other tiles aren't counted against the group, so the gap roams its region for
// free, but it can only leave by moving one of the group. A *shape* is a footprint, together with
// the region that has the gap. All groups of one size share a map.
//
// If the board were checkered, each move would take a tile to the other color. So it takes a shape
// that covers an even number of dark cells to one that covers an odd number, or back. The *even*
// shapes are numbered first.
import ./board { Board, Cell, direction_count, opposite }
import ./orders { GroupSize, Slot, max_group_size }

// A move is packed into 32 bits, which leaves 29 for a shape.
pub const max_count = (1 << 29) - 1

pub type Shape = Int where 0 <= it <= max_count

// The shape that a move leads to, and the slot that the tile has there.
pub type Move { bits: u32 }

const no_move = Move { bits: u32.max_value() }

fn Move.new(shape: Shape, slot: Slot) -> Move { Move { bits: u32(shape * max_group_size + slot) } }

pub inline fn Move.is_possible(self) -> Bool { @bits != no_move.bits }
pub inline fn Move.shape(self) -> Shape { @bits / max_group_size }
pub inline fn Move.slot(self) -> Slot { @bits % max_group_size }

pub type Shapes {
  pub readonly size: GroupSize,
  pub readonly count: Size,
  pub readonly even_count: Size,
  cells: List<u32>,         // By shape and slot.
  moves: List<Move>,        // By shape, slot and direction.
  first_shapes: List<u32>,  // By footprint. Its other regions' shapes follow the first.
  binomials: List<u32>,     // By cell and slot: what that adds to a footprint's number.
}

// Returns how many footprints a group has, or none if that's more than there can be shapes.
pub fn count_footprints(cell_count: Size, size: Size) -> Size? {
  if size > cell_count { return 0 }
  var count = 1
  for chosen in 1..=size {
    count = (try count.checked_mul(cell_count - size + chosen)) / chosen
    if count > max_count { return none }
  }

  count
}

// Returns how many shapes a group has. It visits them all, but doesn't store them.
pub fn count(board: Board, size: GroupSize) -> Size { count_by_parity(board, size).sum() }

fn count_by_parity(board: Board, size: GroupSize) -> [Int; 2] {
  var regions = Regions.new(board), totals = [0, 0]
  each_footprint(board, size, footprint => {
    totals[parity_of(board, footprint)] += regions.label(board, footprint)
  })

  totals
}

fn parity_of(board: Board, footprint: [Cell]) -> Int {
  footprint.sum(cell => board.places[cell].row + board.places[cell].column) % 2
}

pub fn bytes_for(cell_count: Size, size: GroupSize, footprint_count: Size, count: Size) -> Size {
  4 * (count * size * (1 + direction_count) + footprint_count + cell_count * size)
}

pub fn Shapes.new(board: Board, size: GroupSize) -> Shapes {
  require size < board.cell_count()

  [even_count, odd_count] = count_by_parity(board, size)
  total = even_count + odd_count
  footprint_count = count_footprints(board.cell_count(), size) else panic("too many footprints")
  var shapes = Shapes {
    size,
    count: total,
    even_count,
    cells: List.filled(total * size, 0),
    moves: List.filled(total * size * direction_count, no_move),
    first_shapes: List.filled(footprint_count, 0),
    binomials: List.filled_by(board.cell_count() * size, at => {
      u32(count_footprints(at / size, at % size + 1) else panic("too many footprints"))
    }),
  }

  shapes.list_all(board)
  shapes.link_all(board)
  shapes
}

// Returns the cells that a shape covers, by slot.
inline fn Shapes.cells_of(self, shape: Shape) -> [u32] {
  @cells[shape * @size..(shape + 1) * @size]
}

pub inline fn Shapes.is_odd(self, shape: Shape) -> Bool { shape >= @even_count }

// Visits each of a shape's moves, with the slot that the tile leaves.
pub inline fn Shapes.each_move(self, shape: Shape, visit: fn(Slot, Move)) {
  for at, move in @moves[@move_index(shape, 0, 0)..@move_index(shape + 1, 0, 0)] {
    if move.is_possible() { visit(at / direction_count, move) }
  }
}

pub inline fn Shapes.move_of(self, shape: Shape, slot: Slot, direction: Int) -> Move {
  @moves[@move_index(shape, slot, direction)]
}

// Returns the shape that covers these cells, which are in order, and has the gap at that one.
pub fn Shapes.find(self, board: Board, footprint: [Cell], gap: Cell) -> Shape {
  require footprint.size == @size, footprint.is_sorted(), not footprint.has(gap)

  var regions = Regions.new(board)
  _ = regions.label(board, footprint)
  @first_shape(footprint) + regions.of_cell[gap]
}

inline fn Shapes.move_index(self, shape: Size, slot: Slot, direction: Int) -> Int {
  (shape * @size + slot) * direction_count + direction
}

fn Shapes.first_shape(self, footprint: [Cell]) -> Shape {
  var number = 0
  for slot, cell in footprint { number += @binomials[cell * @size + slot] }
  @first_shapes[number]
}

// Records each shape's cells and which moves it has. Those don't lead anywhere yet.
fn Shapes.list_all(edit self, board: Board) {
  var regions = Regions.new(board), number = 0, next_shapes = [0, @even_count]
  each_footprint(board, @size, footprint => {
    region_count = regions.label(board, footprint)
    first = next_shapes[parity_of(board, footprint)]
    @first_shapes[number] = u32(first)
    for slot, cell in footprint {
      for shape in first..first + region_count { @cells[shape * @size + slot] = u32(cell) }
      for direction, neighbor in board.neighbors[cell] {
        if neighbor is some(next) and regions.of_cell[next] != covered {
          @moves[@move_index(first + regions.of_cell[next], slot, direction)] = Move.new(0, 0)
        }
      }
    }

    number += 1
    next_shapes[parity_of(board, footprint)] += region_count
  })
}

fn Shapes.link_all(edit self, board: Board) {
  for shape in 0..@count {
    for slot in 0..@size {
      for direction in 0..direction_count {
        if not @move_of(shape, slot, direction).is_possible() { continue }
        @moves[@move_index(shape, slot, direction)] = @follow(board, shape, slot, direction)
      }
    }
  }
}

fn Shapes.follow(self, board: Board, shape: Shape, slot: Slot, direction: Int) -> Move {
  var cells: [Cell; max_group_size] = [0; max_group_size]
  for at, cell in @cells_of(shape) { cells[at] = cell }
  target = board.neighbors[cells[slot]][direction] else panic("the move is possible")
  cells[slot] = target
  cells[..@size].sort()
  new_slot = cells[..@size].find(target) else panic("it was just put there")

  // Of the new footprint's regions, the gap is in the one from which the move can be taken back.
  var next = @first_shape(cells[..@size])
  while not @move_of(next, new_slot, opposite(direction)).is_possible() { next += 1 }
  Move.new(next, new_slot)
}

// Visits the footprints in the order of their numbers, which is colexicographic.
fn each_footprint(board: Board, size: GroupSize, visit: fn([Cell])) {
  var cells: List<Cell> = List.filled_by(size, slot => slot)
  while cells[size - 1] < board.cell_count() {
    visit(cells)
    var slot = 0
    while slot + 1 < size and cells[slot] + 1 == cells[slot + 1] {
      cells[slot] = slot
      slot += 1
    }

    cells[slot] += 1
  }
}

const covered = -1
const unlabeled = -2

type Regions { of_cell: List<Int>, pending: List<Cell> = [] }

fn Regions.new(board: Board) -> Regions {
  Regions { of_cell: List.filled(board.cell_count(), unlabeled) }
}

// Numbers the regions that a footprint leaves, and returns how many there are.
fn Regions.label(edit self, board: Board, footprint: [Cell]) -> Size {
  @of_cell.fill(unlabeled)
  for cell in footprint { @of_cell[cell] = covered }

  var region = 0
  for start in 0..@of_cell.size {
    if @of_cell[start] != unlabeled { continue }
    @of_cell[start] = region
    @pending.push(start)
    while @pending.pop() is some(cell) {
      for neighbor in board.neighbors[cell] {
        if neighbor is some(next) and @of_cell[next] == unlabeled {
          @of_cell[next] = region
          @pending.push(next)
        }
      }
    }

    region += 1
  }

  region
}
