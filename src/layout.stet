// How a wide searcher packs a position, and a move to try from it, into a few 32-bit *columns*.
//
//     control  From the lowest bit: 16 for the move, which is an index into `edges`, and 8 for
//              each view's estimate.
//     trail    8 for two more than the moves that the limit leaves, and 24 for the choices that led here.
//     planes   A bit for each cell in each. Together they give the group of the cell's tile.
//     stances  A field for each group: 2 bits for its moves modulo 4, its order and its shape.
//
// If there's a mirror, the position's image is a second *view*, with planes and stances of its own.
import ./board { Board, Cell, direction_count, opposite }
import ./mirror { Mirror }
import ./orders { max_group_size }
import ./routes { Routes }
import ./rows { Row, lane_count }
import ./start { Start, View }
import ./tables { Tables }

pub const control_column = 0
pub const trail_column = 1
pub const first_plane = 2

pub const edge_bits = 16
pub const edge_mask: u32 = 0xffff

// A searcher's counts fit in a byte with this limit, even while a runner-up is retraced.
pub const max_limit = 250

// An edge is a move that the routes allow. Its low bits are the first edge after it, or 0 if
// there's none. Above those are the cell of the tile that slides, the gap's cell and the tile's
// direction.
pub const from_shift = 16
pub const gap_shift = 21
pub const direction_shift = 26

// The next edge is another move from the same position.
pub const has_sibling: u32 = 1 << 31

const max_cells = 32

// Each of these has a lane for each group.
pub data Fields {
  column: Row = rows.zeros,
  shift: Row = rows.zeros,
  mask: Row = rows.zeros,
  shape_shift: Row = rows.zeros,
  order_mask: Row = rows.zeros,
  order_count: Row = rows.zeros,
  moves_each: Row = rows.zeros,
  first_move: Row = rows.zeros,
  first_turn: Row = rows.zeros,
  first_word: Row = rows.zeros,
}

// A searcher's code is made for a number of columns, so a layout takes the first form with room.
pub table Form   | planes: Size | stances: Size {
  three_groups   | 2            | 3
  four_groups    | 2            | 4
  eight_groups   | 3            | 5
  sixteen_groups | 4            | 7
}

// What a view makes of an edge's cells and direction.
pub data Geometry {
  cell_bits: [u32; max_cells] = [0; max_cells],
  directions: Row = rows.zeros,  // The four are repeated, so that higher bits don't matter.
}

fn Geometry.new(cells: [Cell], directions: [Int]) -> Geometry {
  var geometry = Geometry {
    directions: rows.row_of(lane => u32(directions[lane % direction_count])),
  }

  for cell, image in cells { geometry.cell_bits[cell] = u32(1) << image }
  geometry
}

pub type Layout {
  pub readonly mirror: Mirror?,
  pub readonly geometries: List<Geometry>,  // By view.
  pub readonly first_edges: List<u32>,      // By the state of the routes.
  pub readonly edges: List<u32>,

  // What becomes of an order: by the size of group, the slot that's left, the slot that's entered
  // (in strides of 8), and the order.
  pub readonly turns: List<u32>,
  pub readonly fields: Fields,
  pub readonly form: Form,
}

// Returns the size of the part that grows with the groups.
pub fn bytes_for(size: orders.GroupSize) -> Size {
  4 * size * max_group_size * orders.count_for(size)
}

// Returns none if the board or the tables are too large. Otherwise every index into the tables fits
// in 32 bits, so a wide searcher's sums and products never wrap.
pub fn find(board: Board, allowed: Routes, tables: Tables) -> Layout? {
  if board.cell_count() > max_cells or tables.groups.size > lane_count { return none }
  if max(tables.moves.size, tables.words.size) > u32.max_value() { return none }

  var turns = List<u32>(), first_turns = List<u32>()
  for kind in tables.kinds {
    first_turns.push(u32(turns.size))
    add_turns(kind, edit turns)
  }

  var fields = Fields {}, used_bits = List<Int>()
  for at, group in tables.groups {
    kind = tables.kinds[group.kind]
    order_bits = u32(kind.orders.count - 1).bit_width()
    bits = 2 + order_bits + u32(kind.shapes.count - 1).bit_width()
    if bits > 32 { return none }

    column = used_bits.find_where(used => used + bits <= 32) else used_bits.size
    used_bits.grow_to(column + 1, 0)
    fields.column[at] = u32(column)
    fields.shift[at] = u32(used_bits[column])
    used_bits[column] += bits

    fields.mask[at] = u32.max_value() >> (32 - bits)
    fields.shape_shift[at] = u32(2 + order_bits)
    fields.order_mask[at] = (u32(1) << order_bits) - 1
    fields.order_count[at] = u32(kind.orders.count)
    fields.moves_each[at] = u32(kind.shapes.moves_each())
    fields.first_move[at] = u32(kind.first_move)
    fields.first_turn[at] = first_turns[group.kind]
    fields.first_word[at] = u32(group.first_word)
  }

  (first_edges, edges) = try find_edges(board, allowed)
  form = try Form.all.first_where(
    each => tables.groups.size <= 1 << each.planes and used_bits.size <= each.stances
  )
  glass = mirror.find(board, tables.groups.map(group => group.members))
  var geometries: List<Geometry> = [Geometry.new(board.goal(), [0, 1, 2, 3])]
  if glass is some(own) { geometries.push(Geometry.new(own.cells, own.directions)) }
  Layout { mirror: glass, geometries, first_edges, edges, turns, fields, form }
}

fn add_turns(kind: tables.Kind, edit turns: List<u32>) {
  for from in 0..kind.shapes.size {
    for to in 0..kind.shapes.size {
      for order in kind.orders.after_move(from, to) { turns.push(order) }
    }

    turns.grow_by((max_group_size - kind.shapes.size) * kind.orders.count, 0)
  }
}

fn find_edges(board: Board, allowed: Routes) -> (List<u32>, List<u32>)? {
  var first_edges = List<u32>(), edges: List<u32> = [0], afters: List<Int> = [0]
  for state in 0..allowed.state_count() {
    (gap, first) = (allowed.gap_in(state), edges.size)
    for direction, neighbor in board.neighbors[gap] {
      after = allowed.after_move(state, direction) else continue
      from = neighbor else panic("the routes bar walls")
      if edges.size > first { edges[edges.size - 1] |= has_sibling }
      afters.push(after)
      edges.push(
        u32((from << from_shift) | (gap << gap_shift) | (opposite(direction) << direction_shift))
      )
    }

    first_edges.push(if edges.size > first { u32(first) } else { 0 })
  }

  if edges.size > edge_mask { return none }
  for at in 1..edges.size { edges[at] |= first_edges[afters[at]] }
  (first_edges, edges)
}

// Returns the columns for the first move from a position.
pub fn Layout.pack(self, tables: Tables, start: Start, limit: Int) -> List<u32> {
  require start.estimate() <= limit <= max_limit + 2

  var columns: List<u32> = [@first_edges[start.route], u32((1 << 8) | (limit + 2))]
  for at, view in start.views {
    columns[control_column] |= u32(view.estimate() << (edge_bits + 8 * at))
    columns.append(@planes_for(tables, view))
    columns.append(@stances_for(view))
  }

  columns
}

fn Layout.planes_for(self, tables: Tables, view: View) -> List<u32> {
  List.filled_by(@form.planes, plane => {
    var bits: u32 = 0
    for cell, tile in view.position {
      if cell != view.gap { bits |= u32((tables.seats[tile].group >> plane) & 1) << cell }
    }

    bits
  })
}

fn Layout.stances_for(self, view: View) -> List<u32> {
  var columns = List.filled(@form.stances, u32(0))
  for group, standing in view.standings {
    shape = u32(standing.stance.shape) << @fields.shape_shift[group]
    field = shape | (u32(standing.stance.order) << 2) | u32(standing.moves % 4)
    columns[@fields.column[group]] |= field << @fields.shift[group]
  }

  columns
}
