// The columns of a position for groups of any size, which follow the groups' stances.
//
//     planes   A bit for each cell in each. Together they give the group of the cell's tile.
//     stances  A field for each group: 2 bits for its moves modulo 4, its order and its shape.
//
// Where those fields are too wide for the columns, they're *split*: each shape has a field of its
// own.
//
// If there's a mirror, the position's image is a second *view*, with planes and stances of its own.
import ./board { Board }
import ./layout { max_wide_cells }
import ./mirror { Mirror }
import ./orders { max_group_size }
import ./rows { Row, lane_count }
import ./spots { Spots }
import ./start { View }
import ./symmetry { Symmetry }
import ./tables { Tables }

// Each of the rows has a lane for each group.
pub data Fields {
  is_split: Bool,
  stances: Spots,
  shapes: Spots,  // They have no bits unless the fields are split.
  shape_shift: Row = rows.zeros,
  order_mask: Row = rows.zeros,
  order_count: Row = rows.zeros,
  moves_each: Row = rows.zeros,
  first_move: Row = rows.zeros,
  first_turn: Row = rows.zeros,
  first_word: Row = rows.zeros,
}

// Whether a group's fields are within their columns and have room for any of its stances, and
// whether all its moves and words can be numbered in 32 bits.
pub fn Fields.has_room(self, group: rows.Lane, shape_count: u32) -> Bool {
  (mask, shape_shift) = (@stances.mask[group], @shape_shift[group])
  @stances.at(group).is_whole()
    and @shapes.at(group).is_whole()
    and mask >= 3
    and 2 <= shape_shift < 32
    and @order_mask[group] == (u32(1) << (shape_shift - 2)) - 1
    and @order_count[group] <= @order_mask[group] + 1
    and u64(if @is_split { 1 } else { shape_count }) << shape_shift <= u64(mask) + 1
    and (not @is_split or shape_count <= u64(@shapes.mask[group]) + 1)
    and @first_move[group] + u64(shape_count) * @moves_each[group] <= 1 << 32
    and @order_count[group] <= 1 << 16
    and 8 * u64(@first_word[group]) + u64(shape_count) * @order_count[group] <= 8 << 32
}

// A searcher's code is made for a number of columns, so a scheme takes the first form with room.
pub table Form   | planes: Size | stances: Size | is_split: Bool {
  three_groups   | 2            | 3             | false
  four_groups    | 2            | 4             | false
  eight_groups   | 3            | 5             | false
  sixteen_groups | 4            | 7             | false
  four_split     | 2            | 5             | true
  sixteen_split  | 4            | 8             | true
}

// What a view makes of an edge's cells and direction. A twin sees them through its symmetry too.
pub data Geometry {
  cell_bits: [u32; max_wide_cells] = [0; max_wide_cells],
  directions: Row = rows.zeros,  // By group: two bits for each.

  // By group and cell: the cells that come before it. With no twins it's empty, as they're just the
  // lower bits.
  earlier: List<u32> = [],
}

// Looks a direction up in one group's lane of `directions`.
pub inline fn direction_in_view(directions: u32, direction: u32) -> u32 {
  (directions >> Int(direction <<% 1)) & 3
}

fn Geometry.new(board: Board, tables: Tables, view: Symmetry) -> Geometry {
  var geometry = Geometry {}
  for cell, image in view.cells { geometry.cell_bits[cell] = u32(1) << image }

  has_twins = tables.groups.any(group => group.twin is not none)
  if has_twins {
    geometry.earlier = List.filled(tables.groups.size * max_wide_cells, 0)
  }

  for at, group in tables.groups {
    own = group.twin?.symmetry else symmetry.identity(board)
    for direction, image in view.directions {
      geometry.directions[at] |= u32(own.directions[image]) << (2 * direction)
    }

    if not has_twins { continue }
    for cell, image in view.cells {
      for other in view.cells {
        geometry.earlier[at * max_wide_cells + cell] |= u32(own.cells[other] < own.cells[image])
          << other
      }
    }
  }

  geometry
}

pub type Scheme {
  pub readonly mirror: Mirror?,
  pub readonly geometries: List<Geometry>,  // By view.

  // What becomes of an order: by the size of group, the slot that's left, the slot that's entered
  // (in strides of 8), and the order.
  pub readonly turns: List<u32>,
  pub readonly fields: Fields,
  pub readonly form: Form,
}

// Returns the size of the part that grows with the groups.
pub fn bytes_for(size: orders.GroupSize) -> Size { 4 * turn_count(size) }

fn turn_count(size: orders.GroupSize) -> Size { size * max_group_size * orders.count_for(size) }

// The bits that a group's order and shape take.
data Widths { order: Int, shape: Int }

fn Widths.new(size: orders.GroupSize, shape_count: Size) -> Widths {
  Widths {
    order: u32(orders.count_for(size) - 1).bit_width(),
    shape: u32(shape_count - 1).bit_width(),
  }
}

// Gives each group's fields their bits, or returns none if the form has no room for them.
fn Form.arrange(self, groups: [Widths]) -> Fields? {
  if groups.size > 1 << @planes { return none }

  shape_bits = groups.map(widths => if @is_split { widths.shape } else { 0 })
  stance_bits = groups.map(widths => 2 + widths.order + if @is_split { 0 } else { widths.shape })
  arranged = try spots.arrange(shape_bits + stance_bits, @stances)
  var fields = Fields {
    is_split: @is_split,
    shapes: Spots.of(arranged[..groups.size]),
    stances: Spots.of(arranged[groups.size..]),
  }

  for at, widths in groups {
    fields.shape_shift[at] = u32(2 + widths.order)
    fields.order_mask[at] = (u32(1) << widths.order) - 1
  }

  fields
}

// Returns none if the tables are too large.
pub fn find(board: Board, tables: Tables, forms: [Form] = Form.all) -> Scheme? {
  if max(tables.moves.size, tables.words.size) > u32.max_value() { return none }

  widths = tables.groups.map(group => {
    map = tables.kinds[group.kind].shapes
    Widths.new(map.size, map.count)
  })

  form = try forms.first_where(each => each.arrange(widths) is not none)

  // A list that grew by doubling could ask for up to twice what was planned.
  var turns = List<u32>(), first_turns = List<u32>()
  turns.reserve(tables.kinds.sum(kind => turn_count(kind.shapes.size)))
  for kind in tables.kinds {
    first_turns.push(u32(turns.size))
    add_turns(kind, edit turns)
  }

  var fields = form.arrange(widths) else panic("the form has room")
  for at, group in tables.groups {
    kind = tables.kinds[group.kind]
    fields.order_count[at] = u32(kind.orders.count)
    fields.moves_each[at] = u32(kind.shapes.moves_each())
    fields.first_move[at] = u32(kind.first_move)
    fields.first_turn[at] = first_turns[group.kind]
    fields.first_word[at] = u32(group.first_word)
  }

  check_fields(fields, tables)

  glass = mirror.find(board, tables.groups.map(group => group.members))
  var geometries: List<Geometry> = [Geometry.new(board, tables, symmetry.identity(board))]
  if glass is some(own) { geometries.push(Geometry.new(board, tables, own)) }
  Scheme { mirror: glass, geometries, turns, fields, form }
}

// A wide searcher's arithmetic relies on this (see proofs/lookup).
fn check_fields(fields: Fields, tables: Tables) {
  var taken = List<spots.Spot>()
  for at, group in tables.groups {
    if not fields.has_room(at, u32(tables.kinds[group.kind].shapes.count)) {
      panic("each field has room")
    }

    for spot in [fields.stances.at(at), fields.shapes.at(at)] {
      if not taken.all(earlier => earlier.is_apart_from(spot)) { panic("no two fields overlap") }
      taken.push(spot)
    }
  }
}

fn add_turns(kind: tables.Kind, edit turns: List<u32>) {
  for from in 0..kind.shapes.size {
    for to in 0..kind.shapes.size {
      for order in kind.orders.after_move(from, to) { turns.push(order) }
    }

    turns.grow_by((max_group_size - kind.shapes.size) * kind.orders.count, 0)
  }
}

pub fn Scheme.columns_for(self, tables: Tables, view: View) -> List<u32> {
  @planes_for(tables, view) + @stances_for(view)
}

fn Scheme.planes_for(self, tables: Tables, view: View) -> List<u32> {
  List.filled_by(@form.planes, plane => {
    var bits: u32 = 0
    for cell, tile in view.position {
      if cell != view.gap { bits |= u32((tables.seats[tile].group >> plane) & 1) << cell }
    }

    bits
  })
}

fn Scheme.stances_for(self, view: View) -> List<u32> {
  var columns = List.filled(@form.stances, u32(0))
  for group, standing in view.standings {
    shape = u32(standing.stance.shape)
    var field = (u32(standing.stance.order) << 2) | u32(standing.moves % 4)
    if @fields.is_split {
      @fields.shapes.put(group, shape, edit columns)
    } else {
      field |= shape << @fields.shape_shift[group]
    }

    @fields.stances.put(group, field, edit columns)
  }

  columns
}
