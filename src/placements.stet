// The columns of a position for groups of up to four, which just hold each tile's cell.
//
// A group's cells are side by side in one column, and make its *placement*. A small group has so
// few that it's worth noting, for each, which moves raise its entry. That takes half a byte for
// each member, and then a visit is one read where following a stance takes three.
import parallel
import ./batch { Column, Effects, RowCount }
import ./board { Board, Cell, direction_count }
import ./counts
import ./database { Database }
import ./edges { direction_of, from_cell, gap_cell }
import ./layout { first_position_column, max_wide_cells }
import ./mirror
import ./orders { GroupSize }
import ./rows { Row, gather, lane_count, load, row_of }
import ./spots { Spot }
import ./start { View }
import ./tables { Tables }

const max_size = 4
const cell_bits = 5
const cell_mask: u32 = (1 << cell_bits) - 1

// The lowest bit of each of the six tiles' fields in a column, and all but the highest.
const ones: u32 = 0x0210_8421
const low_bits: u32 = 15 * ones

// A placement has a bit for each member and direction.
const placement_bits = max_size * direction_count

// A searcher's code is made for a number of columns, so a scheme takes the first form with room.
pub table Form  | columns: Size {
  three_columns | 3
  four_columns  | 4
  five_columns  | 5
}

const max_columns = 5

// These are by a tile's *mark*, which is the highest bit of its field less the number of its
// column.
type ByMark = [u32; 32]

pub type Scheme {
  pub readonly form: Form,
  cell_count: u32,
  spots: List<Spot?>,                                  // By tile.
  used_fields: [u32; max_columns] = [0; max_columns],  // The highest bit of each.
  shifts: ByMark = [0; 32],                            // Of its group's placement.
  masks: ByMark = [0; 32],
  first_bits: ByMark = [0; 32],  // Its first bit in `rises`.
  rises: List<u32>,              // By group, placement, member and direction.
}

// On a board with a mirror, the second estimate saves more than this scheme would.
pub fn suits(board: Board, sizes: [GroupSize]) -> Bool {
  sizes.all(size => size <= max_size)
    and arrange(sizes) is not none
    and (sizes.all(size => size == 1) or mirror.all(board).is_empty())
}

pub fn bytes_for(board: Board, sizes: [GroupSize]) -> Int {
  4 * sizes.sum(size => words_for(board, size))
}

fn words_for(board: Board, size: Size) -> Size {
  (board.cell_count().pow(size) * placement_bits).ceil_div(32)
}

// Returns where each group's placement is, or none if they need too many columns.
fn arrange(sizes: [GroupSize]) -> List<Spot>? {
  spots.arrange(sizes.map(size => cell_bits * size), max_columns)
}

pub fn Scheme.new(board: Board, tables: Tables) -> Scheme {
  sizes = tables.groups.map(group => GroupSize(group.members.size))
  starts = arrange(sizes) else panic("the scheme suits the groups")
  var bounds: List<Int> = [0]
  for size in sizes {
    bounds.push(bounds[bounds.size - 1] + words_for(board, size))
  }

  var rises = List.filled(bounds[sizes.size], u32(0))
  parallel.parts(
    edit rises,
    bounds,
    (group, edit own) => note_rises(board, tables.database(group), edit own),
  )

  form = Form.all.first_where(each => starts.all(spot => spot.column < each.columns))
  var scheme = Scheme {
    form: form else panic("the last form has the most columns"),
    cell_count: u32(board.cell_count()),
    spots: List.filled(board.cell_count(), none),
    rises,
  }

  for group, start in starts {
    for member, tile in tables.groups[group].members {
      spot = Spot { ..start, shift: start.shift + u32(cell_bits * member), mask: cell_mask }
      highest_bit = spot.shift + cell_bits - 1
      scheme.spots[tile] = spot
      scheme.used_fields[spot.column] |= u32(1) << highest_bit

      mark = highest_bit - spot.column
      scheme.shifts[mark] = start.shift
      scheme.masks[mark] = start.mask
      scheme.first_bits[mark] = u32(32 * bounds[group] + direction_count * member)
    }
  }

  scheme
}

fn note_rises(board: Board, database: Database, edit rises: [u32]) {
  database.each_rise(board, (cells, member, direction) => {
    var placement = 0
    for cell in reverse cells { placement = placement * board.cell_count() + cell }
    bit = placement * placement_bits + member * direction_count + direction
    rises[bit / 32] |= u32(1) << (bit % 32)
  })
}

pub fn Scheme.columns_for(self, view: View) -> List<u32> {
  var columns = List.filled(@form.columns, u32(0))
  for cell, tile in view.position {
    if @spots[tile] is some(spot) { columns[spot.column] |= u32(cell) << spot.shift }
  }

  columns
}

const in_every_field: [u32; max_wide_cells] = each_cell_repeated()

fn each_cell_repeated() -> [u32; max_wide_cells] {
  var words = [u32(0); max_wide_cells]
  for cell in 0..max_wide_cells { words[cell] = u32(cell) * ones }
  words
}

// Fills in what a batch's moves do.
pub inline fn Scheme.estimate<n>(
  self,
  all_columns: [Column],
  row_count: RowCount,
  edit effects: Effects,
) {
  columns = all_columns[first_position_column..first_position_column + n]
  edit flips = effects.flips[first_position_column..first_position_column + n]
  for row in 0..row_count {
    edges = effects.edges[row]
    from = row_of(lane => in_every_field[Int(from_cell(edges[lane]))])
    gap = row_of(lane => in_every_field[Int(gap_cell(edges[lane]))])

    // The tile that slides has the only field that's the same as its cell.
    var mark_bits = rows.zeros, words = rows.zeros
    for column in 0..n {
      (own, used) = (load(columns[column], row * lane_count), @used_fields[column])
      found = row_of(lane => {
        differing = own[lane] ^ from[lane]
        ~(((differing & low_bits) +% low_bits) | differing) & used
      })

      flips[column][row] = row_of(
        lane => ((found[lane] <<% 1) -% (found[lane] >> (cell_bits - 1))) & (from[lane] ^ gap[lane])
      )
      mark_bits = row_of(lane => mark_bits[lane] | (found[lane] >> column))
      words = row_of(lane => if found[lane] != 0 { own[lane] } else { words[lane] })
    }

    effects.steps[row] =
      @bits_for(words, row_of(lane => u32((mark_bits[lane] -% 1).count_ones())), edges)
  }

  for row in 0..row_count {
    bits = effects.steps[row]
    found = gather(@rises, row_of(lane => bits[lane] >> 5))
    effects.steps[row] = row_of(lane => {
      rises = (found[lane] >> Int(bits[lane] & 31)) & 1 == 1
      counts.with_change(0, 0, if rises { 1 } else { counts.fall })
    })
  }
}

// Returns each move's bit in `rises`, given the column that has its tile and the tile's mark.
inline fn Scheme.bits_for(self, words: Row, marks: Row, edges: Row) -> Row {
  (shifts, field_masks, first_bits) = (@shifts, @masks, @first_bits)
  cell_count = @cell_count
  row_of(lane => {
    mark = Int(marks[lane] & 31)
    cells = (words[lane] >> Int(shifts[mark] & 31)) & field_masks[mark]
    placement = placement_for(cells, cell_count)
    first_bits[mark] +% placement *% placement_bits +% direction_of(edges[lane])
  })
}

// The cells are digits in base 32. This makes the number of cells their base, a pair at a time.
inline fn placement_for(cells: u32, base: u32) -> u32 {
  claim if base <= max_wide_cells and cells < 1 << (cell_bits * max_size) {
    result
      == cells % 32
        + base * (cells / 32 % 32 + base * (cells / 1024 % 32 + base * (cells / 32_768)))
  } by {
    cases base
  }

  pairs = cells -% ((cells >> 5) & 0x7c1f) *% (32 -% base)
  pairs -% (pairs >> 10) *% (1024 -% base *% base)
}
