// Where a wide searcher keeps a field for each group or tile, among the bits of its columns.
import ./batch { Column }
import ./rows { Lane, Row, load, pick, row_of }

pub data Spot { column: u32, shift: u32, mask: u32 }

// Whether it's a run of bits that ends within its column.
pub fn Spot.is_whole(self) -> Bool {
  @shift < 32 and @mask & (@mask +% 1) == 0 and (@mask <<% @shift) >> @shift == @mask
}

// Whether the two have no bit in common.
pub fn Spot.is_apart_from(self, other: Spot) -> Bool {
  @column != other.column or (@mask <<% (@shift & 31)) & (other.mask <<% (other.shift & 31)) == 0
}

// Gives each field in turn the first column that has room. Returns none if one doesn't fit.
pub fn arrange(widths: [Int], column_count: Size) -> List<Spot>? {
  var spots = List<Spot>(), used_bits = List.filled(column_count, 0)
  for bits in widths {
    column = try used_bits.find_where(used => used + bits <= 32)
    spots.push(Spot {
      column: u32(column),
      shift: u32(used_bits[column]),
      mask: u32((1 << bits) - 1),
    })

    used_bits[column] += bits
  }

  spots
}

// Each of these has a lane for each group.
pub data Spots { column: Row = rows.zeros, shift: Row = rows.zeros, mask: Row = rows.zeros }

pub fn Spots.of(by_group: [Spot]) -> Spots {
  var spots = Spots {}
  for group, spot in by_group {
    (spots.column[group], spots.shift[group], spots.mask[group]) =
      (spot.column, spot.shift, spot.mask)
  }

  spots
}

pub fn Spots.at(self, group: Lane) -> Spot {
  Spot { column: @column[group], shift: @shift[group], mask: @mask[group] }
}

// Writes a group's field, which has to be 0, in one position's columns.
pub fn Spots.put(self, group: Lane, field: u32, edit columns: [u32]) {
  columns[@column[group]] |= field << @shift[group]
}

// Returns the field of each lane's group, for the row of a batch that starts at `at`.
pub inline fn Spots.read_row<column_count>(self, columns: [Column], at: Size, groups: Row) -> Row {
  own_columns = pick(@column, groups)
  var words = load(columns[0], at)
  for column in 1..column_count {
    other = load(columns[column], at)
    words = row_of(lane => if own_columns[lane] == u32(column) { other[lane] } else { words[lane] })
  }

  (shifts, masks) = (pick(@shift, groups), pick(@mask, groups))
  row_of(lane => (words[lane] >> Int(shifts[lane] & 31)) & masks[lane])
}
