// Looks up a batch of moves in the tables, as Database.after_move does for one.
//
// Each stage goes through the whole batch, so that its reads don't wait for each other. The
// arithmetic may wrap, so that it needs no guards, and proofs/lookup shows that it doesn't.
part proofs/lookup

import ./batch { Column, Effects, RowCount, Rows, no_rows }
import ./counts { amount, fall, is_change }
import ./edges { direction_of, from_cell, gap_cell }
import ./entries
import ./layout { first_position_column }
import ./rows { Row, gather, lane_count, load, pick, row_of }
import ./spots
import ./stances { Fields, Geometry, Scheme, direction_in_view }
import ./tables { Tables }

// What each stage leaves for the next.
pub data Stages {
  groups: Rows = no_rows,
  slots: Rows = no_rows,
  before: Rows = no_rows,   // The group's field.
  after: Rows = no_rows,    // The same after the move, but without the group's moves.
  indexes: Rows = no_rows,  // What has to be read next.
  found: Rows = no_rows,    // What was read last.

  // These are only for split fields.
  shapes_before: Rows = no_rows,
  shapes_after: Rows = no_rows,
}

// Fills in what the moves do to one view. `is_split` is the scheme's, as a constant.
pub inline fn Stages.estimate<planes, stance_count>(
  edit self,
  scheme: Scheme,
  is_split: Bool,
  tables: Tables,
  view: Int,
  all_columns: [Column],
  row_count: RowCount,
  edit effects: Effects,
) {
  first_column = first_position_column + view * (planes + stance_count)
  columns = all_columns[first_column..first_column + planes + stance_count]
  edit flips = effects.flips[first_column..first_column + planes + stance_count]
  for row in 0..row_count {
    @find_move<planes, stance_count>(
      scheme,
      is_split,
      scheme.geometries[view],
      columns,
      row,
      effects.edges[row],
      edit flips,
    )
  }

  for row in 0..row_count { @found[row] = gather(tables.moves, @indexes[row]) }
  for row in 0..row_count { @find_stance(scheme, is_split, row) }
  for row in 0..row_count {
    (indexes, first) = (@indexes[row], @first_words(scheme, is_split, row))
    @found[row] = gather(tables.words, row_of(lane => first[lane] +% (indexes[lane] >> 3)))
  }

  for row in 0..row_count {
    steps = @read_entry<stance_count>(scheme, row, edit flips[planes..])
    if is_split {
      @flip_shapes<stance_count>(scheme, row, edit flips[planes..])
    }

    earlier = if view == 0 { rows.zeros } else { effects.steps[row] }
    effects.steps[row] = row_of(lane => counts.with_change(earlier[lane], view, steps[lane]))
  }
}

type RowNumber = Int where 0 <= it < batch.max_rows

// Finds the group and the slot of each tile that slides, and so which of the group's moves it is.
inline fn Stages.find_move<planes, stance_count>(
  edit self,
  scheme: Scheme,
  is_split: Bool,
  geometry: Geometry,
  columns: [Column],
  row: RowNumber,
  edges: Row,
  edit flips: [Rows],
) {
  (at, cell_bits) = (row * lane_count, geometry.cell_bits)
  from = row_of(lane => cell_bits[Int(from_cell(edges[lane]))])
  gap = row_of(lane => cell_bits[Int(gap_cell(edges[lane]))])

  // The group's tiles are those that agree with this tile in every plane.
  var groups = rows.zeros, footprints = row_of(lane => ~gap[lane])
  for plane in 0..planes {
    cells = load(columns[plane], at)
    is_set = row_of(lane => if cells[lane] & from[lane] != 0 { u32.max_value() } else { 0 })
    groups = row_of(lane => groups[lane] | (is_set[lane] & (u32(1) << plane)))
    footprints = row_of(lane => footprints[lane] & ~(cells[lane] ^ is_set[lane]))
    flips[plane][row] = row_of(lane => is_set[lane] & (from[lane] | gap[lane]))
  }

  fields = scheme.fields.stances.read_row<stance_count>(columns[planes..], at, groups)
  earlier = if geometry.earlier.is_empty() {
    row_of(lane => from[lane] -% 1)
  } else {
    gather(geometry.earlier, row_of(lane => (groups[lane] <<% 5) | from_cell(edges[lane])))
  }

  slots = row_of(lane => u32((footprints[lane] & earlier[lane]).count_ones()))
  directions = pick(geometry.directions, groups)
  if is_split {
    @shapes_before[row] = scheme.fields.shapes.read_row<stance_count>(columns[planes..], at, groups)
  }

  (own_shapes, shape_shifts) = (@shapes_before[row], pick(scheme.fields.shape_shift, groups))
  (each, first) = (pick(scheme.fields.moves_each, groups), pick(scheme.fields.first_move, groups))
  @indexes[row] = row_of(lane => {
    shape = if is_split { own_shapes[lane] } else { fields[lane] >> Int(shape_shifts[lane] & 31) }
    direction = direction_in_view(directions[lane], direction_of(edges[lane]))
    move_number(first[lane], shape, each[lane], slots[lane], direction)
  })

  (@groups[row], @before[row], @slots[row]) = (groups, fields, slots)
}

// Finds each group's new shape and order, and so which entry it needs.
inline fn Stages.find_stance(edit self, scheme: Scheme, is_split: Bool, row: RowNumber) {
  (groups, fields, moves, slots) = (@groups[row], @before[row], @found[row], @slots[row])
  (order_counts, first) =
    (pick(scheme.fields.order_count, groups), pick(scheme.fields.first_turn, groups))
  order_masks = pick(scheme.fields.order_mask, groups)
  orders = gather(scheme.turns, row_of(lane => {
    (from, to) = (slots[lane], moves[lane] & 7)

    // Most moves leave the order alone, and those all read the same part of the list.
    turn = if from == to { 0 } else { (from <<% 3) | to }
    first[lane] +% turn *% order_counts[lane] +% ((fields[lane] >> 2) & order_masks[lane])
  }))

  (shapes, shape_shifts) =
    (row_of(lane => moves[lane] >> 3), pick(scheme.fields.shape_shift, groups))
  if is_split {
    @indexes[row] = row_of(lane => number_in_run(shapes[lane], order_counts[lane], orders[lane]))
    @after[row] = row_of(lane => field_for(0, shape_shifts[lane], orders[lane]))
    @shapes_after[row] = shapes
  } else {
    @indexes[row] = row_of(lane => entry_number(shapes[lane], order_counts[lane], orders[lane]))
    @after[row] = row_of(lane => field_for(shapes[lane], shape_shifts[lane], orders[lane]))
  }
}

// Returns the words that the entries are numbered from.
inline fn Stages.first_words(self, scheme: Scheme, is_split: Bool, row: RowNumber) -> Row {
  first = pick(scheme.fields.first_word, @groups[row])
  if not is_split { return first }

  (shapes, order_counts) = (@shapes_after[row], pick(scheme.fields.order_count, @groups[row]))
  row_of(lane => start_of_run(first[lane], shapes[lane], order_counts[lane]))
}

inline fn move_number(first: u32, shape: u32, moves_each: u32, slot: u32, direction: u32) -> u32 {
  first +% shape *% moves_each +% (slot <<% 2) +% direction
}

inline fn entry_number(shape: u32, order_count: u32, order: u32) -> u32 {
  shape *% order_count +% order
}

// With split fields, a table may have too many entries to number in 32 bits. But those of a *run*
// of eight shapes fill whole words, so an entry is numbered from the first word of its run.
inline fn number_in_run(shape: u32, order_count: u32, order: u32) -> u32 {
  entry_number(shape & 7, order_count, order)
}

inline fn start_of_run(first_word: u32, shape: u32, order_count: u32) -> u32 {
  first_word +% (shape >> 3) *% order_count
}

// It leaves the group's moves at 0.
inline fn field_for(shape: u32, shape_shift: u32, order: u32) -> u32 {
  (shape <<% Int(shape_shift & 31)) | (order <<% 2)
}

// Finds whether each estimate rises or falls, as entries.after_move does but modulo 4, and returns
// those steps.
inline fn Stages.read_entry<stance_count>(
  self,
  scheme: Scheme,
  row: RowNumber,
  edit flips: [Rows],
) -> Row {
  // A move changes what the group needs by one. Whichever way that is, the step says so.
  claim every lane in 0..lane_count {
    follows_entry(
      @before[row][lane],
      entries.in_word(@found[row][lane], @indexes[row][lane] % 8),
      result[lane],
    )
  }

  // Only the group's own field changes, to its new stance and its new moves.
  claim every lane in 0..lane_count {
    every stance in 0..stance_count {
      group = @groups[row][lane] % 16
      flips[stance][row][lane]
        == if scheme.fields.stances.column[group] == stance {
          flip_for(
            @before[row][lane],
            @after[row][lane],
            result[lane],
            scheme.fields.stances.shift[group],
          )
        } else {
          0
        }
    }
  }

  (indexes, before, after, words) = (@indexes[row], @before[row], @after[row], @found[row])
  steps = row_of(lane => step_for(before[lane], words[lane], indexes[lane]))

  (own_columns, shifts) = (
    pick(scheme.fields.stances.column, @groups[row]),
    pick(scheme.fields.stances.shift, @groups[row]),
  )
  changes = row_of(lane => flip_for(before[lane], after[lane], steps[lane], shifts[lane]))

  for stance in 0..stance_count {
    flips[stance][row] =
      row_of(lane => if own_columns[lane] == u32(stance) { changes[lane] } else { 0 })
  }

  steps
}

// Adds the change of shape to what read_entry has flipped.
inline fn Stages.flip_shapes<stance_count>(
  self,
  scheme: Scheme,
  row: RowNumber,
  edit flips: [Rows],
) {
  // Only the group's own shape changes.
  claim every lane in 0..lane_count {
    every stance in 0..stance_count {
      spot = scheme.fields.shapes.at(@groups[row][lane] % 16)
      flips[stance][row][lane]
        == (old flips)[stance][row][lane]
          ^ if spot.column == stance {
            flip_between(@shapes_before[row][lane], @shapes_after[row][lane], spot.shift)
          } else {
            0
          }
    }
  }

  (before, after) = (@shapes_before[row], @shapes_after[row])
  (own_columns, shifts) = (
    pick(scheme.fields.shapes.column, @groups[row]),
    pick(scheme.fields.shapes.shift, @groups[row]),
  )
  changes = row_of(lane => flip_between(before[lane], after[lane], shifts[lane]))

  for stance in 0..stance_count {
    others = flips[stance][row]
    flips[stance][row] = row_of(
      lane => others[lane] ^ if own_columns[lane] == u32(stance) { changes[lane] } else { 0 }
    )
  }
}

// Whether a step is right for any moves that a field could stand for, given the next entry.
spec fn follows_entry(field: u32, entry: Int, step: u32) -> Bool {
  is_change(step) and every moves: Size {
    if moves % 4 == field % 4 {
      (if entry == (moves + 1) / 2 % 16 { step == 1 })
        and if moves > 0 and entry == (moves - 1) / 2 % 16 { step == fall }
    }
  }
}

inline fn step_for(field: u32, word: u32, index: u32) -> u32 {
  claim follows_entry(field, entries.in_word(word, index % 8), result)

  entry = word >> Int((index <<% 2) & 31)
  if (entry ^ ((field +% 1) >> 1)) & 1 == 0 { 1 } else { fall }
}

// Returns the bits of a column that change. `stance` is the new field, without the group's moves.
inline fn flip_for(field: u32, stance: u32, step: u32, shift: u32) -> u32 {
  flip_between(field, stance | ((field +% step) & 3), shift)
}

inline fn flip_between(before: u32, after: u32, shift: u32) -> u32 {
  (after ^ before) <<% Int(shift & 31)
}
