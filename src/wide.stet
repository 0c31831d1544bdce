// A searcher that visits a few hundred positions at a time, 16 to an instruction.
//
// Its work is a stack of moves to try, each with all that it needs to know of its position (see
// layout). A *batch* of them is taken from the top. Each one that stays within the limit is
// replaced by the first move from its new position, and the next move from its old one goes on the
// stack. So the search is still depth first, and the many reads of the tables overlap.
//
// The layout makes sure that none of the arithmetic here wraps, apart from a shift that drops bits.
import masks
import cpu/simd
import cpu/simd512
import ./board { Board, Position, Tile, direction_count }
import ./crew { Turn }
import ./layout { Layout, control_column, edge_bits, edge_mask, has_sibling, trail_column }
import ./routes { Routes, State }
import ./rows { Row, gather, lane_count, lanes_in, load, pick, row_of, store }
import ./start { Start }
import ./tables { Tables }

const max_rows = 16
const batch_size = max_rows * lane_count

type RowCount = Int where 0 <= it <= max_rows
type Rows = [Row; max_rows]

pub type Searcher {
  stack: List<List<u32>>,  // By column. Each has room past the top.
  depth: Size,
  pub readonly trail: u32 = 0,  // Of the goal, once it's found.
}

pub fn Searcher.new(packing: Layout, tables: Tables, start: Start, limit: Int) -> Searcher {
  columns = packing.pack(tables, start, limit)
  has_move = columns[control_column] & edge_mask != 0
  Searcher { stack: columns.map(number => [number]), depth: Int(has_move) }
}

pub fn Searcher.spare_work(self) -> Int? {
  if @depth >= 2 { @depth } else { none }
}

// Gives every other move to a new searcher.
pub fn Searcher.split(edit self) -> Searcher {
  (given, kept) = (@depth / 2, @depth - @depth / 2)
  stack = @stack.map(column => List.filled_by(given, at => column[2 * at + 1]))
  for edit column in @stack {
    for at in 0..kept { column[at] = column[2 * at] }
  }

  @depth = kept
  Searcher { stack, depth: given }
}

// The moves that are being tried. A whole row can be stored at any of them.
type Column = [u32; batch_size + lane_count]

// What's known so far of each move in a batch.
type Progress {
  edges: Rows = [rows.zeros; max_rows],
  groups: Rows = [rows.zeros; max_rows],
  fields: Rows = [rows.zeros; max_rows],  // The group's field before the move.
  // The field after it, and later what flips in its column.
  changes: Rows = [rows.zeros; max_rows],
  indexes: Rows = [rows.zeros; max_rows],  // What the next stage has to read.
  slots: Rows = [rows.zeros; max_rows],
  controls: Rows = [rows.zeros; max_rows],  // After the move.
  children: Packing = Packing {},
  siblings: Packing = Packing {},
}

// Which lanes of each row are wanted, and where they go.
type Packing {
  lanes: Rows = [rows.zeros; max_rows],
  starts: [u8; max_rows] = [0; max_rows],
  count: Size = 0,
}

inline fn Packing.add(edit self, row: Int, mask: u16) {
  (@lanes[row], @starts[row]) = (lanes_in(mask), u8(@count))
  @count += mask.count_ones()
}

// Searches until it reaches the goal, has nothing left to try, or has visited `quota` positions.
pub simd fn Searcher.take_turn(edit self, packing: Layout, tables: Tables, quota: Int) -> Turn {
  simd512.enable()
  simd.enable_gathers()

  var batch = List<Column>.filled(@stack.size, [0; batch_size + lane_count])
  var progress = Progress {}, count = 0, visited = 0
  loop {
    count = @resize_batch(edit batch, count, min(batch_size, quota - visited))
    if count == 0 {
      return Turn { visited, outcome: if @depth == 0 { :exhausted } else { :paused } }
    }

    visited += count
    row_count = RowCount(count.ceil_div(lane_count))
    find_moves(packing, batch, row_count, edit progress)
    find_stances(packing, tables, row_count, edit progress)
    read_entries(packing, tables, batch, row_count, edit progress)
    if choose(batch, count, row_count, edit progress) is some(trail) {
      @trail = trail
      return Turn { visited, outcome: :found }
    }

    @move_on(packing, edit batch, row_count, progress)
    count = progress.children.count
  }
}

// Moves work between the stack and the batch, and returns how many the batch then has. The rest of
// its last row repeats its first move, so that every lane has something sound to read.
inline fn Searcher.resize_batch(
  edit self,
  edit batch: [Column],
  count: Size,
  wanted: Size,
) -> Size {
  if @stack[0].size < @depth + count + batch_size + lane_count {
    for edit column in @stack { column.grow_to(2 * (@depth + count + batch_size), 0) }
  }

  new_count = min(wanted, count + @depth)
  new_depth = @depth + count - new_count
  for at, edit column in batch {
    edit stacked = @stack[at]
    if new_count < count {
      stacked[@depth..new_depth].copy_from(column[new_count..count])
    } else {
      for moved in 0..new_count - count by lane_count {
        store(edit column, count + moved, load(stacked, new_depth + moved))
      }
    }

    if new_count < batch_size {
      first = column[0]
      store(edit column, new_count, row_of(_ => first))
    }
  }

  @depth = new_depth
  new_count
}

inline fn bits_at(row: Row, shift: Int) -> Row {
  row_of(lane => u32(1) << Int((row[lane] >> shift) & 31))
}

// Finds the group and the slot of each tile that slides, and so which of the group's moves it is.
inline fn find_moves(
  packing: Layout,
  batch: [Column],
  row_count: RowCount,
  edit progress: Progress,
) {
  planes = batch[packing.first_plane()..packing.first_stance()]
  stances = batch[packing.first_stance()..]
  for row in 0..row_count {
    controls = load(batch[control_column], row * lane_count)
    progress.edges[row] = gather(packing.edges, row_of(lane => controls[lane] & edge_mask))
  }

  for row in 0..row_count {
    (at, edges) = (row * lane_count, progress.edges[row])
    (from, gap) = (bits_at(edges, layout.from_shift), bits_at(edges, layout.gap_shift))

    // The group's tiles on earlier cells are those that agree with this tile in every plane.
    var groups = rows.zeros, earlier = row_of(lane => (from[lane] -% 1) & ~gap[lane])
    for plane in reverse planes {
      cells = load(plane, at)
      for lane in 0..lane_count {
        is_set = cells[lane] & from[lane] != 0
        groups[lane] = (groups[lane] <<% 1) | u32(is_set)
        earlier[lane] &= if is_set { cells[lane] } else { ~cells[lane] }
      }
    }

    columns = pick(packing.fields.column, groups)
    var words = rows.zeros
    for number, column in stances {
      (own, wanted) = (load(column, at), u32.wrap(number))
      words = row_of(lane => if columns[lane] == wanted { own[lane] } else { words[lane] })
    }

    (shifts, field_masks) = (pick(packing.fields.shift, groups), pick(packing.fields.mask, groups))
    fields = row_of(lane => (words[lane] >> Int(shifts[lane] & 31)) & field_masks[lane])
    slots = row_of(lane => u32(earlier[lane].count_ones()))
    shape_shifts = pick(packing.fields.shape_shift, groups)
    (each, first) =
      (pick(packing.fields.moves_each, groups), pick(packing.fields.first_move, groups))
    progress.indexes[row] = row_of(lane => {
      shape = fields[lane] >> Int(shape_shifts[lane] & 31)
      direction = (edges[lane] >> layout.direction_shift) & 3
      first[lane] +% shape *% each[lane] +% (slots[lane] <<% 2) +% direction
    })

    (progress.groups[row], progress.fields[row], progress.slots[row]) = (groups, fields, slots)
  }
}

// Finds each group's new shape and order, and so which entry it needs.
inline fn find_stances(
  packing: Layout,
  tables: Tables,
  row_count: RowCount,
  edit progress: Progress,
) {
  for row in 0..row_count {
    progress.indexes[row] = gather(tables.moves, progress.indexes[row])
  }

  for row in 0..row_count {
    (groups, fields, moves) = (progress.groups[row], progress.fields[row], progress.indexes[row])
    (counts, order_masks) =
      (pick(packing.fields.order_count, groups), pick(packing.fields.order_mask, groups))
    (slots, first) = (progress.slots[row], pick(packing.fields.first_turn, groups))
    orders = gather(packing.turns, row_of(lane => {
      (from, to) = (slots[lane], moves[lane] & 7)

      // Most moves leave the order alone, and those all read the same part of the list.
      turn = if from == to { 0 } else { (from <<% 3) | to }
      first[lane] +% turn *% counts[lane] +% ((fields[lane] >> 2) & order_masks[lane])
    }))

    shape_shifts = pick(packing.fields.shape_shift, groups)
    progress.indexes[row] = row_of(lane => (moves[lane] >> 3) *% counts[lane] +% orders[lane])
    progress.changes[row] = row_of(lane => {
      ((moves[lane] >> 3) <<% Int(shape_shifts[lane] & 31)) | (orders[lane] <<% 2)
    })
  }
}

// Finds whether each estimate rises or falls, as entries.after_move does, but modulo 4.
inline fn read_entries(
  packing: Layout,
  tables: Tables,
  batch: [Column],
  row_count: RowCount,
  edit progress: Progress,
) {
  for row in 0..row_count {
    (indexes, first) =
      (progress.indexes[row], pick(packing.fields.first_word, progress.groups[row]))
    progress.slots[row] = gather(tables.words, row_of(lane => first[lane] +% (indexes[lane] >> 3)))
  }

  for row in 0..row_count {
    (indexes, fields, words) = (progress.indexes[row], progress.fields[row], progress.slots[row])
    steps = row_of(lane => {
      entry = words[lane] >> Int((indexes[lane] <<% 2) & 31)
      if (entry ^ ((fields[lane] +% 1) >> 1)) & 1 == 0 { u32(1) } else { u32.max_value() }
    })

    (after, shifts) = (progress.changes[row], pick(packing.fields.shift, progress.groups[row]))
    progress.changes[row] = row_of(lane => {
      ((after[lane] | ((fields[lane] +% steps[lane]) & 3)) ^ fields[lane])
        <<% Int(shifts[lane] & 31)
    })

    (controls, edges) = (load(batch[control_column], row * lane_count), progress.edges[row])
    progress.controls[row] = row_of(lane => {
      ((controls[lane] & ~edge_mask) | (edges[lane] & edge_mask)) +% (steps[lane] <<% edge_bits)
    })
  }
}

// Notes which moves have a child and which have a sibling. Returns the trail of one that reaches
// the goal.
inline fn choose(
  batch: [Column],
  count: Size,
  row_count: RowCount,
  edit progress: Progress,
) -> u32? {
  (progress.children.count, progress.siblings.count) = (0, 0)
  for row in 0..row_count {
    (controls, edges) = (progress.controls[row], progress.edges[row])
    trails = load(batch[trail_column], row * lane_count)
    real = u16.wrap((1 << min(count - row * lane_count, lane_count)) - 1)
    within = real & masks.bitmask_x16(lane => controls[lane] >> edge_bits < trails[lane] & 0xff)
    at_goal = within & masks.bitmask_x16(lane => controls[lane] >> edge_bits == 0)
    if at_goal != 0 {
      lane = at_goal.trailing_zeros()
      return after_choice(load(batch[trail_column], row * lane_count), edges, 0)[lane]
    }

    progress.children.add(row, within & masks.bitmask_x16(lane => controls[lane] & edge_mask != 0))
    progress.siblings.add(row, real & masks.bitmask_x16(lane => edges[lane] & has_sibling != 0))
  }

  none
}

// Above its low byte, a trail has a 1 and then a bit for each edge that had a sibling, which is 1
// if the edge was passed over. Once it's full, it stays as it is.
inline fn after_choice(trails: Row, edges: Row, choice: u32) -> Row {
  row_of(lane => if edges[lane] & ~trails[lane] & has_sibling != 0 {
    trails[lane] +% (trails[lane] & ~0xff) +% (choice << 8)
  } else {
    trails[lane]
  })
}

// Makes each move that has a child, and stacks each sibling.
inline fn Searcher.move_on(
  edit self,
  packing: Layout,
  edit batch: [Column],
  row_count: RowCount,
  progress: Progress,
) {
  @divide(
    edit batch,
    control_column,
    row_count,
    progress,
    (row, _) => progress.controls[row],
    (_, controls) => row_of(lane => controls[lane] +% 1),
  )

  @divide(
    edit batch,
    trail_column,
    row_count,
    progress,
    (row, trails) => {
      after = after_choice(trails, progress.edges[row], 0)
      row_of(lane => after[lane] -% 1)
    },
    (row, trails) => after_choice(trails, progress.edges[row], 1),
  )

  for plane in 0..packing.plane_count {
    bit = u32(1) << plane
    @divide(
      edit batch,
      packing.first_plane() + plane,
      row_count,
      progress,
      (row, cells) => {
        (groups, edges) = (progress.groups[row], progress.edges[row])
        (from, gap) = (bits_at(edges, layout.from_shift), bits_at(edges, layout.gap_shift))
        row_of(lane => if groups[lane] & bit != 0 {
          cells[lane] ^ (from[lane] | gap[lane])
        } else {
          cells[lane]
        })
      },
      (_, cells) => cells,
    )
  }

  for stance in 0..packing.stance_count {
    wanted = u32(stance)
    @divide(
      edit batch,
      packing.first_stance() + stance,
      row_count,
      progress,
      (row, words) => {
        (columns, changes) =
          (pick(packing.fields.column, progress.groups[row]), progress.changes[row])
        row_of(lane => if columns[lane] == wanted {
          words[lane] ^ changes[lane]
        } else {
          words[lane]
        })
      },
      (_, words) => words,
    )
  }

  @depth += progress.siblings.count
}

inline fn Searcher.divide(
  edit self,
  edit batch: [Column],
  at: Size,
  row_count: RowCount,
  progress: Progress,
  child: fn(Int, Row) -> Row,
  sibling: fn(Int, Row) -> Row,
) {
  edit column = batch[at]
  edit top = @stack[at][@depth..@depth + batch_size + lane_count]
  for row in 0..row_count {
    before = load(column, row * lane_count)
    store(
      edit top,
      progress.siblings.starts[row],
      pick(sibling(row, before), progress.siblings.lanes[row]),
    )
    store(
      edit column,
      progress.children.starts[row],
      pick(child(row, before), progress.children.lanes[row]),
    )
  }
}

// Makes the moves that a trail gives, until it runs out or there are `par`. Returns the new route.
pub fn follow(
  board: Board,
  allowed: Routes,
  trail: u32,
  start: State,
  par: Int,
  edit position: Position,
  edit moves: List<Tile>,
) -> State {
  var route = start, choices_left = (trail >> 8).bit_width() - 1
  while moves.size < par {
    var open = List.filled_by(direction_count, direction => direction)
    open.retain(direction => allowed.after_move(route, direction) is not none)
    while open.size > 1 {
      if choices_left == 0 { return route }
      choices_left -= 1
      if (trail >> (8 + choices_left)) & 1 == 0 { break }
      _ = open.remove(0)
    }

    gap = allowed.gap_in(route)
    from = board.neighbors[gap][open[0]] else panic("the routes bar walls")
    moves.push(position[from])
    position.swap(gap, from)
    route = allowed.after_move(route, open[0]) else panic("it's open")
  }

  route
}
