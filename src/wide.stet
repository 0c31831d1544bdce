// A searcher that visits over a hundred positions at a time, 16 to an instruction.
//
// Its work is moves to try, each with all that it needs to know of its position (see layout). Each
// move in a *batch* gives way to its *child*, which is the first move from its new position if
// that's within the limit, and to its *sibling*, which is the next move from its old one. What
// doesn't fit in the next batch goes on a stack. So the search is still depth first, and the many
// reads of the tables overlap.
part proofs/wide

import masks
import cpu/simd
import cpu/simd512
import ./batch { Column, Effects, RowCount, batch_size }
import ./board { Board, Position, Tile, direction_count }
import ./counts
import ./crew { Turn }
import ./edges { edge_mask, first_after, has_sibling, sibling_bit }
import ./layout { Layout, control_column, first_position_column, trail_column }
import ./lookup
import ./placements
import ./routes { Routes, State }
import ./rows { Row, gather, has_lane, lane_count, lanes_in, load, pick, row_of, store }
import ./stances
import ./start { Start }
import ./tables { Tables }

pub type Searcher {
  stack: List<List<u32>>,  // By column. Each has room past the top.
  depth: Size,
  reach: u32,                   // It looks for a runner-up where the estimate is at most this.
  pub readonly trail: u32 = 0,  // Of the goal, once it's found.
}
  claim @stack.size >= first_position_column and every column in @stack { @depth <= column.size }

  // No estimate or count of moves is ever too large for its byte.
  claim are_in_range(@stack[control_column], @stack[trail_column], @depth)

pub fn Searcher.new(
  packing: Layout,
  tables: Tables,
  start: Start,
  limit: Int,
  reach: Int,
) -> Searcher {
  columns = packing.pack(tables, start, limit)
  has_move = counts.edge_number(columns[control_column]) != 0
  Searcher { stack: columns.map(number => [number]), depth: Int(has_move), reach: u32(reach) }
}

pub fn Searcher.keep_to_limit(edit self) { @reach = 0 }

pub fn Searcher.spare_work(self) -> Int? {
  if @depth >= 2 { @depth } else { none }
}

// Gives every other move to a new searcher.
pub fn Searcher.split(edit self) -> Searcher {
  // Each move goes to one of the two.
  claim result.depth + @depth == old @depth
  claim result.stack.size == @stack.size and @stack.size == (old @stack).size
  claim every column, moves in old @stack {
    every at in 0..old @depth {
      moves[at] == if at % 2 == 0 { @stack[column][at / 2] } else { result.stack[column][at / 2] }
    }
  }

  (given, kept) = (@depth / 2, @depth - @depth / 2)
  stack = @stack.map(column => List.filled_by(given, at => column[2 * at + 1]))
  for column in 0..@stack.size { keep_even(edit @stack[column], kept) }

  @depth = kept
  Searcher { stack, depth: given, reach: @reach }
}

fn keep_even(edit column: List<u32>, count: Size) {
  proved require 2 * count <= column.size + 1
  claim column.size == (old column).size
    and every at in 0..count { column[at] == (old column)[2 * at] }

  for at in 0..count { column[at] = column[2 * at] }
}

// Searches until it reaches the goal, has nothing left to try, or has visited `quota` positions.
pub fn Searcher.take_turn(edit self, packing: Layout, tables: Tables, quota: Int) -> Turn {
  match packing.scheme {
    :by_placement(scheme) => match scheme.form {
      :three_columns => @by_placement<3>(packing, scheme, quota)
      :four_columns => @by_placement<4>(packing, scheme, quota)
      :five_columns => @by_placement<5>(packing, scheme, quota)
    }
    :by_stance(scheme) if scheme.mirror is none => @in_views<1>(packing, scheme, tables, quota)
    :by_stance(scheme) => @in_views<2>(packing, scheme, tables, quota)
  }
}

simd fn Searcher.by_placement<n>(
  edit self,
  packing: Layout,
  scheme: placements.Scheme,
  quota: Int,
) -> Turn {
  simd512.enable()
  simd.enable_gathers()

  @run(packing, first_position_column + n, quota, (columns, row_count, edit effects) => {
    scheme.estimate<n>(columns, row_count, edit effects)
  })
}

fn Searcher.in_views<views>(
  edit self,
  packing: Layout,
  scheme: stances.Scheme,
  tables: Tables,
  quota: Int,
) -> Turn {
  match scheme.form {
    :three_groups => @by_stance<views, 2, 3, 1>(packing, scheme, tables, quota)
    :four_groups => @by_stance<views, 2, 4, 1>(packing, scheme, tables, quota)
    :eight_groups => @by_stance<views, 3, 5, 1>(packing, scheme, tables, quota)
    :sixteen_groups => @by_stance<views, 4, 7, 1>(packing, scheme, tables, quota)
    :four_split => @by_stance<views, 2, 5, 2>(packing, scheme, tables, quota)
    :sixteen_split => @by_stance<views, 4, 8, 2>(packing, scheme, tables, quota)
  }
}

simd fn Searcher.by_stance<views, planes, stance_count, fields_per_group>(
  edit self,
  packing: Layout,
  scheme: stances.Scheme,
  tables: Tables,
  quota: Int,
) -> Turn {
  simd512.enable()
  simd.enable_gathers()

  var stages = lookup.Stages {}
  is_split = fields_per_group == 2
  column_count = first_position_column + views * (planes + stance_count)
  @run(packing, column_count, quota, (columns, row_count, edit effects) => {
    for view in 0..views {
      stages.estimate<planes, stance_count>(
        scheme,
        is_split,
        tables,
        view,
        columns,
        row_count,
        edit effects,
      )
    }
  })
}

// `estimate` fills in the effects of a batch's moves, given their edges.
inline fn Searcher.run(
  edit self,
  packing: Layout,
  column_count: Size,
  quota: Int,
  estimate: fn([Column], RowCount, edit Effects),
) -> Turn {
  proved require column_count >= first_position_column

  var now = batch.columns(column_count), next = batch.columns(column_count)
  var effects = Effects.new(column_count), count = 0, visited = 0, runner_up: u32? = none
  loop {
    // The batch keeps to the same range as the stack does.
    invariant are_in_range(now[control_column], now[trail_column], count)

    count = @resize_batch(edit now[..column_count], count, min(batch_size, quota - visited))
    if count == 0 {
      return Turn { visited, outcome: if @depth == 0 { :exhausted } else { :paused }, runner_up }
    }

    visited += count
    (columns, row_count) = (now[..column_count], RowCount(count.ceil_div(lane_count)))
    find_edges(packing, columns[control_column], row_count, edit effects.edges)
    estimate(columns, row_count, edit effects)
    match move_on(columns, count, effects, edit @reach, edit next[..column_count], edit runner_up) {
      :left(left) => count = left
      :found(trail) => {
        @trail = trail
        return Turn { visited, outcome: :found }
      }
    }

    swap(edit now, edit next)
  }
}

inline fn find_edges(
  packing: Layout,
  controls: Column,
  row_count: RowCount,
  edit edges: batch.Rows,
) {
  claim every at in 0..row_count * lane_count { counts.edge_in(controls[at]) < edge_mask }

  for row in 0..row_count {
    own = load(controls, row * lane_count)
    numbers = row_of(lane => counts.edge_number(own[lane]))
    edges[row] = gather(packing.edges, numbers)
    prove every lane in 0..lane_count {
      numbers[lane] < edge_mask
        and counts.edge_in(controls[row * lane_count + lane]) == numbers[lane]
    }
  }
}

// Moves work between the stack and the batch, and returns how many the batch then has. The rest of
// its last row repeats its first move, so that every lane has something sound to read.
inline fn Searcher.resize_batch(
  edit self,
  edit columns: [Column],
  count: Size,
  wanted: Size,
) -> Size {
  require columns.size == @stack.size
  proved require count <= 2 * batch_size and wanted <= batch_size
  proved require are_in_range(columns[control_column], columns[trail_column], count)
  claim columns.size == (old columns).size and @stack.size == columns.size
  claim result <= wanted and result + @depth == count + old @depth
  claim are_in_range(columns[control_column], columns[trail_column], result)

  // No move is lost.
  claim every at, column in columns {
    is_resized((old columns)[at], count, (old @stack)[at], old @depth, column, result, @stack[at])
  }

  new_count = min(wanted, count + @depth)
  for at in 0..columns.size {
    resize_column(edit columns[at], count, new_count, edit @stack[at], @depth)
  }

  @depth += count - new_count
  new_count
}

inline fn resize_column(
  edit column: Column,
  count: Size,
  new_count: Size,
  edit stacked: List<u32>,
  depth: Size,
) {
  proved require depth <= stacked.size and new_count <= count + depth
  proved require count <= 2 * batch_size and new_count <= batch_size
  claim is_resized(old column, count, old stacked, depth, column, new_count, stacked)

  if stacked.size < depth + count + lane_count {
    stacked.grow_to(2 * (depth + count + lane_count), 0)
  }

  if new_count < count {
    copy_rows(column, new_count, edit stacked, depth, count - new_count)
  } else {
    copy_rows(stacked, depth + count - new_count, edit column, count, new_count - count)
  }

  if new_count % lane_count != 0 {
    first = column[0]
    store(edit column, new_count, row_of(_ => first))
  }
}

// It copies whole rows, so it may write past `count`.
inline fn copy_rows(from: [u32], from_start: Size, edit to: [u32], to_start: Size, count: Size) {
  claim to.size == (old to).size
    and (count == 0 or (from_start + count <= from.size and to_start + count <= to.size))
  claim every at in 0..min(to_start + count, to.size) {
    to[at] == if at < to_start { (old to)[at] } else { from[at - to_start + from_start] }
  }

  var done = 0
  while done < count {
    store(edit to, to_start + done, load(from, from_start + done))
    done += lane_count
  }
}

type Progress = left(Size) | found(trail: u32)

// Writes each move's child and sibling to `next`, unless a move reaches the goal within the limit.
inline fn move_on(
  columns: [Column],
  count: Size,
  effects: Effects,
  edit reach: u32,
  edit next: [Column],
  edit runner_up: u32?,
) -> Progress {
  proved require next.size == columns.size
    and columns.size >= first_position_column
    and count <= batch_size
  proved require are_in_range(columns[control_column], columns[trail_column], count)
  proved require every at in 0..count { counts.edge_in(columns[control_column][at]) < edge_mask }
  claim next.size == columns.size
  claim if result is :left(end) {
    end <= 2 * batch_size and are_in_range(next[control_column], next[trail_column], end)
  }

  // No line of play that keeps to the limit is dropped, and nor is the goal passed over.
  claim if result is :left(end) {
    every at in 0..count { is_handed_on(columns, effects, at, next, end) }
  }

  var end = 0
  for row in 0..RowCount(count.ceil_div(lane_count)) {
    invariant every at in 0..min(count, row * lane_count) {
      is_handed_on(columns, effects, at, next, end)
    }

    fates = judge(columns, count, effects, row, reach)
    if fates.at_goal != 0 {
      (trails, edges) = (load(columns[trail_column], row * lane_count), effects.edges[row])
      taken = row_of(lane => counts.after_choice(trails[lane], edges[lane], 0))
      in_time = fates.at_goal & masks.bitmask_x16(lane => counts.has_move_left(trails[lane]))
      if in_time != 0 { return :found(pick(taken, lanes_in(in_time))[0]) }
      prove every lane in 0..lane_count {
        if has_lane(fates.at_goal, lane) { counts.room_in(trails[lane]) <= 2 }
      }

      (runner_up, reach) = (pick(taken, lanes_in(fates.at_goal))[0], 0)
    }

    spec before = next
    spec start = end
    end = write_row(columns, effects, row, fates, end, edit next)
    proof row_stays_in_range(columns, count, effects, row, fates, before, start, next, end)
    proof row_is_handed_on(columns, count, effects, row, fates, before, start, next, end)
  }

  :left(end)
}

// Each of these has a bit for each lane of a row.
data Fates { at_goal: u16, has_child: u16, has_next: u16 }

inline fn judge(columns: [Column], count: Size, effects: Effects, row: Size, reach: u32) -> Fates {
  proved require columns.size >= first_position_column and row * lane_count < count <= batch_size
  claim every lane in 0..lane_count { is_judged(columns, count, effects, row, result, lane) }

  (at, edges, steps) = (row * lane_count, effects.edges[row], effects.steps[row])
  (controls, trails) = (load(columns[control_column], at), load(columns[trail_column], at))
  moved = row_of(lane => counts.after_step(controls[lane], edges[lane], steps[lane]))
  real = first_lanes(min(count - at, lane_count))
  within = both(real, masks.bitmask_x16(lane => counts.is_within(moved[lane], trails[lane], reach)))
  is_home = masks.bitmask_x16(lane => counts.estimate(moved[lane]) == 0)
  has_edge = masks.bitmask_x16(lane => first_after(edges[lane]) != 0)
  Fates {
    at_goal: both(within, is_home),
    has_child: both(without(within, is_home), has_edge),
    has_next: both(real, masks.bitmask_x16(lane => has_sibling(edges[lane]))),
  }
}

inline fn first_lanes(count: Int) -> u16 {
  require 0 <= count <= lane_count
  claim every lane in 0..16 { has_lane(result, lane) == (lane < count) }

  u16.wrap((1 << count) - 1)
}

inline fn both(a: u16, b: u16) -> u16 {
  claim every lane in 0..16 {
    has_lane(result, lane) == (has_lane(a, lane) and has_lane(b, lane))
  }

  a & b
}

inline fn without(a: u16, b: u16) -> u16 {
  claim every lane in 0..16 {
    has_lane(result, lane) == (has_lane(a, lane) and not has_lane(b, lane))
  }

  a & ~b
}

// Writes a row's children and then its siblings from `end` on, and returns the new end.
inline fn write_row(
  columns: [Column],
  effects: Effects,
  row: Size,
  fates: Fates,
  end: batch.Offset,
  edit next: [Column],
) -> batch.Offset {
  proved require next.size == columns.size
    and columns.size >= first_position_column
    and row < batch.max_rows
  claim next.size == columns.size
  claim result == end + fates.has_child.count_ones() + fates.has_next.count_ones()
  claim every column in 0..columns.size {
    is_written(columns, effects, row, fates, column, (old next)[column], end, next[column])
  }

  (at, edges, steps) = (row * lane_count, effects.edges[row], effects.steps[row])
  (controls, trails) = (load(columns[control_column], at), load(columns[trail_column], at))
  first_sibling = batch.Offset(end + fates.has_child.count_ones())
  targets = Targets {
    first_child: end,
    children: lanes_in(fates.has_child),
    first_sibling,
    siblings: lanes_in(fates.has_next),
  }

  spec before = next
  targets.put(
    edit next[control_column],
    row_of(lane => counts.after_step(controls[lane], edges[lane], steps[lane])),
    row_of(lane => counts.next_edge(controls[lane])),
  )
  prove is_written(
    columns,
    effects,
    row,
    fates,
    control_column,
    before[control_column],
    end,
    next[control_column],
  )
  targets.put(
    edit next[trail_column],
    row_of(lane => counts.after_move(counts.after_choice(trails[lane], edges[lane], 0))),
    row_of(lane => counts.after_choice(trails[lane], edges[lane], 1)),
  )
  prove is_written(
    columns,
    effects,
    row,
    fates,
    trail_column,
    before[trail_column],
    end,
    next[trail_column],
  )

  flips = effects.flips[..columns.size]
  for column in first_position_column..columns.size {
    invariant every later in column..columns.size { next[later] == before[later] }

    (words, flip) = (load(columns[column], at), flips[column][row])
    targets.put(edit next[column], row_of(lane => words[lane] ^ flip[lane]), words)
    prove is_written(columns, effects, row, fates, column, before[column], end, next[column])
  }

  batch.Offset(first_sibling + fates.has_next.count_ones())
}

// Where a row's children and siblings go, and the lanes that they come from.
data Targets {
  first_child: batch.Offset,
  children: Row,
  first_sibling: batch.Offset,
  siblings: Row,
}

inline fn Targets.put(self, edit column: Column, children: Row, siblings: Row) {
  proved require @first_child <= @first_sibling <= @first_child + lane_count
  claim every offset in 0..@first_child { column[offset] == (old column)[offset] }
  claim every at in 0..@first_sibling - @first_child {
    column[@first_child + at] == children[@children[at] & 15]
  }

  claim every at in 0..lane_count { column[@first_sibling + at] == siblings[@siblings[at] & 15] }

  store(edit column, @first_child, pick(children, @children))
  store(edit column, @first_sibling, pick(siblings, @siblings))
}

// Makes the moves that a trail gives, until it runs out or there are `par`. Returns the new route.
pub fn follow(
  board: Board,
  allowed: Routes,
  trail: u32,
  start: State,
  par: Int,
  edit position: Position,
  edit moves: List<Tile>,
) -> State {
  var route = start, choices_left = counts.choice_count(trail)
  while moves.size < par {
    var open = List.filled_by(direction_count, direction => direction)
    open.retain(direction => allowed.after_move(route, direction) is not none)
    while open.size > 1 {
      if choices_left == 0 { return route }
      choices_left -= 1
      if not counts.was_passed_over(trail, choices_left) { break }
      _ = open.remove(0)
    }

    gap = allowed.gap_in(route)
    from = board.neighbors[gap][open[0]] else panic("the routes bar walls")
    moves.push(position[from])
    position.swap(gap, from)
    route = allowed.after_move(route, open[0]) else panic("it's open")
  }

  route
}
