// A searcher that visits over a hundred positions at a time, 16 to an instruction.
//
// Its work is moves to try, each with all that it needs to know of its position (see layout). Each
// move in a *batch* gives way to its *child*, which is the first move from its new position if
// that's within the limit, and to its *sibling*, which is the next move from its old one. What
// doesn't fit in the next batch goes on a stack. So the search is still depth first, and the many
// reads of the tables overlap.
import masks
import cpu/simd
import cpu/simd512
import ./batch { Column, Effects, RowCount, batch_size }
import ./board { Board, Position, Tile, direction_count }
import ./counts
import ./crew { Turn }
import ./layout {
  Layout, control_column, edge_mask, first_position_column, has_sibling, trail_column,
}
import ./lookup
import ./placements
import ./routes { Routes, State }
import ./rows { Row, gather, lane_count, lanes_in, load, pick, row_of, store }
import ./stances
import ./start { Start }
import ./tables { Tables }

pub type Searcher {
  stack: List<List<u32>>,  // By column. Each has room past the top.
  depth: Size,
  reach: u32,                   // It looks for a runner-up where the estimate is at most this.
  pub readonly trail: u32 = 0,  // Of the goal, once it's found.
}

pub fn Searcher.new(
  packing: Layout,
  tables: Tables,
  start: Start,
  limit: Int,
  reach: Int,
) -> Searcher {
  columns = packing.pack(tables, start, limit)
  has_move = columns[control_column] & edge_mask != 0
  Searcher { stack: columns.map(number => [number]), depth: Int(has_move), reach: u32(reach) }
}

pub fn Searcher.keep_to_limit(edit self) { @reach = 0 }

pub fn Searcher.spare_work(self) -> Int? {
  if @depth >= 2 { @depth } else { none }
}

// Gives every other move to a new searcher.
pub fn Searcher.split(edit self) -> Searcher {
  (given, kept) = (@depth / 2, @depth - @depth / 2)
  stack = @stack.map(column => List.filled_by(given, at => column[2 * at + 1]))
  for edit column in @stack {
    for at in 0..kept { column[at] = column[2 * at] }
  }

  @depth = kept
  Searcher { stack, depth: given, reach: @reach }
}

// Searches until it reaches the goal, has nothing left to try, or has visited `quota` positions.
pub fn Searcher.take_turn(edit self, packing: Layout, tables: Tables, quota: Int) -> Turn {
  match packing.scheme {
    :by_placement(scheme) => match scheme.form {
      :three_columns => @by_placement<3>(packing, scheme, quota)
      :four_columns => @by_placement<4>(packing, scheme, quota)
      :five_columns => @by_placement<5>(packing, scheme, quota)
    }
    :by_stance(scheme) if scheme.mirror is none => @in_views<1>(packing, scheme, tables, quota)
    :by_stance(scheme) => @in_views<2>(packing, scheme, tables, quota)
  }
}

simd fn Searcher.by_placement<n>(
  edit self,
  packing: Layout,
  scheme: placements.Scheme,
  quota: Int,
) -> Turn {
  simd512.enable()
  simd.enable_gathers()

  @run(packing, first_position_column + n, quota, (columns, row_count, edit effects) => {
    scheme.estimate<n>(columns, row_count, edit effects)
  })
}

fn Searcher.in_views<views>(
  edit self,
  packing: Layout,
  scheme: stances.Scheme,
  tables: Tables,
  quota: Int,
) -> Turn {
  match scheme.form {
    :three_groups => @by_stance<views, 2, 3>(packing, scheme, tables, quota)
    :four_groups => @by_stance<views, 2, 4>(packing, scheme, tables, quota)
    :eight_groups => @by_stance<views, 3, 5>(packing, scheme, tables, quota)
    :sixteen_groups => @by_stance<views, 4, 7>(packing, scheme, tables, quota)
  }
}

simd fn Searcher.by_stance<views, planes, stance_count>(
  edit self,
  packing: Layout,
  scheme: stances.Scheme,
  tables: Tables,
  quota: Int,
) -> Turn {
  simd512.enable()
  simd.enable_gathers()

  var stages = lookup.Stages {}
  column_count = first_position_column + views * (planes + stance_count)
  @run(packing, column_count, quota, (columns, row_count, edit effects) => {
    for view in 0..views {
      stages.estimate<planes, stance_count>(scheme, tables, view, columns, row_count, edit effects)
    }
  })
}

// `estimate` fills in the effects of a batch's moves, given their edges.
inline fn Searcher.run(
  edit self,
  packing: Layout,
  column_count: Size,
  quota: Int,
  estimate: fn([Column], RowCount, edit Effects),
) -> Turn {
  var now = batch.columns(column_count), next = batch.columns(column_count)
  var effects = Effects.new(column_count), count = 0, visited = 0, runner_up: u32? = none
  loop {
    count = @resize_batch(edit now[..column_count], count, min(batch_size, quota - visited))
    if count == 0 {
      return Turn { visited, outcome: if @depth == 0 { :exhausted } else { :paused }, runner_up }
    }

    visited += count
    (columns, row_count) = (now[..column_count], RowCount(count.ceil_div(lane_count)))
    for row in 0..row_count {
      controls = load(columns[control_column], row * lane_count)
      effects.edges[row] = gather(packing.edges, row_of(lane => controls[lane] & edge_mask))
    }

    estimate(columns, row_count, edit effects)
    match @move_on(columns, count, effects, edit next[..column_count], edit runner_up) {
      :left(left) => count = left
      :found(trail) => {
        @trail = trail
        return Turn { visited, outcome: :found }
      }
    }

    swap(edit now, edit next)
  }
}

// Moves work between the stack and the batch, and returns how many the batch then has. The rest of
// its last row repeats its first move, so that every lane has something sound to read.
inline fn Searcher.resize_batch(
  edit self,
  edit columns: [Column],
  count: Size,
  wanted: Size,
) -> Size {
  if @stack[0].size < @depth + count + lane_count {
    for edit column in @stack { column.grow_to(2 * (@depth + count + lane_count), 0) }
  }

  new_count = min(wanted, count + @depth)
  new_depth = @depth + count - new_count
  for at, edit column in columns {
    edit stacked = @stack[at][..]
    if new_count < count {
      copy_rows(column[new_count..], edit stacked[@depth..], count - new_count)
    } else {
      copy_rows(stacked[new_depth..], edit column[count..], new_count - count)
    }

    if new_count % lane_count != 0 {
      first = column[0]
      store(edit column, new_count, row_of(_ => first))
    }
  }

  @depth = new_depth
  new_count
}

// It copies whole rows, so it may write past `count`.
inline fn copy_rows(from: [u32], edit to: [u32], count: Int) {
  var at = 0
  while at < count {
    store(edit to, at, load(from, at))
    at += lane_count
  }
}

type Progress = left(Size) | found(trail: u32)

// Writes each move's child and sibling to `next`, unless a move reaches the goal within the limit.
inline fn Searcher.move_on(
  edit self,
  columns: [Column],
  count: Size,
  effects: Effects,
  edit next: [Column],
  edit runner_up: u32?,
) -> Progress {
  flips = effects.flips[..columns.size]
  var end = 0
  for row in 0..RowCount(count.ceil_div(lane_count)) {
    (at, edges, steps) = (row * lane_count, effects.edges[row], effects.steps[row])
    (controls, trails) = (load(columns[control_column], at), load(columns[trail_column], at))
    moved = row_of(lane => counts.after_step(controls[lane], edges[lane], steps[lane]))
    taken = row_of(lane => counts.after_choice(trails[lane], edges[lane], 0))
    passed = row_of(lane => counts.after_choice(trails[lane], edges[lane], 1))

    real = u16.wrap((1 << min(count - at, lane_count)) - 1)
    reach = @reach
    within = real & masks.bitmask_x16(lane => counts.is_within(moved[lane], trails[lane], reach))
    at_goal = within & masks.bitmask_x16(lane => counts.estimate(moved[lane]) == 0)
    if at_goal != 0 {
      in_time = at_goal & masks.bitmask_x16(lane => trails[lane] & 0xff > 2)
      if in_time != 0 { return :found(pick(taken, lanes_in(in_time))[0]) }
      (runner_up, @reach) = (pick(taken, lanes_in(at_goal))[0], 0)
    }

    has_child = within & ~at_goal & masks.bitmask_x16(lane => edges[lane] & edge_mask != 0)
    has_next = real & masks.bitmask_x16(lane => edges[lane] & has_sibling != 0)
    (children, siblings) = (lanes_in(has_child), lanes_in(has_next))
    (first_child, first_sibling) = (batch.Place(end), batch.Place(end + has_child.count_ones()))
    end = first_sibling + has_next.count_ones()

    store(edit next[control_column], first_child, pick(moved, children))
    store(
      edit next[control_column],
      first_sibling,
      pick(row_of(lane => counts.next_edge(controls[lane])), siblings),
    )
    store(
      edit next[trail_column],
      first_child,
      pick(row_of(lane => counts.after_move(taken[lane])), children),
    )
    store(edit next[trail_column], first_sibling, pick(passed, siblings))
    for column in first_position_column..columns.size {
      (before, flip) = (load(columns[column], at), flips[column][row])
      store(
        edit next[column],
        first_child,
        pick(row_of(lane => before[lane] ^ flip[lane]), children),
      )
      store(edit next[column], first_sibling, pick(before, siblings))
    }
  }

  :left(end)
}

// Makes the moves that a trail gives, until it runs out or there are `par`. Returns the new route.
pub fn follow(
  board: Board,
  allowed: Routes,
  trail: u32,
  start: State,
  par: Int,
  edit position: Position,
  edit moves: List<Tile>,
) -> State {
  var route = start, choices_left = (trail >> 8).bit_width() - 1
  while moves.size < par {
    var open = List.filled_by(direction_count, direction => direction)
    open.retain(direction => allowed.after_move(route, direction) is not none)
    while open.size > 1 {
      if choices_left == 0 { return route }
      choices_left -= 1
      if (trail >> (8 + choices_left)) & 1 == 0 { break }
      _ = open.remove(0)
    }

    gap = allowed.gap_in(route)
    from = board.neighbors[gap][open[0]] else panic("the routes bar walls")
    moves.push(position[from])
    position.swap(gap, from)
    route = allowed.after_move(route, open[0]) else panic("it's open")
  }

  route
}
