// What the wide searcher's claims say of a batch, and why each row keeps that true.
part of wide

spec fn are_in_range(controls: [u32], trails: [u32], count: Int) -> Bool {
  count <= controls.size
    and count <= trails.size
    and every at in 0..count { counts.are_in_range(controls[at], trails[at]) }
}

// Whether a column of the batch and of the stack still have just the moves that they had. The top
// of one may have gone to the top of the other.
spec fn is_resized(
  column: Column,
  count: Int,
  stacked: [u32],
  depth: Int,
  new_column: Column,
  new_count: Int,
  new_stacked: [u32],
) -> Bool {
  new_depth = depth + count - new_count
  0 <= count <= column.size
    and 0 <= new_count <= column.size
    and 0 <= depth <= stacked.size
    and 0 <= new_depth <= new_stacked.size
    and (every at in 0..new_count {
      new_column[at] == if at < count { column[at] } else { stacked[at - count + new_depth] }
    })
    and every at in 0..new_depth {
      new_stacked[at] == if at < depth { stacked[at] } else { column[at - depth + new_count] }
    }
}

spec fn word_in(columns: [Column], column: Int, at: Int) -> u32 {
  own = columns.get(column) else return 0
  own.get(at) else 0
}

spec fn lane_of(all: batch.Rows, at: Int) -> u32 {
  if 0 <= at < batch_size { all[at / lane_count][at % lane_count] } else { 0 }
}

// These two give each word of a move's child, and of its sibling.
spec fn child_word(columns: [Column], effects: Effects, column: Int, at: Int) -> u32 {
  (word, edge) = (word_in(columns, column, at), lane_of(effects.edges, at))
  if column == control_column {
    return counts.after_step(word, edge, lane_of(effects.steps, at))
  }

  if column == trail_column { return counts.after_move(counts.after_choice(word, edge, 0)) }
  flips = effects.flips.get(column) else return word
  word ^ lane_of(flips, at)
}

spec fn sibling_word(columns: [Column], effects: Effects, column: Int, at: Int) -> u32 {
  (word, edge) = (word_in(columns, column, at), lane_of(effects.edges, at))
  if column == control_column { return counts.next_edge(word) }
  if column == trail_column { counts.after_choice(word, edge, 1) } else { word }
}

spec fn is_child(
  columns: [Column],
  effects: Effects,
  at: Int,
  next: [Column],
  offset: Int,
) -> Bool {
  every column in 0..columns.size {
    word_in(next, column, offset) == child_word(columns, effects, column, at)
  }
}

spec fn is_sibling(
  columns: [Column],
  effects: Effects,
  at: Int,
  next: [Column],
  offset: Int,
) -> Bool {
  every column in 0..columns.size {
    word_in(next, column, offset) == sibling_word(columns, effects, column, at)
  }
}

spec fn estimate_after(columns: [Column], effects: Effects, at: Int) -> Int {
  counts.estimate(child_word(columns, effects, control_column, at))
}

// The moves that the limit leaves, before this one.
spec fn moves_left(columns: [Column], at: Int) -> Int {
  counts.room_in(word_in(columns, trail_column, at)) - 2
}

// Whether the next batch has a move's sibling, and its child too if it keeps to the limit. A move
// that reaches the goal within the limit has to end the search instead.
spec fn is_handed_on(
  columns: [Column],
  effects: Effects,
  at: Int,
  next: [Column],
  end: Int,
) -> Bool {
  (edge, estimate) = (lane_of(effects.edges, at), estimate_after(columns, effects, at))
  (if edge & sibling_bit != 0 {
    any offset in 0..end { is_sibling(columns, effects, at, next, offset) }
  })
    and if 1 + estimate <= moves_left(columns, at) {
      estimate > 0
        and (edge & edge_mask == 0
          or any offset in 0..end { is_child(columns, effects, at, next, offset) })
    }
}

spec fn is_judged(
  columns: [Column],
  count: Int,
  effects: Effects,
  row: Int,
  fates: Fates,
  lane: Int,
) -> Bool {
  at = row * lane_count + lane
  (edge, estimate) = (lane_of(effects.edges, at), estimate_after(columns, effects, at))
  has_lane(fates.has_next, lane) == (at < count and edge & sibling_bit != 0)
    and (if has_lane(fates.has_child, lane) {
      at < count and 1 + estimate <= moves_left(columns, at) + 2
    })
    and if at < count and 1 + estimate <= moves_left(columns, at) {
      if estimate == 0 {
        has_lane(fates.at_goal, lane)
      } else {
        edge & edge_mask == 0 or has_lane(fates.has_child, lane)
      }
    }
}

// Whether these lanes are all past the limit.
spec fn is_late(columns: [Column], row: Int, lanes: u16) -> Bool {
  every lane in 0..lane_count {
    if has_lane(lanes, lane) { moves_left(columns, row * lane_count + lane) <= 0 }
  }
}

// The move that's the `rank`th of a mask's lanes.
spec fn move_in(row: Int, mask: u16, rank: Int) -> Int {
  row * lane_count + if 0 <= rank < lane_count { lanes_in(mask)[rank] & 15 } else { 0 }
}

spec fn is_written(
  columns: [Column],
  effects: Effects,
  row: Int,
  fates: Fates,
  column: Int,
  before: Column,
  start: batch.Offset,
  after: Column,
) -> Bool {
  opaque

  children = fates.has_child.count_ones()
  start + children <= 2 * batch_size
    and (every offset in 0..start { after[offset] == before[offset] })
    and (every rank in 0..children {
      after[start + rank]
        == child_word(columns, effects, column, move_in(row, fates.has_child, rank))
    })
    and every rank in 0..fates.has_next.count_ones() {
      after[start + children + rank]
        == sibling_word(columns, effects, column, move_in(row, fates.has_next, rank))
    }
}

// What move_on knows once it has written a row.
spec fn has_done_row(
  columns: [Column],
  count: Int,
  effects: Effects,
  row: Int,
  fates: Fates,
  before: [Column],
  start: batch.Offset,
  next: [Column],
  end: Int,
) -> Bool {
  columns.size >= first_position_column
    and before.size == columns.size
    and next.size == columns.size
    and 0 <= row * lane_count < count <= batch_size
    and end == start + fates.has_child.count_ones() + fates.has_next.count_ones()
    and end <= 2 * batch_size
    and (every lane in 0..lane_count { is_judged(columns, count, effects, row, fates, lane) })
    and every column in 0..columns.size {
      is_written(columns, effects, row, fates, column, before[column], start, next[column])
    }
}

proof fn row_stays_in_range(
  columns: [Column],
  count: Int,
  effects: Effects,
  row: Int,
  fates: Fates,
  before: [Column],
  start: batch.Offset,
  next: [Column],
  end: Int,
) {
  require has_done_row(columns, count, effects, row, fates, before, start, next, end)
  require are_in_range(columns[control_column], columns[trail_column], count)
  require every at in 0..count { counts.edge_in(columns[control_column][at]) < edge_mask }
  require are_in_range(before[control_column], before[trail_column], start)
  claim are_in_range(next[control_column], next[trail_column], end)

  (controls, trails, middle) =
    (next[control_column], next[trail_column], start + fates.has_child.count_ones())
  prove is_written(
    columns,
    effects,
    row,
    fates,
    control_column,
    before[control_column],
    start,
    controls,
  )
  prove is_written(columns, effects, row, fates, trail_column, before[trail_column], start, trails)
  prove every offset in 0..start { counts.are_in_range(controls[offset], trails[offset]) }
  prove every offset in start..middle { counts.are_in_range(controls[offset], trails[offset]) } by {
    at = move_in(row, fates.has_child, offset - start)
    prove has_lane(fates.has_child, at - row * lane_count)
  }

  prove every offset in middle..end { counts.are_in_range(controls[offset], trails[offset]) }
}

proof fn stays_handed_on(
  columns: [Column],
  effects: Effects,
  at: Int,
  before: [Column],
  start: Int,
  next: [Column],
  end: Int,
) {
  require is_handed_on(columns, effects, at, before, start), start <= end
  require every column in 0..columns.size {
    every offset in 0..start {
      word_in(next, column, offset) == word_in(before, column, offset)
    }
  }

  claim is_handed_on(columns, effects, at, next, end)
}

proof fn lane_is_handed_on(
  columns: [Column],
  count: Int,
  effects: Effects,
  row: Int,
  fates: Fates,
  before: [Column],
  start: batch.Offset,
  next: [Column],
  end: Int,
  lane: rows.Lane,
) {
  require has_done_row(columns, count, effects, row, fates, before, start, next, end)
  require is_late(columns, row, fates.at_goal), row * lane_count + lane < count
  claim is_handed_on(columns, effects, row * lane_count + lane, next, end)

  (at, middle) = (row * lane_count + lane, start + fates.has_child.count_ones())
  if has_lane(fates.has_child, lane) {
    rank = rows.lanes_below(fates.has_child, lane)
    prove move_in(row, fates.has_child, rank) == at and 0 <= rank < fates.has_child.count_ones()
    prove every column in 0..columns.size {
      word_in(next, column, start + rank) == child_word(columns, effects, column, at)
    }
  }

  if has_lane(fates.has_next, lane) {
    rank = rows.lanes_below(fates.has_next, lane)
    prove move_in(row, fates.has_next, rank) == at and 0 <= rank < fates.has_next.count_ones()
    prove every column in 0..columns.size {
      word_in(next, column, middle + rank) == sibling_word(columns, effects, column, at)
    }
  }
}

proof fn row_is_handed_on(
  columns: [Column],
  count: Int,
  effects: Effects,
  row: Int,
  fates: Fates,
  before: [Column],
  start: batch.Offset,
  next: [Column],
  end: Int,
) {
  require has_done_row(columns, count, effects, row, fates, before, start, next, end)
  require is_late(columns, row, fates.at_goal)
  require every at in 0..row * lane_count { is_handed_on(columns, effects, at, before, start) }
  claim every at in 0..min(count, (row + 1) * lane_count) {
    is_handed_on(columns, effects, at, next, end)
  }

  prove every at in 0..row * lane_count { is_handed_on(columns, effects, at, next, end) } by {
    stays_handed_on(columns, effects, at, before, start, next, end)
  }

  prove every at in row * lane_count..min(count, (row + 1) * lane_count) {
    is_handed_on(columns, effects, at, next, end)
  } by {
    lane_is_handed_on(
      columns,
      count,
      effects,
      row,
      fates,
      before,
      start,
      next,
      end,
      at - row * lane_count,
    )
  }
}
