// Why the entries end up capped: what a sweep does to each shape, and to one entry over many
// sweeps.
part of sweep

spec fn Sweep.state<n>(self, floors: [u32], sets: [[Row; n]], words: [u32]) -> State<n> {
  State { blocks: @blocks, width: @width, floors, sets, words }
}

spec fn State.is_whole<n>(self) -> Bool {
  @blocks > 0
    and is_block(n, @width)
    and @sets.size == @floors.size * @blocks
    and @words.size == @floors.size * (@blocks * @width)
}

spec fn State.is_like<n>(self, other: State<n>) -> Bool {
  @is_whole()
    and other.is_whole()
    and @blocks == other.blocks
    and @width == other.width
    and @floors.size == other.floors.size
}

spec fn span<T: Exact>(items: [T], first: Int, end: Int) -> [T] {
  if 0 <= first <= end <= items.size { items[first..end] } else { [] }
}

spec fn piece(words: [u32], at: Int, width: Int) -> [u32] {
  span(words, at * width, (at + 1) * width)
}

spec fn State.range<n>(self, first: Int, end: Int) -> State<n> {
  State {
    ..self,
    floors: span(@floors, first, end),
    sets: span(@sets, first * @blocks, end * @blocks),
    words: span(@words, first * (@blocks * @width), end * (@blocks * @width)),
  }
}

// These two are for a range of one shape.
spec fn State.has<n>(self, order: Int) -> Bool {
  if @width <= 0 { return false }
  set = @sets.get(order / 8 / @width) else return false
  has_order<n>(set, @width / 3, order / 8 % @width, order % 8)
}

spec fn State.entry<n>(self, order: Int) -> Int {
  if 0 <= order < 8 * @words.size { entries.in_word(@words[order / 8], order % 8) } else { 0 }
}

spec fn is_full<n>(set: [Row; n]) -> Bool {
  every row in set {
    every bits in row { bits & whole_family == whole_family }
  }
}

spec fn is_shape_swept<n>(moves: Int, before: State<n>, after: State<n>) -> Bool {
  opaque

  if not before.is_like(after) or before.floors.size != 1 { return false }
  floor = before.floors[0]
  if floor > moves { return after == before }

  is_last = moves + 2 == floor + max_over_floor
  (if after.floors[0] == retired {
    is_last or every set in after.sets { is_full<n>(set) }
  } else {
    after.floors[0] == floor and not is_last
  })
    and every block in 0..before.sets.size {
      is_counted<n>(
        floor,
        moves,
        before.sets[block],
        after.sets[block],
        piece(before.words, block, before.width),
        piece(after.words, block, before.width),
      )
    }
}

spec fn is_swept<n>(moves: Int, before: State<n>, after: State<n>) -> Bool {
  before.is_like(after) and every shape in 0..before.floors.size {
    is_shape_swept<n>(moves, before.range(shape, shape + 1), after.range(shape, shape + 1))
  }
}

spec fn is_swept_up_to<n>(moves: Int, before: State<n>, after: State<n>, done: Int) -> Bool {
  before.is_like(after)
    and 0 <= done <= before.floors.size
    and after.range(done, before.floors.size) == before.range(done, before.floors.size)
    and every shape in 0..done {
      is_shape_swept<n>(moves, before.range(shape, shape + 1), after.range(shape, shape + 1))
    }
}

spec fn is_side_swept<n>(
  moves: Int,
  even_count: Int,
  is_odd: Bool,
  before: State<n>,
  after: State<n>,
) -> Bool {
  before.is_like(after) and every shape in 0..before.floors.size {
    if (shape >= even_count) == is_odd {
      is_shape_swept<n>(moves, before.range(shape, shape + 1), after.range(shape, shape + 1))
    } else {
      after.range(shape, shape + 1) == before.range(shape, shape + 1)
    }
  }
}

spec fn is_run<n>(history: [State<n>], even_count: Int, goal: Int) -> Bool {
  every moves in 0..history.size - 1 {
    is_side_swept<n>(
      moves,
      even_count,
      (goal >= even_count) != (moves % 2 == 1),
      history[moves],
      history[moves + 1],
    )
  }
}

proof fn in_order<n>(state: State<n>, first: Int, end: Int) {
  require state.is_whole(), 0 <= first <= end <= state.floors.size
  claim 0 <= first * state.blocks <= end * state.blocks <= state.sets.size
  claim 0
    <= first * (state.blocks * state.width)
    <= end * (state.blocks * state.width)
    <= state.words.size
  claim state.range(first, end).is_whole() and state.range(first, end).floors.size == end - first
}

proof fn shape_of_range<n>(state: State<n>, first: Int, end: Int, shape: Int) {
  require state.is_whole(), 0 <= first <= shape < end <= state.floors.size
  claim state.range(first, end).range(shape - first, shape - first + 1)
    == state.range(shape, shape + 1)
}

proof fn range_of_range<n>(state: State<n>, first: Int, end: Int, from: Int, to: Int) {
  require state.is_whole(), 0 <= first <= from <= to <= end <= state.floors.size
  claim state.range(first, end).range(from - first, to - first) == state.range(from, to)
}

proof fn none_take_part<n>(moves: Int, state: State<n>) {
  require state.is_whole(), every floor in state.floors { floor > moves }
  claim is_swept<n>(moves, state, state)
}

// Whether only the shapes from `first` to `end` differ.
spec fn State.only_differs_in<n>(self, other: State<n>, first: Int, end: Int) -> Bool {
  @is_like(other)
    and 0 <= first <= end <= @floors.size
    and @range(0, first) == other.range(0, first)
    and @range(end, @floors.size) == other.range(end, @floors.size)
}

proof fn shape_swept_on<n>(
  moves: Int,
  start: State<n>,
  before: State<n>,
  after: State<n>,
  shape: Int,
) {
  require is_swept_up_to<n>(moves, start, before, shape),
    before.only_differs_in(after, shape, shape + 1)
  require is_shape_swept<n>(moves, before.range(shape, shape + 1), after.range(shape, shape + 1))
  claim is_swept_up_to<n>(moves, start, after, shape + 1)

  sweep_on<n>(moves, start, before, after, shape, shape + 1)
}

proof fn sweep_on<n>(
  moves: Int,
  start: State<n>,
  before: State<n>,
  after: State<n>,
  first: Int,
  end: Int,
) {
  require is_swept_up_to<n>(moves, start, before, first), before.only_differs_in(after, first, end)
  require is_swept<n>(moves, before.range(first, end), after.range(first, end))
  claim is_swept_up_to<n>(moves, start, after, end)

  size = start.floors.size
  in_order<n>(before, first, end)
  range_of_range<n>(start, first, size, end, size)
  range_of_range<n>(before, first, size, end, size)
  prove every shape in 0..first {
    is_shape_swept<n>(moves, start.range(shape, shape + 1), after.range(shape, shape + 1))
  } by {
    shape_of_range<n>(before, 0, first, shape)
    shape_of_range<n>(after, 0, first, shape)
  }

  prove every shape in first..end {
    is_shape_swept<n>(moves, start.range(shape, shape + 1), after.range(shape, shape + 1))
  } by {
    shape_of_range<n>(start, first, size, shape)
    shape_of_range<n>(before, first, size, shape)
    shape_of_range<n>(before, first, end, shape)
    shape_of_range<n>(after, first, end, shape)
  }
}

proof fn side_is_swept<n>(
  moves: Int,
  even_count: Int,
  is_odd: Bool,
  before: State<n>,
  after: State<n>,
) {
  require if is_odd {
    before.only_differs_in(after, even_count, before.floors.size)
  } else {
    before.only_differs_in(after, 0, even_count)
  }

  require if is_odd {
    is_swept<n>(
      moves,
      before.range(even_count, before.floors.size),
      after.range(even_count, before.floors.size),
    )
  } else {
    is_swept<n>(moves, before.range(0, even_count), after.range(0, even_count))
  }

  claim is_side_swept<n>(moves, even_count, is_odd, before, after)

  size = before.floors.size
  prove every shape in 0..even_count {
    if is_odd {
      after.range(shape, shape + 1) == before.range(shape, shape + 1)
    } else {
      is_shape_swept<n>(moves, before.range(shape, shape + 1), after.range(shape, shape + 1))
    }
  } by {
    shape_of_range<n>(before, 0, even_count, shape)
    shape_of_range<n>(after, 0, even_count, shape)
  }

  prove every shape in even_count..size {
    if is_odd {
      is_shape_swept<n>(moves, before.range(shape, shape + 1), after.range(shape, shape + 1))
    } else {
      after.range(shape, shape + 1) == before.range(shape, shape + 1)
    }
  } by {
    shape_of_range<n>(before, even_count, size, shape)
    shape_of_range<n>(after, even_count, size, shape)
  }
}

// What a sweep that its shape takes part in does to one entry.
proof fn entry_is_counted<n>(moves: Int, before: State<n>, after: State<n>, order: Int) {
  require is_shape_swept<n>(moves, before, after), 0 <= order < 8 * (before.blocks * before.width)
  claim before.floors.size == 1 and after.floors.size == 1
  claim if before.floors[0] > moves { after == before }
  claim if before.floors[0] <= moves {
    after.entry(order) == capping.next_entry(
      before.entry(order),
      before.floors[0],
      moves,
      before.has(order),
      after.has(order),
    )
  }

  claim if before.floors[0] <= moves {
    if moves + 2 == before.floors[0] + max_over_floor {
      after.floors[0] == retired
    } else {
      after.floors[0] == before.floors[0] or (after.floors[0] == retired and after.has(order))
    }
  }

  (width, block, word) = (before.width, order / 8 / before.width, order / 8 % before.width)
  prove 0 <= block < before.blocks
    and order / 8 == block * width + word
    and (block + 1) * width <= before.words.size

  if before.floors[0] <= moves {
    if is_full<n>(after.sets[block]) {
      capping.full_set_has_every_order<n>(after.sets[block], width, word, order % 8)
    }
  }
}

// Whether a shape's floor and an entry are as they should be after `done` sweeps. An entry lags by
// a sweep when its shape's last one counted nothing.
spec fn is_on_track(floor: Int, needed: Int, done: Int, floor_now: Int, entry: Int) -> Bool {
  if done <= floor { return floor_now == floor }
  if floor_now == retired { return entry == capped(needed, floor) / 2 % 16 }
  floor_now == floor
    and done < floor + max_over_floor - 1
    and entry == min(needed, floor + 2 + (done - 1 - floor) / 4 * 4) / 2 % 16
}

proof fn entry_stays_on_track<n>(
  history: [State<n>],
  even_count: Int,
  goal: Int,
  shape: Int,
  order: Int,
  needed: Int,
  done: Int,
) {
  require is_run<n>(history, even_count, goal),
    0 <= done < history.size <= retired,
    history[0].is_whole()
  require is_reached_after<n>(history, even_count, goal, shape, order, needed)
  require 0 <= order < 8 * (history[0].blocks * history[0].width)
  claim history[0].is_like(history[done])
  claim is_on_track(
    history[0].floors[shape],
    needed,
    done,
    history[done].floors[shape],
    history[done].range(shape, shape + 1).entry(order),
  )
  decreases done

  if done > 0 {
    entry_stays_on_track<n>(history, even_count, goal, shape, order, needed, done - 1)
    (floor, moves) = (history[0].floors[shape], done - 1)

    // The last step of the history is a sweep of one side.
    prove is_side_swept<n>(
      moves,
      even_count,
      (goal >= even_count) != (moves % 2 == 1),
      history[moves],
      history[done],
    )
    (before, after) =
      (history[moves].range(shape, shape + 1), history[done].range(shape, shape + 1))
    prove before.floors == [history[moves].floors[shape]]
      and after.floors == [history[done].floors[shape]]
    if is_its_turn(even_count, goal, shape, moves) {
      entry_is_counted<n>(moves, before, after, order)
      if before.floors[0] <= moves {
        counting_keeps_on_track(floor, needed, moves, before.entry(order), after.floors[0])
      }
    }
  }
}

proof fn counting_keeps_on_track(
  floor: Int,
  needed: Int,
  moves: Int,
  entry: Int,
  floor_after: Int,
) {
  require 0 <= floor <= moves,
    floor <= needed,
    floor != retired,
    (moves - floor) % 2 == 0,
    (needed - floor) % 2 == 0
  require is_on_track(floor, needed, moves, floor, entry)
  require if moves + 2 == floor + max_over_floor {
    floor_after == retired
  } else {
    floor_after == floor or (floor_after == retired and needed <= moves)
  }

  claim is_on_track(
    floor,
    needed,
    moves + 1,
    floor_after,
    capping.next_entry(entry, floor, moves, needed <= moves - 1, needed <= moves),
  )
}

proof fn entry_ends_capped<n>(
  history: [State<n>],
  even_count: Int,
  goal: Int,
  shape: Int,
  order: Int,
  needed: Int,
) {
  require is_run<n>(history, even_count, goal),
    0 < history.size <= retired,
    history[history.size - 1].is_whole()
  require history[0].is_whole(), 0 <= order < 8 * (history[0].blocks * history[0].width)
  require every floor in history[0].floors {
    floor == retired or floor + max_over_floor < history.size
  }

  claim if is_reached_after<n>(history, even_count, goal, shape, order, needed) {
    history[history.size - 1].entry(shape * (8 * (history[0].blocks * history[0].width)) + order)
      == capped(needed, history[0].floors[shape]) / 2 % 16
  }

  if is_reached_after<n>(history, even_count, goal, shape, order, needed) {
    entry_stays_on_track<n>(history, even_count, goal, shape, order, needed, history.size - 1)
  }
}
