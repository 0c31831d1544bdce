// A list of every position up to some par, from a breadth-first search. It's the only way to be
// certain that a par has no more scrambles.
part proofs/position_list

import random { Rng }
import ./board { Board, Cell, Position, Tile, swapped }
import ./haul { Haul }
import ./packed_positions { PackedPositions }

pub const max_positions = 2_000_000

pub type PositionList {
  pub readonly board: read Board,
  positions: PackedPositions,  // By par, from the goal on.
  parents: List<u32>,          // For each position, one that's a move nearer to the goal.
  ends: List<Size>,            // How many positions have each par or less.
  pub readonly visited: Size,  // With those that it didn't keep.
}
  // Up to each end, it has every position with a solution that short, and no other.
  claim every par, end in @ends {
    end <= @positions.all.size and is_ball(@board, @positions.all[..end], par)
  }

  claim are_distinct(@positions.all)

// While it's being made, a hash table has this many slots for each position.
const slots_each = 2

// Returns how many positions can be listed in this much memory. Those that it keeps are copied
// at the end, so each needs room twice.
pub fn room_in(board: Board, memory: Int) -> Size {
  if board.cell_count() > packed_positions.max_packed_cells { return 0 }
  min(memory / (2 * bytes_each(board) + 4 * slots_each), max_positions)
}

fn bytes_each(board: Board) -> Int { packed_positions.bytes_each(board.cell_count()) + 4 }

pub fn PositionList.bytes(self) -> Int { @positions.size * bytes_each(@board) }

// Lists up to `room` positions, and keeps those that it needs for the pars that it has finished.
pub fn PositionList.new(board: Board, pars: [Size], room: Size) -> PositionList {
  require room <= max_positions

  var list = Draft.new(board, room), ends = List<Size>()
  deepest = pars.max() else 0
  var is_whole = list.add(board.goal(), 0), start = 0
  proof goal_is_ball(board, list.positions.all)
  while is_whole {
    invariant every par, end in ends {
      end <= list.positions.all.size and is_ball(board, list.positions.all[..end], par)
    }

    invariant every par, end in ends {
      every earlier in 0..par { ends[earlier] <= end }
    }

    invariant if is_whole {
      is_ball(board, list.positions.all, ends.size) and start == (ends.last() else 0)
    }

    end = list.positions.size
    ends.push(end)
    if ends.size > deepest { break }
    spec before = list.positions.all
    is_whole = list.add_all_moves(board, start, end)
    proof ball_grows(board, before, start, list.positions.all, ends.size - 1)
    prove every count in 0..=end { list.positions.all[..count] == before[..count] }
    start = end
  }

  ends.truncate(pars.filter(par => par < ends.size).max().map(par => par + 1) else 0)
  (visited, kept) = (list.positions.size, ends.last() else 0)
  prove every end in ends { end <= kept }
  spec whole = list.positions.all
  list.positions.keep_first(kept)
  prove every end in ends { list.positions.all[..end] == whole[..end] }
  PositionList {
    board,
    parents: copy list.parents[..kept],
    positions: take list.positions,
    ends,
    visited,
  }
}

pub fn PositionList.covers(self, par: Size) -> Bool { par < @ends.size }

// Adds scrambles until the haul has `count`, or there are no more.
pub fn PositionList.fill(self, edit haul: Haul, count: Size, edit rng: Rng) {
  require haul.par >= 1 and @covers(haul.par)
  claim haul.par == old haul.par

  // If it falls short, every scramble of that par is a repeat.
  claim if haul.solutions.size < count {
    every scramble: Position {
      if has_par(@board, scramble, haul.par) { haul.has_repeat_of(scramble) }
    }
  }

  // All that it adds have just that par.
  claim are_additions_true(@board, old haul, haul)

  (start, end) = (@ends[haul.par - 1], @ends[haul.par])

  // Picks at random can miss some, so it then shuffles all that are left. By then, that's few.
  proof @lists_par(haul.par)
  for _ in start..end {
    invariant haul.par == old haul.par and are_additions_true(@board, old haul, haul)

    if haul.solutions.size >= count { return }
    @offer(start + rng.below(end - start), edit haul)
  }

  var left = List<Size>()
  for at in start..end {
    invariant every kept in left { start <= kept < end }
    invariant every done in start..at { left.has(done) or haul.has_repeat_of(@positions.all[done]) }

    if not haul.is_repeat(@positions.get(at)) { left.push(at) }
  }

  rng.shuffle(edit left)
  for turn, at in left {
    invariant haul.par == old haul.par and are_additions_true(@board, old haul, haul)
    invariant every other in start..end {
      left[turn..].has(other) or haul.has_repeat_of(@positions.all[other])
    }

    if haul.solutions.size >= count { return }
    @offer(at, edit haul)
  }
}

fn PositionList.offer(self, at: Size, edit haul: Haul) {
  require at < @positions.size
  claim haul.par == old haul.par and haul.has_repeat_of(@positions.all[at])
  claim every other: Position {
    if (old haul).has_repeat_of(other) { haul.has_repeat_of(other) }
  }

  claim every scramble in haul.solutions.keys() {
    (old haul).solutions.has(scramble) or scramble == @positions.all[at]
  }

  scramble = @positions.get(at)
  if haul.is_repeat(scramble) { return }
  solution = @solution_for(at)
  if not @board.replays_to_goal(scramble, solution) { panic("a position's parents lead home") }
  haul.add(scramble, solution)
}

fn PositionList.solution_for(self, first: Size) -> List<Tile> {
  var moves = List<Tile>(), at = first
  while at != 0 {
    moves.push(@positions.get(@parents[at])[@board.gap_in(@positions.get(at))])
    at = @parents[at]
  }

  moves
}

// A list while it's being made. A slot has one more than an index, or 0 if it's free.
type Draft {
  positions: PackedPositions,
  parents: List<u32>,
  slots: List<u32>,
  room: Size,
  own_slots: ProofOnly<List<Size>> = proof_only([]),  // Each position's slot.
}
  claim @own_slots.size == @positions.all.size and are_distinct(@positions.all)
  claim every at, position in @positions.all { is_filed(@slots, position, at, @own_slots[at]) }

fn Draft.new(board: Board, room: Size) -> Draft {
  claim result.positions.size == 0 and result.positions.width == board.places.size

  var parents = List<u32>()
  parents.reserve(room)
  slots = List.filled(slots_each * room + 1, u32(0))
  Draft { positions: PackedPositions.new(board.cell_count(), room), parents, slots, room }
}

// Adds all that's one move from the positions in `start..end`. Returns whether there was room.
fn Draft.add_all_moves(edit self, board: Board, start: Size, end: Size) -> Bool {
  proved require start <= end and end == @positions.size and @positions.width == board.places.size
  claim @positions.width == old @positions.width
  claim only_adds_moves(board, old @positions.all, @positions.all)
  claim if result {
    every at in start..end {
      has_all_moves(board, @positions.all, (old @positions.all)[at])
    }
  }

  for at in start..end {
    var position = @positions.get(at)
    gap = board.gap_in(position)
    spec parent = position
    for direction, neighbor in board.neighbors[gap] {
      invariant @positions.width == old @positions.width and position == parent
      invariant every done in start..at {
        has_all_moves(board, @positions.all, (old @positions.all)[done])
      }

      invariant every done in 0..direction {
        if board.neighbors[gap][done] is some(cell) {
          @positions.all.has(swapped(parent, gap, cell))
        }
      }

      from = neighbor else continue
      position.swap(gap, from)
      prove position == swapped(parent, gap, from) and is_move(board, parent, position)
      if not @add(position, at) { return false }
      position.swap(gap, from)
    }
  }

  true
}

// Returns false if the position is new, and there's no room for it.
fn Draft.add(edit self, position: Position, parent: Size) -> Bool {
  claim @positions.width == old @positions.width and result == @positions.all.has(position)
  claim @positions.all == old @positions.all or @positions.all == old @positions.all + [position]

  var slot = first_slot(position, @slots.size)
  spec first = slot
  while @slots[slot] != 0 {
    invariant every passed in 0..@slots.size {
      if is_on_the_way(first, passed, slot) {
        0 < @slots[passed] <= @positions.all.size and @positions.all[@slots[passed] - 1] != position
      }
    }

    if @positions.has_at(@slots[slot] - 1, position) { return true }
    slot = if slot + 1 == @slots.size { 0 } else { slot + 1 }
  }

  // If it were listed, the way to its slot would have had no free one.
  prove every other in @positions.all { other != position }
  if @positions.size == @room { return false }
  @own_slots = proof_only(@own_slots + [slot])
  @positions.push(position)
  @parents.push(u32(parent))
  @slots[slot] = u32(@positions.size)
  true
}

fn first_slot(position: Position, slot_count: Size) -> Size {
  var hash: u64 = 0
  for tile in position { hash = (hash +% u64(tile)) *% 0x9e37_79b9_7f4a_7c15 }
  Int(hash >> 32) % slot_count
}
