// The routes of the gap that a search has to try.
//
// Many runs of moves do the same to the tiles, such as six moves around a block of four cells in
// either direction. Of those, only the shortest is needed, and of the shortest only the first in
// the order of the directions. The others are *repeats*. The first of a scramble's shortest
// solutions contains no repeat, or else there would be a shorter or an earlier one.
//
// This finds a board's short repeats, and builds an automaton that allows every route without one
// (L. A. Taylor and R. E. Korf, "Pruning duplicate nodes in depth-first search", 1993).
import parallel
import ./board { Board, Cell, direction_count, opposite }
import ./edges { max_edges }

// Stands for the gap's cell and its latest moves. With no moves yet, it's the cell's own number.
pub type State = Size

const barred = u32.max_value()

pub type Routes { junctions: List<Junction> }  // By state.

data Junction { gap: u32, after: [u32; direction_count] }

// It looks for repeats among this many positions. Twice as many would save a tenth of the visits.
pub const usual_effort = 1 << 18

// A larger board has too many cells to start from, so only a move that's taken back is barred.
const max_explored_cells = 32

// It looks less hard if the routes would have more than `max_moves` in all their states. A wide
// searcher needs an edge for each.
pub fn Routes.new(board: Board, effort: Size = usual_effort, max_moves: Int = max_edges) -> Routes {
  found = Routes.find(board, effort)
  total = found.junctions.sum(junction => junction.after.count(next => next != barred))
  if total < max_moves or effort == 0 or board.cell_count() > max_explored_cells {
    found
  } else {
    Routes.new(board, effort / 2, max_moves)
  }
}

fn Routes.find(board: Board, effort: Size) -> Routes {
  cell_count = board.cell_count()
  repeats = parallel.filled_by(cell_count, start => {
    var found = reversals(board, start)
    if cell_count <= max_explored_cells {
      found.append(find_repeats(board, start, effort / cell_count))
    }

    found
  })

  var trie = List.filled_by(cell_count, cell => Node { cell })
  for start, runs in repeats {
    for run in runs { add_run(board, edit trie, start, run) }
  }

  shortest_first = link(board, edit trie)
  Routes { junctions: needed_states(trie, shortest_first) }
}

pub fn Routes.state_count(self) -> Size { @junctions.size }

pub fn Routes.gap_in(self, state: State) -> Cell { @junctions[state].gap }

// Returns none if the gap can't go that way, or needn't.
pub inline fn Routes.after_move(self, state: State, direction: Int) -> State? {
  next = @junctions[state].after[direction]
  if next == barred { none } else { State(next) }
}

// A run has a 1, and then two bits for each of its directions, from the first to the last.
type Run = u64

const no_moves: Run = 1
const max_run_moves = 31

fn extended(run: Run, direction: Int) -> Run { (run << 2) | u64(direction) }
fn move_count(run: Run) -> Int { (run.bit_width() - 1) / 2 }
fn direction_in(run: Run, moves_later: Int) -> Int { Int((run >> (2 * moves_later)) & 3) }

fn reversals(board: Board, start: Cell) -> List<Run> {
  var runs = List<Run>()
  for direction, neighbor in board.neighbors[start] {
    if neighbor is none { continue }
    runs.push(extended(extended(no_moves, direction), opposite(direction)))
  }

  runs
}

// Which cell each tile began on.
type Shuffle = [u8; max_explored_cells]

data Reached { shuffle: Shuffle, gap: Cell, run: Run }

// Searches breadth first, so the first run that reaches a position is the one that's needed.
fn find_repeats(board: Board, start: Cell, position_count: Size) -> List<Run> {
  var unmoved = [u8(0); max_explored_cells], repeats = List<Run>()
  for cell in 0..max_explored_cells { unmoved[cell] = u8(cell) }

  var seen = Set.of([unmoved]), queue = Deque<Reached>()
  queue.push_back(Reached { shuffle: unmoved, gap: start, run: no_moves })
  while seen.size < position_count and queue.pop_front() is some(last) {
    if move_count(last.run) == max_run_moves { break }
    for direction, neighbor in board.neighbors[last.gap] {
      gap = neighbor else continue
      if last.run != no_moves and direction == opposite(direction_in(last.run, 0)) { continue }

      var shuffle = last.shuffle
      shuffle.swap(last.gap, gap)
      (run, seen_before) = (extended(last.run, direction), seen.size)
      seen.add(shuffle)
      if seen.size == seen_before {
        repeats.push(run)
      } else {
        queue.push_back(Reached { shuffle, gap, run })
      }
    }
  }

  repeats
}

// No run leads back to a root, so 0 can stand for a child that's missing.
const missing: u32 = 0

// The beginning of some repeats. The first nodes are the roots, with one for each cell.
type Node {
  cell: Cell,
  after: [u32; direction_count] = [missing; direction_count],
  parent: u32? = none,
  suffix: u32? = none,  // The longest of its proper suffixes that has a node.
  is_needed: Bool = false,
}

fn add_run(board: Board, edit trie: List<Node>, start: Cell, run: Run) {
  var at = u32(start)
  for moves_later in reverse 1..move_count(run) {
    direction = direction_in(run, moves_later)
    if trie[at].after[direction] == missing {
      cell = board.neighbors[trie[at].cell][direction] else panic("the run was made")
      trie[at].after[direction] = u32(trie.size)
      trie.push(Node { cell, parent: at })
    }

    at = trie[at].after[direction]
  }

  trie[at].after[direction_in(run, 0)] = barred
}

// Fills in the missing moves from each node's suffix, as Aho and Corasick do. Returns the nodes
// that can be reached, shortest first. Most repeats just end in a shorter one, so it marks the
// nodes on the way to those that don't.
fn link(board: Board, edit trie: [Node]) -> List<u32> {
  var queue = List.filled_by(board.cell_count(), root => u32(root)), done = 0
  while done < queue.size {
    at = queue[done]
    done += 1
    for direction, neighbor in board.neighbors[trie[at].cell] {
      fallback = match trie[at].suffix {
        some(suffix) => trie[suffix].after[direction]
        none => neighbor.map(root => u32(root)) else barred
      }

      child = trie[at].after[direction]
      if child == missing or fallback == barred {
        trie[at].after[direction] = fallback
      } else if child == barred {
        mark_needed(edit trie, at)
      } else {
        trie[child].suffix = fallback
        queue.push(child)
      }
    }
  }

  queue
}

fn mark_needed(edit trie: [Node], last: u32) {
  var at = last
  while not trie[at].is_needed and trie[at].parent is some(parent) {
    trie[at].is_needed = true
    at = parent
  }
}

// Makes a state for each root and each needed node. Any other node acts as its suffix does.
fn needed_states(trie: [Node], shortest_first: [u32]) -> List<Junction> {
  var state_of = List.filled(trie.size, u32(0)), states = List<Junction>()
  for at in shortest_first {
    if trie[at].suffix is some(suffix) and not trie[at].is_needed {
      state_of[at] = state_of[suffix]
    } else {
      state_of[at] = u32(states.size)
      states.push(Junction { gap: u32(trie[at].cell), after: trie[at].after })
    }
  }

  for edit junction in states {
    for edit next in junction.after {
      if next != barred { next = state_of[next] }
    }
  }

  states
}
