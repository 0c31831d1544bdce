// Fills in a large database by a breadth-first search that moves hundreds of orders at once.
//
// Each shape has a bit for each order that's been reached, as network describes. A *sweep*
// takes the search one move further. The shapes of one parity collect what their neighbors have
// reached, and those all have the other parity, so a thread only writes to its own shapes.
//
// A shape's *floor* is the fewest moves that any of its orders needs. It takes part in 15 sweeps
// from then on, and each counts up the entries of the orders that still haven't been reached. So an
// entry is capped at 30 moves over the floor. A neighbor's floor is at most one lower, so that
// neighbor is never left behind while it's needed.
import masks
import masks
import parallel
import parallel
import cpu/simd512
import ./entries
import ./network { Networks, second_row, whole_family }
import ./orders { GroupSize, Order, Orders, max_block_families }
import ./rows { Row, lane_count, lanes_in, load, pick, row_of, store }
import ./shapes { Links, Shape }

pub const max_over_floor = 30

// The floor of a shape that takes no more part, or that can't be reached.
const retired = u32.max_value()

// A thread takes a job at a time, and lists the moves for a part of it at a time.
const shapes_per_job = 256
const shapes_per_part = 32

pub fn scratch_bytes_for(size: GroupSize, shape_count: Size) -> Size {
  width = lane_count * network.rows_for(size) * network.block_count(size)
  4 * shape_count * (width + 1) + network.bytes_for(size)
}

pub fn fill(links: Links, all: Orders, goal: Shape, goal_order: Order, edit words: [u32]) {
  // Blocks are numbered in 32 bits, which is enough for a table of over a terabyte.
  require links.shapes.count * network.block_count(links.shapes.size) <= u32.max_value()

  if network.rows_for(links.shapes.size) == 1 {
    fill_with<1>(links, all, goal, goal_order, edit words)
  } else {
    fill_with<2>(links, all, goal, goal_order, edit words)
  }
}

fn fill_with<n>(links: Links, all: Orders, goal: Shape, goal_order: Order, edit words: [u32]) {
  map = links.shapes
  (blocks, shape_words) = (network.block_count(map.size), all.count / entries.per_word)

  var floors = List.filled(map.count, retired)
  highest_floor = find_floors(links, goal, edit floors)

  var reached = List.filled(map.count * blocks, [rows.zeros; n])
  spot = network.spot_for(goal_order, map.size)
  reached[goal * blocks + spot.block] = network.only<n>(spot, map.size)

  (networks, split) = (Networks<n>.new(all, map.size), map.even_count * blocks)
  for moves in 0..highest_floor + max_over_floor {
    is_odd = map.is_odd(goal) != (moves % 2 == 1)
    (first, end) = if is_odd { (map.even_count, map.count) } else { (0, map.even_count) }
    with_sides(edit reached[..split], edit reached[split..], is_odd, (edit ours, theirs) => {
      sweep = Sweep { links, networks, theirs, their_first: map.even_count - first, blocks, moves }
      edit our_floors = floors[first..end]
      edit our_words = words[first * shape_words..end * shape_words]
      parallel.each_index((end - first).ceil_div(shapes_per_job), job => {
        sweep.advance(
          first + job * shapes_per_job,
          edit our_floors.chunk_up_to(job, shapes_per_job),
          edit ours.chunk_up_to(job, shapes_per_job * blocks),
          edit our_words.chunk_up_to(job, shapes_per_job * shape_words),
        )
      })
    })
  }
}

inline fn with_sides<T>(edit even: [T], edit odd: [T], is_odd: Bool, use: fn(edit [T], [T])) {
  if is_odd { use(edit odd, even) } else { use(edit even, odd) }
}

// Returns the highest.
fn find_floors(links: Links, goal: Shape, edit floors: [u32]) -> Int {
  var queue = List.filled(floors.size + 1, u32(goal)), done = 0, end = 1
  floors[goal] = 0
  while done < end {
    shape = queue[done]
    links.prefetch(queue[min(done + 8, end)])
    done += 1
    floor = floors[shape] + 1
    links.each_move(shape, (_, move) => {
      queue[end] = u32(move.shape())
      end += Int(floors[move.shape()] == retired)
      floors[move.shape()] = min(floors[move.shape()], floor)
    })
  }

  floors[queue[end - 1]]
}

data Sweep<n> {
  links: Links,
  networks: read Networks<n>,
  theirs: [[Row; n]],  // What the shapes of the other parity have reached, by shape and block.
  their_first: Size,
  blocks: Size,  // That each shape has.
  moves: Size,
}

// The moves that a part's shapes collect by. They're listed first, so that the reads of each
// neighbor can be started early. A straight move keeps the order, and a turning one changes it.
type Sources {
  straight_blocks: SourceList = [0; list_size],  // Each neighbor's first block.
  turning_blocks: SourceList = [0; list_size],
  networks: SourceList = [0; list_size],  // Each turning move's first network.
  straight_ends: [u16; shapes_per_part + 1] = [0; shapes_per_part + 1],  // After each shape.
  turning_ends: [u16; shapes_per_part + 1] = [0; shapes_per_part + 1],
}

const lookahead = 8
const list_size = shapes_per_part * 32 + lane_count

type SourceList = [u32; list_size]

simd fn Sweep.advance<n>(
  self,
  first: Size,
  edit floors: [u32],
  edit reached: [[Row; n]],
  edit words: [u32],
) {
  simd512.enable()

  if floors.all(floor => floor > @moves) { return }

  var sources = Sources {}
  shape_words = words.size / floors.size
  for part in 0..floors.size.ceil_div(shapes_per_part) {
    edit own_floors = floors.chunk_up_to(part, shapes_per_part)
    @list_sources(first + part * shapes_per_part, own_floors, edit sources)
    @advance_part(
      sources,
      edit own_floors,
      edit reached.chunk_up_to(part, shapes_per_part * @blocks),
      edit words.chunk_up_to(part, shapes_per_part * shape_words),
    )
  }
}

inline fn Sweep.advance_part<n>(
  self,
  sources: Sources,
  edit floors: [u32],
  edit reached: [[Row; n]],
  edit words: [u32],
) {
  block_words = 3
    * if n == 1 { orders.block_families(@links.shapes.size) } else { max_block_families }
  for at, edit floor in floors {
    if floor > @moves { continue }

    var common = [whole_family; lane_count]
    for block in 0..@blocks {
      own = at * @blocks + block
      before = reached[own]
      after = @collect(sources, at, block, before)
      reached[own] = after
      for row in 0..n { common = row_of(lane => common[lane] & after[row][lane]) }

      @count(floor, before, after, edit words[own * block_words..(own + 1) * block_words])
    }

    is_full = common.all(bits => bits == whole_family)
    if is_full or @moves + 2 == floor + max_over_floor { floor = retired }
  }
}

// A block's number fits in 32 bits, as fill requires, so none of this wraps for a real move.
inline fn Sweep.list_sources<n>(self, first: Size, floors: [u32], edit sources: Sources) {
  (size, blocks, their_first) = (u32(@links.shapes.size), u32(@blocks), u32(@their_first))
  var straight = 0, turning = 0
  for at, floor in floors {
    if floor <= @moves {
      @links.each_row_of_moves(first + at, (moves, from, possible) => {
        to = row_of(lane => moves[lane] & 7)
        is_turning = masks.bitmask_x16(lane => from[lane] != to[lane])
        neighbors = row_of(lane => ((moves[lane] >> 3) -% their_first) *% blocks)
        networks = row_of(lane => (from[lane] *% size +% to[lane]) *% blocks)

        store(
          edit sources.straight_blocks,
          straight,
          pick(neighbors, lanes_in(possible & ~is_turning)),
        )
        straight += (possible & ~is_turning).count_ones()

        lanes = lanes_in(possible & is_turning)
        store(edit sources.turning_blocks, turning, pick(neighbors, lanes))
        store(edit sources.networks, turning, pick(networks, lanes))
        turning += (possible & is_turning).count_ones()
      })
    }

    (sources.straight_ends[at + 1], sources.turning_ends[at + 1]) = (u16(straight), u16(turning))
  }
}

// Returns what one block of a shape has reached, with all that its neighbors add.
inline fn Sweep.collect<n>(
  self,
  sources: Sources,
  at: Size,
  block: Size,
  before: [Row; n],
) -> [Row; n] {
  var after = [rows.zeros; n]
  for next in sources.straight_ends[at]..sources.straight_ends[at + 1] {
    @theirs.prefetch(sources.straight_blocks[Int(next) + lookahead] + block)
    source = @theirs[sources.straight_blocks[next] + block]
    for row in 0..n { after[row] = either(after[row], source[row]) }
  }

  for next in sources.turning_ends[at]..sources.turning_ends[at + 1] {
    @theirs.prefetch(sources.turning_blocks[Int(next) + lookahead] + block)
    number = sources.networks[next] + block
    source = @theirs[sources.turning_blocks[next] + Int(@networks.source_blocks[number])]
    for row in 0..n {
      after[row] = either(after[row], @networks.all[number].take_back(source, row))
    }
  }

  for row in 0..n { after[row] = either(after[row], before[row]) }
  after
}

inline fn either(a: Row, b: Row) -> Row { row_of(lane => a[lane] | b[lane]) }

// Counts up a block's entries. After its first sweep, it counts for two at a time, which halves the
// passes over the table. A shape that retires between them is full, and has nothing to count.
inline fn Sweep.count<n>(self, floor: u32, before: [Row; n], after: [Row; n], edit words: [u32]) {
  if @moves == floor {
    first_word = u32(entries.for_moves(floor)) * entries.low_bits
    change_words<n>(
      edit words,
      (_, third, row, lane) => entries.count_up(first_word, ~after[row][lane] >> third),
    )
  } else if (@moves - floor) % 4 == 0 {
    change_words<n>(edit words, (word, third, row, lane) => {
      entries.count_up(
        entries.count_up(word, ~before[row][lane] >> third),
        ~after[row][lane] >> third,
      )
    })
  }
}

// `change` is given each word of a block, its third, and its family's row and lane.
inline fn change_words<n>(edit words: [u32], change: fn(u32, Int, Int, Int) -> u32) {
  families = if n == 1 { words.size / 3 } else { max_block_families }
  for third in 0..3 {
    edit part = words[third * families..(third + 1) * families]
    if n == 1 {
      for lane, edit word in part { word = change(word, third, 0, lane) }
    } else {
      both = [load(part, 0), load(part, second_row)]
      for row in 0..n {
        store(
          edit part,
          row * second_row,
          row_of(lane => change(both[row][lane], third, row, lane)),
        )
      }
    }
  }
}
