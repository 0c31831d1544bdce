// Fills in a large database by a breadth-first search that moves hundreds of orders at once.
//
// Each shape has a bit for each order that's been reached, as network describes. A *sweep*
// takes the search one move further. The shapes of one parity collect what their neighbors have
// reached, and those all have the other parity, so a thread only writes to its own shapes.
//
// A shape's *floor* is the fewest moves that any of its orders needs. It takes part in 15 sweeps
// from then on, as capping describes. A neighbor's floor is at most one lower, so that neighbor is
// never left behind while it's needed.
part proofs/sweep

import masks
import parallel
import cpu/simd512
import ./capping { capped, has_order, is_block, is_counted, max_over_floor }
import ./entries
import ./network { Networks, whole_family }
import ./orders { GroupSize, Order, Orders }
import ./rows { Row, lane_count, lanes_in, load, pick, row_of, store }
import ./shapes { Links, Shape }

// The floor of a shape that takes no more part, or that can't be reached.
const retired = u32.max_value()

// A thread takes a job at a time, and lists the moves for a part of it at a time.
const shapes_per_job = 256
const shapes_per_part = 32

pub fn scratch_bytes_for(size: GroupSize, shape_count: Size) -> Size {
  width = lane_count * network.rows_for(size) * network.block_count(size)
  4 * shape_count * (width + 1) + network.bytes_for(size)
}

pub fn fill(links: Links, all: Orders, goal: Shape, goal_order: Order, edit words: [u32]) {
  // Blocks are numbered in 32 bits, which is enough for a table of over a terabyte.
  require links.shapes.count * network.block_count(links.shapes.size) <= u32.max_value()

  if network.rows_for(links.shapes.size) == 1 {
    _ = fill_with<1>(links, all, goal, goal_order, edit words)
  } else {
    _ = fill_with<2>(links, all, goal, goal_order, edit words)
  }
}

// For its claim, it returns all that it had before the first sweep and after each.
fn fill_with<n>(
  links: Links,
  all: Orders,
  goal: Shape,
  goal_order: Order,
  edit words: [u32],
) -> ProofOnly<List<State<n>>> {
  // If the sweeps reach an order after the moves that it needs, its entry stands for those, capped.
  claim every shape in 0..links.shapes.count {
    every order in 0..all.count {
      every needed: Size {
        if is_reached_after<n>(result, links.shapes.even_count, goal, shape, order, needed) {
          entries.get(words, shape * all.count + order)
            == capped(needed, result[0].floors[shape]) / 2 % 16
        }
      }
    }
  }

  map = links.shapes
  (blocks, width) = (network.block_count(map.size), 3 * orders.block_families(map.size))
  if (if n == 1 { width is not 3 | 15 } else { width != 3 * orders.max_block_families })
      or blocks == 0
      or all.count != entries.per_word * (blocks * width)
      or words.size != map.count * (blocks * width)
      or map.even_count > map.count {
    panic("the table is made of blocks")
  }

  var floors = List.filled(map.count, retired)
  find_floors(links, goal, edit floors)
  sweep_count = highest_floor(floors) + max_over_floor

  var reached = List.filled(map.count * blocks, [rows.zeros; n])
  address = network.address_of(goal_order, map.size)
  reached[goal * blocks + address.block] = network.only<n>(address, map.size)

  networks = Networks<n>.new(all, map.size)
  spec var history: List<State<n>> = [State { blocks, width, floors, sets: reached, words }]
  for moves in 0..sweep_count {
    invariant history.size == moves + 1 and is_run<n>(history, map.even_count, goal)
    invariant history[moves] == State { blocks, width, floors, sets: reached, words }
    invariant history[0].blocks == blocks and history[0].width == width

    sweep = Sweep { links, networks, blocks, width, moves }
    sweep.advance_side(map.is_odd(goal) != (moves % 2 == 1), edit floors, edit reached, edit words)
    spec history += [State { blocks, width, floors, sets: reached, words }]
  }

  prove every shape in 0..map.count {
    every order in 0..all.count {
      every needed: Size {
        if is_reached_after<n>(history, map.even_count, goal, shape, order, needed) {
          entries.get(words, shape * all.count + order)
            == capped(needed, history[0].floors[shape]) / 2 % 16
        }
      }
    }
  } by {
    entry_ends_capped<n>(history, map.even_count, goal, shape, order, needed)
  }

  proof_only(history)
}

// All that the sweeps change, for a range of shapes. Each shape has `blocks` of `width` words.
spec data State<n> {
  blocks: Int,
  width: Int,
  floors: List<u32>,
  sets: List<[Row; n]>,
  words: List<u32>,
}

// Whether the sweeps found that an order needs this many moves, and its shape's floor agrees.
spec fn is_reached_after<n>(
  history: [State<n>],
  even_count: Int,
  goal: Int,
  shape: Int,
  order: Int,
  needed: Int,
) -> Bool {
  start = history.first() else return false
  floor = start.floors.get(shape) else return false
  floor != retired
    and floor <= needed
    and (needed - floor) % 2 == 0
    and is_its_turn(even_count, goal, shape, floor)
    and every moves in floor..floor + max_over_floor {
      if history.get(moves + 1) is some(state) {
        state.range(shape, shape + 1).has(order) == (needed <= moves)
      }
    }
}

spec fn is_its_turn(even_count: Int, goal: Int, shape: Int, moves: Int) -> Bool {
  (shape >= even_count) == ((goal >= even_count) != (moves % 2 == 1))
}

fn find_floors(links: Links, goal: Shape, edit floors: [u32]) {
  var queue = List.filled(floors.size + 1, u32(goal)), done = 0, end = 1
  floors[goal] = 0
  while done < end {
    shape = queue[done]
    links.prefetch(queue[min(done + 8, end)])
    done += 1
    floor = floors[shape] + 1
    links.each_move(shape, (_, move) => {
      queue[end] = u32(move.shape())
      end += Int(floors[move.shape()] == retired)
      floors[move.shape()] = min(floors[move.shape()], floor)
    })
  }
}

fn highest_floor(floors: [u32]) -> Shape {
  claim every floor in floors { floor == retired or floor <= result }

  var highest: u32 = 0
  for floor in floors {
    if floor != retired { highest = max(highest, floor) }
  }

  Shape(highest)
}

data Sweep<n> {
  links: Links,
  networks: read Networks<n>,
  blocks: Size,  // That each shape has.
  width: Size,   // The words in a block.
  moves: Size,
  theirs: [[Row; n]] = [],  // What the shapes of the other parity have reached, by shape and block.
  their_first: Size = 0,
}

// The moves that a part's shapes collect by. They're listed first, so that the reads of each
// neighbor can be started early. A straight move keeps the order, and a turning one changes it.
type Sources {
  straight_blocks: SourceList = [0; list_size],  // Each neighbor's first block.
  turning_blocks: SourceList = [0; list_size],
  networks: SourceList = [0; list_size],  // Each turning move's first network.
  straight_ends: [u16; shapes_per_part + 1] = [0; shapes_per_part + 1],  // After each shape.
  turning_ends: [u16; shapes_per_part + 1] = [0; shapes_per_part + 1],
}

const lookahead = 8
const list_size = shapes_per_part * 32 + lane_count

type SourceList = [u32; list_size]

// Advances all the odd shapes, or all the even ones.
fn Sweep.advance_side<n>(
  self,
  is_odd: Bool,
  edit floors: [u32],
  edit reached: [[Row; n]],
  edit words: [u32],
) {
  proved require @state(floors, reached, words).is_whole()
    and @links.shapes.even_count <= floors.size
  claim is_side_swept<n>(
    @moves,
    @links.shapes.even_count,
    is_odd,
    @state(old floors, old reached, old words),
    @state(floors, reached, words),
  )

  even = @links.shapes.even_count
  (split, word_split) = (even * @blocks, even * (@blocks * @width))
  spec before = @state(floors, reached, words)
  proof in_order(before, 0, even)
  proof in_order(before, even, floors.size)
  if is_odd {
    @advance_all(
      even,
      reached[..split],
      edit floors[even..],
      edit reached[split..],
      edit words[word_split..],
    )
  } else {
    @advance_all(
      0,
      reached[split..],
      edit floors[..even],
      edit reached[..split],
      edit words[..word_split],
    )
  }

  proof side_is_swept<n>(@moves, even, is_odd, before, @state(floors, reached, words))
}

// `first` is the first shape of this side.
fn Sweep.advance_all<n>(
  self,
  first: Size,
  theirs: [[Row; n]],
  edit floors: [u32],
  edit reached: [[Row; n]],
  edit words: [u32],
) {
  proved require @state(floors, reached, words).is_whole()
  claim is_swept<n>(
    @moves,
    @state(old floors, old reached, old words),
    @state(floors, reached, words),
  )

  facing = Sweep { ..self, theirs, their_first: @links.shapes.even_count - first }
  spec start = @state(floors, reached, words)
  parallel.each_index(floors.size.ceil_div(shapes_per_job), job => {
    invariant is_swept_up_to<n>(
      @moves,
      start,
      @state(floors, reached, words),
      min(job * shapes_per_job, start.floors.size),
    )

    spec before = @state(floors, reached, words)
    spec end = min((job + 1) * shapes_per_job, start.floors.size)
    proof in_order(before, job * shapes_per_job, end)
    facing.advance(
      first + job * shapes_per_job,
      edit floors.chunk_up_to(job, shapes_per_job),
      edit reached.chunk_up_to(job, shapes_per_job * @blocks),
      edit words.chunk_up_to(job, shapes_per_job * (@blocks * @width)),
    )
    proof sweep_on<n>(
      @moves,
      start,
      before,
      @state(floors, reached, words),
      job * shapes_per_job,
      end,
    )
  })
}

simd fn Sweep.advance<n>(
  self,
  first: Size,
  edit floors: [u32],
  edit reached: [[Row; n]],
  edit words: [u32],
) {
  proved require @state(floors, reached, words).is_whole()
  claim is_swept<n>(
    @moves,
    @state(old floors, old reached, old words),
    @state(floors, reached, words),
  )

  simd512.enable()

  spec start = @state(floors, reached, words)
  if floors.all(floor => floor > @moves) {
    proof none_take_part<n>(@moves, start)
    return
  }

  var sources = Sources {}
  for part in 0..floors.size.ceil_div(shapes_per_part) {
    invariant is_swept_up_to<n>(
      @moves,
      start,
      @state(floors, reached, words),
      min(part * shapes_per_part, start.floors.size),
    )

    (from, end) = (part * shapes_per_part, min((part + 1) * shapes_per_part, floors.size))
    spec before = @state(floors, reached, words)
    proof in_order(before, from, end)
    @list_sources(first + from, floors[from..end], edit sources)
    @advance_part(
      sources,
      edit floors[from..end],
      edit reached[from * @blocks..end * @blocks],
      edit words[from * (@blocks * @width)..end * (@blocks * @width)],
    )
    proof sweep_on<n>(@moves, start, before, @state(floors, reached, words), from, end)
  }
}

inline fn Sweep.advance_part<n>(
  self,
  sources: Sources,
  edit floors: [u32],
  edit reached: [[Row; n]],
  edit words: [u32],
) {
  proved require @state(floors, reached, words).is_whole()
  claim is_swept<n>(
    @moves,
    @state(old floors, old reached, old words),
    @state(floors, reached, words),
  )

  spec start = @state(floors, reached, words)
  for at in 0..floors.size {
    invariant is_swept_up_to<n>(@moves, start, @state(floors, reached, words), at)

    spec before = @state(floors, reached, words)
    proof in_order(before, at, at + 1)
    @advance_shape(
      sources,
      at,
      edit floors[at],
      edit reached[at * @blocks..(at + 1) * @blocks],
      edit words[at * (@blocks * @width)..(at + 1) * (@blocks * @width)],
    )
    proof shape_swept_on<n>(@moves, start, before, @state(floors, reached, words), at)
  }
}

inline fn Sweep.advance_shape<n>(
  self,
  sources: Sources,
  at: Size,
  edit floor: u32,
  edit reached: [[Row; n]],
  edit words: [u32],
) {
  proved require @state([floor], reached, words).is_whole()
  claim is_shape_swept<n>(
    @moves,
    @state([old floor], old reached, old words),
    @state([floor], reached, words),
  )
  claim reached.size == (old reached).size and words.size == (old words).size

  if floor > @moves { return }

  var common = [whole_family; lane_count]
  for block in 0..@blocks {
    invariant reached.size == (old reached).size and words.size == (old words).size
    invariant reached[block..] == (old reached)[block..]
    invariant words[block * @width..] == (old words)[block * @width..]
    invariant every done in 0..block {
      is_counted<n>(
        floor,
        @moves,
        (old reached)[done],
        reached[done],
        piece(old words, done, @width),
        piece(words, done, @width),
      )
    }

    invariant if is_full<1>([common]) {
      every done in 0..block { is_full<n>(reached[done]) }
    }

    before = reached[block]
    after = @collect(sources, at, block, before)
    reached[block] = after
    common = in_common<n>(common, after)
    capping.count<n>(floor, @moves, before, after, edit words[block * @width..(block + 1) * @width])
  }

  if common.all(bits => bits == whole_family) or @moves + 2 == floor + max_over_floor {
    floor = retired
  }
}

inline fn in_common<n>(bits: Row, set: [Row; n]) -> Row {
  claim if is_full<1>([result]) { is_full<1>([bits]) and is_full<n>(set) }

  row_of(lane => bits[lane] & set[0][lane] & set[n - 1][lane])
}

// A block's number fits in 32 bits, as fill requires, so none of this wraps for a real move.
inline fn Sweep.list_sources<n>(self, first: Size, floors: [u32], edit sources: Sources) {
  (size, blocks, their_first) = (u32(@links.shapes.size), u32(@blocks), u32(@their_first))
  var straight = 0, turning = 0
  for at, floor in floors {
    if floor <= @moves {
      @links.each_row_of_moves(first + at, (moves, from, possible) => {
        to = row_of(lane => moves[lane] & 7)
        is_turning = masks.bitmask_x16(lane => from[lane] != to[lane])
        neighbors = row_of(lane => ((moves[lane] >> 3) -% their_first) *% blocks)
        networks = row_of(lane => (from[lane] *% size +% to[lane]) *% blocks)

        store(
          edit sources.straight_blocks,
          straight,
          pick(neighbors, lanes_in(possible & ~is_turning)),
        )
        straight += (possible & ~is_turning).count_ones()

        lanes = lanes_in(possible & is_turning)
        store(edit sources.turning_blocks, turning, pick(neighbors, lanes))
        store(edit sources.networks, turning, pick(networks, lanes))
        turning += (possible & is_turning).count_ones()
      })
    }

    (sources.straight_ends[at + 1], sources.turning_ends[at + 1]) = (u16(straight), u16(turning))
  }
}

// Returns what one block of a shape has reached, with all that its neighbors add.
inline fn Sweep.collect<n>(
  self,
  sources: Sources,
  at: Size,
  block: Size,
  before: [Row; n],
) -> [Row; n] {
  var after = [rows.zeros; n]
  for next in sources.straight_ends[at]..sources.straight_ends[at + 1] {
    @theirs.prefetch(sources.straight_blocks[Int(next) + lookahead] + block)
    source = @theirs[sources.straight_blocks[next] + block]
    for row in 0..n { after[row] = either(after[row], source[row]) }
  }

  for next in sources.turning_ends[at]..sources.turning_ends[at + 1] {
    @theirs.prefetch(sources.turning_blocks[Int(next) + lookahead] + block)
    number = sources.networks[next] + block
    source = @theirs[sources.turning_blocks[next] + Int(@networks.source_blocks[number])]
    for row in 0..n {
      after[row] = either(after[row], @networks.all[number].take_back(source, row))
    }
  }

  for row in 0..n { after[row] = either(after[row], before[row]) }
  after
}

inline fn either(a: Row, b: Row) -> Row { row_of(lane => a[lane] | b[lane]) }
