// Fills in a large database by a breadth-first search that moves hundreds of orders at once.
//
// Each shape has a bit for each order that's been reached, with a word for each family. A *sweep*
// takes the search one move further. The shapes of one parity collect what their neighbors have
// reached, and those all have the other parity, so a thread only writes to its own shapes.
//
// A shape's *floor* is the fewest moves that any of its orders needs. It takes part in 15 sweeps
// from then on, and each counts up the entries of the orders that still haven't been reached. So an
// entry is capped at 30 moves over the floor. A neighbor's floor is at most one lower, so that
// neighbor is never left behind while it's needed.
import parallel
import cpu/simd
import cpu/simd512
import ./entries
import ./orders { GroupSize, Order, Orders, Slot, family_size }
import ./rows { Row, gather, lane_count, load, row_of, store }
import ./shapes { Links, Shape }

pub const max_over_floor = 30

// The floor of a shape that takes no more part, or that can't be reached.
const retired = u32.max_value()

const shapes_per_job = 128

pub fn scratch_bytes_for(size: GroupSize, shape_count: Size) -> Size {
  width = width_for(orders.count_for(size))
  4 * (shape_count * (width + 1) + size * size * width * (1 + swaps.size))
}

// The words that a shape's bits take. It's a whole number of rows.
fn width_for(order_count: Size) -> Size { (order_count / family_size).round_up(lane_count) }

pub fn fill(links: Links, all: Orders, goal: Shape, goal_order: Order, edit words: [u32]) {
  map = links.shapes
  (families, width) = (all.count / family_size, width_for(all.count))
  (networks, shape_words) = (find_networks(all, map.size), all.count / entries.per_word)
  var floors = List.filled(map.count, retired)
  highest_floor = find_floors(links, goal, edit floors)
  var reached = List.filled(map.count * width, u32(0))
  (family, bit) = bit_for(goal_order, families)
  reached[goal * width + family] = u32(1) << bit

  for moves in 0..highest_floor + max_over_floor {
    is_odd = map.is_odd(goal) != (moves % 2 == 1)
    (first, end) = if is_odd { (map.even_count, map.count) } else { (0, map.even_count) }
    split = map.even_count * width
    with_sides(edit reached[..split], edit reached[split..], is_odd, (edit ours, theirs) => {
      sweep = Sweep {
        links,
        networks,
        theirs,
        their_first: map.even_count - first,
        families,
        width,
        moves,
      }

      edit our_floors = floors[first..end]
      edit our_words = words[first * shape_words..end * shape_words]
      parallel.each_index((end - first).ceil_div(shapes_per_job), job => {
        sweep.advance(
          first + job * shapes_per_job,
          edit our_floors.chunk_up_to(job, shapes_per_job),
          edit ours.chunk_up_to(job, shapes_per_job * width),
          edit our_words.chunk_up_to(job, shapes_per_job * shape_words),
        )
      })
    })
  }
}

inline fn with_sides(edit even: [u32], edit odd: [u32], is_odd: Bool, use: fn(edit [u32], [u32])) {
  if is_odd { use(edit odd, even) } else { use(edit even, odd) }
}

// Returns the highest.
fn find_floors(links: Links, goal: Shape, edit floors: [u32]) -> Int {
  var queue = List.filled(floors.size + 1, u32(goal)), done = 0, end = 1
  floors[goal] = 0
  while done < end {
    shape = queue[done]
    links.prefetch(queue[min(done + 8, end)])
    done += 1
    floor = floors[shape] + 1
    links.each_move(shape, (_, move) => {
      queue[end] = u32(move.shape())
      end += Int(floors[move.shape()] == retired)
      floors[move.shape()] = min(floors[move.shape()], floor)
    })
  }

  floors[queue[end - 1]]
}

// Returns an order's family, and its bit in that word. The bits of one third are four apart, just
// as their entries are.
fn bit_for(order: Order, families: Size) -> (Size, Int) {
  word = Int(order) / entries.per_word
  (word % families, word / families + 4 * (Int(order) % entries.per_word))
}

const whole_family: u32 = 0x7777_7777

// A move rearranges a family's bits, which takes six swaps. Each of these has how far apart its
// pairs are, and which bits may be the lower of a pair. Three put the thirds in place, and the
// others each put right one bit of the order's number.
const swaps: [(Int, u32); 6] = [
  (1, 0x1111_1111),
  (2, 0x1111_1111),
  (1, 0x2222_2222),
  (16, 0x0000_7777),
  (8, 0x0077_0077),
  (4, 0x0707_0707),
]

// For one move and a row of families: the family that each comes from, and each swap's lower bits.
data Network { sources: Row, masks: [Row; 6] }

// Returns the networks that take back each move, by the slot that's left, the slot that's entered,
// and the row.
fn find_networks(all: Orders, size: GroupSize) -> List<Network> {
  (families, row_count) = (all.count / family_size, width_for(all.count) / lane_count)
  parallel.filled_by(size * size * row_count, at => {
    after = all.after_move(at / row_count / size, at / row_count % size)
    var network = Network { sources: rows.zeros, masks: [rows.zeros; 6] }
    for lane in 0..lane_count {
      family = at % row_count * lane_count + lane
      if family >= families { break }

      var targets = [0; 32]  // Where each bit of the source has to go.
      for third in 0..3 {
        for low in 0..entries.per_word {
          (source, bit) =
            bit_for(after[(third * families + family) * entries.per_word + low], families)
          network.sources[lane] = u32(source)
          targets[bit] = third + 4 * low
        }
      }

      for stage, (distance, lower_bits) in swaps {
        network.masks[stage][lane] = route(edit targets, distance, lower_bits)
      }
    }

    network
  })
}

// Makes the swaps of one stage that bring a bit to its own third or half, and returns them.
fn route(edit targets: [Int], distance: Int, lower_bits: u32) -> u32 {
  deciding = if distance < 4 { 3 } else { distance }
  var mask: u32 = 0
  for bit in 0..32 {
    if (lower_bits >> bit) & 1 == 1 and (targets[bit + distance] ^ bit) & deciding == 0 {
      targets.swap(bit, bit + distance)
      mask |= u32(1) << bit
    }
  }

  mask
}

inline fn Network.rearrange(self, families: Row) -> Row {
  var row = families
  for stage in 0..6 {
    distance = swaps[stage].0
    for lane in 0..lane_count {
      differing = ((row[lane] >> distance) ^ row[lane]) & @masks[stage][lane]
      row[lane] ^= differing | (differing <<% distance)
    }
  }

  row
}

data Sweep {
  links: Links,
  networks: [Network],
  theirs: [u32],  // What the shapes of the other parity have reached.
  their_first: Size,
  families: Size,
  width: Size,
  moves: Size,
}

simd fn Sweep.advance(
  self,
  first: Size,
  edit floors: [u32],
  edit reached: [u32],
  edit words: [u32],
) {
  simd512.enable()
  simd.enable_gathers()

  for at, edit floor in floors {
    if floor > @moves { continue }

    edit own = reached[at * @width..(at + 1) * @width]
    edit own_words = words[3 * at * @families..3 * (at + 1) * @families]
    if floor == @moves {
      own_words.fill(u32(entries.for_moves(floor)) * entries.low_bits)
    }

    @links.each_move(
      first + at,
      (slot, move) => @collect(move.shape(), slot, move.slot(), edit own),
    )
    is_full = count_unreached(own[..@families], edit own_words)
    if is_full or @moves + 2 == floor + max_over_floor { floor = retired }
  }
}

// Adds what a neighbor has reached, given the move that leads there.
inline fn Sweep.collect(self, neighbor: Shape, from: Slot, to: Slot, edit own: [u32]) {
  start = (neighbor - @their_first) * @width
  (source, row_count) = (@theirs[start..start + @width], @width / lane_count)
  for row in 0..row_count {
    at = row * lane_count
    network = @networks[(from * @links.shapes.size + to) * row_count + row]
    found = if from == to {
      load(source, at)
    } else {
      network.rearrange(gather(source, network.sources))
    }

    had = load(own, at)
    store(edit own, at, row_of(lane => had[lane] | found[lane]))
  }
}

// Counts up the entry of each order that hasn't been reached. Returns true if there's none.
inline fn count_unreached(reached: [u32], edit words: [u32]) -> Bool {
  var common = whole_family
  for third in 0..3 {
    edit part = words[third * reached.size..(third + 1) * reached.size]
    for family, bits in reached {
      part[family] = entries.count_up(part[family], ~bits >> third)
      common &= bits
    }
  }

  common == whole_family
}
