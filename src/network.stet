// Makes one move on all the orders of a block at once (see orders).
//
// A set of a block's orders has a word for each family, in `n` rows. A block of 30 families takes
// two rows, which overlap by two families, so that the second row ends where the block does.
import parallel
import ./entries
import ./orders { GroupSize, Order, Orders, family_size, max_block_families }
import ./rows { Row, lane_count, row_of }

// The first family of a block's second row.
pub const second_row = max_block_families - lane_count

pub const whole_family: u32 = 0x7777_7777

pub fn rows_for(size: GroupSize) -> Size { orders.block_families(size).ceil_div(lane_count) }

pub fn block_count(size: GroupSize) -> Size {
  orders.count_for(size) / family_size / orders.block_families(size)
}

// Where an order's bit is. The bits of one third are four apart, just as their entries are.
pub data Address { block: Size, family: Size, bit: Int }

pub fn address_of(order: Order, size: GroupSize) -> Address {
  (word, families) = (Int(order) / entries.per_word, orders.block_families(size))
  bit = word / families % 3 + 4 * (Int(order) % entries.per_word)
  Address { block: word / families / 3, family: word % families, bit }
}

// Returns the family that a lane has. The spare lanes of a small block repeat its last.
fn family_in(size: GroupSize, row: Int, lane: Int) -> Size {
  min(row * second_row + lane, orders.block_families(size) - 1)
}

// Returns the set of a block's orders that has just this one.
pub fn only<n>(address: Address, size: GroupSize) -> [Row; n] {
  var set = [rows.zeros; n]
  for row in 0..n {
    set[row] = row_of(lane => u32(family_in(size, row, lane) == address.family) << address.bit)
  }

  set
}

// A move rearranges a family's bits, which takes six swaps. Each of these has how far apart its
// pairs are, and which bits may be the lower of a pair. Three put the thirds in place, and the
// others each put right one bit of the order's number.
const swaps: [(Int, u32); 6] = [
  (1, 0x1111_1111),
  (2, 0x1111_1111),
  (1, 0x2222_2222),
  (16, 0x0000_7777),
  (8, 0x0077_0077),
  (4, 0x0707_0707),
]

// Takes back one move, for one block.
pub type Network<n> {
  sources: [Row; n],  // The lane that each family comes from, counting on through the second row.
  masks: [[Row; 6]; n],  // The lower bit of each pair that's swapped.
}

// Each network also has a byte for its source, and a slice while it's being made.
pub fn bytes_for(size: GroupSize) -> Size {
  size * size * block_count(size) * (4 * lane_count * rows_for(size) * (1 + swaps.size) + 1 + 16)
}

// Both are by the slot that's left, the slot that's entered, and the block.
pub data Networks<n> { all: List<Network<n>>, source_blocks: List<u8> }

pub fn Networks.new<n>(all: Orders, size: GroupSize) -> Networks<n> {
  (blocks, block_size) = (block_count(size), family_size * orders.block_families(size))
  after = List.filled_by(size * size * blocks, at => {
    start = at % blocks * block_size
    all.after_move(at / blocks / size, at / blocks % size)[start..start + block_size]
  })

  Networks {
    all: parallel.map(after, own => Network<n>.new(own, size)),
    source_blocks: after.map(own => u8(address_of(own[0], size).block)),
  }
}

// `after` has what the move makes of each of the block's orders.
fn Network.new<n>(after: [Order], size: GroupSize) -> Network<n> {
  var network = Network { sources: [rows.zeros; n], masks: [[rows.zeros; 6]; n] }
  for row in 0..n {
    for lane in 0..lane_count {
      var targets = [0; 32]  // Where each bit of the source has to go.
      for third in 0..3 {
        word = third * orders.block_families(size) + family_in(size, row, lane)
        for low in 0..entries.per_word {
          source = address_of(after[word * entries.per_word + low], size)
          network.sources[row][lane] = u32(
            source.family + if source.family < lane_count { 0 } else { lane_count - second_row }
          )
          targets[source.bit] = third + 4 * low
        }
      }

      for stage, (distance, lower_bits) in swaps {
        network.masks[row][stage][lane] = route(edit targets, distance, lower_bits)
      }
    }
  }

  network
}

// Makes the swaps of one stage that bring a bit to its own third or half, and returns them.
fn route(edit targets: [Int], distance: Int, lower_bits: u32) -> u32 {
  deciding = if distance < 4 { 3 } else { distance }
  var mask: u32 = 0
  for bit in 0..32 {
    if (lower_bits >> bit) & 1 == 1 and (targets[bit + distance] ^ bit) & deciding == 0 {
      targets.swap(bit, bit + distance)
      mask |= u32(1) << bit
    }
  }

  mask
}

// Returns one row of the orders from which the move leads to any in `source`.
pub inline fn Network.take_back<n>(self, source: [Row; n], row: Int) -> Row {
  var both = [u32(0); 2 * lane_count]
  for lane in 0..lane_count { both[lane] = source[0][lane] }
  for lane in 0..lane_count { both[lane_count + lane] = source[n - 1][lane] }

  lanes = @sources[row]
  var bits = row_of(lane => both[Int(lanes[lane] & 31)])
  for stage in 0..6 {
    (distance, mask) = (swaps[stage].0, @masks[row][stage])
    for lane in 0..lane_count {
      differing = ((bits[lane] >> distance) ^ bits[lane]) & mask[lane]
      bits[lane] ^= differing | (differing <<% distance)
    }
  }

  bits
}
