// Numbers the orders in which a group's tiles can stand.
//
// The tiles of a group are its *members*. The cells that they cover, in reading order, are its
// *slots*. An order says which slot each member has. A move along a row leaves it alone, and a move
// between rows may take one tile past some others.

// The orders of 8 tiles are the most that can be numbered in 16 bits.
pub const max_group_size = 8

pub type GroupSize = Int where 1 <= it <= max_group_size
pub type Member = Int where 0 <= it < max_group_size
pub type Slot = Int where 0 <= it < max_group_size
pub type Order = u16

// Each member is in the slot of the same number.
pub const in_order: Order = 0

const slot_bits = 3

pub type Orders {
  size: GroupSize,
  pub readonly count: Size,
  packed_slots: List<u32>,   // By order, with slot_bits for each member.
  after_moves: List<Order>,  // By the slot that's left, the slot that's entered, and the order.
}

pub fn count_for(size: GroupSize) -> Size { [1, 2, 6, 24, 120, 720, 5040, 40_320][size - 1] }

pub fn bytes_for(size: GroupSize) -> Size { count_for(size) * (4 + 2 * size * size) }

pub fn Orders.new(size: GroupSize) -> Orders {
  count = count_for(size)
  packed_slots = List.filled_by(count, order => unrank(order, size))
  after_moves = List.filled_by(size * size * count, at => {
    (from, to) = (at / count / size, at / count % size)
    var slots = [0; max_group_size]
    for member in 0..size {
      slots[member] = slot_after(unpack(packed_slots[at % count], member), from, to)
    }

    rank(slots[..size])
  })

  Orders { size, count, packed_slots, after_moves }
}

pub inline fn Orders.slot_of(self, order: Order, member: Member) -> Slot {
  unpack(@packed_slots[order], member)
}

// Returns what becomes of each order when the tile in one slot moves to another.
pub inline fn Orders.after_move(self, from: Slot, to: Slot) -> [Order] {
  start = (from * @size + to) * @count
  @after_moves[start..start + @count]
}

// Returns the number of an order, given each member's slot.
pub fn rank(slots: [Int]) -> Order {
  var order = 0, taken: u32 = 0
  for member, slot in slots {
    bit = u32(1) << slot
    order = order * (slots.size - member) + slot - (taken & (bit - 1)).count_ones()
    taken |= bit
  }

  Order(order)
}

fn unrank(order: Size, size: GroupSize) -> u32 {
  var free = List.filled_by(size, slot => u32(slot)), packed: u32 = 0, weight = count_for(size)
  for member in 0..size {
    weight /= free.size
    packed |= free.remove(order / weight % free.size) << (slot_bits * member)
  }

  packed
}

inline fn unpack(packed: u32, member: Member) -> Slot { (packed >> (slot_bits * member)) & 7 }

// The tiles that are passed each shift by one slot, toward the one that was left.
fn slot_after(slot: Slot, from: Slot, to: Slot) -> Slot {
  if slot == from { return to }
  if from < slot <= to { return slot - 1 }
  if to <= slot < from { slot + 1 } else { slot }
}
