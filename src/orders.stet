// Numbers the orders in which a group's tiles can stand.
//
// The tiles of a group are its *members*. The cells that they cover, in reading order, are its
// *slots*. An order says which slot each member has. A move along a row leaves it alone, and a move
// between rows may take one tile past some others.
//
// The numbers are chosen so that a move can be made on many orders at once. Orders that only differ
// in how the first four members are arranged among their slots form a *family* of 24, and a move
// takes a whole family to another. Within one, those four are two couples. An order's *third* says
// which of the four slots is coupled with the first, and its lowest three bits say which couple has
// the first slot, and whether each couple is reversed.
//
// Families that only differ in the last two members form a *block*, and a move takes a whole block
// to another too. Orders are numbered by block, third, family and those three bits.
import parallel

// The orders of 8 tiles are the most that can be numbered in 16 bits.
pub const max_group_size = 8

pub type GroupSize = Int where 1 <= it <= max_group_size
pub type Member = Int where 0 <= it < max_group_size
pub type Slot = Int where 0 <= it < max_group_size
pub type Order = u16

// A smaller group has no families.
pub const family_members = 4
pub const family_size = 24
pub const max_block_families = 30

const slot_bits = 3

pub type Orders {
  size: GroupSize,
  pub readonly count: Size,
  packed_slots: List<u32>,   // By order, with slot_bits for each member.
  after_moves: List<Order>,  // By the slot that's left, the slot that's entered, and the order.
}

pub fn count_for(size: GroupSize) -> Size { [1, 2, 6, 24, 120, 720, 5040, 40_320][size - 1] }

pub fn block_families(size: GroupSize) -> Size {
  min(count_for(size) / family_size, max_block_families)
}

pub fn bytes_for(size: GroupSize) -> Size { count_for(size) * (4 + 2 * size * size) }

pub fn Orders.new(size: GroupSize) -> Orders {
  count = count_for(size)
  var packed_slots = List.filled(count, u32(0))
  for number in 0..count {
    packed = arrangement(number, size)
    packed_slots[rank(unpack_all(packed)[..size])] = packed
  }

  after_moves = parallel.filled_by(size * size * count, at => {
    (from, to) = (at / count / size, at / count % size)
    var slots = unpack_all(packed_slots[at % count])
    for edit slot in slots { slot = slot_after(slot, from, to) }
    rank(slots[..size])
  })

  Orders { size, count, packed_slots, after_moves }
}

pub inline fn Orders.slot_of(self, order: Order, member: Member) -> Slot {
  unpack(@packed_slots[order], member)
}

// Returns what becomes of each order when the tile in one slot moves to another.
pub inline fn Orders.after_move(self, from: Slot, to: Slot) -> [Order] {
  start = (from * @size + to) * @count
  @after_moves[start..start + @count]
}

// Returns the number of an order, given each member's slot.
pub fn rank(slots: [Int]) -> Order {
  if slots.size < family_members { return Order(rank_choice(slots, slots.size)) }

  [a, b, c, d, ..] = slots else panic("it has four members")
  (first_slot, is_second_first) = (min(min(a, b), min(c, d)), min(c, d) < min(a, b))
  partner = (if is_second_first { c + d } else { a + b }) - first_slot
  third = Int(a < partner) + Int(b < partner) + Int(c < partner) + Int(d < partner) - 1
  family = rank_choice(slots[family_members..], slots.size)
  (block, place) = (family / max_block_families, family % max_block_families)
  low_bits = 4 * Int(is_second_first) + 2 * Int(c > d) + Int(a > b)
  Order(8 * ((3 * block + third) * block_families(slots.size) + place) + low_bits)
}

// Numbers the ways to choose some of the slots in turn.
inline fn rank_choice(chosen: [Int], slot_count: Int) -> Int {
  var number = 0, taken: u32 = 0
  for turn, slot in chosen {
    bit = u32(1) << slot
    number = number * (slot_count - turn) + slot - (taken & (bit - 1)).count_ones()
    taken |= bit
  }

  number
}

// Returns a different packed order for each number.
fn arrangement(number: Size, size: GroupSize) -> u32 {
  var free = List.filled_by(size, slot => u32(slot)), packed: u32 = 0, weight = count_for(size)
  for member in 0..size {
    weight /= free.size
    packed |= free.remove(number / weight % free.size) << (slot_bits * member)
  }

  packed
}

inline fn unpack_all(packed: u32) -> [Int; max_group_size] {
  var slots = [0; max_group_size]
  for member in 0..max_group_size { slots[member] = unpack(packed, member) }
  slots
}

inline fn unpack(packed: u32, member: Member) -> Slot { (packed >> (slot_bits * member)) & 7 }

// The tiles that are passed each shift by one slot, toward the one that was left.
fn slot_after(slot: Slot, from: Slot, to: Slot) -> Slot {
  if slot == from { return to }
  if from < slot <= to { return slot - 1 }
  if to <= slot < from { slot + 1 } else { slot }
}
