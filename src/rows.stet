// Rows of 16 numbers, which a `simd fn` works on all at once.

pub const lane_count = 16

pub type Row = [u32; lane_count]
pub type Lane = Int where 0 <= it < lane_count

pub const zeros: Row = [0; lane_count]

pub inline fn row_of(value: fn(Lane) -> u32) -> Row {
  var row = [u32(0); lane_count]
  for lane in 0..lane_count { row[lane] = value(lane) }
  row
}

pub inline fn load(numbers: [u32], at: Size) -> Row {
  part = numbers[at..at + lane_count]
  row_of(lane => part[lane])
}

pub inline fn store(edit numbers: [u32], at: Size, row: Row) {
  claim numbers.size == (old numbers).size and at + lane_count <= numbers.size
  claim every offset in 0..numbers.size {
    numbers[offset]
      == if at <= offset < at + lane_count { row[offset - at] } else { (old numbers)[offset] }
  }

  edit part = numbers[at..at + lane_count]
  for lane in 0..lane_count { part[lane] = row[lane] }
}

pub inline fn gather(numbers: [u32], at: Row) -> Row { row_of(lane => numbers[at[lane]]) }

// Returns the lanes of `row` that `at` names.
pub inline fn pick(row: Row, at: Row) -> Row { row_of(lane => row[Int(at[lane] & 15)]) }

// Returns the places of the bits that are set, at four bits each.
fn places_of(byte: u8) -> u32 {
  var places: u32 = 0
  for bit in reverse 0..8 {
    if (byte >> bit) & 1 == 1 { places = (places <<% 4) | u32(bit) }
  }

  places
}

const set_bits: List<u32> = List.filled_by(256, byte => places_of(u8(byte)))

inline fn places_in(byte: u8) -> u32 {
  claim result == places_of(byte)

  set_bits[byte]
}

pub spec fn has_lane(mask: u16, lane: Int) -> Bool {
  0 <= lane < lane_count and (mask >> lane) & 1 == 1
}

pub spec fn lanes_below(mask: u16, lane: Lane) -> Int {
  (mask & ((u16(1) << lane) - 1)).count_ones()
}

// Returns the lanes that a mask has, followed by others. Pick them to pack those lanes together.
pub inline fn lanes_in(mask: u16) -> Row {
  claim every at in 0..lane_count {
    if at < mask.count_ones() { has_lane(mask, result[at] & 15) }
  }

  claim every lane in 0..lane_count {
    if has_lane(mask, lane) {
      lanes_below(mask, lane) < mask.count_ones() and result[lanes_below(mask, lane)] & 15 == lane
    }
  }

  places = packed_lanes(mask)
  (first, second) = (u32.wrap(places), u32.wrap(places >> 32))
  lanes = row_of(lane => (if lane < 8 { first } else { second }) >> (4 * (lane & 7)))
  prove every at in 0..lane_count { lanes[at] & 15 == (places >> (4 * at)) & 15 }
  lanes
}

// The same, at four bits each.
inline fn packed_lanes(mask: u16) -> u64 {
  claim every at in 0..16 {
    if at < mask.count_ones() { has_lane(mask, (result >> (4 * at)) & 15) }
  } by bits

  claim every lane in 0..16 {
    every at in 0..16 {
      if has_lane(mask, lane) and lanes_below(mask, lane) == at {
        at < mask.count_ones() and (result >> (4 * at)) & 15 == lane
      }
    }
  } by bits

  (low, high) = (u8.wrap(mask), u8.wrap(mask >> 8))
  u64(places_in(low)) | (u64(places_in(high) | 0x8888_8888) <<% (4 * low.count_ones()))
}
