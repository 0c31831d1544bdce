// A table's entries, which are packed two to a byte.
//
// A group needs at least its *walk*: the steps that its tiles would take to get home if nothing was
// in their way. Each step away from home has to be taken back, so it needs two more moves for each
// such *detour*. An entry only counts the detours, which is how half a byte can be enough.
must not panic

// An entry with this value stands for this many detours or more.
pub const cap = 15

pub type Detours = Int where 0 <= it <= cap

// A byte in which both entries are capped.
pub const both_capped: u8 = 0xff

pub inline fn get(bytes: [u8], index: Size) -> Detours {
  require index / 2 < bytes.size
  claim result == if index % 2 == 0 { bytes[index / 2] % 16 } else { bytes[index / 2] / 16 }

  (bytes[index >> 1] >> (4 * (index & 1))) & 0xf
}

pub inline fn set(edit bytes: [u8], index: Size, detours: Detours) {
  require index / 2 < bytes.size
  claim bytes.size == (old bytes).size
  claim get(bytes, index) == detours
  claim every other in 0..2 * bytes.size {
    other == index or get(bytes, other) == get(old bytes, other)
  }

  shift = 4 * (index & 1)
  bytes[index >> 1] = (bytes[index >> 1] & (u8(0xf0) >> shift)) | (u8(detours) << shift)
}

// Returns the entry for a group that needs `moves`.
pub inline fn for_moves(moves: Size, walk: Size) -> Detours {
  require walk <= moves

  // An entry never stands for more moves than are needed, even if it's capped.
  claim to_moves(result, walk) <= moves

  // Nothing is lost below the cap.
  claim if (moves - walk) % 2 == 0 { to_moves(result, walk) == min(moves, walk + 30) }

  min((moves - walk) / 2, cap)
}

// Returns the number of moves that an entry stands for.
pub inline fn to_moves(detours: Detours, walk: Size) -> Int { walk + 2 * detours }
