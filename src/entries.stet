// A table's entries, which are half a byte each and are packed eight to a word.
//
// Whether a group needs an odd or an even number of moves shows in the cells that it covers, so an
// entry only counts pairs of moves, and it starts again from 0 after 15 of them. That's enough,
// since each move changes the number by exactly one, and a search knows what it was before.
must not panic

pub const per_word = 8

pub type Entry = Int where 0 <= it < 16

pub inline fn get(words: [u32], index: Size) -> Entry {
  require index / per_word < words.size
  claim result == in_word(words[index / per_word], index % per_word)

  in_word(words[index / per_word], index % per_word)
}

pub inline fn set(edit words: [u32], index: Size, entry: Entry) {
  require index / per_word < words.size
  claim words.size == (old words).size
  tested claim get(words, index) == entry
  tested claim every other in 0..per_word * words.size {
    other == index or get(words, other) == get(old words, other)
  }

  shift = 4 * (index % per_word)
  words[index / per_word] = (words[index / per_word] & ~(u32(0xf) << shift)) | (u32(entry) << shift)
}

inline fn in_word(word: u32, at: Int) -> Entry {
  require 0 <= at < per_word

  (word >> (4 * at)) & 0xf
}

// The lowest bit of each entry in a word.
pub const low_bits: u32 = 0x1111_1111

// Adds one to each entry whose lowest bit is set in `chosen`.
pub inline fn count_up(word: u32, chosen: u32) -> u32 {
  tested claim every at in 0..per_word {
    in_word(result, at) == (in_word(word, at) + in_word(chosen, at) % 2) % 16
  }

  ((word & 0x7777_7777) +% (chosen & low_bits)) ^ (word & 0x8888_8888)
}

// Returns the entry for a group that needs `moves`.
pub inline fn for_moves(moves: Size) -> Entry { moves / 2 % 16 }

// Returns the moves that a group needs after one move, given what it needed and its new entry.
pub inline fn after_move(moves: Size, entry: Entry) -> Int {
  tested claim if entry == (moves + 1) / 2 % 16 { result == moves + 1 }
  tested claim if moves > 0 and entry == (moves - 1) / 2 % 16 { result == moves - 1 }

  if entry == (moves + 1) / 2 % 16 { moves + 1 } else { moves - 1 }
}
