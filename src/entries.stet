// A table's entries, which are half a byte each and are packed eight to a word.
//
// Whether a group needs an odd or an even number of moves shows in the cells that it covers, so an
// entry only counts pairs of moves, and it starts again from 0 after 15 of them. That's enough,
// since each move changes the number by exactly one, and a search knows what it was before.
must not panic

pub const per_word = 8

pub type Entry = Int where 0 <= it < 16

// An entry starts again from 0 after this many moves, so it only gives the moves modulo this.
pub const period = 32

pub inline fn get(words: [u32], index: Size) -> Entry {
  require index / per_word < words.size

  in_word(words[index / per_word], index % per_word)
}

pub inline fn set(edit words: [u32], index: Size, entry: Entry) {
  require index / per_word < words.size
  claim words.size == (old words).size
  claim get(words, index) == entry
  claim every other in 0..per_word * words.size {
    other == index or get(words, other) == get(old words, other)
  }

  words[index / per_word] = with_entry(words[index / per_word], index % per_word, entry)
}

pub inline fn in_word(word: u32, at: Int) -> Entry {
  require 0 <= at < per_word
  claim result
    == word / [1, 0x10, 0x100, 0x1000, 0x1_0000, 0x10_0000, 0x100_0000, 0x1000_0000][at] % 16

  (word >> (4 * at)) & 0xf
}

inline fn with_entry(word: u32, at: Int, entry: Entry) -> u32 {
  require 0 <= at < per_word
  claim every other in 0..per_word {
    in_word(result, other) == if other == at { entry } else { in_word(word, other) }
  } by bits

  (word & ~(u32(0xf) << (4 * at))) | (u32(entry) << (4 * at))
}

// The lowest bit of each entry in a word.
const low_bits: u32 = 0x1111_1111

pub inline fn all_alike(entry: Entry) -> u32 {
  claim every at in 0..per_word { in_word(result, at) == entry }

  u32(entry) * low_bits
}

// Adds one to each entry whose lowest bit is set in `chosen`.
pub inline fn count_up(word: u32, chosen: u32) -> u32 {
  claim every at in 0..per_word {
    in_word(result, at) == (in_word(word, at) + in_word(chosen, at) % 2) % 16
  }

  ((word & 0x7777_7777) +% (chosen & low_bits)) ^ (word & 0x8888_8888)
}

// Returns the entry for a group that needs `moves`.
pub inline fn for_moves(moves: Size) -> Entry { moves / 2 % 16 }

// Returns the moves that a group needs after one move, given what it needed and its new entry.
pub inline fn after_move(moves: Size, entry: Entry) -> Int {
  claim if entry == (moves + 1) / 2 % 16 { result == moves + 1 }
  claim if moves > 0 and entry == (moves - 1) / 2 % 16 { result == moves - 1 }

  if entry == (moves + 1) / 2 % 16 { moves + 1 } else { moves - 1 }
}
