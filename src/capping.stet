// How the sweeps count up a table's entries, and where they stop (see sweep).
//
// A shape takes part in 15 sweeps, from its floor on, and each counts up the entries of the orders
// that still haven't been reached. So an entry is capped at 30 moves over the floor.
import ./entries { in_word, per_word }
import ./network { second_row, whole_family }
import ./orders { max_block_families }
import ./rows { Row, lane_count, load, row_of, store }

pub const max_over_floor = 30

// The moves that a finished entry stands for.
pub spec fn capped(needed: Int, floor: Int) -> Int {
  // It's never more than the group needs, and it's exact up to the cap.
  claim result <= needed
  claim if needed <= floor + 30 { result == needed }

  min(needed, floor + max_over_floor)
}

// A search can follow a capped entry, since a move changes it by one just as it does the others.
pub proof fn a_move_changes_it_by_one(needed: Int, floor: Int, next_needed: Int, next_floor: Int) {
  require (next_needed - needed).abs() == 1, (next_floor - floor).abs() == 1
  require (needed - floor) % 2 == 0
  claim (capped(next_needed, next_floor) - capped(needed, floor)).abs() == 1
}

// Whether a family's word has one of its orders.
spec fn has_bit(bits: u32, third: Int, at: Int) -> Bool {
  0 <= third < 3 and 0 <= at < per_word and (bits >> (third + 4 * at)) & 1 == 1
}

// Where two rows overlap, it's the second that counts.
spec fn row_for(n: Int, family: Int) -> Int {
  if n == 2 and family >= second_row { 1 } else { 0 }
}

// Whether a block's set has the order of one of the block's entries.
pub spec fn has_order<n>(set: [Row; n], families: Int, word: Int, at: Int) -> Bool {
  if families <= 0 or word < 0 { return false }
  (family, row) = (word % families, row_for(n, word % families))
  lane = family - row * second_row
  lane < lane_count and has_bit(set[row][lane], word / families, at)
}

pub proof fn full_set_has_every_order<n>(set: [Row; n], width: Int, word: Int, at: Int) {
  require is_block(n, width), 0 <= word < width, 0 <= at < per_word
  require every row in set {
    every bits in row { bits & whole_family == whole_family }
  }

  claim has_order<n>(set, width / 3, word, at)
}

// What a sweep makes of an entry, given whether its order was reached before and after it.
pub spec fn next_entry(entry: Int, floor: Int, moves: Int, before: Bool, after: Bool) -> Int {
  if moves == floor { return (floor / 2 + Int(not after)) % 16 }
  if (moves - floor) % 4 == 0 { (entry + Int(not before) + Int(not after)) % 16 } else { entry }
}

// Whether a sweep has done that to each entry of a block.
pub spec fn is_counted<n>(
  floor: Int,
  moves: Int,
  before: [Row; n],
  after: [Row; n],
  old_words: [u32],
  words: [u32],
) -> Bool {
  opaque

  words.size == old_words.size and every word in 0..words.size {
    every at in 0..per_word {
      in_word(words[word], at) == next_entry(
        in_word(old_words[word], at),
        floor,
        moves,
        has_order<n>(before, words.size / 3, word, at),
        has_order<n>(after, words.size / 3, word, at),
      )
    }
  }
}

// Counts up a block's entries. After its first sweep, it counts for two at a time, which halves the
// passes over the table. A shape that retires between them is full, and has nothing to count.
pub inline fn count<n>(
  floor: u32,
  moves: Size,
  before: [Row; n],
  after: [Row; n],
  edit words: [u32],
) {
  proved require is_block(n, words.size)
  claim is_counted<n>(floor, moves, before, after, old words, words)

  if moves == floor {
    first_word = entries.all_alike(entries.for_moves(floor))
    change_words<n>(
      edit words,
      (_, third, row, lane) => count_missing(first_word, after[row][lane], third),
    )
  } else if (moves - floor) % 4 == 0 {
    change_words<n>(edit words, (word, third, row, lane) => {
      count_missing(count_missing(word, before[row][lane], third), after[row][lane], third)
    })
  }
}

// Whether a block of `n` rows can have this many words.
pub spec fn is_block(n: Int, size: Int) -> Bool {
  if n == 1 { size == 3 or size == 15 } else { n == 2 and size == 3 * max_block_families }
}

// Counts up each entry whose order isn't in its family's word.
inline fn count_missing(word: u32, bits: u32, third: Int) -> u32 {
  require 0 <= third < 3
  claim every at in 0..per_word {
    in_word(result, at) == (in_word(word, at) + Int(not has_bit(bits, third, at))) % 16
  }

  entries.count_up(word, ~bits >> third)
}

// `change` is given each word of a block, its third, and its family's row and lane.
inline fn change_words<n>(edit words: [u32], change: fn(u32, Int, Int, Int) -> u32) {
  proved require is_block(n, words.size)
  claim words.size == (old words).size
  claim every word in 0..words.size {
    (third, family) = (word / (words.size / 3), word % (words.size / 3))
    row = row_for(n, family)
    words[word] == change((old words)[word], third, row, family - row * second_row)
  }

  families = if n == 1 { words.size / 3 } else { max_block_families }
  for third in 0..3 {
    invariant words.size == (old words).size

    change_third<n>(edit words[third * families..(third + 1) * families], third, change)
  }
}

inline fn change_third<n>(edit words: [u32], third: Int, change: fn(u32, Int, Int, Int) -> u32) {
  proved require is_block(n, 3 * words.size)
  claim words.size == (old words).size
  claim every family in 0..words.size {
    row = row_for(n, family)
    words[family] == change((old words)[family], third, row, family - row * second_row)
  }

  if n == 1 {
    for lane, edit word in words { word = change(word, third, 0, lane) }
  } else {
    (first, second) = (load(words, 0), load(words, second_row))
    store(edit words, 0, row_of(lane => change(first[lane], third, 0, lane)))
    store(edit words, second_row, row_of(lane => change(second[lane], third, n - 1, lane)))
  }
}
