// The small numbers that a wide searcher packs into its control and trail columns. From the lowest
// bit, they have:
//
//     control  16 for the move, which is an edge's number, and 8 for each view's estimate.
//     trail    8 for the *room*, which is two more than the moves that the limit leaves, and 24 for
//              the choices that led here.
//
// The choices are a 1, and below it a bit for each edge on the way that had a sibling, with the
// latest lowest. That bit is 1 if the edge was passed over.
//
// The arithmetic is on whole words, and may wrap, so that it needs no guards. The claims say when
// it's exact, and that no byte carries into another.
import ./edges { edge_bits, edge_mask, first_after, sibling_bit }

const estimate_bits = 8
const estimate_mask: u32 = (1 << estimate_bits) - 1

const room_bits = 8
const room_mask: u32 = (1 << room_bits) - 1
const no_choices: u32 = 1 << room_bits

// The room allows for a runner-up, which is this many moves over the limit.
const spare_room = 2

pub spec fn edge_in(control: u32) -> Int { control % 0x1_0000 }
pub spec fn first_estimate(control: u32) -> Int { control / 0x1_0000 % 256 }
pub spec fn second_estimate(control: u32) -> Int { control / 0x100_0000 }
pub spec fn room_in(trail: u32) -> Int { trail % 256 }

// This holds of every move that a searcher has, so an estimate can rise by one and still fit.
pub spec fn are_in_range(control: u32, trail: u32) -> Bool {
  max(first_estimate(control), second_estimate(control)) <= room_in(trail) <= 254
}

pub fn new_control(edge: u16, first: u8, second: u8) -> u32 {
  claim edge_in(result) == edge
    and first_estimate(result) == first
    and second_estimate(result) == second

  u32(edge) | (u32(first) << edge_bits) | (u32(second) << (edge_bits + estimate_bits))
}

pub inline fn edge_number(control: u32) -> u32 {
  claim result == edge_in(control)

  control & edge_mask
}

// Whether adding this to a control word is meant to change its estimates by these amounts.
pub spec fn is_step(step: u32, first: Int, second: Int) -> Bool {
  -1 <= first <= 1
    and -1 <= second <= 1
    and step == (first * 0x1_0000 + second * 0x100_0000 + 0x1_0000_0000) % 0x1_0000_0000
}

// A rise of one view's estimate is 1, and a fall is this.
pub const fall = u32.max_value()

pub spec fn is_change(change: u32) -> Bool { change == 1 or change == fall }

pub spec fn amount(change: u32) -> Int {
  if change == fall { -1 } else { change }
}

// Adds one view's rise or fall to the step of the views before it.
pub inline fn with_change(step: u32, view: Int, change: u32) -> u32 {
  require 0 <= view < 2
  claim if is_change(change) and view == 0 and step == 0 { is_step(result, amount(change), 0) }

  claim every first in -1..2 {
    if is_change(change) and view == 1 and is_step(step, first, 0) {
      is_step(result, first, amount(change))
    }
  }

  step +% (change <<% (edge_bits + estimate_bits * view))
}

// Returns the control word of a move's child.
pub inline fn after_step(control: u32, edge: u32, step: u32) -> u32 {
  claim every first in -1..2 {
    every second in -1..2 {
      if is_step(step, first, second)
          and 0 <= first_estimate(control) + first < 256
          and 0 <= second_estimate(control) + second < 256 {
        first_estimate(result) == first_estimate(control) + first
          and second_estimate(result) == second_estimate(control) + second
          and edge_in(result) == edge_in(edge)
      }
    }
  }

  ((control & ~edge_mask) | first_after(edge)) +% step
}

// Returns the control word of a move's sibling.
pub inline fn next_edge(control: u32) -> u32 {
  claim if edge_in(control) < edge_mask {
    edge_in(result) == edge_in(control) + 1
      and first_estimate(result) == first_estimate(control)
      and second_estimate(result) == second_estimate(control)
  }

  control +% 1
}

pub inline fn estimate(control: u32) -> u32 {
  claim result == max(first_estimate(control), second_estimate(control))

  max((control >> edge_bits) & estimate_mask, control >> (edge_bits + estimate_bits))
}

// Whether a move and then the estimate stay within the limit, or two over it if that's in reach.
pub inline fn is_within(control: u32, trail: u32, reach: u32) -> Bool {
  claim result
    == (1 + estimate(control) <= room_in(trail) - if estimate(control) > reach { 2 } else { 0 })

  own = estimate(control)
  (if own > reach { own +% spare_room } else { own }) < trail & room_mask
}

pub fn new_trail(limit: Int) -> u32 {
  require 0 <= limit <= room_mask - spare_room
  claim room_in(result) == limit + 2

  no_choices + u32(limit + spare_room)
}

// Whether one more move keeps to the limit itself, and so isn't just a runner-up's.
pub inline fn has_move_left(trail: u32) -> Bool {
  claim result == (room_in(trail) > 2)

  trail & room_mask > spare_room
}

// Notes the choice, if the edge has a sibling. A trail that's full stays as it is.
pub inline fn after_choice(trail: u32, edge: u32, choice: u32) -> u32 {
  claim room_in(result) == room_in(trail)

  // A full trail's leading 1 is in the same bit as an edge's sibling is, so one test covers both.
  // Adding the choices to themselves moves them up by a bit, and leaves the room alone.
  if edge & ~trail & sibling_bit != 0 {
    trail +% (trail & ~room_mask) +% (choice <<% room_bits)
  } else {
    trail
  }
}

pub inline fn after_move(trail: u32) -> u32 {
  claim if room_in(trail) > 0 {
    room_in(result) == room_in(trail) - 1 and result / 256 == trail / 256
  }

  trail -% 1
}

pub fn choice_count(trail: u32) -> Int { (trail >> room_bits).bit_width() - 1 }

// Whether a choice passed over its edge, given how many of the trail's choices came after it.
pub fn was_passed_over(trail: u32, choices_later: Int) -> Bool {
  (trail >> (room_bits + choices_later)) & 1 == 1
}
