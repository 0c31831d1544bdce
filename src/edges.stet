// An *edge* is a move that the routes allow, packed in a word for a wide searcher. From the lowest
// bit it has:
//
//     16  for the number of the first edge after it, or 0 if there's none
//      5  for the cell of the tile that slides
//      5  for the gap's cell
//      2  for the tile's direction
//
// The edges from one position are numbered in a run, and all but the last have the highest bit set.
import ./board { Cell, direction_count }

pub const edge_bits = 16
pub const edge_mask: u32 = (1 << edge_bits) - 1

// This counts number 0, which stands for none.
pub const max_edges: Int = edge_mask

const cell_bits = 5
const cell_mask: u32 = (1 << cell_bits) - 1

const from_shift = edge_bits
const gap_shift = from_shift + cell_bits
const direction_shift = gap_shift + cell_bits

pub const sibling_bit: u32 = 1 << 31

pub fn new_edge(from: Cell, gap: Cell, direction: Int) -> u32 {
  u32((from << from_shift) | (gap << gap_shift) | (direction << direction_shift))
}

pub fn with_sibling(edge: u32) -> u32 { edge | sibling_bit }
pub fn with_first_after(edge: u32, number: u32) -> u32 { edge | number }

// Whether the next edge is another move from the same position.
pub inline fn has_sibling(edge: u32) -> Bool { edge & sibling_bit != 0 }

pub inline fn first_after(edge: u32) -> u32 { edge & edge_mask }
pub inline fn from_cell(edge: u32) -> u32 { (edge >> from_shift) & cell_mask }
pub inline fn gap_cell(edge: u32) -> u32 { (edge >> gap_shift) & cell_mask }
pub inline fn direction_of(edge: u32) -> u32 { (edge >> direction_shift) & (direction_count - 1) }
