// Numbers the sets of cells that a group can cover, in colexicographic order.
import ./board { Cell }
import ./orders { GroupSize, Slot, max_group_size }

// A move is packed into 32 bits, which leaves 29 for a shape, and each footprint has a shape.
pub const max_count = (1 << 29) - 1

// The cells in order. Those past the group's size mean nothing.
pub type Footprint = [Cell; max_group_size]

pub type Footprints {
  pub readonly size: GroupSize,
  pub readonly count: Size,
  added: List<[u32; max_group_size]>,  // By cell and slot: what that adds to a footprint's number.
}

// Returns how many footprints a group has, or none if that's more than can be numbered.
pub fn count_for(cell_count: Size, size: Size) -> Size? {
  if size > cell_count { return 0 }
  var count = 1
  for chosen in 1..=size {
    count = (try count.checked_mul(cell_count - size + chosen)) / chosen
    if count > max_count { return none }
  }

  count
}

pub fn bytes_for(cell_count: Size) -> Size { 4 * max_group_size * cell_count }

pub fn Footprints.new(cell_count: Size, size: GroupSize) -> Footprints {
  added = List.filled_by(cell_count, cell => {
    var by_slot = [u32(0); max_group_size]
    for slot in 0..size {
      by_slot[slot] = u32(count_for(cell, slot + 1) else panic("too many"))
    }

    by_slot
  })

  Footprints { size, count: count_for(cell_count, size) else panic("too many"), added }
}

pub inline fn Footprints.number_of(self, cells: [Cell]) -> Size {
  var number = 0
  for slot, cell in cells { number += @added[cell][slot] }
  number
}

pub inline fn Footprints.numbered(self, number: Size) -> Footprint {
  var cells: Footprint = [0; max_group_size], left = number, cell = @added.size
  for slot in reverse 0..@size {
    cell -= 1
    while @added[cell][slot] > left { cell -= 1 }
    left -= @added[cell][slot]
    cells[slot] = cell
  }

  cells
}

// Visits the footprints that have these numbers.
pub inline fn Footprints.each_in(self, first: Size, end: Size, visit: fn(Size, [Cell])) {
  var cells = @numbered(first)
  for number in first..end {
    visit(number, cells[..@size])
    var slot = 0
    while slot + 1 < @size and cells[slot] + 1 == cells[slot + 1] {
      cells[slot] = slot
      slot += 1
    }

    cells[slot] += 1
  }
}

// Returns the number of the footprint after one tile moves to a free cell, and that tile's slot.
pub inline fn Footprints.after_move(self, cells: [Cell], from: Slot, to: Cell) -> (Size, Slot) {
  var number = 0, new_slot = 0
  for slot, cell in cells {
    stays = Int(slot != from)
    number += stays * @added[cell][slot - Int(slot > from) + stays * Int(cell > to)]
    new_slot += stays * Int(cell < to)
  }

  (number + @added[to][new_slot], new_slot)
}
