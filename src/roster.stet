// Positions that are kept end to end, so that their memory is known and is all given back at once.
import ./board { Position }

pub const max_cells = 1 << 16

pub type Roster { width: Size, pub readonly size: Size = 0, tiles: List<u16> }

pub fn bytes_each(cell_count: Size) -> Int { 2 * cell_count }

pub fn Roster.new(cell_count: Size, room: Size) -> Roster {
  var tiles = List<u16>()
  tiles.reserve(room * cell_count)
  Roster { width: cell_count, tiles }
}

pub fn Roster.push(edit self, position: Position) {
  require position.size == @width

  for tile in position { @tiles.push(u16(tile)) }
  @size += 1
}

pub fn Roster.get(self, at: Size) -> Position { @tiles_of(at).map(tile => Size(tile)) }

pub fn Roster.has_at(self, at: Size, position: Position) -> Bool {
  for cell, tile in @tiles_of(at) {
    if tile != position[cell] { return false }
  }

  true
}

inline fn Roster.tiles_of(self, at: Size) -> [u16] { @tiles[at * @width..][..@width] }

// Frees the rest, by way of a copy.
pub fn Roster.keep_first(edit self, count: Size) {
  @tiles = copy @tiles[..count * @width]
  @size = count
}
